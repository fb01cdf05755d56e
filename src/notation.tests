import ./bands { Count }
import ./samples { Few }

fn parse(text: Str) -> Band {
  var yarns = Names.new("yarn"), declared = tokens.scanner(`añil q'an "rosa viejo"`)
  for _ in 0..3 { _ = yarns.read_new(edit declared) }
  var input = tokens.scanner(text)
  read_group(edit input, yarns)
}

fn problem(text: Str) -> Text {
  _ = parse(text) catch scan.ParseError(e) { return "{e.column}: {e.message}" }
  "no problem"
}

fn stripe(color: bands.Color, least: bands.Count, most: bands.Count) -> Band {
  :stripe(color, Span { least, most })
}

test "reads each kind of band" {
  expect parse(`{ 4 añil  2..6 q'an }`) == :pair(stripe(0, 4, 4), stripe(1, 2, 6))
  expect parse(`{ fixed { 4 "rosa viejo" } }`) == stripe(2, 4, 4)
  expect parse(`{ repeat 2..3 { 4 añil } }`) == :repeat(Span { least: 2, most: 3 }, stripe(0, 4, 4))
  expect parse(`{ mirror { 4 añil } }`) == :mirror(stripe(0, 4, 4), :nothing)
  expect parse(`{ mirror { 4 añil } around 1 q'an }`) == :mirror(stripe(0, 4, 4), stripe(1, 1, 1))
}

test "a row keeps its order" {
  expect parse(`{ 1 añil 2 añil 3 añil }`)
    == :pair(stripe(0, 1, 1), :pair(stripe(0, 2, 2), stripe(0, 3, 3)))
}

test "a name matches whatever its case, and however its accent was typed" {
  expect parse("\u{feff}\{ 4 AN\u{303}IL // a comment\n }") == stripe(0, 4, 4)
}

test "a range can't hide inside a fixed band" {
  expect problem(`{ fixed { mirror { 2..4 añil } } }`)
    == "9: a fixed band can't have a range inside it"
}

test "a mirror can't turn around a lopsided center" {
  expect problem(`{ mirror { 1 añil } around repeat 2 { 1 añil 1 q'an } }`)
    .starts_with("28: a center has to read the same")
}

test "each mistake is named where it is" {
  expect problem(`{ 4 rojo }`) == "5: no yarn named rojo is declared above"
  expect problem(`{ 0 añil }`) == "3: expected a whole number from 1 to 100000"
  expect problem(`{ 1..99999999999999999999 añil }`)
    == "6: expected a whole number from 1 to 100000"
  expect problem(`{ 6..2 añil }`) == "3: write the smaller number first: 2..6"
  expect problem(`{ añil 4 }`) == "3: expected a number of threads, `repeat`, `mirror` or `fixed`"
  expect problem(`{ 4 4 añil }`) == "5: expected the name of a yarn"
  expect problem(`{ 4 "añil }`) == "12: expected a closing quote"
  expect problem(`{ 4 " " }`) == "5: a name can't be blank"
  expect problem(`{ repeat 2 { } }`) == "12: these braces need at least one band"
  expect problem(`{ 4 añil `) == "1: this brace is never closed"
}

test "endless nesting is refused" { expect parse(`{ mirror `.repeat(200)) fails TooDeep {} }

// Each step adds to a row of bands that has no range in it. Counts go as high as a file's can.
type Step =
  | stripe(Few, Count)
  | repeat(Count)
  | mirror
  | mirror_around(Few, Count)
  | fixed
  | written_backward  // the row, and then its bands again from the right, with no `mirror`

type Steps = List<Step> where it.size <= 8

// A row as it's written from each edge. It has no list of threads once they're over 100,000.
data Row { text: Text, backward: Text, threads: List<Few>? }

fn stripe_row(color: Few, count: Count) -> Row {
  text = "{count} {[`añil`, `q'an`, `"rosa viejo"`][color]}"
  Row { text, backward: text, threads: List.filled(count, color) }
}

fn joined(left: List<Few>?, right: List<Few>?, times: Count = 1) -> List<Few>? {
  once = (try left) + (try right)
  if times * once.size > 100_000 { return none }
  List.filled_by(times * once.size, at => once[at % once.size])
}

fn Row.reversed(self) -> Row {
  Row { text: @backward, backward: @text, threads: @threads.map(all => all.reversed()) }
}

fn Row.then(self, next: Row) -> Row {
  Row {
    text: "{@text} {next.text}",
    backward: "{next.backward} {@backward}",
    threads: joined(@threads, next.threads),
  }
}

fn Row.inside(self, keyword: Str, times: Count) -> Row {
  Row {
    text: "{keyword} \{ {@text} }",
    backward: "{keyword} \{ {@backward} }",
    threads: joined(@threads, [], times),
  }
}

fn Row.after(self, step: Step) -> Row {
  match step {
    :stripe(color, count) => @then(stripe_row(color, count))
    :repeat(times) => @inside("repeat {times}", times)
    :fixed => @inside("fixed", 1)
    :written_backward => @then(@reversed())
    :mirror => {
      text = "mirror \{ {@text} }"
      Row { text, backward: text, threads: @then(@reversed()).threads }
    }
    :mirror_around(color, count) => {
      center = stripe_row(color, count)
      text = "mirror \{ {@text} } around {center.text}"
      Row { text, backward: text, threads: @then(center).then(@reversed()).threads }
    }
  }
}

test "a row can be fixed, however large, just if it has no range" (first: Count, steps: Steps) {
  var row = stripe_row(0, first)
  var stretchy = Row { text: "1..2 añil", backward: "1..2 añil", threads: none }
  for step in steps {
    row = row.after(step)
    stretchy = stretchy.after(step)
  }

  expect parse("\{ fixed \{ {row.text} } }") == parse("\{ {row.text} }")
  for text in [
    stretchy.text,
    "repeat 1..2 \{ {row.text} }",
    "mirror \{ {row.text} } around 1..2 añil",
  ] {
    expect problem("\{ fixed \{ {text} } }").ends_with("a fixed band can't have a range inside it")
  }
}

fn problem_with_center(center: Str) -> Text {
  problem("\{ mirror \{ 1..9 añil } around {center} }")
}

test "a row with no range can be a center, or be repeated in one, just if it's symmetric" (
  first: Count,
  steps: Steps,
  times: Count,
) {
  var row = stripe_row(0, first)
  for step in steps {
    next = row.after(step)
    if next.threads is not none { row = next }  // A larger center may be refused.
  }

  threads = row.threads else panic("the row was kept within the limit")
  for start in [
    "fixed",
    "repeat {times}",
    "repeat 1..{times}",
    "mirror \{ 1..2 q'an } around fixed",
  ] {
    found = problem_with_center("{start} \{ {row.text} }")
    if threads == threads.reversed() {
      expect found == "no problem"
    } else {
      expect found.contains("a center has to read the same both ways")
    }
  }
}

test "a stripe can be a center at any size, and so can a repeat or a mirror of one" (
  a: Count,
  b: Count,
) {
  for count in ["{a}", "{min(a, b)}..{max(a, b)}"] {
    one = "{count} q'an"
    for center in [one, "repeat {count} \{ {one} }", "mirror \{ {b} añil {one} } around {one}"] {
      expect problem_with_center(center) == "no problem"
    }
  }
}

test "a row with a range can't be a center, even if it's symmetric at its narrowest" {
  expect problem_with_center(
    each(
      `repeat 2 { 1..2 añil  1 q'an  1..2 añil }`,
      `repeat 2 { 1 añil  repeat 1..2 { 1 q'an  1 añil  1 añil }  1 q'an  1 añil }`,
    )
  ).contains("a center has to read the same both ways")
}

test "a center of 100,000 threads is compared to its last pair" {
  expect problem_with_center(`fixed { 49999 añil  2 q'an  49999 añil }`) == "no problem"
  expect problem_with_center(`fixed { 50000 añil  1 q'an  49999 añil }`).contains("a center has to")
}

test "a huge center is judged by its shape alone, without counting out its threads" {
  huge = "{`repeat 100000 { `.repeat(90)}100000 añil{" }".repeat(90)}"
  expect problem_with_center(huge) == "no problem"
  expect problem_with_center("fixed \{ {huge} 1 q'an }").contains("a center has to")
}
