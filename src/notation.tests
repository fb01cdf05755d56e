fn parse(text: Str) -> Band {
  var yarns = Names.new("yarn"), declared = tokens.scanner(`añil q'an "rosa viejo"`)
  for _ in 0..3 { _ = yarns.read_new(edit declared) }
  var input = tokens.scanner(text)
  read_group(edit input, yarns)
}

fn problem(text: Str) -> Text {
  _ = parse(text) catch scan.ParseError(e) { return "{e.column}: {e.message}" }
  "no problem"
}

fn stripe(color: bands.Color, least: bands.Count, most: bands.Count) -> Band {
  :stripe(color, Span { least, most })
}

test "reads each kind of band" {
  expect parse(`{ 4 añil  2..6 q'an }`) == :pair(stripe(0, 4, 4), stripe(1, 2, 6))
  expect parse(`{ fixed { 4 "rosa viejo" } }`) == stripe(2, 4, 4)
  expect parse(`{ repeat 2..3 { 4 añil } }`) == :repeat(Span { least: 2, most: 3 }, stripe(0, 4, 4))
  expect parse(`{ mirror { 4 añil } }`) == :mirror(stripe(0, 4, 4), :nothing)
  expect parse(`{ mirror { 4 añil } around 1 q'an }`) == :mirror(stripe(0, 4, 4), stripe(1, 1, 1))
}

test "a row keeps its order" {
  expect parse(`{ 1 añil 2 añil 3 añil }`)
    == :pair(stripe(0, 1, 1), :pair(stripe(0, 2, 2), stripe(0, 3, 3)))
}

test "a name matches whatever its case, and however its accent was typed" {
  expect parse("\u{feff}\{ 4 AN\u{303}IL // a comment\n }") == stripe(0, 4, 4)
}

test "a range can't hide inside a fixed band" {
  expect problem(`{ fixed { mirror { 2..4 añil } } }`)
    == "9: a fixed band can't have a range inside it"
}

test "a mirror can't turn around a lopsided center" {
  expect problem(`{ mirror { 1 añil } around repeat 2 { 1 añil 1 q'an } }`)
    .starts_with("28: a center has to read the same")
}

test "each mistake is named where it is" {
  expect problem(`{ 4 rojo }`) == "5: no yarn named rojo is declared above"
  expect problem(`{ 0 añil }`) == "3: expected a whole number from 1 to 100000"
  expect problem(`{ 1..99999999999999999999 añil }`)
    == "6: expected a whole number from 1 to 100000"
  expect problem(`{ 6..2 añil }`) == "3: write the smaller number first: 2..6"
  expect problem(`{ añil 4 }`) == "3: expected a number of threads, `repeat`, `mirror` or `fixed`"
  expect problem(`{ 4 4 añil }`) == "5: expected the name of a yarn"
  expect problem(`{ 4 "añil }`) == "12: expected a closing quote"
  expect problem(`{ 4 " " }`) == "5: a name can't be blank"
  expect problem(`{ repeat 2 { } }`) == "12: these braces need at least one band"
  expect problem(`{ 4 añil `) == "1: this brace is never closed"
}

test "endless nesting is refused" { expect parse(`{ mirror `.repeat(200)) fails TooDeep {} }
