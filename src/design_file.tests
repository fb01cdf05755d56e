import random
import ./drawn
import ./samples { design_text }

fn problem(text: Str) -> Text {
  _ = parse(text) catch e { return "{e.line}: {e.message}" }
  "no problem"
}

fn problem_with(from: Str, to: Str) -> Text { problem(design_text.replace(from, to)) }

test "reads every field, and fills in those that are optional" {
  found = parse(design_text)
  expect found.title == "Little belt"
  expect found.yarns[1] == Yarn { name: "añil", rgb: 0x80, meters_per_kg: 2000, cone_grams: 10 }
  expect found.jobs[1] == Job {
    piece: Piece { name: "belt", width: 3, tolerance: 0.5, length: 150, takeup: 10 },
    weaver: Weaver { name: "Rosa", density: 8.5, loom: 20, waste: 0, round: 1, checkpoint: 40 },
    copies: 1,
  }

  expect found.jobs[2].piece.tolerance == 0
  expect found.jobs[2].weaver.checkpoint == 10 and found.jobs[2].weaver.waste == 35
}

test "everyone makes one of everything, unless the file says who makes what" {
  expect parse(design_text).jobs.map(job => job.label())
    == ["belt by Ana", "belt by Rosa", "strap by Ana", "strap by Rosa"]
  jobs = parse(design_text + "make 3 strap by rosa").jobs
  expect jobs.map(job => "{job.copies} {job.label()}") == ["3 strap by Rosa"]
}

test "a mistake in a field is named" {
  expect problem_with("waste 35 cm", "") == "4: Ana needs something like `waste 30 cm`"
  expect problem_with("width 3 cm", "width 3 cm width 4 cm") == "6: `width` is given twice"
  expect problem_with("cone", "skein") == "2: expected color, runs, cone, have or a closing brace"
  expect problem_with("#cc0000", "#c00") == "2: expected a color such as #23356b"
  expect problem_with("3 cm", each("3 in", "3", "-3 cm", "3,5 cm", "3.001 cm", "100001 cm"))
    == "6: expected a length such as 24.75 cm, up to 100000"
  expect problem_with("150 cm", "0 cm") == "6: this has to be more than 0 cm"
  expect problem_with("20 cm", "0 cm") == "4: this has to be more than 0 cm"
  expect problem_with("10%", "101%") == "6: expected a whole percentage from 0% to 100%"
  expect problem_with("8.5", "0").starts_with("5: expected a density")
  expect problem_with("8.5", each("0.01", "5001"))
    == "5: a loom has to hold from 1 to 100000 threads"
}

test "what we have is given anywhere among a yarn's fields, and is 0 if it's left out" {
  grams = each(0, 1, 300, 100_000)
  field = each("color #cc0000", "runs 1000 m/kg", "runs 1000 m/kg cone 10 g")
  text = design_text.replace(field, each("have {grams} g {field}", "{field} have {grams} g"))
  [rojo, anil] = parse(design_text).yarns else panic("the sample has two yarns")
  expect parse(text).yarns == [Yarn { ..rojo, shelf_grams: grams }, Yarn { ..anil, shelf_grams: 0 }]
}

test "what we have is whole grams, up to 100,000, and is given once" {
  weight = each(
    "100001 g",
    "99999999999999999999 g",
    "-1 g",
    "+1 g",
    "12.5 g",
    "12.0 g",
    "1.200 g",
    "1,200 g",
    "1 200 g",
    "2 kg",
    "300 grams",
    "300",
    "g",
    "",
  )
  expect problem_with("cone", "have {weight} cone")
    == "2: expected whole grams such as 300 g, from 0 to 100000"
  expect problem_with("cone", "have 0 g have 0 g cone") == "2: `have` is given twice"
}

fn with_winding(fields: Str) -> Text { design_text.replace("checkpoint 10 threads", fields) }

test "a round has from 1 to 8 threads, and is just one weaver's" {
  round = each(1..=8)
  jobs = parse(with_winding("round {round} threads")).jobs
  expect jobs[0].weaver.round == round and jobs[1].weaver.round == 1
}

test "any other round is a mistake" {
  round =
    each("0 threads", "9 threads", "100001 threads", "-2 threads", "2.5 threads", "2", "2 rounds")
  expect problem(with_winding("round {round}"))
    == "4: expected a round such as 2 threads, from 1 to 8"
}

fn checkpoint_with(fields: Str) -> Int { parse(with_winding(fields)).jobs[0].weaver.checkpoint }

test "a checkpoint is given in threads or in rounds, before or after the round" {
  checkpoint = each("checkpoint 20 rounds", "checkpoint 60 threads")
  expect checkpoint_with(each("{checkpoint} round 3 threads", "round 3 threads {checkpoint}")) == 20
  expect checkpoint_with("checkpoint 20 rounds") == 20
}

test "a checkpoint that's left out is 40 threads, rounded up to whole rounds" {
  (round, count) = each((1, 40), (2, 20), (3, 14), (4, 10), (5, 8), (6, 7), (7, 6), (8, 5))
  expect checkpoint_with("round {round} threads") == count
}

test "a checkpoint has to be whole rounds, of up to 100,000 threads, and have its unit" {
  expect checkpoint_with("checkpoint {each("12500 rounds", "100000 threads")} round 8 threads")
    == 12_500
  (checkpoint, message) = each(
    (
      "50 threads",
      "a checkpoint has to be a whole number of rounds, and 50 isn't a multiple of 8 threads",
    ),
    (
      "4 threads",
      "a checkpoint has to be a whole number of rounds, and 4 isn't a multiple of 8 threads",
    ),
    ("12501 rounds", "a checkpoint can come to 100000 threads at most, and this is 100008"),
    ("0 rounds", "expected a whole number from 1 to 100000"),
    ("16", "expected `threads` or `rounds`"),
  )
  fields =
    each("checkpoint {checkpoint} round 8 threads", "round 8 threads checkpoint {checkpoint}")
  expect problem(with_winding(fields)) == "4: {message}"
}

test "most units may run into the next field" {
  (original, fields) = each(
    ("runs 1000 m/kg cone 10 g", "runs 1000 m/kg|cone 10 g|have 5 g"),
    ("density 5 threads/cm loom", "density 5 threads/cm|loom"),
    ("checkpoint 10 threads", "round 2 threads|checkpoint 4 rounds"),
    ("checkpoint 10 threads", "checkpoint 4 rounds|round 2 threads"),
    ("checkpoint 10 threads", "checkpoint 8 threads|round 2 threads"),
    ("takeup 10%", "takeup 10%|tolerance 1 cm"),
  )
  expect parse(design_text.replace(original, fields.replace("|", "")))
    == parse(design_text.replace(original, fields.replace("|", " ")))
}

test "a length and what we have must end with their units" {
  expect problem_with("20 cm waste", "20 cmwaste")
    == "4: expected a length such as 24.75 cm, up to 100000"
  expect problem_with("cone", "have 5 gcone")
    == "2: expected whole grams such as 300 g, from 0 to 100000"
}

test "a wrong unit after a yarn's length or cone is named where it should be" {
  (from, to, column, message) = each(
    ("1000 m/kg", "1000 yd/lb", 37, "expected `m/kg`"),
    ("10 g", "10 kg", 50, "expected `g`"),
    ("10 g", "10 grams", 51, "expected color, runs, cone, have or a closing brace"),
  )
  _ = parse(design_text.replace(from, to)) catch e {
    expect e.line == 2 and e.column == column and e.message == message
    return
  }

  panic("the file was accepted")
}

// A guess at any of these would give a wrong warp or a short order.
test "a field that's required is never filled in" {
  field = each(
    "color #cc0000",
    "runs 1000 m/kg",
    "cone 10 g",
    "density 5 threads/cm",
    "loom 20 cm",
    "waste 35 cm",
    "width 3 cm",
    "length 150 cm",
    "takeup 10%",
  )
  expect problem_with(field, "").contains("needs something like `{field.cut(' ').0} ")
}

test "a mistake in a statement is named" {
  expect problem("") == "1: the file has no `design` line"
  expect problem("design x") == "1: the file has no `warp`"
  expect problem_with("weaver", "// weaver") == "9: the file has no `weaver`"
  expect problem_with("piece", "// piece") == "9: the file has no `piece`"
  expect problem_with("Rosa", "ANA") == "5: there's already a weaver named ANA"
  expect problem(design_text + `warp { 1 rojo }`) == "9: a file has only one `warp`"
  expect problem(design_text + "}") == "9: expected design, yarn, weaver, piece, warp or make"
  expect problem(design_text + "make 1 belt Ana") == "9: expected `by` and a weaver"
  expect problem(design_text + "make 1 belt by Eva") == "9: no weaver named Eva is declared above"
  expect problem(design_text + "make 1 belt by Ana make 2 belt by Ana")
    == "9: belt by Ana is already listed"
  expect problem("warp " + `{ mirror `.repeat(200)) == "1: the bands are nested too deeply"
}

test "a damaged file is read or refused, without a panic" (position: u16, new_byte: u8?) {
  var bytes = copy design_text.bytes
  at = Int(position) % bytes.size
  if new_byte is some(byte) { bytes[at] = byte } else { bytes.truncate(at) }
  _ = problem(bytes.utf8_lossy())
}

test "a comment doesn't hide the `make` lines in a file whose lines end in CR" {
  text = (design_text + "// for March\nmake 60 belt by Ana\n").replace("\n", "\r")
  expect parse(text).jobs.map(job => "{job.copies} {job.label()}") == ["60 belt by Ana"]
}

// All that Unicode says must end a line.
const line_ends: List<Text> = [
  "\n",
  "\r\n",
  "\r",
  "\u{b}",
  "\u{c}",
  "\u{85}",
  "\u{2028}",
  "\u{2029}",
]

test "comments and line breaks never change a drawn design" (seed: Int) {
  plain = drawn.draw(seed).file()
  comments = ["", "//", "// 4 añil", `// the "lake } … make 2`]
  var rng = random.new(seed), commented = ""

  // Two spaces come between bands, so this gives each band a line.
  for line in plain.replace("  ", "\n").lines() {
    commented.add(
      "{line}{comments[rng.below(comments.size)]}{line_ends[rng.below(line_ends.size)]}"
    )
  }

  expect parse(commented) == parse(plain)
}

test "a mistake is placed on its line, however the lines end" {
  expect problem(design_text.replace("3 rojo", "3 roja").replace("\n", each(line_ends)))
    == "8: no yarn named roja is declared above"
}

test "a point that sets off thousands isn't taken for a decimal point" {
  expect problem_with("150 cm", "1.200 cm") == "6: expected a length such as 24.75 cm, up to 100000"
}

type Digit = Int where 0 <= it <= 9
type Places = List<Digit> where it.size <= 3

test "each measure is read exactly if it has up to two decimal places, and refused if it has more" (
  places: Places,
) {
  (field, whole) = each(
    ("density", 5),
    ("loom", 20),
    ("waste", 35),
    ("width", 4),
    ("tolerance", 0),
    ("length", 50),
  )
  digits = places + List.filled(each(0..=3), Digit(0))
  fraction = digits.map(digit => "{digit}").join("")
  text = design_text.replace("{field} {whole} ", "{field} {whole}.{fraction} ")
  if digits.size > 2 {
    expect problem(text)
      .contains(if field == "density" { "expected a density" } else { "expected a length" })
    return
  }

  Job { piece, weaver, .. } = parse(text + "make 1 strap by Ana").jobs[0]
  hundredths = match field {
    "density" => weaver.density.units
    "loom" => weaver.loom.units
    "waste" => weaver.waste.units
    "width" => piece.width.units
    "tolerance" => piece.tolerance.units
    else => piece.length.units
  }

  expect hundredths == 100 * whole + 10 * (digits.get(0) else 0) + (digits.get(1) else 0)
}
