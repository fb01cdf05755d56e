// How names are matched, in the file and on the command line.
import server/scenarios { CommandResult, run_command }
import /src/main { with_file }
import /src/small_design { SmallDesign, piece, three_yarns, weaver, yarn }
import ./helpers { printed_order, rejected }

test "a name is found with another apostrophe, and printed as it was declared" with scenarios {
  design = SmallDesign {
    weavers: [weaver("B'eleje'")],
    warp: `warp { mirror { 4 q’an  2..10 a } around 2 Qʼan }`,
  }

  with_file(design.file(), () => {
    table = """
      Yarn  Length  Weight        Buy  Left over
      a       14 m     2 g  1 × 100 g       98 g
      q'an    14 m     2 g  1 × 100 g       98 g
      """
    expected = printed_order(table, "1 × belt by B'eleje'")
    expect run_command("order d.warp --weaver b’eleje’") == CommandResult { stdout: expected }
  })
}

test "a name with another apostrophe is a duplicate" with scenarios {
  design = SmallDesign { yarns: three_yarns() + [yarn("q’an", "#ffff00")], warp: `warp { 20 a }` }
  with_file(design.file(), () => {
    expect run_command("order d.warp") == rejected("d.warp:5:6: there's already a yarn named q’an")
  })
}

const apostrophes: List<Text> = ["'", "’", "‘", "ʼ"]

// An apostrophe can go at each star.
const name_patterns: List<Text> = ["q*an", "*aq", "b*eleje*", `"k*o ja*"`]

// Declares a yarn, a weaver and a piece with one name, and then uses them by another.
fn one_name_text(declared: Str, used: Str) -> Text {
  SmallDesign {
    yarns: three_yarns()[..2] + [yarn(declared, "#f0c040")],
    weavers: [weaver(declared)],
    pieces: [piece(declared, width: "2")],
    warp: "warp \{ 20 {used} }",
    makes: ["make 1 {used} by {used}"],
  }.file()
}

test "wherever a name is used, its kind of apostrophe changes nothing" with scenarios {
  pattern = each(name_patterns)
  declared = pattern.replace("*", each(apostrophes))
  used = pattern.replace("*", each(apostrophes))
  typed = "\"{used.trim_chars(`"`)}\""
  with_file(one_name_text(declared, declared), () => {
    plain = run_command("sheets d.warp")
    name = declared.trim_chars(`"`)
    expect plain.stdout.starts_with("Test: {name} by {name}\n")
    expect plain.stdout.ends_with("20 {name} = 20 threads.\n")

    scenarios.write_file("d.warp", one_name_text(declared, used))
    expect run_command("sheets d.warp --piece {typed} --weaver {typed}") == plain
  })
}

test "no name can be declared again with any kind of apostrophe" with scenarios {
  pattern = each(name_patterns)
  first = pattern.replace("*", each(apostrophes))
  second = pattern.replace("*", each(apostrophes))
  with_file("", () => {
    for kind in ["yarn", "weaver", "piece"] {
      scenarios.write_file("d.warp", "{one_name_text(first, first)}{kind} {second}")
      outcome = run_command("fit d.warp")
      expect outcome.exit_code == 2 and outcome.stderr.contains("there's already a {kind} named")
    }
  })
}

test "a name without its apostrophe is another name" with scenarios {
  declared = "q{each(apostrophes)}an"
  with_file(one_name_text(declared, declared), () => {
    expect run_command("fit d.warp {each("--piece", "--weaver")} qan")
      == rejected("d.warp: nothing to be made matches that --piece or --weaver")
    scenarios.write_file("d.warp", one_name_text(declared, "qan"))
    expect run_command("fit d.warp") == rejected("d.warp:7:11: no yarn named qan is declared above")
  })
}
