// These tests run the real main on a simulated machine. So do those in end_to_end/, which has a
// file for each subject.
import random
import server/scenarios { CommandResult, run_command }
import ./drawn
import ./read_booklet
import ./read_screen
import ./recount { Expected, Page }
import ./samples { design_text }
import ./small_design { SmallDesign, piece, three_yarns, weaver }
import ./end_to_end/helpers {
  check_sheets_and_order, printed_order, refusal, rejected, run_drawn, saved_booklet, stripe,
  wind_sheets,
}

// Runs the scene on a machine whose only file, d.warp, holds this text.
pub fn with_file(text: Str, scene: fn()) {
  scenarios.run(main, autostart: false, files: [("d.warp", text)], scene)
}

test "a refusal is shown even if the sheets aren't read to the end" with scenarios {
  with_file(design_text, () => {
    tool = scenarios.start_command("sheets d.warp --weaver Ana")
    tool.close_output()
    exit_code = tool.wait_for_exit(10s)
    expect tool.stderr().starts_with("{refusal}warp: standard output: ")
    expect exit_code == 3
  })
}

test "bad input exits with 2" with scenarios {
  with_file(design_text, () => {
    scenarios.write_file("bad.warp", design_text.replace("3 rojo", "3 roja"))
    expect run_command("fit bad.warp")
      == rejected("bad.warp:8:27: no yarn named roja is declared above")
    expect run_command("fit lost.warp") == rejected("lost.warp: no such file or folder")
    expect run_command("fit d.warp --weaver Eva")
      == rejected("d.warp: nothing to be made matches that --piece or --weaver")
    expect run_command("fit").exit_code == 2
  })
}

test "an option that's given twice is refused, so that neither value is dropped" with scenarios {
  (option, command) = each(
    ("--piece", "order d.warp --piece strap --piece belt"),
    ("--piece", "--piece strap order d.warp --piece belt"),
    ("--weaver", "sheets d.warp --weaver Ana --weaver Rosa"),
    ("--out", "booklet d.warp --out a.html --out b.html"),
  )
  with_file(design_text, () => {
    expect run_command(command) == rejected("{option} was given twice (see --help)")
  })
}

test "order totals each color, and names the warp that it leaves out" with scenarios {
  with_file(design_text + "make 3 belt by Ana make 1 belt by Rosa make 2 strap by Ana", () => {
    // Ana winds 3 × (7 rojo + 8 añil) at 200 cm, and Rosa 7 rojo + 18 añil at 165 cm.
    table = """
      Yarn  Length  Weight       Buy  Left over
      rojo    54 m    54 g  6 × 10 g        6 g
      añil    78 m    39 g  4 × 10 g        1 g
      """
    expected = printed_order(
      table,
      "3 × belt by Ana, 1 × belt by Rosa",
      refused: "2 × strap by Ana",
      title: "Little belt",
    )
    expect run_command("order d.warp")
      == CommandResult { exit_code: 1, stdout: expected, stderr: refusal }
  })
}

test "a booklet has the previews, the sheets, the order and the refusals" with scenarios {
  with_file(design_text, () => {
    expect run_command("booklet d.warp --weaver Ana --out out.html")
      == CommandResult { exit_code: 1, stderr: refusal }
    page = saved_booklet()
    expect page.contains("<rect x='3' width='4' height='1' fill='#000080'/>")
    expect page.contains("<h2>Little belt: belt by Ana</h2>") and page.contains("tie 2: 15 wound")
    expect not page.contains("<h2>Little belt: strap")
    expect page.contains("2 × 10 g") and page.contains("NOT INCLUDED")
    expect page.contains("3.8 cm (19 threads) and 4.2 cm (21 threads)")
  })
}

// A browser prints a table's `thead` again on each page.
test "each printed page of a sheet says whose it is" with scenarios {
  with_file(design_text, () => {
    expect run_command("booklet d.warp --piece belt --weaver Rosa --out out.html")
      == CommandResult {}
    steps = saved_booklet().cut_text(`class="steps"`).1 else panic("there's a sheet")
    expect steps.cut_text("</thead>").0.contains("Little belt: belt by Rosa")
  })
}

test "a name can't put markup in the booklet" with scenarios {
  with_file(design_text.replace(each("rojo", "Ana", `"Little belt"`), `"<script>"`), () => {
    expect run_command("booklet d.warp --piece belt --out out.html") == CommandResult {}
    expect saved_booklet().contains("&lt;script&gt;") and not saved_booklet().contains("<script>")
  })
}

test "a booklet never replaces its design, and one that can't be saved exits with 3"
    with scenarios {
  with_file(design_text, () => {
    expect run_command("booklet d.warp --out ./d.warp")
      == rejected("--out would overwrite the design")
    expect scenarios.read_file("d.warp") == design_text
    expect run_command("booklet d.warp --out lost/out.html").exit_code == 3
  })
}

const not_a_booklet = "--out would overwrite a file that isn't a booklet"

test "a booklet doesn't replace another design" with scenarios {
  other = design_text.replace("Little belt", "Other")
  with_file(design_text, () => {
    scenarios.write_file("other.warp", other)
    before = run_command("fit other.warp")
    expect run_command("booklet d.warp --out other.warp") == rejected(not_a_booklet)
    expect scenarios.read_file("other.warp") == other and run_command("fit other.warp") == before
  })
}

type Naming = directly | by_link | by_link_to_link | by_hard_link

// Returns a name for the file "target".
fn name_target(naming: Naming) -> Path {
  scenarios.main_host().run_function(() => {
    file_details.make_symlink("target", "link")
    file_details.make_symlink("link", "far")
    file_details.make_hard_link("target", "hard")
  })

  match naming {
    :directly => "target"
    :by_link => "link"
    :by_link_to_link => "far"
    :by_hard_link => "hard"
  }
}

// Only an empty file or a booklet is replaced, and no other file changes at all.
fn check_replacing(contents: [u8], naming: Naming) {
  with_file(design_text, () => {
    scenarios.write_file("target", contents)
    out = name_target(naming)
    outcome = run_command("booklet d.warp --piece belt --out {out}")
    after = scenarios.main_host().run_function(() => io.read(out))
    if contents.is_empty() or contents.starts_with("<!doctype html>") {
      expect outcome == CommandResult {}
      expect run_command("booklet d.warp --piece belt --out out.html") == CommandResult {}
      expect after == saved_booklet().bytes
    } else {
      expect outcome == rejected(not_a_booklet) and after == contents
    }

    expect scenarios.read_file("d.warp") == design_text
  })
}

test "whatever a file holds and however it's named, only an empty one or a booklet is replaced" (
  start: Text,
  rest: List<u8>,
  naming: Naming,
) with scenarios {
  check_replacing(concat([each(start, "<!doctype html>"), rest]), naming)
}

test "a file that's nearly a booklet, or nearly a design, isn't replaced" with scenarios {
  contents: Text = each(
    "<!doctype html",
    "<!DOCTYPE html>",
    "<!doctype html >",
    " <!doctype html>",
    "\u{feff}<!doctype html>",
    "\n",
    "// <!doctype html>\n{design_text}",
    design_text.replace("3 rojo", "3 roja"),
  )
  check_replacing(contents.bytes, each(Naming.all))
}

test "an empty file is replaced" with scenarios { check_replacing([], each(Naming.all)) }

test "a file that can't be read is left alone, and exits with 3" with scenarios {
  contents: Text = each(design_text, "<!doctype html>", "")
  with_file(design_text, () => {
    scenarios.write_file("out.html", contents)
    scenarios.main_host().run_function(() => file_details.chmod("out.html", 0o200))
    expect run_command("booklet d.warp --weaver Ana --out out.html")
      == CommandResult { exit_code: 3, stderr: "{refusal}warp: out.html: access is denied\n" }
    expect saved_booklet() == contents
  })
}

test "whatever fails, a file that isn't a booklet stays as it is" with scenarios {
  with_file(design_text, () => {
    scenarios.write_file("other.warp", design_text)
    simulate(() => {
      _ = run_command("booklet d.warp --piece belt --out other.warp")
    })

    expect scenarios.read_file("other.warp") == design_text
  })
}

test "whatever fails, the booklet is the old one or the new one" with scenarios {
  with_file(design_text, () => {
    expect run_command("booklet d.warp --piece belt --weaver Ana --out out.html")
      == CommandResult {}
    scenarios.check_all_or_nothing("booklet d.warp --piece belt --out out.html")
  })
}

test "two runs that write one booklet don't mix their pages" with scenarios {
  command = "booklet d.warp --piece belt --out out.html --weaver"
  with_file(design_text, () => scenarios.check_concurrent("{command} Ana", "{command} Rosa"))
}

const uneven_sheet = """
  Test: belt by Juana
  ===================
  Wind 1 warp of 20 threads, with each thread 140 cm long.
  At 10 threads/cm it weaves 2 cm wide (2 cm asked for).
  Tie a counting cord at each checkpoint, every 40 threads.
  It does NOT read the same from both edges: thread 9 is b from the left and a from the right.

  Wind  Yarn  From  To  Checkpoint
     8  a        1   8
     3  b        9  11
     9  a       12  20  tie 1: 20 wound
  -------------------------------------
  Final count: 17 a + 3 b = 20 threads.

  """

test "a warp whose like ranges come out unlike is said to be lopsided" with scenarios {
  design = SmallDesign { warp: `warp { 2..10 a  3 b  2..10 a }` }
  with_file(design.file(), () => {
    expect run_command("sheets d.warp") == CommandResult {
      stdout: uneven_sheet,
      stderr: "warp: belt by Juana does NOT read the same from both edges: thread 9 is b from the "
        + "left and a from the right. If that's meant, write `warp asymmetric`.\n",
    }
  })
}

test "bands after a mirror's center get a warning, and the same order" with scenarios {
  design = SmallDesign { warp: `warp { mirror { 2..10 q'an } around 1 b  2 a  1 b }` }
  with_file(design.file(), () => {
    table = """
      Yarn  Length  Weight        Buy  Left over
      a        3 m     1 g  1 × 100 g       99 g
      b        3 m     1 g  1 × 100 g       99 g
      q'an    23 m     3 g  1 × 100 g       97 g
      """
    expected = printed_order(table, "1 × belt by Juana")
    expect run_command("order d.warp") == CommandResult {
      stdout: expected,
      stderr: "warp: belt by Juana does NOT read the same from both edges: thread 1 is q'an from "
        + "the left and b from the right. If that's meant, write `warp asymmetric`.\n",
    }
  })
}

test "a warp that's meant to be lopsided gets no warning" with scenarios {
  design = SmallDesign { warp: `warp asymmetric { 2..10 a  3 b  2..10 a }` }
  with_file(design.file(), () => {
    lines = uneven_sheet.lines().filter(line => not line.starts_with("It does NOT"))
    expect run_command("sheets d.warp") == CommandResult { stdout: "{lines.join("\n")}\n" }
  })
}

// Saving into a closed pipe ends the program on the spot.
test "a warning is shown even if the booklet goes into a closed pipe" with scenarios {
  design = SmallDesign { warp: `warp { 19 a  1 b }` }
  with_file(design.file(), () => {
    tool = scenarios.start_command("booklet d.warp --out /dev/stdout")
    tool.close_output()
    expect tool.wait_for_exit(10s) == 141
    expect tool.stderr().starts_with("warp: belt by Juana does NOT read the same from both edges")
  })
}

test "a lopsided warp's warning names the first round that differs" with scenarios {
  design = SmallDesign {
    weavers: [weaver("Juana", more: "round 3 threads")],
    pieces: [piece("belt", width: "4.9")],
    warp: `warp { 6 a  2..4 b  10..50 a }`,
  }

  with_file(design.file(), () => {
    expected = """
      Test: belt by Juana
      ===================
      Wind 1 warp of 16 rounds (48 threads), with each thread 140 cm long.
      One round is 3 threads.
      At 10 threads/cm it weaves 4.8 cm wide (4.9 cm asked for).
      Tie a counting cord at each checkpoint, every 14 rounds (42 threads).
      It does NOT read the same from both edges: round 3 is b from the left and a from the right.

      Rounds  Yarn  From  To  Checkpoint
           2  a        1   2
           1  b        3   3
          11  a        4  14  tie 1: 14 rounds (42 threads) wound
      -----------------------------------------------------------
           2  a       15  16  tie 2: 16 rounds (48 threads) wound
      -----------------------------------------------------------
      Final count: 15 a + 1 b = 16 rounds (48 threads).

      """
    expect run_command("sheets d.warp") == CommandResult {
      stdout: expected,
      stderr: "warp: belt by Juana does NOT read the same from both edges: round 3 is b from the "
        + "left and a from the right. If that's meant, write `warp asymmetric`.\n",
    }
  })
}

// Five scarves that take 210 g of a, 70 g of b and no q'an.
const scarves = SmallDesign {
  weavers: [weaver("Juana"), weaver("Ixchel", waste: "25", more: "round 2 threads")],
  pieces: [piece("scarf", width: "40")],
  warp: `warp { mirror { 150 a } around 100 b }`,
  makes: ["make 5 scarf by Juana"],
}

test "the order uses what we have first, and doesn't write it back" with scenarios {
  design = SmallDesign { ..scarves, yarns: three_yarns(a: "have 120 g") }
  table = """
    Yarn   Length  Weight   Have        Buy  Left over
    a     2,100 m   210 g  120 g  1 × 100 g       10 g
    b       700 m    70 g    0 g  1 × 100 g       30 g
    """
  with_file(design.file(), () => {
    expect run_command("order d.warp")
      == CommandResult { stdout: printed_order(table, "5 × scarf by Juana") }
    expect scenarios.read_file("d.warp") == design.file()
  })
}

test "just enough on the shelf buys none, and a gram less buys a cone" with scenarios {
  design = SmallDesign { ..scarves, yarns: three_yarns(a: "have 210 g", b: "have 69 g") }
  table = """
    Yarn   Length  Weight   Have        Buy  Left over
    a     2,100 m   210 g  210 g       none        0 g
    b       700 m    70 g   69 g  1 × 100 g       99 g
    """
  with_file(design.file(), () => {
    expect run_command("order d.warp")
      == CommandResult { stdout: printed_order(table, "5 × scarf by Juana") }
  })
}

test "more than a cone can be left over, and a yarn that isn't used has no row" with scenarios {
  design = SmallDesign {
    ..scarves,
    yarns: three_yarns(a: "have 100000 g", b: "have 1500 g", qan: "have 500 g"),
  }

  table = """
    Yarn   Length  Weight       Have   Buy  Left over
    a     2,100 m   210 g  100,000 g  none   99,790 g
    b       700 m    70 g    1,500 g  none    1,430 g
    """
  with_file(design.file(), () => {
    expect run_command("order d.warp")
      == CommandResult { stdout: printed_order(table, "5 × scarf by Juana") }
  })
}

test "the Have column is left out if every row would say 0 g" with scenarios {
  design = SmallDesign { ..scarves, yarns: three_yarns(a: "have 0 g", qan: "have 500 g") }
  table = """
    Yarn   Length  Weight        Buy  Left over
    a     2,100 m   210 g  3 × 100 g       90 g
    b       700 m    70 g  1 × 100 g       30 g
    """
  with_file(design.file(), () => {
    expect run_command("order d.warp")
      == CommandResult { stdout: printed_order(table, "5 × scarf by Juana") }
  })
}

test "the weavers share one shelf, and an order for one of them counts none of it" with scenarios {
  design = SmallDesign {
    ..scarves,
    yarns: three_yarns(a: "have 150 g", b: "have 84 g"),
    makes: scarves.makes + ["make 1 scarf by Ixchel"],
  }

  together = """
    Yarn   Length  Weight   Have        Buy  Left over
    a     2,505 m   251 g  150 g  2 × 100 g       99 g
    b       835 m    84 g   84 g       none        0 g
    """
  alone = """
    Yarn  Length  Weight        Buy  Left over
    a      405 m    41 g  1 × 100 g       59 g
    b      135 m    14 g  1 × 100 g       86 g
    """
  with_file(design.file(), () => {
    expect run_command("order d.warp") == CommandResult {
      stdout: printed_order(together, "5 × scarf by Juana, 1 × scarf by Ixchel"),
    }

    expect run_command("order d.warp --weaver Ixchel") == CommandResult {
      stdout: printed_order(alone, "1 × scarf by Ixchel", is_shelf_left_out: true),
    }
  })
}

// The order for Juana's scarves, when they're only part of the work.
fn all_bought() -> Text {
  table = """
    Yarn   Length  Weight        Buy  Left over
    a     2,100 m   210 g  3 × 100 g       90 g
    b       700 m    70 g  1 × 100 g       30 g
    """
  printed_order(table, "5 × scarf by Juana", is_shelf_left_out: true)
}

test "an order for part of the work leaves the shelf alone, and says so" with scenarios {
  design = SmallDesign {
    ..scarves,
    yarns: three_yarns(a: "have 250 g"),
    makes: scarves.makes + ["make 5 scarf by Ixchel"],
  }

  with_file(design.file(), () => {
    expect run_command("order d.warp --weaver Juana") == CommandResult { stdout: all_bought() }
    expect run_command("booklet d.warp --weaver Juana --out out.html") == CommandResult {}
    Page { rows, below, .. } = read_booklet.read(saved_booklet()).order.page
    printed = read_screen.order(all_bought())
    expect rows == printed.rows and below == printed.below
  })
}

test "a job that's left out makes an order partial, even if it would be refused" with scenarios {
  design = SmallDesign {
    ..scarves,
    yarns: three_yarns(b: "have 70 g"),
    pieces: scarves.pieces + [piece("shawl", width: "65", length: "200")],
    makes: scarves.makes + ["make 1 shawl by Juana"],
  }

  with_file(design.file(), () => {
    expect run_command("order d.warp --piece scarf") == CommandResult { stdout: all_bought() }
  })
}

test "an option that leaves no job out still uses the shelf" with scenarios {
  design = SmallDesign {
    ..scarves,
    yarns: three_yarns(a: "have 250 g"),
    makes: scarves.makes + ["make 5 scarf by Ixchel"],
  }

  table = """
    Yarn   Length  Weight   Have        Buy  Left over
    a     4,125 m   413 g  250 g  2 × 100 g       37 g
    b     1,375 m   138 g    0 g  2 × 100 g       62 g
    """
  with_file(design.file(), () => {
    expect run_command("order d.warp --piece scarf")
      == CommandResult { stdout: printed_order(table, "5 × scarf by Juana, 5 × scarf by Ixchel") }
  })
}

test "a partial order doesn't speak of the shelf if we have none of its yarns" with scenarios {
  design = SmallDesign {
    ..scarves,
    yarns: three_yarns(a: "have 0 g", qan: "have 500 g"),
    makes: scarves.makes + ["make 5 scarf by Ixchel"],
  }

  table = """
    Yarn   Length  Weight        Buy  Left over
    a     2,025 m   203 g  3 × 100 g       97 g
    b       675 m    68 g  1 × 100 g       32 g
    """
  with_file(design.file(), () => {
    expect run_command("order d.warp --weaver Ixchel")
      == CommandResult { stdout: printed_order(table, "5 × scarf by Ixchel") }
  })
}

test "a mistake in what we have is shown where it's written" with scenarios {
  (yarns, line) = each((three_yarns(a: "have 12.5 g"), 2), (three_yarns(b: "have 100001 g"), 3))
  with_file(SmallDesign { ..scarves, yarns }.file(), () => {
    expect run_command("order d.warp")
      == rejected("d.warp:{line}:56: expected whole grams such as 300 g, from 0 to 100000")
  })
}

fn unlike(most: Str, fewest: Str) -> Text {
  "warp: {most} stripes, but {fewest}. Compare their previews before you wind.\n"
}

test "two weavers' scarves that don't match get a warning, if the command covers both"
    with scenarios {
  design = SmallDesign {
    weavers: [weaver("Juana", density: "20"), weaver("Ixchel", density: "20.5")],
    pieces: [piece("scarf", width: "22")],
    warp: `warp { mirror { fixed { 12 b } repeat 2..20 { 6..60 a 4 b } } }`,
  }

  table = """
    Test

    Piece  Weaver  Make  Threads     Width  Asked for
    scarf  Juana      1      440     22 cm      22 cm
    scarf  Ixchel     1      448  21.85 cm      22 cm

    """
  warning = "warp: scarf by Juana has 33 stripes, but scarf by Ixchel has 17. "
    + "Compare their previews before you wind.\n"
  with_file(design.file(), () => {
    expect run_command("fit d.warp") == CommandResult { stdout: table, stderr: warning }
    expect run_command("fit d.warp --weaver {each("Juana", "Ixchel")}").stderr == ""
  })
}

test "half as many stripes again is enough, even if asymmetric, and a tie goes to the earlier job"
    with scenarios {
  design = SmallDesign {
    weavers: [weaver("Ixchel"), weaver("Juana", density: "15"), weaver("Catarina")],
    warp: `warp asymmetric { repeat 2..3 { 2 a  3 a  5 b } }`,
  }

  table = """
    Test

    Piece  Weaver    Make  Threads  Width  Asked for
    belt   Ixchel       1       20   2 cm       2 cm
    belt   Juana        1       30   2 cm       2 cm
    belt   Catarina     1       20   2 cm       2 cm

    """
  with_file(design.file(), () => {
    expect run_command("fit d.warp") == CommandResult {
      stdout: table,
      stderr: unlike("belt by Juana has 6", "belt by Ixchel has 4"),
    }
  })
}

test "28 stripes to 20 is too little for a warning" with scenarios {
  design = SmallDesign {
    weavers: [weaver("Ixchel"), weaver("Juana", density: "14"), weaver("Catarina")],
    warp: `warp asymmetric { repeat 1..20 { 1 a  1 b } }`,
  }

  with_file(design.file(), () => {
    outcome = run_command("fit d.warp")
    expect outcome.stdout.contains(" 28 ") and outcome.stderr == ""
  })
}

test "every command reports a drawn design's warnings and refusals when its output is lost" (
  seed: Int,
) with scenarios {
  design = drawn.draw(seed)
  expected = Expected(design)
  command = each("fit", "sheets", "preview", "order", "booklet --out lost/out.html")
  with_file(design.file(), () => {
    messages = expected.messages(wind_sheets(expected))
    tool = scenarios.start_command("{command} d.warp")
    tool.close_output()
    exit_code = tool.wait_for_exit(10s)
    expect tool.stderr().starts_with(messages)

    has_nothing_to_print = expected.made.is_empty() and command is "fit" | "sheets" | "preview"
    expect exit_code == if has_nothing_to_print { 1 } else { 3 }
  })
}

test "--piece and --weaver give the sheets and the order for just those warps" (seed: Int)
    with scenarios {
  design = drawn.draw(seed)
  jobs = design.jobs()
  drawn.Job { piece, weaver, .. } = jobs[jobs.size - 1]
  with_file(design.file(), () => {
    for choice in drawn.choices(piece.name.upper_ascii(), weaver.name.lower_ascii()) {
      check_sheets_and_order(Expected(design, choice))
    }
  })
}

// Returns the choices for some orders that cover each job once.
fn divide(design: drawn.Design, edit rng: random.Rng) -> List<drawn.Choice> {
  var orders = List<drawn.Choice>(), left = design.jobs()
  while rng.choice(left) is some(job) {
    choice = drawn.choices(job.piece.name, job.weaver.name)[rng.below(3)]
    covered = choice.jobs_in(design)
    if not covered.all(other => left.has(other)) { continue }
    orders.push(choice)
    left.retain(other => not covered.has(other))
  }

  orders
}

test "however the work is divided among orders, they and the shelf are enough for it" (seed: Int)
    with scenarios {
  var design = drawn.draw(seed), rng = random.new(seed)
  expected = Expected(design)
  with_file(design.file(), () => {
    used_cm = expected.used_cm(wind_sheets(expected))

    // A shelf with a share of what's needed is the one that it hurts most to count twice.
    for color, edit yarn in design.yarns {
      yarn.have = min(rng.below(used_cm[color] * 10 / yarn.meters_per_kg + 2), 100_000)
    }

    scenarios.write_file("d.warp", design.file())
    orders = divide(design, edit rng)
      .map(choice => read_screen.order(run_command("order d.warp {choice.options()}").stdout))
    for color, yarn in design.yarns {
      grams = (yarn.have else 0) + orders.sum(order => order.grams_to_buy(yarn.name))
      expect grams * yarn.meters_per_kg >= used_cm[color] * 10
    }
  })
}

test "a drawn design's booklet winds the same warps, and draws each thread in its color" (seed: Int)
    with scenarios {
  design = drawn.draw(seed)
  expected = Expected(design)
  with_file(design.file(), () => {
    warps = wind_sheets(expected)
    expect run_drawn("booklet --out out.html", expected, warps) == ""
    expect expected.check_booklet(read_booklet.read(saved_booklet())) == warps
  })
}

// A drawn design's weavers seldom differ enough for a warning. These weavers often do, or tie, and
// some of their jobs are refused. The jobs come in any order.
fn draw_unlike_weavers(seed: Int) -> drawn.Design {
  var design = drawn.draw(seed), rng = random.new(seed)
  waves = drawn.Band.repeat(drawn.Range { least: 1, most: 12 }, [stripe(1, 2, 0), stripe(1, 1, 1)])
  design.warp = [stripe(1, 1, rng.below(3)), waves]
  design.weavers = ["Ana", "Eva", "Rosa", "Ixchel"].map(name => drawn.Weaver {
    name,
    density: 100 * (2 + rng.below(4)),
    loom: 100 * (3 + rng.below(6)),
    waste: 0,
    checkpoint: 40,
  })

  design.pieces = ["belt", "scarf", "shawl"].map(name => drawn.Piece {
    name,
    width: 100 * (2 + rng.below(4)),
    tolerance: 50,
    length: 100_00,
    takeup: 0,
  })

  design.makes = []
  var jobs = design.jobs()
  rng.shuffle(edit jobs)
  drawn.Design { ..design, makes: jobs[rng.below(6)..] }
}

test "every command warns of the pieces whose stripes differ, as the model says" (seed: Int)
    with scenarios {
  design = draw_unlike_weavers(seed)
  expected = Expected(design)
  with_file(design.file(), () => {
    warps = wind_sheets(expected)
    for command in ["fit", "preview", "order", "booklet --out out.html"] {
      expect not run_drawn(command, expected, warps).contains("stripes")
    }

    expect expected.check_booklet(read_booklet.read(saved_booklet())) == warps
    first = design.jobs()[0]
    for choice in drawn.choices(first.piece.name, first.weaver.name) {
      _ = wind_sheets(Expected(design, choice))
    }
  })
}

// The test above would still pass if they never did.
test "those designs get from no such warning to one for each piece" with scenarios {
  with_file("", () => {
    var counts = Set<Int>()
    for seed in 0..40 {
      scenarios.write_file("d.warp", draw_unlike_weavers(seed).file())
      _ = counts.add(run_command("fit d.warp").stderr.count("Compare"))
    }

    expect counts == Set.of([0, 1, 2, 3])
  })
}

// Returns what each command gives for the design, with the yarn order cut out, and the booklet too.
fn all_but_the_order(design: drawn.Design) -> (List<CommandResult>, Text) {
  scenarios.write_file("d.warp", design.file())
  var outcomes = ["fit", "sheets", "preview", "booklet --out out.html"].map(
    command => run_command("{command} d.warp")
  )
  outcomes.push(CommandResult { ..run_command("order d.warp"), stdout: "" })
  expect scenarios.read_file("d.warp") == design.file()
  (outcomes, saved_booklet().cut_text("yarn order</h2>").0)
}

type ShelfGrams = Int where 0 <= it <= 100_000

test "what we have changes nothing but a drawn design's order" (seed: Int, shelf: [ShelfGrams; 4])
    with scenarios {
  var bare = drawn.draw(seed), stocked = drawn.draw(seed)
  for color, grams in shelf {
    bare.yarns[color].have = none
    stocked.yarns[color].have = grams
  }

  with_file(bare.file(), () => { expect all_but_the_order(stocked) == all_but_the_order(bare) })
}
