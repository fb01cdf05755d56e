// The warning of a lopsided warp, and the warning of a gap in a piece's run counts.
import random
import server/scenarios { CommandResult, run_command }
import /src/drawn
import /src/main { with_file }
import /src/read_booklet
import /src/recount { Expected }
import /src/small_design { SmallDesign, piece, weaver }
import ./helpers { printed_order, run_drawn, saved_booklet, stripe, wind_sheets }

const lopsided_sheet = """
  Test: belt by Juana
  ===================
  Wind 1 warp of 20 threads, with each thread 140 cm long.
  At 10 threads/cm it weaves 2 cm wide (2 cm asked for).
  Tie a counting cord at each checkpoint, every 40 threads.
  It does NOT read the same from both edges: thread 9 is b from the left and a from the right.

  Wind  Yarn  From  To  Checkpoint
     8  a        1   8
     3  b        9  11
     9  a       12  20  tie 1: 20 wound
  -------------------------------------
  Final count: 17 a + 3 b = 20 threads.

  """

test "a warp whose like ranges come out unlike is said to be lopsided" with scenarios {
  design = SmallDesign { warp: `warp { 2..10 a  3 b  2..10 a }` }
  with_file(design.file(), () => {
    expect run_command("sheets d.warp") == CommandResult {
      stdout: lopsided_sheet,
      stderr: "warp: belt by Juana does NOT read the same from both edges: thread 9 is b from the "
        + "left and a from the right. If that's meant, write `warp asymmetric`.\n",
    }
  })
}

test "bands after a mirror's center get a warning, and the same order" with scenarios {
  design = SmallDesign { warp: `warp { mirror { 2..10 q'an } around 1 b  2 a  1 b }` }
  with_file(design.file(), () => {
    table = """
      Yarn  Length  Weight        Buy  Left over
      a        3 m     1 g  1 × 100 g       99 g
      b        3 m     1 g  1 × 100 g       99 g
      q'an    23 m     3 g  1 × 100 g       97 g
      """
    expected = printed_order(table, "1 × belt by Juana")
    expect run_command("order d.warp") == CommandResult {
      stdout: expected,
      stderr: "warp: belt by Juana does NOT read the same from both edges: thread 1 is q'an from "
        + "the left and b from the right. If that's meant, write `warp asymmetric`.\n",
    }
  })
}

test "a lopsided warp's warning names the first round that differs" with scenarios {
  design = SmallDesign {
    weavers: [weaver("Juana", more: "round 3 threads")],
    pieces: [piece("belt", width: "4.9")],
    warp: `warp { 6 a  2..4 b  10..50 a }`,
  }

  with_file(design.file(), () => {
    expected = """
      Test: belt by Juana
      ===================
      Wind 1 warp of 16 rounds (48 threads), with each thread 140 cm long.
      One round is 3 threads.
      At 10 threads/cm it weaves 4.8 cm wide (4.9 cm asked for).
      Tie a counting cord at each checkpoint, every 14 rounds (42 threads).
      It does NOT read the same from both edges: round 3 is b from the left and a from the right.

      Rounds  Yarn  From  To  Checkpoint
           2  a        1   2
           1  b        3   3
          11  a        4  14  tie 1: 14 rounds (42 threads) wound
      -----------------------------------------------------------
           2  a       15  16  tie 2: 16 rounds (48 threads) wound
      -----------------------------------------------------------
      Final count: 15 a + 1 b = 16 rounds (48 threads).

      """
    expect run_command("sheets d.warp") == CommandResult {
      stdout: expected,
      stderr: "warp: belt by Juana does NOT read the same from both edges: round 3 is b from the "
        + "left and a from the right. If that's meant, write `warp asymmetric`.\n",
    }
  })
}

test "a warp that's meant to be lopsided gets no warning" with scenarios {
  design = SmallDesign { warp: `warp asymmetric { 2..10 a  3 b  2..10 a }` }
  with_file(design.file(), () => {
    lines = lopsided_sheet.lines().filter(line => not line.starts_with("It does NOT"))
    expect run_command("sheets d.warp") == CommandResult { stdout: "{lines.join("\n")}\n" }
  })
}

// Saving into a closed pipe ends the program on the spot.
test "a warning is shown even if the booklet goes into a closed pipe" with scenarios {
  design = SmallDesign { warp: `warp { 19 a  1 b }` }
  with_file(design.file(), () => {
    tool = scenarios.start_command("booklet d.warp --out /dev/stdout")
    tool.close_output()
    expect tool.wait_for_exit(10s) == 141
    expect tool.stderr().starts_with("warp: belt by Juana does NOT read the same from both edges")
  })
}

test "if --out is refused, a warning is still shown, but a refused width isn't" with scenarios {
  design = SmallDesign {
    weavers: [weaver("Juana"), weaver("Ana", loom: "1")],
    warp: `warp { 19 a  1 b }`,
  }

  with_file(design.file(), () => {
    expect run_command("fit d.warp").exit_code == 1
    expect run_command("booklet d.warp --out d.warp") == CommandResult {
      exit_code: 2,
      stderr: "warp: belt by Juana does NOT read the same from both edges: thread 1 is a from the "
        + "left and b from the right. If that's meant, write `warp asymmetric`.\n"
        + "warp: --out would overwrite the design\n",
    }
  })
}

fn run_count_warning(most: Str, fewest: Str) -> Text {
  "warp: {most} stripes, but {fewest}. Compare their previews before you wind.\n"
}

test "two weavers' scarves that don't match get a warning, if the command covers both"
    with scenarios {
  design = SmallDesign {
    weavers: [weaver("Juana", density: "20"), weaver("Ixchel", density: "20.5")],
    pieces: [piece("scarf", width: "22")],
    warp: `warp { mirror { fixed { 12 b } repeat 2..20 { 6..60 a 4 b } } }`,
  }

  table = """
    Test

    Piece  Weaver  Make  Threads     Width  Asked for
    scarf  Juana      1      440     22 cm      22 cm
    scarf  Ixchel     1      448  21.85 cm      22 cm

    """
  warning = "warp: scarf by Juana has 33 stripes, but scarf by Ixchel has 17. "
    + "Compare their previews before you wind.\n"
  with_file(design.file(), () => {
    expect run_command("fit d.warp") == CommandResult { stdout: table, stderr: warning }
    expect run_command("fit d.warp --weaver {each("Juana", "Ixchel")}").stderr == ""
  })
}

test "half as many stripes again is enough, even if asymmetric, and a tie goes to the earlier job"
    with scenarios {
  design = SmallDesign {
    weavers: [weaver("Ixchel"), weaver("Juana", density: "15"), weaver("Catarina")],
    warp: `warp asymmetric { repeat 2..3 { 2 a  3 a  5 b } }`,
  }

  table = """
    Test

    Piece  Weaver    Make  Threads  Width  Asked for
    belt   Ixchel       1       20   2 cm       2 cm
    belt   Juana        1       30   2 cm       2 cm
    belt   Catarina     1       20   2 cm       2 cm

    """
  with_file(design.file(), () => {
    expect run_command("fit d.warp") == CommandResult {
      stdout: table,
      stderr: run_count_warning("belt by Juana has 6", "belt by Ixchel has 4"),
    }
  })
}

test "28 stripes to 20 is too little for a warning" with scenarios {
  design = SmallDesign {
    weavers: [weaver("Ixchel"), weaver("Juana", density: "14"), weaver("Catarina")],
    warp: `warp asymmetric { repeat 1..20 { 1 a  1 b } }`,
  }

  with_file(design.file(), () => {
    outcome = run_command("fit d.warp")
    expect outcome.stdout.contains(" 28 ") and outcome.stderr == ""
  })
}

// A drawn design's weavers seldom differ enough for a warning. These weavers often do, or tie, and
// some of their jobs are refused. The jobs come in any order.
fn draw_run_count_gaps(seed: Int) -> drawn.Design {
  var design = drawn.draw(seed), rng = random.new(seed)
  waves = drawn.Band.repeat(drawn.Range { least: 1, most: 12 }, [stripe(1, 2, 0), stripe(1, 1, 1)])
  design.warp = [stripe(1, 1, rng.below(3)), waves]
  design.weavers = ["Ana", "Eva", "Rosa", "Ixchel"].map(name => drawn.Weaver {
    name,
    density: 100 * (2 + rng.below(4)),
    loom: 100 * (3 + rng.below(6)),
    waste: 0,
    checkpoint: 40,
  })

  design.pieces = ["belt", "scarf", "shawl"].map(name => drawn.Piece {
    name,
    width: 100 * (2 + rng.below(4)),
    tolerance: 50,
    length: 100_00,
    takeup: 0,
  })

  design.makes = []
  var jobs = design.jobs()
  rng.shuffle(edit jobs)
  drawn.Design { ..design, makes: jobs[rng.below(6)..] }
}

test "every command warns of the pieces whose stripes differ, as the model says" (seed: Int)
    with scenarios {
  design = draw_run_count_gaps(seed)
  expected = Expected(design)
  with_file(design.file(), () => {
    warps = wind_sheets(expected)
    for command in ["fit", "preview", "order", "booklet --out out.html"] {
      expect not run_drawn(command, expected, warps).contains("stripes")
    }

    expect expected.check_booklet(read_booklet.read(saved_booklet())) == warps
    first = design.jobs()[0]
    for choice in drawn.choices(first.piece.name, first.weaver.name) {
      _ = wind_sheets(Expected(design, choice))
    }
  })
}

// The test above would still pass if they never did.
test "those designs get from no such warning to one for each piece" with scenarios {
  with_file("", () => {
    var counts = Set<Int>()
    for seed in 0..40 {
      scenarios.write_file("d.warp", draw_run_count_gaps(seed).file())
      _ = counts.add(run_command("fit d.warp").stderr.count("Compare"))
    }

    expect counts == Set.of([0, 1, 2, 3])
  })
}
