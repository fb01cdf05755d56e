// The yarn order, and how it uses the shelf.
import random
import server/scenarios { CommandResult, run_command }
import /src/drawn
import /src/main { with_file }
import /src/read_booklet
import /src/read_screen
import /src/recount { Expected, Page }
import /src/samples { design_text }
import /src/small_design { SmallDesign, piece, three_yarns, weaver }
import ./helpers {
  belts_and_straps, loom_refusal, printed_order, refusal, rejected, saved_booklet, wind_sheets,
}

test "order totals each color, and names the warp that it leaves out" with scenarios {
  with_file(design_text + "make 3 belt by Ana make 1 belt by Rosa make 2 strap by Ana", () => {
    // Ana winds 3 × (7 rojo + 8 añil) at 200 cm, and Rosa 7 rojo + 18 añil at 165 cm.
    table = """
      Yarn  Length  Weight       Buy  Left over
      rojo    54 m    54 g  6 × 10 g        6 g
      añil    78 m    39 g  4 × 10 g        1 g
      """
    expected = printed_order(
      table,
      "3 × belt by Ana, 1 × belt by Rosa",
      refused: "2 × strap by Ana",
      title: "Little belt",
    )
    expect run_command("order d.warp")
      == CommandResult { exit_code: 1, stdout: expected, stderr: refusal }
  })
}

// Five scarves that take 210 g of a, 70 g of b and no q'an.
const scarves = SmallDesign {
  weavers: [weaver("Juana"), weaver("Ixchel", waste: "25", more: "round 2 threads")],
  pieces: [piece("scarf", width: "40")],
  warp: `warp { mirror { 150 a } around 100 b }`,
  makes: ["make 5 scarf by Juana"],
}

test "the order uses what we have first, and doesn't write it back" with scenarios {
  design = SmallDesign { ..scarves, yarns: three_yarns(a: "have 120 g") }
  table = """
    Yarn   Length  Weight   Have        Buy  Left over
    a     2,100 m   210 g  120 g  1 × 100 g       10 g
    b       700 m    70 g    0 g  1 × 100 g       30 g
    """
  with_file(design.file(), () => {
    expect run_command("order d.warp")
      == CommandResult { stdout: printed_order(table, "5 × scarf by Juana") }
    expect scenarios.read_file("d.warp") == design.file()
  })
}

test "just enough on the shelf buys none, and a gram less buys a cone" with scenarios {
  design = SmallDesign { ..scarves, yarns: three_yarns(a: "have 210 g", b: "have 69 g") }
  table = """
    Yarn   Length  Weight   Have        Buy  Left over
    a     2,100 m   210 g  210 g       none        0 g
    b       700 m    70 g   69 g  1 × 100 g       99 g
    """
  with_file(design.file(), () => {
    expect run_command("order d.warp")
      == CommandResult { stdout: printed_order(table, "5 × scarf by Juana") }
  })
}

test "more than a cone can be left over, and a yarn that isn't used has no row" with scenarios {
  design = SmallDesign {
    ..scarves,
    yarns: three_yarns(a: "have 100000 g", b: "have 1500 g", qan: "have 500 g"),
  }

  table = """
    Yarn   Length  Weight       Have   Buy  Left over
    a     2,100 m   210 g  100,000 g  none   99,790 g
    b       700 m    70 g    1,500 g  none    1,430 g
    """
  with_file(design.file(), () => {
    expect run_command("order d.warp")
      == CommandResult { stdout: printed_order(table, "5 × scarf by Juana") }
  })
}

test "the Have column is left out if every row would say 0 g" with scenarios {
  design = SmallDesign { ..scarves, yarns: three_yarns(a: "have 0 g", qan: "have 500 g") }
  table = """
    Yarn   Length  Weight        Buy  Left over
    a     2,100 m   210 g  3 × 100 g       90 g
    b       700 m    70 g  1 × 100 g       30 g
    """
  with_file(design.file(), () => {
    expect run_command("order d.warp")
      == CommandResult { stdout: printed_order(table, "5 × scarf by Juana") }
  })
}

test "a mistake in what we have is shown where it's written" with scenarios {
  (yarns, line) = each((three_yarns(a: "have 12.5 g"), 2), (three_yarns(b: "have 100001 g"), 3))
  with_file(SmallDesign { ..scarves, yarns }.file(), () => {
    expect run_command("order d.warp")
      == rejected("d.warp:{line}:56: expected whole grams such as 300 g, from 0 to 100000")
  })
}

// Returns what each command gives for the design, with the yarn order cut out, and the booklet too.
fn all_but_the_order(design: drawn.Design) -> (List<CommandResult>, Text) {
  scenarios.write_file("d.warp", design.file())
  var outcomes = ["fit", "sheets", "preview", "booklet --out out.html"].map(
    command => run_command("{command} d.warp")
  )
  outcomes.push(CommandResult { ..run_command("order d.warp"), stdout: "" })
  expect scenarios.read_file("d.warp") == design.file()
  (outcomes, saved_booklet().cut_text("yarn order</h2>").0)
}

type ShelfGrams = Int where 0 <= it <= 100_000

test "what we have changes nothing but a drawn design's order" (seed: Int, shelf: [ShelfGrams; 4])
    with scenarios {
  var bare = drawn.draw(seed), stocked = drawn.draw(seed)
  for color, grams in shelf {
    bare.yarns[color].have = none
    stocked.yarns[color].have = grams
  }

  with_file(bare.file(), () => { expect all_but_the_order(stocked) == all_but_the_order(bare) })
}

test "the weavers share one shelf, and an order for one of them counts none of it" with scenarios {
  design = SmallDesign {
    ..scarves,
    yarns: three_yarns(a: "have 150 g", b: "have 84 g"),
    makes: scarves.makes + ["make 1 scarf by Ixchel"],
  }

  together = """
    Yarn   Length  Weight   Have        Buy  Left over
    a     2,505 m   251 g  150 g  2 × 100 g       99 g
    b       835 m    84 g   84 g       none        0 g
    """
  alone = """
    Yarn  Length  Weight        Buy  Left over
    a      405 m    41 g  1 × 100 g       59 g
    b      135 m    14 g  1 × 100 g       86 g
    """
  with_file(design.file(), () => {
    expect run_command("order d.warp") == CommandResult {
      stdout: printed_order(together, "5 × scarf by Juana, 1 × scarf by Ixchel"),
    }

    expect run_command("order d.warp --weaver Ixchel") == CommandResult {
      stdout: printed_order(alone, "1 × scarf by Ixchel", is_shelf_left_out: true),
    }
  })
}

// The order for Juana's scarves, when they're only part of the work.
fn all_bought() -> Text {
  table = """
    Yarn   Length  Weight        Buy  Left over
    a     2,100 m   210 g  3 × 100 g       90 g
    b       700 m    70 g  1 × 100 g       30 g
    """
  printed_order(table, "5 × scarf by Juana", is_shelf_left_out: true)
}

test "an order for part of the work leaves the shelf alone, and says so" with scenarios {
  design = SmallDesign {
    ..scarves,
    yarns: three_yarns(a: "have 250 g"),
    makes: scarves.makes + ["make 5 scarf by Ixchel"],
  }

  with_file(design.file(), () => {
    expect run_command("order d.warp --weaver Juana") == CommandResult { stdout: all_bought() }
    expect run_command("booklet d.warp --weaver Juana --out out.html") == CommandResult {}
    Page { rows, below, .. } = read_booklet.read(saved_booklet()).order.page
    printed = read_screen.order(all_bought())
    expect rows == printed.rows and below == printed.below
  })
}

test "a job that's left out makes an order partial, even if it would be refused" with scenarios {
  design = SmallDesign {
    ..scarves,
    yarns: three_yarns(b: "have 70 g"),
    pieces: scarves.pieces + [piece("shawl", width: "65", length: "200")],
    makes: scarves.makes + ["make 1 shawl by Juana"],
  }

  with_file(design.file(), () => {
    expect run_command("order d.warp --piece scarf") == CommandResult { stdout: all_bought() }
  })
}

test "a partial order speaks of the shelf, and then of the jobs in it and refused" with scenarios {
  with_file(belts_and_straps.file(), () => {
    table = """
      Yarn  Length  Weight        Buy  Left over
      a       23 m     3 g  1 × 100 g       97 g
      b        6 m     1 g  1 × 100 g       99 g
      """
    expected =
      printed_order(table, "1 × belt by Juana", refused: "2 × belt by Ana", is_shelf_left_out: true)
    expect run_command("order d.warp --piece belt")
      == CommandResult { exit_code: 1, stdout: expected, stderr: loom_refusal }
  })
}

test "an option that leaves no job out still uses the shelf" with scenarios {
  design = SmallDesign {
    ..scarves,
    yarns: three_yarns(a: "have 250 g"),
    makes: scarves.makes + ["make 5 scarf by Ixchel"],
  }

  table = """
    Yarn   Length  Weight   Have        Buy  Left over
    a     4,125 m   413 g  250 g  2 × 100 g       37 g
    b     1,375 m   138 g    0 g  2 × 100 g       62 g
    """
  with_file(design.file(), () => {
    expect run_command("order d.warp --piece scarf")
      == CommandResult { stdout: printed_order(table, "5 × scarf by Juana, 5 × scarf by Ixchel") }
  })
}

test "a partial order doesn't speak of the shelf if we have none of its yarns" with scenarios {
  design = SmallDesign {
    ..scarves,
    yarns: three_yarns(a: "have 0 g", qan: "have 500 g"),
    makes: scarves.makes + ["make 5 scarf by Ixchel"],
  }

  table = """
    Yarn   Length  Weight        Buy  Left over
    a     2,025 m   203 g  3 × 100 g       97 g
    b       675 m    68 g  1 × 100 g       32 g
    """
  with_file(design.file(), () => {
    expect run_command("order d.warp --weaver Ixchel")
      == CommandResult { stdout: printed_order(table, "5 × scarf by Ixchel") }
  })
}

// Returns the choices for some orders that cover each job once.
fn divide(design: drawn.Design, edit rng: random.Rng) -> List<drawn.Choice> {
  var orders = List<drawn.Choice>(), left = design.jobs()
  while rng.choice(left) is some(job) {
    choice = drawn.choices(job.piece.name, job.weaver.name)[rng.below(3)]
    covered = choice.jobs_in(design)
    if not covered.all(other => left.has(other)) { continue }
    orders.push(choice)
    left.retain(other => not covered.has(other))
  }

  orders
}

test "however the work is divided among orders, they and the shelf are enough for it" (seed: Int)
    with scenarios {
  var design = drawn.draw(seed), rng = random.new(seed)
  expected = Expected(design)
  with_file(design.file(), () => {
    used_cm = expected.used_cm(wind_sheets(expected))

    // A shelf with a share of what's needed is the one that it hurts most to count twice.
    for color, edit yarn in design.yarns {
      yarn.have = min(rng.below(used_cm[color] * 10 / yarn.meters_per_kg + 2), 100_000)
    }

    scenarios.write_file("d.warp", design.file())
    orders = divide(design, edit rng)
      .map(choice => read_screen.order(run_command("order d.warp {choice.options()}").stdout))
    for color, yarn in design.yarns {
      grams = (yarn.have else 0) + orders.sum(order => order.grams_to_buy(yarn.name))
      expect grams * yarn.meters_per_kg >= used_cm[color] * 10
    }
  })
}
