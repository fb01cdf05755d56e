// Checks what the program printed for a drawn design, as a careful weaver would.
import ./drawn { Choice, Design, Job, decimal }
import ./read_booklet { Booklet, Section }

// A table's row, whether it was read from the terminal or from the booklet. It has no empty cells.
pub data Row { cells: List<Text>, has_rule_below: Bool = false }

// A winding sheet or the yarn order.
pub data Page { title: Text, above: List<Text>, rows: List<Row>, below: List<Text> }

fn cm(hundredths: Int) -> Text { "{decimal(hundredths)} cm" }

fn threads(count: Int) -> Text {
  if count == 1 { "1 thread" } else { "{count.with_commas()} threads" }
}

// How a sheet gives this many threads.
fn amount(count: Int, round: Int) -> Text {
  expect count % round == 0
  if round == 1 { return threads(count) }
  rounds = if count == round { "1 round" } else { "{(count / round).with_commas()} rounds" }
  "{rounds} ({threads(count)})"
}

// A job that can be made, and how many threads it should have.
pub data Made { job: Job, size: Int }

// What should come of the jobs that a command asks for.
pub data Expected {
  design: Design,
  choice: Choice,
  made: List<Made>,
  refused: List<Job>,
  refusals: List<Text>,
}

pub fn Expected.new(design: Design, choice: Choice = Choice {}) -> Expected {
  var expected = Expected { design, choice, made: [], refused: [], refusals: [] }
  for job in choice.jobs_in(design) {
    match design.outcome(job) {
      :threads(size) => expected.made.push(Made { job, size })
      :offers(narrower, wider) => {
        expected.refused.push(job)
        expected.refusals.push(refusal(job, narrower, wider))
      }
    }
  }

  expected
}

fn refusal(job: Job, narrower: Int?, wider: Int?) -> Text {
  start = "{job.label()} can't be {cm(job.piece.width)} wide"
  loom = "the {cm(job.weaver.loom)} loom"
  offers = [narrower, wider]
    .filter_map(size => size)
    .map(size => "{cm(job.weaver.width_of(size))} ({threads(size)})")
  in_rounds = " in rounds of {job.weaver.round} threads"
  if offers.is_empty() and job.weaver.round > 1 {
    return "{start}: the bands make nothing on {loom}{in_rounds}. No width is workable."
  }

  if offers.is_empty() {
    return "{start}: even at its narrowest, the design is wider than {loom}. No width is workable."
  }

  reason = if job.piece.width > job.weaver.loom {
    "that's wider than {loom}"
  } else if narrower is none {
    "the bands don't shrink that far"
  } else if wider is none {
    "the bands don't stretch that far on {loom}"
  } else {
    "the bands make nothing within {cm(job.piece.tolerance)} of that"
  }

  ending = if job.weaver.round > 1 and not reason.starts_with("that's wider") {
    in_rounds
  } else {
    ""
  }

  widths = if offers.size == 1 { "width is" } else { "widths are" }
  "{start}: {reason}{ending}. The nearest workable {widths} {offers.join(" and ")}."
}

pub fn Expected.check_overview(self, rows: [Row]) {
  expect rows[0].cells == ["Piece", "Weaver", "Make", "Threads", "Width", "Asked for"]
  expect rows.size == 1 + @made.size
  for at, Made { job, size } in @made {
    expect rows[1 + at].cells == [
      job.piece.name,
      job.weaver.name,
      "{job.copies}",
      "{size}",
      cm(job.weaver.width_of(size)),
      cm(job.piece.width),
    ]
  }
}

// Winds each sheet, and returns the color of each thread of each warp.
pub fn Expected.wind(self, sheets: [Page]) -> List<List<Int>> {
  expect sheets.size == @made.size
  var warps = List<List<Int>>()
  for at, Made { job, size } in @made {
    sheet = sheets[at]
    warp = @follow_steps(sheet.rows, job.weaver.checkpoint, job.weaver.round, size)
    expect warp.size == size and drawn.all_warps(@design.warp).has(warp)
    if @design.warp is [:mirror(_, _)] { expect warp == warp.reversed() }
    expect sheet.title == "{@design.title}: {job.label()}"
    expect sheet.above == @instructions(job, warp)
    expect sheet.below == [@final_count(warp, job.weaver.round)]
    warps.push(warp)
  }

  warps
}

fn Expected.color_named(self, name: Str) -> Int {
  @design.yarns.find_where(yarn => yarn.name == name) else panic("no yarn is named {name}")
}

fn Expected.follow_steps(self, rows: [Row], interval: Int, round: Int, size: Int) -> List<Int> {
  heading = if round > 1 { "Rounds" } else { "Wind" }
  expect rows[0].cells == [heading, "Yarn", "From", "To", "Checkpoint"]
  var wound = List<Int>(), ties = 0
  for row in rows[1..] {
    count = row.cells[0].to_int() else panic("a step begins with a count")
    color = @color_named(row.cells[1])
    before = wound.size
    expect count > 0
    expect before % interval == 0 or wound.last() != color  // Only a checkpoint splits a stripe.
    wound.grow_by(count * round, color)
    expect row.cells[2..4] == ["{before / round + 1}", "{wound.size / round}"]

    is_checkpoint = wound.size % interval == 0 or wound.size == size
    expect row.has_rule_below == is_checkpoint
    if is_checkpoint {
      ties += 1
      so_far = if round > 1 { amount(wound.size, round) } else { "{wound.size}" }
      expect row.cells[4..] == ["tie {ties}: {so_far} wound"]
    } else {
      expect row.cells.size == 4
    }
  }

  expect ties == size.ceil_div(interval)
  wound
}

fn Expected.instructions(self, job: Job, warp: [Int]) -> List<Text> {
  warps = if job.copies == 1 { "1 warp" } else { "{job.copies} warps" }
  width = cm(job.weaver.width_of(warp.size))
  round = job.weaver.round
  var lines: List<Text> = [
    "Wind {warps} of {amount(warp.size, round)}, with each thread {job.thread_cm()} cm long.",
  ]

  if round > 1 { lines.push("One round is {round} threads.") }
  lines += [
    "At {decimal(job.weaver.density)} threads/cm it weaves {width} wide ({cm(job.piece.width)} asked for).",
    "Tie a counting cord at each checkpoint, every {amount(job.weaver.checkpoint, round)}.",
  ]

  if warp == warp.reversed() {
    left = (warp.size / round + 1) / 2
    right = warp.size / round + 1 - left
    unit = if round > 1 { "round" } else { "thread" }
    center = if left == right { "{unit} {left}" } else { "between {unit}s {left} and {right}" }
    lines.push("It reads the same from both edges. The center is {center}.")
  }

  if @lopsidedness(warp, round) is some(words) { lines.push("It {words}") }
  lines
}

// Takes a round from each edge at a time, until two differ.
fn Expected.lopsidedness(self, warp: [Int], round: Int) -> Text? {
  if @design.is_asymmetric { return none }
  unit = if round > 1 { "round" } else { "thread" }
  from_left = warp.chunks(round).map(laid => laid[0])
  from_right = from_left.reversed()
  for at, color in from_left {
    if color == from_right[at] { continue }
    left = @design.yarns[color].name
    right = @design.yarns[from_right[at]].name
    return "does NOT read the same from both edges: "
      + "{unit} {at + 1} is {left} from the left and {right} from the right."
  }

  none
}

// What every command should write on standard error, given the warps that the sheets wind.
pub fn Expected.messages(self, warps: [List<Int>]) -> Text {
  var text = ""
  for at, Made { job, .. } in @made {
    words = @lopsidedness(warps[at], job.weaver.round) else continue
    text.add("warp: {job.label()} {words} If that's meant, write `warp asymmetric`.\n")
  }

  for line in @run_count_warnings(warps) + @refusals { text.add("warp: {line}\n") }
  text
}

fn runs_in(warp: [Int]) -> Int {
  var runs = 1
  for at in 1..warp.size {
    if warp[at] != warp[at - 1] { runs += 1 }
  }

  runs
}

// From each piece's first warp, looks through the later ones for more runs and for fewer.
fn Expected.run_count_warnings(self, warps: [List<Int>]) -> List<Text> {
  counts = warps.map(warp => runs_in(warp))
  var lines = List<Text>()
  for first, Made { job, .. } in @made {
    if @made[..first].any(earlier => earlier.job.piece == job.piece) { continue }
    var most = first, fewest = first
    for at in first..@made.size {
      if @made[at].job.piece != job.piece { continue }
      if counts[at] > counts[most] { most = at }
      if counts[at] < counts[fewest] { fewest = at }
    }

    if F64(counts[most]) < 1.5 * F64(counts[fewest]) { continue }
    lines.push(
      "{@made[most].job.label()} has {counts[most]} stripes, but {@made[fewest].job.label()} has "
        + "{counts[fewest]}. Compare their previews before you wind."
    )
  }

  lines
}

fn Expected.final_count(self, warp: [Int], round: Int) -> Text {
  counts = warp.sorted()
    .chunks_by(color => color)
    .map(run => "{run.size / round} {@design.yarns[run[0]].name}")
  "Final count: {counts.join(" + ")} = {amount(warp.size, round)}."
}

// Adds up the warps that were wound from the sheets, a thread at a time.
pub fn Expected.used_cm(self, warps: [List<Int>]) -> List<Int> {
  var used_cm = List.filled(@design.yarns.size, 0)
  for at, Made { job, .. } in @made {
    for color in warps[at] { used_cm[color] += job.copies * job.thread_cm() }
  }

  used_cm
}

// Reads a cell such as "3 × 100 g" in an order.
pub fn Page.grams_to_buy(self, yarn: Str) -> Int {
  row = @rows[1..].first_where(row => row.cells[0] == yarn) else return 0
  cell = row.cells[@rows[0].cells.find("Buy") else panic("an order has a Buy column")]
  if cell == "none" { return 0 }
  [cones, grams] = cell.replace(",", "").words().filter_map(word => word.to_int()) else {
    panic("{cell} isn't a number of cones")
  }

  cones * grams
}

pub fn Expected.check_order(self, order: Page, warps: [List<Int>]) {
  used_cm = @used_cm(warps)
  is_partial = @made.size + @refused.size < @design.jobs().size
  var is_shelf_passed_over = false
  var lines: List<List<Text>> = [["Yarn", "Length", "Weight", "Buy", "Left over"]]
  var have_column: List<Text> = ["Have"]
  for color, yarn in @design.yarns {
    if used_cm[color] == 0 { continue }
    var have = yarn.have else 0
    if is_partial and have > 0 { (have, is_shelf_passed_over) = (0, true) }
    grams = (used_cm[color] * 1000).ceil_div(yarn.meters_per_kg * 100)
    short_mm = used_cm[color] * 10 - have * yarn.meters_per_kg
    cones = if short_mm > 0 { short_mm.ceil_div(yarn.meters_per_kg * yarn.cone_grams) } else { 0 }
    lines.push([
      yarn.name,
      "{used_cm[color].ceil_div(100).with_commas()} m",
      "{grams.with_commas()} g",
      if have < grams {
        "{cones.with_commas()} × {yarn.cone_grams.with_commas()} g"
      } else {
        "none"
      },
      "{(have + cones * yarn.cone_grams - grams).with_commas()} g",
    ])
    have_column.push("{have.with_commas()} g")
  }

  if have_column[1..].any(cell => cell != "0 g") {
    for at, cell in have_column { lines[at].insert(3, cell) }
  }

  expect order.title == "{@design.title}: yarn order" and order.above.is_empty()
  expect order.rows.map(row => row.cells) == lines
  expect order.below == @order_notes(is_shelf_passed_over)
}

fn Expected.order_notes(self, is_shelf_passed_over: Bool) -> List<Text> {
  var notes: List<Text> = ["This is warp yarn only, with take-up and loom waste. Weft is extra."]
  if is_shelf_passed_over {
    notes.push("This is only part of the work, so the yarn on the shelf isn't counted.")
  }

  if not @made.is_empty() { notes.push("For: {listed(@made.map(made => made.job))}.") }
  if not @refused.is_empty() {
    notes.push("NOT INCLUDED, as the width was refused: {listed(@refused)}.")
  }

  notes
}

fn listed(jobs: [Job]) -> Text { jobs.map(job => "{job.copies} × {job.label()}").join(", ") }

pub fn Made.caption(self) -> Text {
  "{@job.label()}: {threads(@size)}, {cm(@job.weaver.width_of(@size))}"
}

fn Made.exact_width(self) -> F64 { F64(@size) / F64(@job.weaver.density) }

// Recounts all that a booklet says and draws, and returns the warps that its sheets wind.
pub fn Expected.check_booklet(self, booklet: Booklet) -> List<List<Int>> {
  Booklet { cover, sheets, order } = booklet
  warps = @wind(sheets.map(sheet => sheet.page))
  @check_order(order.page, warps)
  @check_swatches(order, name_column: 0)

  expect cover.page.title == @design.title
  expect cover.page.above == @refusals and cover.page.below.is_empty()
  @check_overview(cover.page.rows)
  expect cover.captions == @made.map(made => made.caption())
  expect cover.pictures.size == @made.size
  expect cover.running_titles.is_empty() and order.running_titles.is_empty()

  for at, made in @made {
    expect sheets[at].running_titles == ["{@design.title}: {made.job.label()}"]
    @check_swatches(sheets[at], name_column: 1)
    [full] = sheets[at].pictures else panic("a sheet has one picture")
    scaled = cover.pictures[at]
    colors = warps[at].map(color => @design.yarns[color].hex)
    expect full.colors == colors and scaled.colors == colors
    expect full.label == made.job.label() and scaled.label == made.job.label()

    // The cover's pictures share one scale, which is written to two decimal places.
    widest = @made.max_by(other => other.exact_width()) else panic("there's this one")
    expect (scaled.percent_of_page - 100.0 * made.exact_width() / widest.exact_width()).abs()
      < 0.0051
    expect full.percent_of_page == 100.0
  }

  warps
}

// Each row has the color of the yarn that it names.
fn Expected.check_swatches(self, section: Section, name_column: Int) {
  for at in 1..section.page.rows.size {
    yarn = @design.yarns[@color_named(section.page.rows[at].cells[name_column])]
    expect section.swatches[at] == [yarn.hex]
  }
}

// Cuts each thread into as many slivers as there are pixels, and averages each pixel's slivers.
pub fn Expected.pixels(self, warp: [Int], count: Int) -> List<Text> {
  slivers = warp.flat_map(color => List.filled(count, color))
  yarns = @design.yarns.map(
    yarn => [1, 3, 5].map(at => yarn.hex[at..at + 2].parse_digits(16) else panic("a color is hex"))
  )
  slivers.chunks(warp.size).map(
    pixel => [0, 1, 2]
      .map(channel => "{pixel.sum(color => Int(yarns[color][channel])) / warp.size}")
      .join(";")
  )
}
