// The words and tables that are the same in the terminal and on paper.
import unicode { Align }
import ./bands { Color }
import ./design { Cm, Job, Weaver, Yarn }
import ./fitting { Refusal, Warp }
import ./order { Line }
import ./plan { Plan }
import ./warnings
import ./winding

pub data Table { headings: List<Text>, alignments: List<Align>, rows: List<Row> }

// On paper, a row that's about one yarn has a swatch of its color.
pub data Row { cells: List<Text>, color: Color? = none, ends_group: Bool = false }

fn cm(length: Cm) -> Text { "{length.text().without_trailing_zeros()} cm" }

fn threads(count: Int) -> Text { count.with_noun("thread", "threads") }

pub fn overview(warps: [Warp]) -> Table {
  Table {
    headings: ["Piece", "Weaver", "Make", "Threads", "Width", "Asked for"],
    alignments: [:left, :left, :right, :right, :right, :right],
    rows: warps.map(warp => Row {
      cells: [
        warp.job.piece.name,
        warp.job.weaver.name,
        "{warp.job.copies}",
        "{warp.threads.size}",
        cm(warp.job.weaver.width_of(warp.threads.size)),
        cm(warp.job.piece.width),
      ],
    }),
  }
}

pub fn caption(warp: Warp) -> Text {
  size = warp.threads.size
  "{warp.job.label()}: {threads(size)}, {cm(warp.job.weaver.width_of(size))}"
}

fn rounds_and_threads(count: Int, weaver: Weaver) -> Text {
  if weaver.round == 1 { return threads(count) }
  "{count.with_noun("round", "rounds")} ({threads(count * weaver.round)})"
}

// What a weaver needs to know before she winds.
pub fn instructions(warp: Warp, plan: Plan) -> List<Text> {
  job = warp.job
  weaver = job.weaver
  size = winding.rounds_of(warp).size
  density = weaver.density.text().without_trailing_zeros()
  var lines: List<Text> = [
    "Wind {job.copies.with_noun("warp", "warps")} of {rounds_and_threads(size, weaver)}, with each thread {job.thread_cm()} cm long.",
    "At {density} threads/cm it weaves {cm(weaver.width_of(warp.threads.size))} wide ({cm(job.piece.width)} asked for).",
    "Tie a counting cord at each checkpoint, every {rounds_and_threads(weaver.checkpoint, weaver)}.",
  ]

  if weaver.round > 1 { lines.insert(1, "One round is {threads(weaver.round)}.") }
  if warp.threads == warp.threads.reversed() {
    half = size / 2
    center = if size % 2 == 0 {
      "between {winding.unit(weaver)}s {half} and {half + 1}"
    } else {
      "{winding.unit(weaver)} {half + 1}"
    }

    lines.push("It reads the same from both edges. The center is {center}.")
  }

  if warnings.describe_lopsidedness(warp, plan) is some(words) { lines.push("It {words}") }
  lines
}

pub fn steps(warp: Warp, yarns: [Yarn]) -> Table {
  weaver = warp.job.weaver
  Table {
    headings: [
      if weaver.round == 1 { "Wind" } else { "Rounds" },
      "Yarn",
      "From",
      "To",
      "Checkpoint",
    ],
    alignments: [:right, :left, :right, :right, :left],
    rows: winding.steps_for(warp).map(step => step_row(step, weaver, yarns)),
  }
}

fn step_row(step: winding.Step, weaver: Weaver, yarns: [Yarn]) -> Row {
  first = step.total - step.count + 1
  wound = if weaver.round == 1 { "{step.total}" } else { rounds_and_threads(step.total, weaver) }
  tie = if step.checkpoint is some(number) { "tie {number}: {wound} wound" } else { "" }
  Row {
    cells: ["{step.count}", yarns[step.color].name, "{first}", "{step.total}", tie],
    color: step.color,
    ends_group: step.checkpoint is not none,
  }
}

pub fn final_count(warp: Warp, yarns: [Yarn]) -> Text {
  rounds = winding.rounds_of(warp)
  var counts = List<Text>()
  for color, yarn in yarns {
    count = rounds.count(round => round == color)
    if count > 0 { counts.push("{count} {yarn.name}") }
  }

  "Final count: {counts.join(" + ")} = {rounds_and_threads(rounds.size, warp.job.weaver)}."
}

pub fn order(plan: Plan) -> Table {
  shows_have = plan.order.shelf is :counted
  var headings: List<Text> = ["Yarn", "Length", "Weight"]
  if shows_have { headings.push("Have") }
  headings += ["Buy", "Left over"]
  used = plan.order.lines.filter(line => line.cm > 0)
  Table {
    headings,
    alignments: [Align.left] + List.filled(headings.size - 1, Align.right),
    rows: used.map(line => order_row(line, plan.yarns[line.color], shows_have)),
  }
}

fn order_row(line: Line, yarn: Yarn, shows_have: Bool) -> Row {
  var cells: List<Text> = [yarn.name, "{line.meters.with_commas()} m", grams(line.grams)]
  if shows_have { cells.push(grams(line.have_grams)) }
  cones = "{line.cones.with_commas()} × {grams(yarn.cone_grams)}"
  cells += [if line.cones == 0 { "none" } else { cones }, grams(line.spare_grams)]
  Row { cells, color: line.color }
}

fn grams(weight: Int) -> Text { "{weight.with_commas()} g" }

// An order may go to the shop by itself, so it says what it does and doesn't cover.
pub fn order_notes(plan: Plan) -> List<Text> {
  var notes: List<Text> = ["This is warp yarn only, with take-up and loom waste. Weft is extra."]
  if plan.order.shelf is :left_out {
    notes.push("This is only part of the work, so the yarn on the shelf isn't counted.")
  }

  if not plan.warps.is_empty() {
    notes.push("For: {job_list(plan.warps.map(warp => warp.job))}.")
  }

  if not plan.refusals.is_empty() {
    notes.push(
      "NOT INCLUDED, as the width was refused: {job_list(plan.refusals.map(refused => refused.job))}."
    )
  }

  notes
}

fn job_list(jobs: [Job]) -> Text { jobs.map(job => "{job.copies} × {job.label()}").join(", ") }

pub fn refusal(refused: Refusal) -> Text {
  job = refused.job
  offers = [refused.narrower, refused.wider].filter_map(count => offer(try count, job.weaver))
  advice = match offers {
    [] => "No width is workable."
    [only] => "The nearest workable width is {only}."
    else => "The nearest workable widths are {offers.join(" and ")}."
  }

  "{job.label()} can't be {cm(job.piece.width)} wide: {reason(refused)}. {advice}"
}

fn offer(count: Size, weaver: Weaver) -> Text { "{cm(weaver.width_of(count))} ({threads(count)})" }

fn reason(refused: Refusal) -> Text {
  job = refused.job
  loom = "the {cm(job.weaver.loom)} loom"
  in_rounds = if job.weaver.round == 1 { "" } else { " in rounds of {threads(job.weaver.round)}" }
  match (refused.narrower, refused.wider) {
    (none, none) if job.weaver.round > 1 => "the bands make nothing on {loom}{in_rounds}"
    (none, none) => "even at its narrowest, the design is wider than {loom}"
    _ if job.piece.width > job.weaver.loom => "that's wider than {loom}"
    (none, some(_)) => "the bands don't shrink that far{in_rounds}"
    (some(_), none) => "the bands don't stretch that far on {loom}{in_rounds}"
    (some(_), some(_)) =>
      "the bands make nothing within {cm(job.piece.tolerance)} of that{in_rounds}"
  }
}
