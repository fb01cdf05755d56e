// What the tests of several subjects share.
//
// A test with a seed takes a drawn design from the text of a file to what's printed, and compares
// that with a model. To see the file for a seed that fails, put `trace(text)` in `with_file`.
import server/scenarios { CommandResult, run_command }
import /src/drawn
import /src/read_screen
import /src/recount { Expected }
import /src/small_design { SmallDesign, piece, weaver, yarn }

pub fn rejected(message: Str) -> CommandResult {
  CommandResult { exit_code: 2, stderr: "warp: {message}\n" }
}

// What's said of the one job in `samples.design_text` that can't be made.
pub const refusal =
  "warp: strap by Ana can't be 4 cm wide: the bands make nothing within 0 cm of that. "
    + "The nearest workable widths are 3.8 cm (19 threads) and 4.2 cm (21 threads).\n"

// Juana's two jobs fit, and Ana's is refused.
pub const belts_and_straps = SmallDesign {
  yarns: [yarn("a", "#ff0000"), yarn("b", "#0000ff", more: "have 50 g")],
  weavers: [weaver("Juana", more: "checkpoint 10 threads"), weaver("Ana", loom: "1")],
  pieces: [piece("belt", width: "2"), piece("strap", width: "1", length: "50", takeup: "15")],
  warp: `warp { mirror { 2..10 a } around 4 b }`,
  makes: ["make 1 belt by Juana", "make 3 strap by Juana", "make 2 belt by Ana"],
}

pub const loom_refusal = "warp: belt by Ana can't be 2 cm wide: that's wider than the 1 cm loom. "
  + "The nearest workable width is 1 cm (10 threads).\n"

// What `order` prints for this table and these jobs.
pub fn printed_order(
  table: Str,
  jobs: Str,
  refused: Str? = none,
  is_shelf_left_out: Bool = false,
  title: Str = "Test",
) -> Text {
  var text = "{title}: yarn order\n\n{table}\n\n"
  text.add("This is warp yarn only, with take-up and loom waste. Weft is extra.\n")
  if is_shelf_left_out {
    text.add("This is only part of the work, so the yarn on the shelf isn't counted.\n")
  }

  text.add("For: {jobs}.\n")
  if refused is some(listed) {
    text.add("NOT INCLUDED, as the width was refused: {listed}.\n")
  }

  text
}

pub fn saved_booklet() -> Text {
  scenarios.read_file("out.html") else panic("no booklet was written")
}

// Every command reports the same warnings and the same refusals.
fn check_report(outcome: CommandResult, expected: Expected, warps: [List<Int>]) {
  expect outcome.stderr == expected.messages(warps)
  expect outcome.exit_code == if expected.refusals.is_empty() { 0 } else { 1 }
}

// Returns the warps that the printed sheets wind.
pub fn wind_sheets(expected: Expected) -> List<List<Int>> {
  outcome = run_command("sheets d.warp {expected.choice.options()}")
  warps = expected.wind(read_screen.sheets(outcome.stdout))
  check_report(outcome, expected, warps)
  warps
}

// Returns what another command prints for those warps.
pub fn run_drawn(command: Str, expected: Expected, warps: [List<Int>]) -> Text {
  outcome = run_command("{command} d.warp {expected.choice.options()}")
  check_report(outcome, expected, warps)
  outcome.stdout
}

pub fn check_sheets_and_order(expected: Expected) {
  warps = wind_sheets(expected)
  expected.check_order(read_screen.order(run_drawn("order", expected, warps)), warps)
}

pub fn stripe(least: Int, most: Int, color: Int) -> drawn.Band {
  :stripe(drawn.Range { least, most }, color)
}
