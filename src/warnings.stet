// Finds and words the two warnings: of a warp that's lopsided, and of a piece whose warps have very
// different numbers of runs.
import ./bands { Color }
import ./fitting { Warp }
import ./plan { Plan }
import ./winding

// Returns a line for each warp that's lopsided by mistake, and then for each piece with a gap in
// its run counts.
pub fn messages(plan: Plan) -> List<Text> {
  plan.warps.filter_map(warp => lopsided_warning(warp, plan))
    + run_count_gaps(plan.warps).map(gap => run_count_warning(gap))
}

// A lopsided warp

// A thread, counted from 1, that has one color from the left edge and another from the right.
data Lopsidedness { thread: Size, from_left: Color, from_right: Color }

// Returns the first such thread, unless the design says that a lopsided warp is meant.
fn find_lopsidedness(warp: Warp, plan: Plan) -> Lopsidedness? {
  spec backward = warp.threads.reversed()
  claim (result is none) == (plan.is_asymmetric or warp.threads == backward)
  claim if result is some(Lopsidedness { thread, from_left, from_right }) {
    1 <= thread <= warp.threads.size
      and from_left == warp.threads[thread - 1]
      and from_right == backward[thread - 1]
      and from_left != from_right
      and warp.threads[..thread - 1] == backward[..thread - 1]
  }

  if plan.is_asymmetric { return none }
  for at, from_left in warp.threads {
    from_right = warp.threads[warp.threads.size - 1 - at]
    if from_left != from_right {
      return Lopsidedness { thread: at + 1, from_left, from_right }
    }
  }

  none
}

// A lopsided warp's sheet has these words too.
pub fn describe_lopsidedness(warp: Warp, plan: Plan) -> Text? {
  Lopsidedness { thread, from_left, from_right } = try find_lopsidedness(warp, plan)
  place = "{winding.unit(warp.job.weaver)} {thread.ceil_div(warp.job.weaver.round)}"
  "does NOT read the same from both edges: {place} is {plan.yarns[from_left].name} "
    + "from the left and {plan.yarns[from_right].name} from the right."
}

fn lopsided_warning(warp: Warp, plan: Plan) -> Text? {
  words = try describe_lopsidedness(warp, plan)
  "{warp.job.label()} {words} If that's meant, write `warp asymmetric`."
}

// A gap in a piece's run counts

// A run is unbroken threads of one yarn, however many of the design's stripes they come from.
data RunCount { label: Text, runs: Size }

// A piece's warp with the most runs, and its warp with the fewest.
data RunCountGap { most: RunCount, fewest: RunCount }

// Returns at most one for each piece, in the order of the pieces' first warps.
fn run_count_gaps(warps: [Warp]) -> List<RunCountGap> {
  var by_piece = Map<Text, List<RunCount>>()
  for warp in warps {
    count = RunCount { label: warp.job.label(), runs: warp.threads.chunks_by(color => color).size }
    by_piece.get_or_insert(warp.job.piece.name, []).push(count)
  }

  by_piece.filter_map((_, counts) => gap_among(counts))
}

fn gap_among(counts: [RunCount]) -> RunCountGap? {
  // No two warps that differ by half or more go unmentioned, and no others get a warning.
  claim (result is none) == every one in counts {
    every other in counts { 2 * one.runs < 3 * other.runs }
  }

  claim if result is some(RunCountGap { most, fewest }) {
    counts.first_where(count => count.runs == most.runs) == most
      and counts.first_where(count => count.runs == fewest.runs) == fewest
      and every count in counts { fewest.runs <= count.runs <= most.runs }
  }

  most = try counts.max_by(count => count.runs)
  fewest = try counts.min_by(count => count.runs)
  if 2 * most.runs >= 3 * fewest.runs { RunCountGap { most, fewest } } else { none }
}

// In the cloth, a weaver sees each run as one stripe, so that's what the warning calls it.
fn run_count_warning(gap: RunCountGap) -> Text {
  RunCountGap { most, fewest } = gap
  "{most.label} has {most.runs.with_commas()} stripes, but {fewest.label} has "
    + "{fewest.runs.with_commas()}. Compare their previews before you wind."
}
