// The words and tables that are the same in the terminal and on paper.
import unicode { Align }
import ./design { Cm, Weaver }
import ./fitting { Refusal, Warp }

pub data Table { headings: List<Text>, alignments: List<Align>, rows: List<List<Text>> }

pub fn cm(length: Cm) -> Text { "{length.text().without_trailing_zeros()} cm" }

pub fn threads(count: Int) -> Text { count.with_noun("thread", "threads") }

pub fn overview(warps: [Warp]) -> Table {
  Table {
    headings: ["Piece", "Weaver", "Make", "Threads", "Width", "Asked for"],
    alignments: [:left, :left, :right, :right, :right, :right],
    rows: warps.map(warp => [
      warp.job.piece.name,
      warp.job.weaver.name,
      "{warp.job.copies}",
      "{warp.threads.size}",
      cm(warp.job.weaver.width_of(warp.threads.size)),
      cm(warp.job.piece.width),
    ]),
  }
}

pub fn refusal(refused: Refusal) -> Text {
  job = refused.job
  offers = [refused.narrower, refused.wider].filter_map(count => offer(try count, job.weaver))
  advice = match offers {
    [] => "No width is workable."
    [only] => "The nearest workable width is {only}."
    else => "The nearest workable widths are {offers.join(" and ")}."
  }

  "{job.label()} can't be {cm(job.piece.width)} wide: {reason(refused)}. {advice}"
}

fn offer(count: Size, weaver: Weaver) -> Text { "{cm(weaver.width_of(count))} ({threads(count)})" }

fn reason(refused: Refusal) -> Text {
  job = refused.job
  loom = "the {cm(job.weaver.loom)} loom"
  match (refused.narrower, refused.wider) {
    (none, none) => "even at its narrowest, the design is wider than {loom}"
    _ if job.piece.width > job.weaver.loom => "that's wider than {loom}"
    (none, some(_)) => "the bands don't shrink that far"
    (some(_), none) => "the bands don't stretch that far on {loom}"
    (some(_), some(_)) => "the bands make nothing within {cm(job.piece.tolerance)} of that"
  }
}
