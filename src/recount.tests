// Checks what the program printed for a drawn design, as a careful weaver would.
import ./drawn { Design, Job, decimal }

// A table's row, whether it was read from the terminal or from the booklet. It has no empty cells.
pub data Row { cells: List<Text> }

fn cm(hundredths: Int) -> Text { "{decimal(hundredths)} cm" }

fn threads(count: Int) -> Text {
  if count == 1 { "1 thread" } else { "{count} threads" }
}

// A job that can be made, and how many threads it should have.
pub data Made { job: Job, size: Int }

// What should come of the jobs that a command asks for.
pub data Expected { design: Design, made: List<Made>, refused: List<Job>, refusals: List<Text> }

pub fn Expected.new(design: Design, jobs: [Job]) -> Expected {
  var expected = Expected { design, made: [], refused: [], refusals: [] }
  for job in jobs {
    match design.outcome(job) {
      :threads(size) => expected.made.push(Made { job, size })
      :offers(narrower, wider) => {
        expected.refused.push(job)
        expected.refusals.push(refusal(job, narrower, wider))
      }
    }
  }

  expected
}

fn refusal(job: Job, narrower: Int?, wider: Int?) -> Text {
  start = "{job.label()} can't be {cm(job.piece.width)} wide"
  loom = "the {cm(job.weaver.loom)} loom"
  offers = [narrower, wider]
    .filter_map(size => size)
    .map(size => "{cm(job.weaver.width_of(size))} ({threads(size)})")
  if offers.is_empty() {
    return "{start}: even at its narrowest, the design is wider than {loom}. No width is workable."
  }

  reason = if job.piece.width > job.weaver.loom {
    "that's wider than {loom}"
  } else if narrower is none {
    "the bands don't shrink that far"
  } else if wider is none {
    "the bands don't stretch that far on {loom}"
  } else {
    "the bands make nothing within {cm(job.piece.tolerance)} of that"
  }

  widths = if offers.size == 1 { "width is" } else { "widths are" }
  "{start}: {reason}. The nearest workable {widths} {offers.join(" and ")}."
}

pub fn Expected.check_overview(self, rows: [Row]) {
  expect rows[0].cells == ["Piece", "Weaver", "Make", "Threads", "Width", "Asked for"]
  expect rows.size == 1 + @made.size
  for at, Made { job, size } in @made {
    expect rows[1 + at].cells == [
      job.piece.name,
      job.weaver.name,
      "{job.copies}",
      "{size}",
      cm(job.weaver.width_of(size)),
      cm(job.piece.width),
    ]
  }
}
