import ./samples

// Makes 100, 120, 140 and so on, up to 400 threads.
fn blocks() -> Band {
  :repeat(bands.Span { least: 5, most: 20 }, :stripe(0, bands.Span { least: 20, most: 20 }))
}

type Outcome = threads(Int) | offers(Size?, Size?)

fn outcome(band: Band, job: Job) -> Outcome {
  match fit(band, job) {
    :fits(warp) => :threads(warp.threads.size)
    :refused(refusal) => :offers(refusal.narrower, refusal.wider)
  }
}

test "the same width takes more threads for a weaver who sets them closer" {
  expect outcome(blocks(), samples.job(20, density: 10)) == :threads(200)
  expect outcome(blocks(), samples.job(20, density: 16)) == :threads(320)
}

test "the nearest count wins, and a tie goes to the narrower" {
  expect outcome(blocks(), samples.job(21, tolerance: 5)) == :threads(200)
  expect outcome(blocks(), samples.job(21.01, tolerance: 5)) == :threads(220)
}

test "a width may miss by exactly its tolerance, and no more" {
  expect outcome(blocks(), samples.job(20.5, tolerance: 0.5)) == :threads(200)
  expect outcome(blocks(), samples.job(20.51, tolerance: 0.5)) == :offers(200, 220)
}

test "a width beyond the bands' reach has one neighbor" {
  expect outcome(blocks(), samples.job(5)) == :offers(none, 100)
  expect outcome(blocks(), samples.job(45)) == :offers(400, none)
}

test "nothing wider than the loom is fitted or offered, even within the tolerance" {
  expect outcome(blocks(), samples.job(30, loom: 30)) == :threads(300)
  expect outcome(blocks(), samples.job(30, tolerance: 1, loom: 29.99)) == :offers(280, none)
  expect outcome(blocks(), samples.job(9, tolerance: 5, loom: 9)) == :offers(none, none)
}

type Hundredths = Int where 100 <= it <= 700

test "matches trying every warp, and a width that's offered is accepted" (
  recipe: samples.Recipe,
  width: Hundredths,
  density: Hundredths,
  loom: Hundredths,
  tolerance: u8,
) {
  band = samples.band_from(recipe)
  round = each(1..=4)
  job = samples.job(
    design.Cm.units(width),
    design.Cm.units(tolerance / 4),
    design.PerCm.units(density),
    design.Cm.units(loom * 2),
    round,
  )
  sizes = samples.all_warps(band)
    .filter(warp => warp.chunks_by(color => color).all(run => run.size % round == 0))
    .map(warp => Size(warp.size))
    .filter(size => size * 10_000 <= loom * 2 * density)
    .sorted()
  near = sizes.filter(
    size => ((F64(size * 10_000) / F64(density)).round() - F64(width)).abs() <= F64(tolerance / 4)
  )
  if near.min_by(size => (size * 10_000 - width * density).abs()) is some(best) {
    expect outcome(band, job) == :threads(best)
    return
  }

  narrower = sizes.filter(size => size * 10_000 < width * density).max()
  wider = sizes.filter(size => size * 10_000 > width * density).min()
  expect outcome(band, job) == :offers(narrower, wider)
  for offer in [narrower, wider] {
    threads = offer else continue
    retry = samples.job(job.weaver.width_of(threads), 0, job.weaver.density, job.weaver.loom, round)
    expect outcome(band, retry) == :threads(threads)
  }
}
