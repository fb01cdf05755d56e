// A slow model of README.md's rule for sharing the stretch. It scores every layout, one at a time.
import ./drawn { Band, Job, Range }

fn ideal(range: Range, fraction: F64) -> F64 {
  (1.0 - fraction) * F64(range.least) + fraction * F64(range.most)
}

fn ideal_size(bands: [Band], fraction: F64) -> F64 {
  bands.sum(band => match band {
    :stripe(range, _) => ideal(range, fraction)
    :repeat(range, body) => ideal(range, fraction) * ideal_size(body, fraction)
    :mirror(side, center) => ideal_size(side + center + side, fraction)
    :fixed(inner) => ideal_size(inner, fraction)
  })
}

// Returns the largest fraction, up to 1, that makes no more than this many threads.
fn fraction_for(bands: [Band], threads: Int) -> F64 {
  var fraction = 0.0, step = 1.0
  for _ in 0..45 {
    if fraction + step <= 1.0 and ideal_size(bands, fraction + step) <= F64(threads) {
      fraction += step
    }

    step /= 2.0
  }

  fraction
}

fn penalty(count: Int, range: Range, fraction: F64) -> F64 {
  if range.least == range.most { return 0.0 }
  miss = F64(count) - ideal(range, fraction)
  miss * miss / F64(range.most - range.least)
}

data Scored { threads: List<Int>, score: F64 }

// Lists every layout of bands that are wound `uses` times in the whole warp.
fn all_scored(bands: [Band], uses: Int, fraction: F64) -> List<Scored> {
  first = bands.first() else return [Scored { threads: [], score: 0.0 }]
  rests = all_scored(bands[1..], uses, fraction)
  band_scored(first, uses, fraction).flat_map(a => rests.map(b => Scored {
    threads: a.threads + b.threads,
    score: a.score + b.score,
  }))
}

fn band_scored(band: Band, uses: Int, fraction: F64) -> List<Scored> {
  match band {
    :stripe(range, color) => range.counts().map(count => Scored {
      threads: List.filled(count, color),
      score: F64(uses) * penalty(count, range, fraction),
    })
    :repeat(range, body) => range.counts()
      .flat_map(times => all_scored(body, uses * times, fraction).map(once => Scored {
        threads: List.filled(times, once.threads).flat_map(threads => threads),
        score: once.score + F64(uses * once.threads.size) * penalty(times, range, fraction),
      }))
    :mirror(side, center) => all_scored(side, 2 * uses, fraction)
      .flat_map(a => all_scored(center, uses, fraction).map(b => Scored {
        threads: a.threads + b.threads + a.threads.reversed(),
        score: a.score + b.score,
      }))
    :fixed(inner) => all_scored(inner, uses, fraction)
  }
}

// No workable layout with as many threads as this warp has a lower score, beyond the rounding of
// floats.
pub fn check(warp: [Int], bands: [Band], job: Job) {
  fraction = fraction_for(bands, job.piece.width * job.weaver.density / 10_000)
  rivals = all_scored(bands, 1, fraction).filter(
    rival => rival.threads.size == warp.size and drawn.can_wind(rival.threads, job.weaver.round)
  )
  best = rivals.min_by(rival => rival.score) else panic("the bands make this many threads")
  expect rivals.any(rival => rival.threads == warp and rival.score < best.score + 1e-6)
}
