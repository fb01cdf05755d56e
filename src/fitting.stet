// Fits a design to a piece's width at a weaver's density, or refuses it.
import ./bands { Band, Color, Layout, follows, thread_count, threads_of }
import ./design { Job, Weaver }
import ./rounds { is_whole_rounds }
import ./search

pub data Warp { job: Job, threads: List<Color> }

// Holds the nearest thread counts that do work, on each side of the width that was asked for.
pub data Refusal { job: Job, narrower: Size?, wider: Size? }

pub type Fit = fits(Warp) | refused(Refusal)

// Whether the design allows this layout, the weaver's loom holds it, and she can wind it in her
// rounds.
pub spec fn is_workable(layout: Layout, band: Band, weaver: Weaver) -> Bool {
  follows(layout, band)
    and thread_count(layout) * 10_000 <= weaver.loom.units * weaver.density.units
    and is_whole_rounds(threads_of(layout), weaver.round)
}

pub spec fn can_wind(threads: Int, band: Band, weaver: Weaver) -> Bool {
  any layout: Layout {
    is_workable(layout, band, weaver) and thread_count(layout) == threads
  }
}

// How far a thread count is above the piece's exact width, in ten-thousandths of a thread.
pub spec fn excess(threads: Int, job: Job) -> Int {
  threads * 10_000 - job.piece.width.units * job.weaver.density.units
}

// Whether the width of this many threads, rounded to the nearest 0.01 cm with a half going up, is
// within the piece's tolerance.
pub spec fn is_near_enough(threads: Int, job: Job) -> Bool {
  slack = (2 * job.piece.tolerance.units + 1) * job.weaver.density.units
  -slack <= 2 * excess(threads, job) < slack
}

// Whether there's any way at all to make the piece.
pub spec fn can_make(band: Band, job: Job) -> Bool {
  any layout: Layout {
    is_workable(layout, band, job.weaver) and is_near_enough(thread_count(layout), job)
  }
}

// No workable warp is nearer to the piece's width, and any that's just as near is wider.
pub spec fn is_nearest(threads: Int, band: Band, job: Job) -> Bool {
  every layout: Layout {
    if is_workable(layout, band, job.weaver) {
      miss = excess(threads, job).abs()
      other_miss = excess(thread_count(layout), job).abs()
      miss < other_miss or (miss == other_miss and threads <= thread_count(layout))
    }
  }
}

// The warp is one that the design allows and the loom holds, at the best width for its job.
pub spec fn is_right_warp(warp: Warp, band: Band) -> Bool {
  is_near_enough(warp.threads.size, warp.job)
    and is_nearest(warp.threads.size, band, warp.job)
    and any layout: Layout {
      is_workable(layout, band, warp.job.weaver) and warp.threads == threads_of(layout)
    }
}

// What's offered instead is workable, and nothing workable is nearer.
pub spec fn has_right_offers(refusal: Refusal, band: Band) -> Bool {
  job = refusal.job
  (if refusal.narrower is some(below) {
    can_wind(below, band, job.weaver) and excess(below, job) < 0
  })
    and (if refusal.wider is some(above) {
      can_wind(above, band, job.weaver) and excess(above, job) > 0
    })
    and every layout: Layout {
      if is_workable(layout, band, job.weaver) {
        (refusal.narrower is some(below) and thread_count(layout) <= below)
          or (refusal.wider is some(above) and thread_count(layout) >= above)
      }
    }
}

fn is_within_tolerance(threads: Size, job: Job) -> Bool {
  require threads <= bands.max_count
  claim result == is_near_enough(threads, job)

  (job.weaver.width_of(threads) - job.piece.width).abs() <= job.piece.tolerance
}

pub fn fit(band: Band, job: Job) -> Fit {
  claim (result is :fits(_)) == can_make(band, job)
  claim if result is :fits(warp) { warp.job == job and is_right_warp(warp, band) }
  claim if result is :refused(refusal) { refusal.job == job and has_right_offers(refusal, band) }
  claim if result is :fits(warp) and bands.is_mirrored(band) {
    warp.threads.reversed() == warp.threads
  }

  // A width is refused only if nothing workable is within its tolerance. The first claim implies
  // this, but only while `can_make` and `is_near_enough` are right. This one uses neither, so it
  // would catch a slip that one of them shared with the code.
  claim if result is :refused(_) {
    every layout: Layout {
      if is_workable(layout, band, job.weaver) {
        excess(thread_count(layout), job).abs()
          > job.piece.tolerance.units * job.weaver.density.units
      }
    }
  }

  wanted = design.threads_within(job.piece.width, job.weaver.density)
  choices = search.layouts(band, wanted, job.weaver.capacity(), job.weaver.round)
  (narrower, wider) = neighbors(choices, wanted)
  threads = better_of(narrower, wider, job) else return :refused(Refusal { job, narrower, wider })
  choice = choices[threads] else panic("each neighbor has a layout")
  proof if bands.is_mirrored(band) {
    bands.mirrored_bands_read_the_same_from_both_edges(band, choice.layout)
  }

  :fits(Warp { job, threads: bands.expand(choice.layout) })
}

// Returns the last thread count with a layout up to `wanted`, and the first one after it.
fn neighbors(choices: [search.Choice?], wanted: Size) -> (Size?, Size?) {
  claim if result.0 is some(below) { below <= wanted and search.has_choice(choices, below) }
  claim if result.1 is some(above) { above > wanted and search.has_choice(choices, above) }
  claim every threads in 0..choices.size {
    if search.has_choice(choices, threads) {
      (result.0 is some(below) and threads <= below)
        or (result.1 is some(above) and threads >= above)
    }
  }

  split = min(wanted + 1, choices.size)
  below = choices[..split].find_last_where(entry => entry is not none)
  offset = choices[split..].find_where(entry => entry is not none) else return (below, none)
  (below, split + offset)
}

// Returns the nearer of the counts that are within the tolerance. A tie goes to the narrower, which
// takes less yarn.
fn better_of(narrower: Size?, wider: Size?, job: Job) -> Size? {
  below = if narrower is some(threads) and is_within_tolerance(threads, job) {
    narrower
  } else {
    none
  }

  above = if wider is some(threads) and is_within_tolerance(threads, job) { wider } else { none }
  (some(low), some(high)) = (below, above) else return below else above
  exact = job.piece.width.units * job.weaver.density.units
  if exact - low * 10_000 <= high * 10_000 - exact { low } else { high }
}

// A width that's offered is accepted when it's typed back, whatever the tolerance, and comes out
// just that wide. Above 100 threads/cm, several counts round to one width, and another may be
// taken.
pub proof fn offered_widths_are_accepted(band: Band, job: Job, threads: Size, retry: Job) {
  require fit(band, job) is :refused(refusal)
    and (refusal.narrower == threads or refusal.wider == threads)
  require retry.weaver == job.weaver, retry.piece.width == job.weaver.width_of(threads)
  claim fit(band, retry) is :fits(warp)
    and job.weaver.width_of(warp.threads.size) == retry.piece.width
    and (job.weaver.density > 100 or warp.threads.size == threads)

  prove can_wind(threads, band, job.weaver)
  prove can_make(band, retry)

  if fit(band, retry) is :fits(taken) {
    prove is_nearest(taken.threads.size, band, retry)
    prove excess(taken.threads.size, retry).abs() < excess(threads, retry).abs()
      or (excess(taken.threads.size, retry).abs() == excess(threads, retry).abs()
        and taken.threads.size <= threads)
  }
}
