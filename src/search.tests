import ./samples

fn stripe(color: Color, least: Count, most: Count) -> Band { :stripe(color, Span { least, most }) }

// Returns the size of each run of one color, in the layout that has this many threads.
fn stripe_sizes(band: Band, threads: Count, round: Round = 1) -> List<Int> {
  choice = layouts(band, threads, threads, round)[threads] else panic("the band can make that many")
  bands.expand(choice.layout).chunks_by(color => color).map(run => Int(run.size))
}

fn check_every_round(band: Band, wanted: Int, limit: Count) {
  all = samples.all_warps(band).filter(warp => warp.size <= limit)
  for round in 1..=8 {
    warps = all.filter(warp => warp.chunks_by(color => color).all(run => run.size % round == 0))
    choices = layouts(band, wanted, limit, round)
    for warp in warps { expect choices[warp.size] is not none }
    for threads, entry in choices {
      choice = entry else continue
      warp = bands.expand(choice.layout)
      expect warp.size == threads and warps.has(warp)
    }
  }
}

type SmallLimit = Int where 1 <= it <= 150

test "finds just the thread counts that trying everything finds" (
  recipe: samples.Recipe,
  wanted: u8,
  limit: SmallLimit,
) {
  band = samples.band_from(recipe)
  check_every_round(band, wanted, limit)
}

// Few drawn bands work in rounds, so this puts each kind between stripes that can take up any
// phase.
test "runs are followed across the edges of pairs, repeats and mirrors, in every coloring" {
  two = Band.pair(stripe(each(0, 1), 1, 3), stripe(each(0, 1), 1, 4))
  third = stripe(each(0, 1), 1, 3)
  inner = each(
    Band.pair(two, third),
    Band.repeat(Span { least: 1, most: 3 }, :pair(two, third)),
    Band.repeat(Span { least: 2, most: 3 }, :pair(two, third)),
    Band.mirror(:pair(two, third), :nothing),
    Band.mirror(two, third),
    Band.mirror(third, two),
  )
  lead = each(1..=4)
  check_every_round(:pair(stripe(0, lead, lead), :pair(inner, stripe(each(0, 1), 1, 4))), 12, 40)
}

test "stripes of one yarn that meet make one run" {
  expect stripe_sizes(:mirror(:pair(stripe(0, 4, 4), stripe(1, 3, 3)), :nothing), 14, round: 2)
    == [4, 6, 4]
  expect layouts(:mirror(stripe(0, 4, 4), stripe(1, 3, 3)), 11, 99, round: 2)
    .all(entry => entry is none)
}

test "a tie between equally even layouts goes the same way in rounds as in threads" {
  two_or_four = Band.repeat(Span { least: 1, most: 2 }, stripe(0, 2, 2))
  left = Band.pair(two_or_four, :pair(stripe(1, 2, 2), stripe(2, 1, 1)))
  right = Band.pair(stripe(2, 1, 1), two_or_four)
  expect stripe_sizes(:pair(left, right), 10, round: each(1, 2)) == [2, 2, 2, 4]
}

test "stripes share the stretch in proportion to their ranges" {
  band = Band.pair(stripe(0, 10, 30), :pair(stripe(1, 4, 4), stripe(2, 20, 80)))
  expect stripe_sizes(band, 34) == [10, 4, 20]
  expect stripe_sizes(band, 74) == [20, 4, 50]
  expect stripe_sizes(band, 114) == [30, 4, 80]
}

test "a mirror's sides and center stretch alike" {
  expect stripe_sizes(:mirror(stripe(0, 1, 21), stripe(1, 1, 21)), 33) == [11, 11, 11]
}

test "a repeat grows in number and in width together" {
  // 36 threads could also be 4 repeats of 9, or 9 of 4.
  band = Band.repeat(Span { least: 2, most: 10 }, :pair(stripe(0, 1, 9), stripe(1, 1, 1)))
  expect stripe_sizes(band, 36) == [5, 1, 5, 1, 5, 1, 5, 1, 5, 1, 5, 1]
}

// Once the thread count is set, a small slip in the fraction seldom changes which layout wins.
test "the even stretch is the fraction that makes the wanted threads" {
  waves = Band.repeat(Span { least: 2, most: 6 }, :pair(stripe(0, 1, 9), stripe(1, 1, 1)))
  band = Band.mirror(waves, stripe(2, 4, 24))

  // A quarter of the way, that's 2 × 3 × (3 + 1) + 9 threads. The band makes from 12 to 144.
  (wanted, fraction) = each((5, 0.0), (12, 0.0), (33, 0.25), (62, 0.5), (144, 1.0), (999, 1.0))
  expect (even_stretch(band, wanted) - fraction).abs() < 1e-9
}
