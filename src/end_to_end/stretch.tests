// How the stretch is shared among the ranges.
import server/scenarios
import /src/drawn
import /src/evenness
import /src/main { with_file }
import /src/recount { Expected }
import ./helpers { stripe, wind_sheets }

// Returns the warps that the design's sheets wind.
fn check_evenness(design: drawn.Design) -> List<List<Int>> {
  expected = Expected(design)
  warps = wind_sheets(expected)
  for at, warp in warps { evenness.check(warp, design.warp, expected.made[at].job) }
  warps
}

test "a drawn design's warps are the most even that have their thread counts" (seed: Int)
    with scenarios {
  design = drawn.draw(seed)
  with_file(design.file(), () => { _ = check_evenness(design) })
}

// This is README.md's `mirror { fixed { 12 b } repeat 2..20 { 6..60 a 4 b } }`, at 20 threads/cm.
fn wide_ranges(width: Int) -> drawn.Design {
  waves = drawn.Band.repeat(drawn.Range { least: 2, most: 20 }, [stripe(6, 60, 0), stripe(4, 4, 1)])
  drawn.Design {
    ..drawn.draw(0),
    warp: [:mirror([:fixed([stripe(12, 12, 1)]), waves], [])],
    is_asymmetric: false,
    weavers: [drawn.Weaver { name: "Ana", density: 20_00, loom: 75_00, waste: 0, checkpoint: 40 }],
    pieces: [drawn.Piece { name: "scarf", width, tolerance: 50, length: 170_00, takeup: 0 }],
    makes: [],
  }
}

test "the nearest count comes before evenness, so close widths can look unalike" with scenarios {
  (width, repeats, threads) = each((22_10, 11, 15), (22_40, 4, 49))
  design = wide_ranges(width)
  with_file(design.file(), () => {
    stripes = check_evenness(design)[0].chunks_by(color => color).filter(run => run[0] == 0)
    expect stripes.map(run => Int(run.size)) == List.filled(2 * repeats, threads)
  })
}

test "wide ranges are shared most evenly, from the narrowest warp to a full loom" with scenarios {
  design = wide_ranges(each(3_20, 6_00, 12_03, 18_00, 24_00, 37_20, 48_00, 61_17, 73_20))
  with_file(design.file(), () => { expect check_evenness(design).size == 1 })
}

// A drawn design seldom has many layouts of one size to choose among.
test "a repeat and a center share the stretch most evenly, at every thread count" with scenarios {
  waves = drawn.Band.repeat(drawn.Range { least: 1, most: 6 }, [stripe(1, 9, 0), stripe(1, 1, 1)])
  threads = each(5..=140)
  design = drawn.Design { ..wide_ranges(threads * 5), warp: [:mirror([waves], [stripe(1, 20, 2)])] }
  with_file(design.file(), () => { expect check_evenness(design)[0].size == threads })
}

// The repeat begins and ends in its neighbors' yarn, so its edges can fall inside a round.
test "in rounds too, the stretch is shared most evenly at every thread count" with scenarios {
  waves = drawn.Band.repeat(drawn.Range { least: 1, most: 3 }, [
    stripe(1, 4, 0),
    stripe(2, 4, 1),
    stripe(1, 3, 0),
  ])
  round = each(2..=4)
  threads = round * each(6..=20)
  plain = wide_ranges(threads * 5)
  design = drawn.Design {
    ..plain,
    warp: [:mirror([stripe(1, 5, 0), waves], [stripe(1, 25, 0)])],
    weavers: [drawn.Weaver { ..plain.weavers[0], round, checkpoint: 12 }],
  }

  with_file(design.file(), () => { expect check_evenness(design)[0].size == threads })
}

// Aiming one thread too low would pick a worse layout at 7 threads, and one too high at 16.
test "the stretch aims at exactly the threads that fit in the piece's width" with scenarios {
  waves = drawn.Band.repeat(drawn.Range { least: 1, most: 3 }, [stripe(1, 4, 0), stripe(1, 1, 1)])
  threads = each(3..=23)
  design = drawn.Design { ..wide_ranges(threads * 5), warp: [waves, stripe(1, 8, 2)] }
  with_file(design.file(), () => { expect check_evenness(design)[0].size == threads })
}
