import ./samples

// A cone holds 10 m, which is five of a sample job's threads.
const yarn = Yarn { name: "rojo", rgb: 0xcc0000, meters_per_kg: 1000, cone_grams: 10 }

fn warp_of(threads: Size, copies: bands.Count = 1) -> Warp {
  Warp { job: design.Job { ..samples.job(10), copies }, threads: List.filled(threads, 0) }
}

fn lines(warps: [Warp], yarns: [Yarn]) -> List<Line> {
  Order(warps, yarns, is_partial: false).lines
}

test "one thread more than a cone holds takes another cone" {
  expect lines([warp_of(5)], [yarn])
    == [Line { color: 0, cm: 1000, meters: 10, grams: 10, have_grams: 0, cones: 1, spare_grams: 0 }]
  expect lines([warp_of(6)], [yarn])
    == [Line { color: 0, cm: 1200, meters: 12, grams: 12, have_grams: 0, cones: 2, spare_grams: 8 }]
}

test "every copy counts, and warps share cones" {
  expect lines([warp_of(2, copies: 3), warp_of(4)], [yarn])[0].cones == 2
}

test "a yarn that isn't used isn't bought" {
  expect lines([warp_of(5)], [yarn, yarn])[1].cones == 0
}

test "a part of a gram is rounded up, and isn't counted as spare" {
  fine = Yarn { ..yarn, meters_per_kg: 13_500 }
  expect lines([warp_of(7)], [fine])
    == [Line { color: 0, cm: 1400, meters: 14, grams: 2, have_grams: 0, cones: 1, spare_grams: 8 }]
}

test "the shelf is used first, and cones make up the rest" {
  (shelf_grams, cones, spare_grams) =
    each((1, 2, 9), (2, 1, 0), (11, 1, 9), (12, 0, 0), (13, 0, 1), (100_000, 0, 99_988))
  expect lines([warp_of(6)], [Yarn { ..yarn, shelf_grams }]) == [
    Line { color: 0, cm: 1200, meters: 12, grams: 12, have_grams: shelf_grams, cones, spare_grams },
  ]
}

test "the shelf counts once, however many warps share it" {
  expect lines([warp_of(5, copies: 2), warp_of(5)], [Yarn { ..yarn, shelf_grams: 10 }])[0].cones
    == 2
}

test "a shelf that's short by a part of a gram isn't enough" {
  fine = Yarn { ..yarn, meters_per_kg: 13_500, shelf_grams: 1 }
  expect lines([warp_of(7)], [fine])
    == [Line { color: 0, cm: 1400, meters: 14, grams: 2, have_grams: 1, cones: 1, spare_grams: 9 }]
}

test "a partial order counts none of the shelf, so only its new cones are spare" {
  expect Order([warp_of(6)], [Yarn { ..yarn, shelf_grams: 50 }], is_partial: true) == Order {
    lines: [
      Line { color: 0, cm: 1200, meters: 12, grams: 12, have_grams: 0, cones: 2, spare_grams: 8 },
    ],
    shelf: :left_out,
  }
}
