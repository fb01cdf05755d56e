fn stripe(color: Color, threads: Count) -> Frozen<Layout> {
  Frozen.of(Layout.stripe(color, threads))
}

fn two_stripes() -> Frozen<Layout> { Frozen.of(Layout.pair(stripe(0, 2), stripe(1, 1))) }

test "a repeat lays its body down again in the same direction" {
  expect expand(:repeat(2, two_stripes())) == [0, 0, 1, 0, 0, 1]
}

test "a mirror turns around its center, which is laid down once" {
  expect expand(:mirror(two_stripes(), stripe(2, 1))) == [0, 0, 1, 2, 1, 0, 0]
}

test "a mirror with no center doubles its last stripe" {
  expect expand(:mirror(two_stripes(), Frozen.of(Layout.nothing))) == [0, 0, 1, 1, 0, 0]
}

const exactly_two = Span { least: 2, most: 2 }
const two_to_four = Span { least: 2, most: 4 }

test "a band is fixed only if everything inside it is" {
  expect is_fixed(:repeat(exactly_two, :stripe(0, exactly_two)))
  expect not is_fixed(:repeat(two_to_four, :stripe(0, exactly_two)))
  expect not is_fixed(:mirror(:stripe(0, exactly_two), :stripe(1, two_to_four)))
}

test "a mirror is only as symmetric as its center" {
  lopsided = Band.pair(:stripe(0, exactly_two), :stripe(1, exactly_two))
  expect is_mirrored(:repeat(two_to_four, :mirror(lopsided, :nothing)))
  expect not is_mirrored(:mirror(lopsided, lopsided))
}
