fn stripe(color: Color, threads: Count) -> Frozen<Layout> {
  Frozen.of(Layout.stripe(color, threads))
}

fn two_stripes() -> Frozen<Layout> { Frozen.of(Layout.pair(stripe(0, 2), stripe(1, 1))) }

test "a repeat lays its body down again in the same direction" {
  expect expand(:repeat(2, two_stripes())) == [0, 0, 1, 0, 0, 1]
}

test "a mirror turns around its center, which is laid down once" {
  expect expand(:mirror(two_stripes(), stripe(2, 1))) == [0, 0, 1, 2, 1, 0, 0]
}

test "a mirror with no center doubles its last stripe" {
  expect expand(:mirror(two_stripes(), Frozen.of(Layout.nothing))) == [0, 0, 1, 1, 0, 0]
}
