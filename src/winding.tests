import ./samples { Few }

test "a stripe is split at a checkpoint, and the last bundle may be short" {
  expect steps([7, 8, 8, 8, 8], 3) == [
    Step { color: 7, count: 1, total: 1, checkpoint: none },
    Step { color: 8, count: 2, total: 3, checkpoint: 1 },
    Step { color: 8, count: 2, total: 5, checkpoint: 2 },
  ]
}

test "following the steps winds the warp" (colors: List<Few>, gap: Few) {
  threads = colors.map(color => Color(color))
  var wound = List<Color>(), ties = 0
  for step in steps(threads, gap + 1) {
    wound.grow_by(step.count, step.color)
    expect step.total == wound.size
    if wound.size % (gap + 1) == 0 or wound.size == threads.size {
      ties += 1
      expect step.checkpoint == ties
    } else {
      expect step.checkpoint is none
    }
  }

  expect wound == threads and ties == threads.size.ceil_div(gap + 1)
}
