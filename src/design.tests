import ./samples

test "a loom holds only whole threads" {
  expect samples.job(10, density: 12.5, loom: 40.3).weaver.capacity() == 503
}

test "a width is rounded to a tenth of a millimeter" {
  weaver = samples.job(10, density: 3).weaver
  expect weaver.width_of(100) == 33.33 and weaver.width_of(101) == 33.67
}

test "a thread's length has take-up on the cloth but not on the waste, and is rounded up" {
  job = samples.job(10)
  expect job.thread_cm() == 200
  expect Job { ..job, piece: Piece { ..job.piece, length: 150.01 } }.thread_cm() == 201
}
