part of bands

proof fn repeats_commute(threads: [Color], times: Int) {
  claim repeated(threads, times) + threads == threads + repeated(threads, times)

  if times > 0 { repeats_commute(threads, times - 1) }
}

proof fn repeating_keeps_symmetry(threads: [Color], times: Int) {
  require threads.reversed() == threads
  claim repeated(threads, times).reversed() == repeated(threads, times)

  if times > 0 {
    repeating_keeps_symmetry(threads, times - 1)
    repeats_commute(threads, times - 1)
  }
}
