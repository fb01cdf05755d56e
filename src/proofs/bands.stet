part of bands

proof fn repeats_commute(threads: [Color], times: Int) {
  claim repeated(threads, times) + threads == threads + repeated(threads, times)

  if times > 0 { repeats_commute(threads, times - 1) }
}

proof fn repeating_keeps_symmetry(threads: [Color], times: Int) {
  require threads.reversed() == threads
  claim repeated(threads, times).reversed() == repeated(threads, times)

  if times > 0 {
    repeating_keeps_symmetry(threads, times - 1)
    repeats_commute(threads, times - 1)
  }
}

proof fn symmetric_repeats_have_symmetric_bodies(threads: [Color], times: Int) {
  require times >= 1, repeated(threads, times).reversed() == repeated(threads, times)
  claim threads.reversed() == threads

  repeats_commute(threads, times - 1)
}

spec fn widest(band: Band) -> Layout {
  claim follows(result, band)

  match band {
    :nothing => :nothing
    :stripe(color, span) => :stripe(color, span.most)
    :pair(left, right) => :pair(Frozen.of(widest(left)), Frozen.of(widest(right)))
    :repeat(span, body) => :repeat(span.most, Frozen.of(widest(body)))
    :mirror(side, center) => :mirror(Frozen.of(widest(side)), Frozen.of(widest(center)))
  }
}

proof fn ends_differ_unless_fixed(band: Band) {
  claim is_fixed(band) or narrowest(band) != widest(band)
}
