part of search

spec fn has_multiples(repeats: [Choice?], bodies: [Choice?], times: Int, limit: Int) -> Bool {
  every width in 0..bodies.size {
    if has_choice(bodies, width) and times * width <= limit { has_choice(repeats, times * width) }
  }
}

proof fn repeats_are_complete(
  span: Span,
  body: Band,
  bodies: [Choice?],
  repeats: [Choice?],
  limit: Int,
) {
  require is_complete(bodies, body, limit)
  require every times in span.least..=span.most { has_multiples(repeats, bodies, times, limit) }
  claim is_complete(repeats, :repeat(span, body), limit)

  prove every layout: Layout {
    if follows(layout, :repeat(span, body)) and thread_count(layout) <= limit {
      has_choice(repeats, thread_count(layout))
    }
  } by {
    if layout is :repeat(times, once) { prove has_multiples(repeats, bodies, times, limit) }
  }
}
