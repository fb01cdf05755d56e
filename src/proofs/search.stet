part of search

proof fn joins_are_complete(
  joint: Joint,
  first: Band,
  second: Band,
  firsts: [Choice?],
  seconds: [Choice?],
  joined: [Choice?],
  limit: Int,
) {
  require is_complete(firsts, first, limit), is_complete(seconds, second, limit)
  require every a in 0..firsts.size, b in 0..seconds.size {
    if has_choice(firsts, a) and has_choice(seconds, b) and joint.copies * a + b <= limit {
      has_choice(joined, joint.copies * a + b)
    }
  }

  claim is_complete(joined, joint.band(first, second), limit)

  prove every layout: Layout {
    if follows(layout, joint.band(first, second)) and thread_count(layout) <= limit {
      has_choice(joined, thread_count(layout))
    }
  } by {
    if layout is :pair(a, b) | :mirror(a, b) {
      prove has_choice(firsts, thread_count(a)) and has_choice(seconds, thread_count(b))
    }
  }
}

spec fn has_multiples(repeats: [Choice?], bodies: [Choice?], times: Int, limit: Int) -> Bool {
  every width in 0..bodies.size {
    if has_choice(bodies, width) and times * width <= limit { has_choice(repeats, times * width) }
  }
}

proof fn repeats_are_complete(
  span: Span,
  body: Band,
  bodies: [Choice?],
  repeats: [Choice?],
  limit: Int,
) {
  require is_complete(bodies, body, limit)
  require every times in span.least..=span.most { has_multiples(repeats, bodies, times, limit) }
  claim is_complete(repeats, :repeat(span, body), limit)

  prove every layout: Layout {
    if follows(layout, :repeat(span, body)) and thread_count(layout) <= limit {
      has_choice(repeats, thread_count(layout))
    }
  } by {
    if layout is :repeat(times, once) {
      prove thread_count(once) <= times * thread_count(once)
      prove has_choice(bodies, thread_count(once))
      prove has_multiples(repeats, bodies, times, limit)
    }
  }
}
