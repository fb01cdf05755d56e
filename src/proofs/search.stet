part of search

spec fn can_split(
  joint: Joint,
  firsts: [Choice?],
  seconds: [Choice?],
  threads: Int,
  share: Int,
) -> Bool {
  has_choice(firsts, share) and has_choice(seconds, threads - joint.copies * share)
}

spec fn can_join(
  join: Join,
  firsts: [Choice?],
  seconds: [Choices],
  start: Phase,
  threads: Int,
  share: Int,
) -> Bool {
  middle = (start + share) % join.round
  0 <= share <= threads
    and middle < seconds.size
    and can_split(join.joint, firsts, seconds[middle], threads, share)
    and join.allows(start, middle, (start + threads) % join.round)
}

spec fn has_multiples(
  repeats: [Choice?],
  ends: Ends,
  bodies: [Choice?],
  times: Int,
  limit: Int,
  start: Phase,
  round: Round,
) -> Bool {
  every width in 0..bodies.size {
    if has_choice(bodies, width)
        and times * width <= limit
        and (times == 1 or rounds.can_repeat(ends, start, (start + width) % round)) {
      has_choice(repeats, times * width)
    }
  }
}

proof fn repeats_are_complete(
  span: Span,
  body: Band,
  bodies: [Choice?],
  repeats: [Choice?],
  limit: Int,
  start: Phase,
  round: Round,
) {
  require is_complete(bodies, body, limit, start, round)
  require every times in span.least..=span.most {
    has_multiples(repeats, ends_of(body), bodies, times, limit, start, round)
  }

  claim is_complete(repeats, :repeat(span, body), limit, start, round)

  prove every layout: Layout {
    if is_allowed(layout, :repeat(span, body), start, round) and thread_count(layout) <= limit {
      has_choice(repeats, thread_count(layout))
    }
  } by {
    if layout is :repeat(times, once) {
      prove has_multiples(repeats, ends_of(body), bodies, times, limit, start, round)
    }
  }
}
