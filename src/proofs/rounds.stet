part of rounds

// A band's ends are those of its threads.

spec fn is_one_color(threads: [Color]) -> Bool {
  every at in 1..threads.size { threads[at - 1] == threads[at] }
}

spec fn has_ends(threads: [Color], ends: Ends) -> Bool {
  ends.first == threads.first()
    and ends.last == threads.last()
    and ends.is_plain == is_one_color(threads)
    and (not ends.is_plain or ends.first == ends.last)
}

proof fn repeated_ends(threads: [Color], ends: Ends, times: Int) {
  require has_ends(threads, ends), times >= 1
  claim has_ends(repeated(threads, times), ends)

  if times > 1 { repeated_ends(threads, ends, times - 1) }
}

proof fn ends_never_change(layout: Layout, band: Band) {
  require follows(layout, band)
  claim has_ends(threads_of(layout), ends_of(band))

  if layout is :stripe(color, count) { repeated_ends([color], ends_of(band), count) }
  if band is :pair(left, right) and layout is :pair(a, b) {
    ends_never_change(a, left)
    ends_never_change(b, right)
  }

  if band is :repeat(_, body) and layout is :repeat(times, a) { ends_never_change(a, body) }

  if band is :mirror(side, center) and layout is :mirror(a, b) {
    ends_never_change(a, side)
    ends_never_change(b, center)
  }
}

// Where in a round some threads can begin.

proof fn moving_keeps_phases_alike(one: Int, other: Int, distance: Int, round: Round) {
  require one >= 0, other >= 0, distance >= 0
  claim (one % round == other % round) == ((one + distance) % round == (other + distance) % round)
}

proof fn stripes_work_at_just_one_phase(threads: [Color], one: Int, other: Int, round: Round) {
  require one >= 0, other >= 0, changes_between_rounds(threads, one, round)
  claim changes_between_rounds(threads, other, round)
    == (is_one_color(threads) or one % round == other % round)
}

proof fn reversed_rounds(threads: [Color], forward: Int, backward: Int, round: Round) {
  require forward >= 0, backward >= 0, (forward + threads.size + backward) % round == 0
  claim changes_between_rounds(threads.reversed(), backward, round)
    == changes_between_rounds(threads, forward, round)
}

// Each of the three rules is exact.

proof fn meeting_is_exact(
  a: [Color],
  left: Ends,
  b: [Color],
  right: Ends,
  start: Phase,
  round: Round,
) {
  require has_ends(a, left), has_ends(b, right)

  spec middle = (start + a.size) % round
  claim changes_between_rounds(a + b, start, round)
    == (changes_between_rounds(a, start, round)
      and changes_between_rounds(b, middle, round)
      and can_meet(left, right, middle))

  prove if changes_between_rounds(a + b, start, round) { changes_between_rounds(a, start, round) }
}

proof fn repeating_is_exact(threads: [Color], ends: Ends, times: Int, start: Phase, round: Round) {
  require has_ends(threads, ends), times >= 1, start < round

  spec end = (start + threads.size) % round
  claim changes_between_rounds(repeated(threads, times), start, round)
    == (changes_between_rounds(threads, start, round)
      and (times == 1 or can_repeat(ends, start, end)))
  claim if times == 1 or end == start { (start + repeated(threads, times).size) % round == end }

  if times > 1 {
    before = repeated(threads, times - 1)
    repeating_is_exact(threads, ends, times - 1, start, round)
    repeated_ends(threads, ends, times - 1)
    meeting_is_exact(before, ends, threads, ends, start, round)

    // So a body with several yarns has to come back to the phase at which it began.
    if changes_between_rounds(threads, start, round) {
      stripes_work_at_just_one_phase(threads, start, (start + before.size) % round, round)
    }
  }
}

// The second side begins at `back`, where it works just if the first side would at `opposite`.
proof fn phases_in_a_mirror(side: Int, center: Int, start: Phase, round: Round) {
  require side >= 0, center >= 0, start < round

  spec middle = (start + side) % round
  spec back = (middle + center) % round
  spec end = (start + 2 * side + center) % round
  spec opposite = round - end
  claim back == (start + end - middle).floor_mod(round)
  claim (opposite + side + back) % round == 0
  claim (start % round == opposite % round) == ((start + end) % round == 0)
}

proof fn mirroring_is_exact(
  a: [Color],
  side: Ends,
  b: [Color],
  center: Ends,
  start: Phase,
  round: Round,
) {
  require has_ends(a, side), has_ends(b, center), start < round

  spec middle = (start + a.size) % round
  spec end = (start + 2 * a.size + b.size) % round
  claim changes_between_rounds(a + b + a.reversed(), start, round)
    == (changes_between_rounds(a, start, round)
      and changes_between_rounds(b, middle, round)
      and can_mirror(side, center, start, middle, end, round))

  meeting_is_exact(a, side, b + a.reversed(), center.then(side.reversed()), start, round)
  meeting_is_exact(b, center, a.reversed(), side.reversed(), middle, round)
  phases_in_a_mirror(a.size, b.size, start, round)
  reversed_rounds(a, round - end, (middle + b.size) % round, round)
  if changes_between_rounds(a, start, round) {
    stripes_work_at_just_one_phase(a, start, round - end, round)
  }
}

proof fn rules_are_exact(layout: Layout, band: Band, start: Phase, round: Round) {
  require follows(layout, band), start < round
  claim keeps_rounds(layout, band, start, round)
    == changes_between_rounds(threads_of(layout), start, round)

  if band is :stripe(_, _) { ends_never_change(layout, band) }
  if band is :pair(left, right) and layout is :pair(a, b) {
    rules_are_exact(a, left, start, round)
    rules_are_exact(b, right, phase_after(a, start, round), round)
    meeting_is_exact(threads_of(a), ends_of(left), threads_of(b), ends_of(right), start, round)
  }

  if band is :repeat(_, body) and layout is :repeat(times, a) {
    rules_are_exact(a, body, start, round)
    repeating_is_exact(threads_of(a), ends_of(body), times, start, round)
  }

  if band is :mirror(side, center) and layout is :mirror(a, b) {
    rules_are_exact(a, side, start, round)
    rules_are_exact(b, center, phase_after(a, start, round), round)
    mirroring_is_exact(threads_of(a), ends_of(side), threads_of(b), ends_of(center), start, round)
  }
}

// Runs

spec fn run_start(threads: [Color], at: Int) -> Int {
  require 0 <= at < threads.size
  claim 0 <= result <= at and (result == 0 or threads[result - 1] != threads[result])
  claim every inside in result..at + 1 { threads[inside] == threads[result] }

  if at > 0 and threads[at - 1] == threads[at] { run_start(threads, at - 1) } else { at }
}

proof fn runs_end_with_rounds(threads: [Color], end: Int, round: Round) {
  require has_whole_runs(threads, round)
  require 0 <= end <= threads.size
  decreases end
  claim end % round == 0 or (0 < end < threads.size and threads[end - 1] == threads[end])

  if end > 0 and (end == threads.size or threads[end - 1] != threads[end]) {
    start = run_start(threads, end - 1)
    runs_end_with_rounds(threads, start, round)
    moving_keeps_phases_alike(0, start, end - start, round)
  }
}
