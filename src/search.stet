// Finds every thread count that a band can make in a weaver's rounds, and the most even layout
// for each.
//
// Ideally every span would be stretched by the same fraction of its range. Counts are whole, so
// that's seldom possible, and a layout's strain measures how far it is from the ideal. Strain only
// chooses among layouts of the same size, so the rounding of floats can't miscount a thread.
part proofs/search

import ./bands { Band, Color, Count, Layout, Span, follows, thread_count, threads_of }
import ./rounds { Ends, Phase, Round, ends_of, is_whole_rounds, keeps_rounds }

pub data Choice { layout: Frozen<Layout>, strain: F64 }

// Indexed by thread count, with none where no layout has that many threads.
pub type Choices = List<Choice?>

pub spec fn has_choice(choices: [Choice?], threads: Int) -> Bool {
  0 <= threads < choices.size and choices[threads] is not none
}

spec fn is_allowed(layout: Layout, band: Band, start: Phase, round: Round) -> Bool {
  follows(layout, band) and keeps_rounds(layout, band, start, round)
}

// Each choice is allowed, and has the number of threads that it's filed under.
spec fn is_sound(choices: [Choice?], band: Band, start: Phase, round: Round) -> Bool {
  every threads, entry in choices {
    if entry is some(choice) {
      is_allowed(choice.layout, band, start, round) and thread_count(choice.layout) == threads
    }
  }
}

// No thread count that's allowed, up to the limit, is missing.
spec fn is_complete(
  choices: [Choice?],
  band: Band,
  limit: Int,
  start: Phase,
  round: Round,
) -> Bool {
  every layout: Layout {
    if is_allowed(layout, band, start, round) and thread_count(layout) <= limit {
      has_choice(choices, thread_count(layout))
    }
  }
}

spec fn are_sound(by_phase: [Choices], band: Band, round: Round) -> Bool {
  by_phase.size == round
    and every start in 0..round { is_sound(by_phase[start], band, start, round) }
}

spec fn are_complete(by_phase: [Choices], band: Band, limit: Int, round: Round) -> Bool {
  by_phase.size == round
    and every start in 0..round { is_complete(by_phase[start], band, limit, start, round) }
}

// Returns the band's layouts that are whole rounds and have up to `limit` threads, in the
// proportions that suit a warp of about `wanted` threads.
pub fn layouts(band: Band, wanted: Int, limit: Count, round: Round) -> Choices {
  claim result.size <= limit + 1
  claim every threads, entry in result {
    if entry is some(choice) {
      follows(choice.layout, band)
        and is_whole_rounds(threads_of(choice.layout), round)
        and thread_count(choice.layout) == threads
    }
  }

  claim every layout: Layout {
    if follows(layout, band)
        and is_whole_rounds(threads_of(layout), round)
        and thread_count(layout) <= limit {
      has_choice(result, thread_count(layout))
    }
  }

  proof rounds.rules_allow_just_whole_rounds(band, round)

  // A warp begins with a round, and has to end with one.
  by_phase = choices_for(band, even_stretch(band, wanted), limit, round)
  choices = by_phase[0]
  List.filled_by(choices.size, threads => if threads % round == 0 {
    choices[threads]
  } else {
    none
  })
}

// Returns the fraction by which every span has to stretch for the band to come nearest to `wanted`.
fn even_stretch(band: Band, wanted: Int) -> F64 {
  var low = 0.0, high = 1.0
  for _ in 0..50 {
    middle = (low + high) / 2.0
    if ideal_threads(band, middle) < F64(wanted) { low = middle } else { high = middle }
  }

  high
}

fn ideal_count(span: Span, stretch: F64) -> F64 {
  F64(span.least) + stretch * F64(span.most - span.least)
}

fn ideal_threads(band: Band, stretch: F64) -> F64 {
  match band {
    :nothing => 0.0
    :stripe(_, span) => ideal_count(span, stretch)
    :pair(left, right) => ideal_threads(left, stretch) + ideal_threads(right, stretch)
    :repeat(span, body) => ideal_count(span, stretch) * ideal_threads(body, stretch)
    :mirror(side, center) => 2.0 * ideal_threads(side, stretch) + ideal_threads(center, stretch)
  }
}

// A span acts like a spring: the wider its range, the more easily it gives.
fn strain_of(count: Count, span: Span, stretch: F64) -> F64 {
  if span.least == span.most { return 0.0 }
  (F64(count) - ideal_count(span, stretch)).powi(2) / F64(span.most - span.least)
}

// Returns the band's choices for each phase at which it could begin.
fn choices_for(band: Band, stretch: F64, limit: Count, round: Round) -> List<Choices> {
  claim every choices in result { choices.size <= limit + 1 }
  claim are_sound(result, band, round)
  claim are_complete(result, band, limit, round)

  match band {
    :nothing => List.filled(round, [Choice { layout: Frozen.of(Layout.nothing), strain: 0.0 }])
    :stripe(color, span) => List.filled(round, stripe_choices(color, span, stretch, limit))
    :pair(first, second) | :mirror(first, second) => {
      joint: Joint = if band is :pair(_, _) { :pair } else { :mirror }
      join = Join { joint, first: ends_of(first), second: ends_of(second), round }
      firsts = choices_for(first, stretch, limit.ceil_div(joint.copies), round)
      seconds = choices_for(second, stretch, limit, round)
      List.filled_by(round, start => joined_choices(join, firsts[start], seconds, start, limit))
    }
    :repeat(span, body) => {
      ends = ends_of(body)
      bodies = choices_for(body, stretch, limit, round)
      List.filled_by(
        round,
        start => repeat_choices(span, ends, bodies[start], stretch, limit, start, round),
      )
    }
  }
}

fn stripe_choices(color: Color, span: Span, stretch: F64, limit: Count) -> Choices {
  claim result.size <= limit + 1
  claim every start: Phase, round: Round {
    is_sound(result, :stripe(color, span), start, round)
      and is_complete(result, :stripe(color, span), limit, start, round)
  }

  var choices = no_choices(min(span.most, limit) + 1)
  for threads in span.least..choices.size {
    choices[threads] = Choice {
      layout: Frozen.of(Layout.stripe(color, threads)),
      strain: strain_of(threads, span, stretch),
    }
  }

  choices
}

fn no_choices(size: Size) -> Choices { List.filled(size, none) }

// The two ways to join bands. A mirror lays its first band down twice.
table Joint | copies: Int {
  pair      | 1
  mirror    | 2
}

fn Joint.layout(self, first: Frozen<Layout>, second: Frozen<Layout>) -> Layout {
  match self {
    :pair => :pair(first, second)
    :mirror => :mirror(first, second)
  }
}

spec fn Joint.band(self, first: Band, second: Band) -> Band {
  match self {
    :pair => :pair(first, second)
    :mirror => :mirror(first, second)
  }
}

// All that decides where in a round two bands can be joined.
data Join { joint: Joint, first: Ends, second: Ends, round: Round }

spec fn Join.is_of(self, first: Band, second: Band) -> Bool {
  @first == ends_of(first) and @second == ends_of(second)
}

// The first band begins at `start`, the second at `middle`, and the whole stops at `end`.
fn Join.allows(self, start: Phase, middle: Phase, end: Phase) -> Bool {
  match @joint {
    :pair => rounds.can_meet(@first, @second, middle)
    :mirror => rounds.can_mirror(@first, @second, start, middle, end, @round)
  }
}

fn joined_choices(
  join: Join,
  firsts: [Choice?],
  seconds: [Choices],
  start: Phase,
  limit: Count,
) -> Choices {
  require seconds.size == join.round
  claim result.size <= limit + 1
  claim every first: Band, second: Band {
    if join.is_of(first, second)
        and is_sound(firsts, first, start, join.round)
        and are_sound(seconds, second, join.round) {
      is_sound(result, join.joint.band(first, second), start, join.round)
    }
  }

  claim every first: Band, second: Band {
    if join.is_of(first, second)
        and is_complete(firsts, first, limit.ceil_div(join.joint.copies), start, join.round)
        and are_complete(seconds, second, limit, join.round) {
      is_complete(result, join.joint.band(first, second), limit, start, join.round)
    }
  }

  longest = seconds.max_by(choices => choices.size) else panic("a round has at least one phase")
  size = min(join.joint.copies * firsts.size + longest.size, limit + 1)
  List.filled_by(size, threads => best_join(join, firsts, seconds, start, threads))
}

// One way to divide some threads between two bands. The first band has `share` of them.
data Split { share: Size, strain: F64 }

// A tie goes to the split whose first band is narrower.
fn Split.beats(self, best: Split?) -> Bool {
  known = best else return true
  @strain <= known.strain and (@strain < known.strain or @share < known.share)
}

// Returns the join with the least strain among those that have exactly this many threads.
fn best_join(
  join: Join,
  firsts: [Choice?],
  seconds: [Choices],
  start: Phase,
  threads: Size,
) -> Choice? {
  require seconds.size == join.round
  claim if result is some(choice) {
    every first: Band, second: Band {
      if join.is_of(first, second)
          and is_sound(firsts, first, start, join.round)
          and are_sound(seconds, second, join.round) {
        is_allowed(choice.layout, join.joint.band(first, second), start, join.round)
          and thread_count(choice.layout) == threads
      }
    }
  } else {
    every share in 0..firsts.size { not can_join(join, firsts, seconds, start, threads, share) }
  }

  Join { joint, round, .. } = join
  var best: Split? = none
  for remainder in 0..round {
    invariant if best is some(known) {
      can_join(join, firsts, seconds, start, threads, known.share)
    } else {
      every a in 0..firsts.size {
        a % round >= remainder or not can_join(join, firsts, seconds, start, threads, a)
      }
    }

    middle = (start + remainder) % round
    if not join.allows(start, middle, (start + threads) % round) { continue }
    split = best_split(join, firsts, seconds[middle], threads, remainder) else continue
    if split.beats(best) { best = split }
  }

  Split { share, strain } = try best
  first = firsts[share] else panic("a split has both of its bands")
  second = seconds[(start + share) % round][threads - joint.copies * share]
    else panic("a split has both of its bands")
  Choice { layout: Frozen.of(joint.layout(first.layout, second.layout)), strain }
}

// Tries just the shares that are whole rounds and this remainder, since those all end at one phase.
fn best_split(
  join: Join,
  firsts: [Choice?],
  seconds: [Choice?],
  threads: Size,
  remainder: Phase,
) -> Split? {
  require remainder < join.round
  claim if result is some(split) {
    split.share % join.round == remainder
      and can_split(join.joint, firsts, seconds, threads, split.share)
  } else {
    every a in 0..firsts.size {
      a % join.round != remainder or not can_split(join.joint, firsts, seconds, threads, a)
    }
  }

  copies = join.joint.copies

  // The first band's share has to leave a rest that the second could make up.
  least = max(threads - seconds.size + 1, 0).ceil_div(copies)
  end = min(threads / copies + 1, firsts.size)
  var best: Split? = none, share = least + (remainder - least).floor_mod(join.round)
  while share < end {
    invariant share >= least and share % join.round == remainder
    invariant if best is some(known) {
      known.share % join.round == remainder
        and can_split(join.joint, firsts, seconds, threads, known.share)
    } else {
      every a in 0..share {
        a % join.round != remainder or not can_split(join.joint, firsts, seconds, threads, a)
      }
    }

    if firsts[share] is some(first) and seconds[threads - copies * share] is some(second) {
      split = Split { share, strain: F64(copies) * first.strain + second.strain }
      if split.beats(best) { best = split }
    }

    share += join.round
  }

  best
}

fn repeat_choices(
  span: Span,
  ends: Ends,
  bodies: [Choice?],
  stretch: F64,
  limit: Count,
  start: Phase,
  round: Round,
) -> Choices {
  claim result.size <= limit + 1
  claim every body: Band {
    if ends == ends_of(body) and is_sound(bodies, body, start, round) {
      is_sound(result, :repeat(span, body), start, round)
    }
  }

  claim every body: Band {
    if ends == ends_of(body) and is_complete(bodies, body, limit, start, round) {
      is_complete(result, :repeat(span, body), limit, start, round)
    }
  } by {
    repeats_are_complete(span, body, bodies, result, limit, start, round)
  }

  var choices = no_choices(min(span.most * bodies.size, limit + 1))
  for times in span.least..span.most + 1 {
    for width in 0..min(bodies.size, limit / times + 1) {
      invariant every fewer in span.least..times {
        has_multiples(choices, ends, bodies, fewer, limit, start, round)
      }

      // This pass has filed each narrower body, repeated this many times.
      invariant every done in 0..width {
        if has_choice(bodies, done)
            and (times == 1 or rounds.can_repeat(ends, start, (start + done) % round)) {
          has_choice(choices, times * done)
        }
      }

      body = bodies[width] else continue
      if times > 1 and not rounds.can_repeat(ends, start, (start + width) % round) { continue }

      // One repeat too many or too few moves as many threads as the body has.
      strain = F64(times) * body.strain + F64(width) * strain_of(times, span, stretch)
      if choices[times * width] is some(known) and known.strain <= strain { continue }
      choices[times * width] = Choice {
        layout: Frozen.of(Layout.repeat(times, body.layout)),
        strain,
      }
    }
  }

  choices
}
