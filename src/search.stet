// Finds every thread count that a band can make, and the most even layout for each.
//
// Ideally every span would be stretched by the same fraction of its range. Counts are whole, so
// that's seldom possible, and a layout's strain measures how far it is from the ideal. Strain only
// chooses among layouts of the same size, so the rounding of floats can't miscount a thread.
part proofs/search

import ./bands { Band, Color, Count, Layout, Span, follows, thread_count }

pub data Choice { layout: Frozen<Layout>, strain: F64 }

// Indexed by thread count, with none where no layout has that many threads.
pub type Choices = List<Choice?>

pub spec fn has_choice(choices: [Choice?], threads: Int) -> Bool {
  0 <= threads < choices.size and choices[threads] is not none
}

// Each choice follows the band, and has the number of threads that it's filed under.
pub spec fn is_sound(choices: [Choice?], band: Band) -> Bool {
  every threads, entry in choices {
    if entry is some(choice) {
      follows(choice.layout, band) and thread_count(choice.layout) == threads
    }
  }
}

// No thread count that the band can make, up to the limit, is missing.
pub spec fn is_complete(choices: [Choice?], band: Band, limit: Int) -> Bool {
  every layout: Layout {
    if follows(layout, band) and thread_count(layout) <= limit {
      has_choice(choices, thread_count(layout))
    }
  }
}

// Returns the band's layouts of up to `limit` threads, in the proportions that suit a warp of about
// `wanted` threads.
pub fn layouts(band: Band, wanted: Int, limit: Count) -> Choices {
  claim result.size <= limit + 1
  claim is_sound(result, band)
  claim is_complete(result, band, limit)

  choices_for(band, even_stretch(band, wanted), limit)
}

// Returns the fraction by which every span has to stretch for the band to come nearest to `wanted`.
fn even_stretch(band: Band, wanted: Int) -> F64 {
  var low = 0.0, high = 1.0
  for _ in 0..50 {
    middle = (low + high) / 2.0
    if ideal_threads(band, middle) < F64(wanted) { low = middle } else { high = middle }
  }

  high
}

fn ideal_count(span: Span, stretch: F64) -> F64 {
  F64(span.least) + stretch * F64(span.most - span.least)
}

fn ideal_threads(band: Band, stretch: F64) -> F64 {
  match band {
    :nothing => 0.0
    :stripe(_, span) => ideal_count(span, stretch)
    :pair(left, right) => ideal_threads(left, stretch) + ideal_threads(right, stretch)
    :repeat(span, body) => ideal_count(span, stretch) * ideal_threads(body, stretch)
    :mirror(side, center) => 2.0 * ideal_threads(side, stretch) + ideal_threads(center, stretch)
  }
}

// A span acts like a spring: the wider its range, the more easily it gives.
fn strain_of(count: Count, span: Span, stretch: F64) -> F64 {
  if span.least == span.most { return 0.0 }
  (F64(count) - ideal_count(span, stretch)).powi(2) / F64(span.most - span.least)
}

fn choices_for(band: Band, stretch: F64, limit: Count) -> Choices {
  claim result.size <= limit + 1
  claim is_sound(result, band)
  claim is_complete(result, band, limit)

  match band {
    :nothing => [Choice { layout: Frozen.of(Layout.nothing), strain: 0.0 }]
    :stripe(color, span) => stripe_choices(color, span, stretch, limit)
    :pair(left, right) => joined_choices(
      :pair,
      choices_for(left, stretch, limit),
      choices_for(right, stretch, limit),
      limit,
    )
    :mirror(side, center) => joined_choices(
      :mirror,
      choices_for(side, stretch, limit),
      choices_for(center, stretch, limit),
      limit,
    )
    :repeat(span, body) => repeat_choices(span, choices_for(body, stretch, limit), stretch, limit)
  }
}

fn stripe_choices(color: Color, span: Span, stretch: F64, limit: Count) -> Choices {
  claim result.size <= limit + 1
  claim is_sound(result, :stripe(color, span))
  claim is_complete(result, :stripe(color, span), limit)

  var choices = no_choices(min(span.most, limit) + 1)
  for threads in span.least..choices.size {
    choices[threads] = Choice {
      layout: Frozen.of(Layout.stripe(color, threads)),
      strain: strain_of(threads, span, stretch),
    }
  }

  choices
}

fn no_choices(size: Size) -> Choices { List.filled(size, none) }

// The two ways to join bands. A mirror lays its first band down twice.
table Joint | copies: Int {
  pair      | 1
  mirror    | 2
}

fn Joint.layout(self, first: Frozen<Layout>, second: Frozen<Layout>) -> Layout {
  match self {
    :pair => :pair(first, second)
    :mirror => :mirror(first, second)
  }
}

spec fn Joint.band(self, first: Band, second: Band) -> Band {
  match self {
    :pair => :pair(first, second)
    :mirror => :mirror(first, second)
  }
}

fn joined_choices(joint: Joint, firsts: [Choice?], seconds: [Choice?], limit: Count) -> Choices {
  claim result.size <= limit + 1
  claim every first: Band, second: Band {
    if is_sound(firsts, first) and is_sound(seconds, second) {
      is_sound(result, joint.band(first, second))
    }
  }

  claim every first: Band, second: Band {
    if is_complete(firsts, first, limit) and is_complete(seconds, second, limit) {
      is_complete(result, joint.band(first, second), limit)
    }
  }

  size = min(joint.copies * firsts.size + seconds.size, limit + 1)
  List.filled_by(size, threads => best_join(joint, firsts, seconds, threads))
}

// Returns the join with the least strain among those that have exactly this many threads.
fn best_join(joint: Joint, firsts: [Choice?], seconds: [Choice?], threads: Size) -> Choice? {
  claim if result is some(choice) {
    every first: Band, second: Band {
      if is_sound(firsts, first) and is_sound(seconds, second) {
        follows(choice.layout, joint.band(first, second)) and thread_count(choice.layout) == threads
      }
    }
  } else {
    every a in 0..firsts.size {
      not (has_choice(firsts, a) and has_choice(seconds, threads - joint.copies * a))
    }
  }

  // The first band's share has to leave a rest that the second could make up.
  least = max(threads - seconds.size + 1, 0).ceil_div(joint.copies)
  end = min(threads / joint.copies + 1, firsts.size)
  var best: (read Choice, read Choice)? = none, least_strain = 0.0
  for share in least..end {
    first = firsts[share] else continue
    second = seconds[threads - joint.copies * share] else continue
    strain = F64(joint.copies) * first.strain + second.strain
    if best is none or strain < least_strain {
      best = (first, second)
      least_strain = strain
    }
  }

  (first, second) = try best
  Choice { layout: Frozen.of(joint.layout(first.layout, second.layout)), strain: least_strain }
}

fn repeat_choices(span: Span, bodies: [Choice?], stretch: F64, limit: Count) -> Choices {
  claim result.size <= limit + 1
  claim every body: Band {
    if is_sound(bodies, body) { is_sound(result, :repeat(span, body)) }
  }

  claim every body: Band {
    if is_complete(bodies, body, limit) { is_complete(result, :repeat(span, body), limit) }
  } by {
    repeats_are_complete(span, body, bodies, result, limit)
  }

  var choices = no_choices(min(span.most * bodies.size, limit + 1))
  for times in span.least..span.most + 1 {
    for width in 0..min(bodies.size, limit / times + 1) {
      invariant every fewer in span.least..times { has_multiples(choices, bodies, fewer, limit) }

      // This pass has filed each narrower body, repeated this many times.
      invariant every done in 0..width {
        if has_choice(bodies, done) { has_choice(choices, times * done) }
      }

      body = bodies[width] else continue

      // One repeat too many or too few moves as many threads as the body has.
      strain = F64(times) * body.strain + F64(width) * strain_of(times, span, stretch)
      if choices[times * width] is some(known) and known.strain <= strain { continue }
      choices[times * width] = Choice {
        layout: Frozen.of(Layout.repeat(times, body.layout)),
        strain,
      }
    }
  }

  choices
}
