// Which layouts can be wound in rounds of several threads.
//
// The yarn can change only where a round begins, but a band can begin anywhere in a round, since
// stripes of one yarn that meet make one run. No stripe shrinks to nothing, so a band has the same
// yarns at its ends however it's stretched. Those are all that's needed to tell where it can meet
// another.
part proofs/rounds

import ./bands { Band, Color, Layout, follows, repeated, thread_count, threads_of }

pub const max_round = 8

// How many threads a weaver lays in going to the far peg and back.
pub type Round = Int where 1 <= it <= max_round

// How far into a round a place in the warp is: the threads to its left, less their whole rounds.
pub type Phase = Int where 0 <= it < max_round

// With `start` threads before these, the yarn changes only where a round begins.
spec fn changes_between_rounds(threads: [Color], start: Int, round: Round) -> Bool {
  every at in 1..threads.size {
    if threads[at - 1] != threads[at] { (start + at) % round == 0 }
  }
}

// Whether a warp can be wound with one yarn to each round, and no round left unfinished.
pub spec fn is_whole_rounds(threads: [Color], round: Round) -> Bool {
  opaque

  threads.size % round == 0 and changes_between_rounds(threads, 0, round)
}

// A band's outermost colors, which an empty band lacks, and whether it's all of one yarn.
pub data Ends { first: Color?, last: Color?, is_plain: Bool }

pub fn ends_of(band: Band) -> Ends {
  match band {
    :nothing => Ends { first: none, last: none, is_plain: true }
    :stripe(color, _) => Ends { first: color, last: color, is_plain: true }
    :pair(left, right) => ends_of(left).then(ends_of(right))
    :repeat(_, body) => ends_of(body)
    :mirror(side, center) => {
      half = ends_of(side)
      half.then(ends_of(center)).then(half.reversed())
    }
  }
}

fn Ends.then(self, next: Ends) -> Ends {
  Ends {
    first: @first else next.first,
    last: next.last else @last,
    is_plain: @is_plain and next.is_plain and not changes_yarn(self, next),
  }
}

fn Ends.reversed(self) -> Ends { Ends { first: @last, last: @first, is_plain: @is_plain } }

fn changes_yarn(left: Ends, right: Ends) -> Bool {
  left.last is some(before) and right.first is some(after) and before != after
}

pub fn can_meet(left: Ends, right: Ends, at: Phase) -> Bool {
  at == 0 or not changes_yarn(left, right)
}

// Whether a side that works from `start`, and a center that works from `middle`, can make a mirror
// that stops at `end`.
pub fn can_mirror(
  side: Ends,
  center: Ends,
  start: Phase,
  middle: Phase,
  end: Phase,
  round: Round,
) -> Bool {
  // The side comes back with its changes of yarn as far from the end as they were from the start.
  (side.is_plain or (start + end) % round == 0)
    and can_meet(side, center, middle)
    and can_meet(center, side.reversed(), (start + end - middle).floor_mod(round))
}

// Whether a body that works from `start`, and stops at `end`, can be wound again and again.
pub fn can_repeat(body: Ends, start: Phase, end: Phase) -> Bool {
  body.is_plain or (end == start and can_meet(body, body, end))
}

// Whether the layout keeps those three rules throughout, if it begins at `start`.
pub spec fn keeps_rounds(layout: Layout, band: Band, start: Phase, round: Round) -> Bool {
  match band {
    :nothing | :stripe(_, _) => true
    :pair(left, right) => {
      :pair(a, b) = layout else return false
      middle = phase_after(a, start, round)
      keeps_rounds(a, left, start, round)
        and keeps_rounds(b, right, middle, round)
        and can_meet(ends_of(left), ends_of(right), middle)
    }
    :repeat(_, body) => {
      :repeat(times, a) = layout else return false
      keeps_rounds(a, body, start, round)
        and (times == 1 or can_repeat(ends_of(body), start, phase_after(a, start, round)))
    }
    :mirror(side, center) => {
      :mirror(a, b) = layout else return false
      middle = phase_after(a, start, round)
      end = phase_after(layout, start, round)
      keeps_rounds(a, side, start, round)
        and keeps_rounds(b, center, middle, round)
        and can_mirror(ends_of(side), ends_of(center), start, middle, end, round)
    }
  }
}

spec fn phase_after(layout: Layout, start: Phase, round: Round) -> Phase {
  (start + thread_count(layout)) % round
}

// The rules go by a warp's threads, however its bands were written.
pub proof fn rules_allow_just_whole_rounds(band: Band, round: Round) {
  claim every layout: Layout {
    if follows(layout, band) {
      is_whole_rounds(threads_of(layout), round)
        == (keeps_rounds(layout, band, 0, round) and thread_count(layout) % round == 0)
    }
  } by {
    rules_are_exact(layout, band, 0, round)
  }
}

// The rest say what whole rounds mean to a weaver.

// Whether the threads from `first` to `last` are of one yarn, and their neighbors aren't.
pub spec fn is_run(threads: [Color], first: Int, last: Int) -> Bool {
  0 <= first <= last < threads.size
    and (first == 0 or threads[first - 1] != threads[first])
    and (last + 1 == threads.size or threads[last + 1] != threads[last])
    and every at in first..last + 1 { threads[at] == threads[first] }
}

pub spec fn has_whole_runs(threads: [Color], round: Round) -> Bool {
  every first in 0..threads.size {
    every last in first..threads.size {
      if is_run(threads, first, last) { (last + 1 - first) % round == 0 }
    }
  }
}

pub proof fn whole_rounds_make_every_run_whole(threads: [Color], round: Round) {
  require is_whole_rounds(threads, round)
  claim has_whole_runs(threads, round)
}

pub proof fn whole_runs_are_enough(threads: [Color], round: Round) {
  require has_whole_runs(threads, round)
  claim is_whole_rounds(threads, round)

  // Each change of yarn is the end of a run, and so is the end of the warp.
  prove every at in 1..threads.size { threads[at - 1] == threads[at] or at % round == 0 } by {
    runs_end_with_rounds(threads, at, round)
  }

  runs_end_with_rounds(threads, threads.size, round)
}

pub proof fn single_threads_can_wind_any_warp(threads: [Color]) {
  claim is_whole_rounds(threads, 1)
}
