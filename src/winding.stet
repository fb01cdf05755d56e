// Turns a warp's threads into the steps of a winding sheet, which count its weaver's rounds.
import ./bands { Color, Count }
import ./design { Weaver }
import ./fitting { Warp }
import ./rounds { is_whole_rounds }

// A step is one stripe, or the part of it that lies between two checkpoints.
pub data Step {
  color: Color,
  count: Size,
  total: Size,        // the rounds wound once this step is done
  checkpoint: Size?,  // the number of the checkpoint that comes right after it
}

// What a weaver's sheet counts. A round of one thread is just called a thread.
pub fn unit(weaver: Weaver) -> Text {
  if weaver.round == 1 { "thread" } else { "round" }
}

// Returns the color of each round.
pub fn rounds_of(warp: Warp) -> List<Color> {
  claim if is_whole_rounds(warp.threads, warp.job.weaver.round) {
    result.size * warp.job.weaver.round == warp.threads.size
      and every at, color in warp.threads { color == result[at / warp.job.weaver.round] }
  }

  round = warp.job.weaver.round
  List.filled_by(warp.threads.size / round, at => warp.threads[at * round])
}

pub fn steps_for(warp: Warp) -> List<Step> {
  // Winding the steps gives exactly the warp's threads.
  spec round = warp.job.weaver.round
  claim if is_whole_rounds(warp.threads, round) {
    result.sum(step => step.count) * round == warp.threads.size and every step in result {
      every at in (step.total - step.count) * round..step.total * round {
        warp.threads[at] == step.color
      }
    }
  }

  claim every at, step in result { step.total == result[..at + 1].sum(done => done.count) }
  claim every step in result {
    has_right_checkpoint(step, warp.threads.size / round, warp.job.weaver.checkpoint)
      and is_whole(step, rounds_of(warp))
  }

  steps(rounds_of(warp), warp.job.weaver.checkpoint)
}

// There's a checkpoint after each `interval` rounds, and one after the last round.
fn steps(colors: [Color], interval: Count) -> List<Step> {
  claim result.sum(step => step.count) == colors.size
  claim every at, step in result { step.total == result[..at + 1].sum(done => done.count) }
  claim every step in result {
    has_right_color(step, colors) and has_right_checkpoint(step, colors.size, interval)
  }

  claim every step in result { is_whole(step, colors) }

  var all = List<Step>(), wound: Size = 0
  while wound < colors.size {
    step = next_step(colors, wound, interval)
    all.push(step)
    wound = step.total
  }

  all
}

spec fn has_right_color(step: Step, colors: [Color]) -> Bool {
  1 <= step.count <= step.total <= colors.size
    and every at in step.total - step.count..step.total { colors[at] == step.color }
}

// The step runs past no checkpoint, and names the one that it ends on, if any.
spec fn has_right_checkpoint(step: Step, size: Int, interval: Count) -> Bool {
  number = (step.total - step.count) / interval + 1
  due = min(number * interval, size)
  if step.checkpoint is some(named) {
    named == number and step.total == due
  } else {
    step.total < due
  }
}

// Only a checkpoint splits a run of one color.
spec fn is_whole(step: Step, colors: [Color]) -> Bool {
  step.checkpoint is not none or (colors.get(step.total) is some(next) and next != step.color)
}

fn next_step(colors: [Color], wound: Size, interval: Count) -> Step {
  require wound < colors.size
  claim result.total == wound + result.count
  claim has_right_color(result, colors) and has_right_checkpoint(result, colors.size, interval)
  claim is_whole(result, colors)

  number = wound / interval + 1
  due = min(number * interval, colors.size)
  color = colors[wound]
  var total = wound + 1
  while total < due and colors[total] == color { total += 1 }
  Step { color, count: total - wound, total, checkpoint: if total == due { number } else { none } }
}
