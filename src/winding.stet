// Turns a warp's threads into the steps of a winding sheet.
import ./bands { Color, Count }

// A step is one stripe, or the part of it that lies between two checkpoints.
pub data Step {
  color: Color,
  count: Size,
  total: Size,        // the threads wound once this step is done
  checkpoint: Size?,  // the number of the checkpoint that comes right after it
}

// There's a checkpoint after each `interval` threads, and one after the last thread.
pub fn steps(threads: [Color], interval: Count) -> List<Step> {
  claim result.sum(step => step.count) == threads.size
  claim every at, step in result { step.total == result[..at + 1].sum(done => done.count) }
  claim every step in result {
    has_right_color(step, threads) and has_right_checkpoint(step, threads.size, interval)
  }

  claim every step in result { is_whole(step, threads) }

  var all = List<Step>(), wound: Size = 0
  while wound < threads.size {
    step = next_step(threads, wound, interval)
    all.push(step)
    wound = step.total
  }

  all
}

spec fn has_right_color(step: Step, threads: [Color]) -> Bool {
  1 <= step.count <= step.total <= threads.size
    and every at in step.total - step.count..step.total { threads[at] == step.color }
}

// The step runs past no checkpoint, and names the one that it ends on, if any.
spec fn has_right_checkpoint(step: Step, size: Int, interval: Count) -> Bool {
  number = (step.total - step.count) / interval + 1
  due = min(number * interval, size)
  if step.checkpoint is some(named) {
    named == number and step.total == due
  } else {
    step.total < due
  }
}

// Only a checkpoint splits a run of one color.
spec fn is_whole(step: Step, threads: [Color]) -> Bool {
  step.checkpoint is not none or (threads.get(step.total) is some(next) and next != step.color)
}

fn next_step(threads: [Color], wound: Size, interval: Count) -> Step {
  require wound < threads.size
  claim result.total == wound + result.count
  claim has_right_color(result, threads) and has_right_checkpoint(result, threads.size, interval)
  claim is_whole(result, threads)

  number = wound / interval + 1
  due = min(number * interval, threads.size)
  color = threads[wound]
  var total = wound + 1
  while total < due and threads[total] == color { total += 1 }
  Step { color, count: total - wound, total, checkpoint: if total == due { number } else { none } }
}
