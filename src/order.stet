// Totals the yarn that some warps take.
import ./bands { Color }
import ./design { Yarn }
import ./fitting { Warp }

pub data Line { color: Color, cm: Size, grams: Int, cones: Int }

// A color's total is too large to count.
pub data TooMuchYarn { name: Text }

spec fn cm_needed(warps: [Warp], color: Int) -> Int {
  warps.sum(
    warp => warp.threads.count(thread => thread == color) * warp.job.thread_cm() * warp.job.copies
  )
}

// A gram holds as many millimeters as a kilogram holds meters.
spec fn mm_on(cones: Int, yarn: Yarn) -> Int { cones * yarn.cone_grams * yarn.meters_per_kg }

// Returns a line for each yarn. The weavers share cones, so only the total is rounded up.
pub fn lines(warps: [Warp], yarns: [Yarn]) -> List<Line> {
  claim fails == any color in 0..yarns.size { cm_needed(warps, color) > 1 << 56 }
  claim if succeeds { result.size == yarns.size }

  // There's enough of each color, and one cone fewer wouldn't be.
  claim if succeeds {
    every color, line in result {
      line.color == color
        and line.cm == cm_needed(warps, color)
        and mm_on(line.cones - 1, yarns[color]) < line.cm * 10 <= mm_on(line.cones, yarns[color])
    }
  }

  var all = List<Line>()
  for color, yarn in yarns {
    cm = total_cm(warps, color) else fail TooMuchYarn { name: yarn.name }
    all.push(line_for(color, yarn, cm))
  }

  all
}

fn total_cm(warps: [Warp], color: Color) -> Size? {
  claim if result is some(cm) {
    cm == cm_needed(warps, color)
  } else {
    cm_needed(warps, color) > 1 << 56
  }

  var total: Size = 0
  for warp in warps {
    threads = warp.threads.count(thread => thread == color)
    total = try Size.of(total + threads * warp.job.thread_cm() * warp.job.copies)
  }

  total
}

fn line_for(color: Color, yarn: Yarn, cm: Size) -> Line {
  claim result.color == color and result.cm == cm
  claim mm_on(result.cones - 1, yarn) < cm * 10 <= mm_on(result.cones, yarn)

  grams = (cm * 10).ceil_div(yarn.meters_per_kg)
  Line { color, cm, grams, cones: grams.ceil_div(yarn.cone_grams) }
}
