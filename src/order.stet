// Totals the yarn that some warps take.
import ./bands { Color }
import ./design { Yarn }
import ./fitting { Warp }

pub data Line {
  color: Color,
  cm: Size,
  meters: Int,
  grams: Int,
  cones: Int,        // how many to buy
  spare_grams: Int,  // what's on the shelf once the warps are wound
}

// A color's total is too large to count.
pub data TooMuchYarn { name: Text }

pub spec fn cm_needed(warps: [Warp], color: Int) -> Int {
  warps.sum(
    warp => warp.threads.count(thread => thread == color) * warp.job.thread_cm() * warp.job.copies
  )
}

// The length on the shelf and on this many new cones. A gram holds as many millimeters as a
// kilogram holds meters.
spec fn mm_after_buying(cones: Int, yarn: Yarn) -> Int {
  (yarn.shelf_grams + cones * yarn.cone_grams) * yarn.meters_per_kg
}

// The cones are the fewest that are enough with what's on the shelf. The length and the weight are
// rounded up to a meter and a gram, and the rest of the shelf and the cones is spare.
spec fn has_right_amounts(line: Line, yarn: Yarn) -> Bool {
  mm = line.cm * 10
  line.cones >= 0
    and mm <= mm_after_buying(line.cones, yarn)
    and (line.cones == 0 or mm_after_buying(line.cones - 1, yarn) < mm)
    and (line.meters - 1) * 100 < line.cm <= line.meters * 100
    and (line.grams - 1) * yarn.meters_per_kg < mm <= line.grams * yarn.meters_per_kg
    and line.grams + line.spare_grams == yarn.shelf_grams + line.cones * yarn.cone_grams
}

// The order has a line for each yarn, with what just these warps take of it.
pub spec fn is_order_for(order: [Line], warps: [Warp], yarns: [Yarn]) -> Bool {
  order.size == yarns.size and every color, line in order {
    line.color == color
      and line.cm == cm_needed(warps, color)
      and has_right_amounts(line, yarns[color])
  }
}

// Returns a line for each yarn. The weavers share cones, so only the total is rounded up.
pub fn lines(warps: [Warp], yarns: [Yarn]) -> List<Line> {
  claim fails == any color in 0..yarns.size { cm_needed(warps, color) > 1 << 56 }
  claim if succeeds { is_order_for(result, warps, yarns) }

  var all = List<Line>()
  for color, yarn in yarns {
    cm = total_cm(warps, color) else fail TooMuchYarn { name: yarn.name }
    all.push(line_for(color, yarn, cm))
  }

  all
}

fn total_cm(warps: [Warp], color: Color) -> Size? {
  claim if result is some(cm) {
    cm == cm_needed(warps, color)
  } else {
    cm_needed(warps, color) > 1 << 56
  }

  var total: Size = 0
  for warp in warps {
    threads = warp.threads.count(thread => thread == color)
    total = try Size.of(total + threads * warp.job.thread_cm() * warp.job.copies)
  }

  total
}

fn line_for(color: Color, yarn: Yarn, cm: Size) -> Line {
  claim result.color == color and result.cm == cm
  claim has_right_amounts(result, yarn)

  // We never buy a yarn that we have enough of, or a cone that would be left over whole.
  claim (result.cones == 0) == (result.grams <= yarn.shelf_grams)
  claim if result.cones > 0 or yarn.shelf_grams == 0 { result.spare_grams < yarn.cone_grams }

  // Using all that's called spare for weft leaves enough for the warps.
  claim result.spare_grams >= 0
  claim cm * 10 + result.spare_grams * yarn.meters_per_kg <= mm_after_buying(result.cones, yarn)

  grams = (cm * 10).ceil_div(yarn.meters_per_kg)
  lacking_grams = max(grams - yarn.shelf_grams, 0)
  cones = lacking_grams.ceil_div(yarn.cone_grams)
  Line {
    color,
    cm,
    meters: cm.ceil_div(100),
    grams,
    cones,
    spare_grams: yarn.shelf_grams + cones * yarn.cone_grams - grams,
  }
}
