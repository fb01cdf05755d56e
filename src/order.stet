// Totals the yarn that some warps take.
import ./bands { Color }
import ./design { Grams, Yarn }
import ./fitting { Warp }

pub data Order { lines: List<Line>, shelf: Shelf }

// What an order does about the yarn that we already have.
pub type Shelf =
  | empty  // We have none of any yarn that the warps use.
  | counted
  | left_out  // We have some, but the order is for only part of the work.

pub data Line {
  color: Color,
  cm: Size,
  meters: Int,
  grams: Int,
  have_grams: Grams,  // how much of the shelf this line counts
  cones: Int,         // how many to buy
  spare_grams: Int,   // what's left of that and of the new cones once the warps are wound
}

// A color's total is too large to count.
pub data TooMuchYarn { name: Text }

pub spec fn cm_needed(warps: [Warp], color: Int) -> Int {
  warps.sum(
    warp => warp.threads.count(thread => thread == color) * warp.job.thread_cm() * warp.job.copies
  )
}

// The length in what the line counts from the shelf and on this many new cones. A gram holds as
// many millimeters as a kilogram holds meters.
spec fn mm_after_buying(cones: Int, line: Line, yarn: Yarn) -> Int {
  (line.have_grams + cones * yarn.cone_grams) * yarn.meters_per_kg
}

// The cones are the fewest that are enough with what the line counts from the shelf. The length and
// the weight are rounded up to a meter and a gram, and the rest is spare.
spec fn has_right_amounts(line: Line, yarn: Yarn) -> Bool {
  mm = line.cm * 10
  line.cones >= 0
    and mm <= mm_after_buying(line.cones, line, yarn)
    and (line.cones == 0 or mm_after_buying(line.cones - 1, line, yarn) < mm)
    and (line.meters - 1) * 100 < line.cm <= line.meters * 100
    and (line.grams - 1) * yarn.meters_per_kg < mm <= line.grams * yarn.meters_per_kg
    and line.grams + line.spare_grams == line.have_grams + line.cones * yarn.cone_grams
}

// The order has a line for each yarn, with what just these warps take of it. It counts the whole
// shelf, or none of it if it's partial.
pub spec fn is_order_for(order: Order, warps: [Warp], yarns: [Yarn], is_partial: Bool) -> Bool {
  order.lines.size == yarns.size and every color, line in order.lines {
    line.color == color
      and line.cm == cm_needed(warps, color)
      and line.have_grams == (if is_partial { 0 } else { yarns[color].shelf_grams })
      and has_right_amounts(line, yarns[color])
  }
}

// The weavers share cones, so only a yarn's total is rounded up. The file doesn't say whose the
// shelf is, so only an order for all of the work may use it.
pub fn Order.new(warps: [Warp], yarns: [Yarn], is_partial: Bool) -> Order {
  claim fails == any color in 0..yarns.size { cm_needed(warps, color) > 1 << 56 }
  claim if succeeds { is_order_for(result, warps, yarns, is_partial) }

  // What the order says of the shelf is what its lines did with it.
  claim if succeeds {
    (result.shelf is :counted) == any line in result.lines { line.cm > 0 and line.have_grams > 0 }
  }

  claim if succeeds {
    (result.shelf is :left_out) == any line in result.lines {
      line.cm > 0 and line.have_grams < yarns[line.color].shelf_grams
    }
  }

  var lines = List<Line>()
  for color, yarn in yarns {
    cm = total_cm(warps, color) else fail TooMuchYarn { name: yarn.name }
    lines.push(line_for(color, yarn, cm, have_grams: if is_partial { 0 } else { yarn.shelf_grams }))
  }

  has_some = lines.any(line => line.cm > 0 and yarns[line.color].shelf_grams > 0)
  Order {
    lines,
    shelf: if not has_some { :empty } else if is_partial { :left_out } else { :counted },
  }
}

fn total_cm(warps: [Warp], color: Color) -> Size? {
  claim if result is some(cm) {
    cm == cm_needed(warps, color)
  } else {
    cm_needed(warps, color) > 1 << 56
  }

  var total: Size = 0
  for warp in warps {
    threads = warp.threads.count(thread => thread == color)
    total = try Size.of(total + threads * warp.job.thread_cm() * warp.job.copies)
  }

  total
}

fn line_for(color: Color, yarn: Yarn, cm: Size, have_grams: Grams) -> Line {
  claim result.color == color and result.cm == cm and result.have_grams == have_grams
  claim has_right_amounts(result, yarn)

  // We never buy a yarn that we have enough of, or a cone that would be left over whole.
  claim (result.cones == 0) == (result.grams <= have_grams)
  claim if result.cones > 0 or have_grams == 0 { result.spare_grams < yarn.cone_grams }

  // Using all that's called spare for weft leaves enough for the warps.
  claim result.spare_grams >= 0
  claim cm * 10 + result.spare_grams * yarn.meters_per_kg
    <= mm_after_buying(result.cones, result, yarn)

  grams = (cm * 10).ceil_div(yarn.meters_per_kg)
  lacking_grams = max(grams - have_grams, 0)
  cones = lacking_grams.ceil_div(yarn.cone_grams)
  Line {
    color,
    cm,
    meters: cm.ceil_div(100),
    grams,
    have_grams,
    cones,
    spare_grams: have_grams + cones * yarn.cone_grams - grams,
  }
}
