// A stripe design, and the ways in which it can be laid out as threads.
part proofs/bands

// No hand loom comes near this. It keeps the search for a layout within memory.
pub const max_count = 100_000

pub type Count = Int where 1 <= it <= max_count

// A yarn's position in the design's list of yarns.
pub type Color = Size

// How many threads a stripe may have, or how many times a band may repeat.
pub data Span { least: Count, most: Count } where least <= most

// What the designer asks for. A longer row of bands is a tree of pairs.
pub type Band =
  | nothing
  | stripe(color: Color, threads: Span)
  | pair(left: Band, right: Band)
  | repeat(times: Span, body: Band)
  | mirror(side: Band, center: Band)  // the side, the center, and then the side backward

// A band with all of its counts chosen. Its parts are shared, since a search holds many layouts
// that differ only a little.
pub type Layout =
  | nothing
  | stripe(color: Color, threads: Count)
  | pair(left: Frozen<Layout>, right: Frozen<Layout>)
  | repeat(times: Count, body: Frozen<Layout>)
  | mirror(side: Frozen<Layout>, center: Frozen<Layout>)

// Whether the layout has the band's shape and colors, with every count inside its span.
pub spec fn follows(layout: Layout, band: Band) -> Bool {
  match band {
    :nothing => layout is :nothing
    :stripe(color, span) =>
      layout is :stripe(used, threads) and used == color and span.least <= threads <= span.most
    :pair(left, right) => layout is :pair(a, b) and follows(a, left) and follows(b, right)
    :repeat(span, body) =>
      layout is :repeat(times, a) and span.least <= times <= span.most and follows(a, body)
    :mirror(side, center) => layout is :mirror(a, b) and follows(a, side) and follows(b, center)
  }
}

// What a layout's stripes add up to.
pub spec fn thread_count(layout: Layout) -> Int {
  claim result >= 0

  match layout {
    :nothing => 0
    :stripe(_, threads) => threads
    :pair(left, right) => thread_count(left) + thread_count(right)
    :repeat(times, body) => times * thread_count(body)
    :mirror(side, center) => 2 * thread_count(side) + thread_count(center)
  }
}

pub spec fn repeated(threads: [Color], times: Int) -> [Color] {
  claim result.size == max(times, 0) * threads.size
  claim every color in result { threads.has(color) }

  if times <= 0 { [] } else { repeated(threads, times - 1) + threads }
}

// The color of each thread, from the left edge to the right.
pub spec fn threads_of(layout: Layout) -> [Color] {
  claim result.size == thread_count(layout)

  match layout {
    :nothing => []
    :stripe(color, threads) => repeated([color], threads)
    :pair(left, right) => threads_of(left) + threads_of(right)
    :repeat(times, body) => repeated(threads_of(body), times)
    :mirror(side, center) => threads_of(side) + threads_of(center) + threads_of(side).reversed()
  }
}

fn repeat_threads(threads: [Color], times: Count) -> List<Color> {
  claim result == repeated(threads, times)

  var all = List<Color>()
  for done in 0..times {
    invariant all == repeated(threads, done)

    all.extend(threads)
  }

  all
}

pub fn expand(layout: Layout) -> List<Color> {
  claim result == threads_of(layout)

  match layout {
    :nothing => []
    :stripe(color, threads) => repeat_threads([color], threads)
    :pair(left, right) => expand(left) + expand(right)
    :repeat(times, body) => repeat_threads(expand(body), times)
    :mirror(side, center) => {
      half = expand(side)
      half + expand(center) + half.reversed()
    }
  }
}

// Whether nothing in the band can stretch.
pub fn is_fixed(band: Band) -> Bool {
  match band {
    :nothing => true
    :stripe(_, span) => span.least == span.most
    :repeat(span, body) => span.least == span.most and is_fixed(body)
    :pair(a, b) | :mirror(a, b) => is_fixed(a) and is_fixed(b)
  }
}

// Returns the layout that has the least of every span. A fixed band has no other.
fn narrowest(band: Band) -> Layout {
  claim follows(result, band)

  match band {
    :nothing => :nothing
    :stripe(color, span) => :stripe(color, span.least)
    :pair(left, right) => :pair(Frozen.of(narrowest(left)), Frozen.of(narrowest(right)))
    :repeat(span, body) => :repeat(span.least, Frozen.of(narrowest(body)))
    :mirror(side, center) => :mirror(Frozen.of(narrowest(side)), Frozen.of(narrowest(center)))
  }
}

// Returns none if no loom could hold the layout. Nested repeats can make more than an Int holds.
fn count_within_limit(layout: Layout) -> Size? {
  claim if result is some(count) {
    count == thread_count(layout) and count <= max_count
  } else {
    thread_count(layout) > max_count
  }

  count: Size = match layout {
    :nothing => 0
    :stripe(_, threads) => threads
    :pair(left, right) => (try count_within_limit(left)) + (try count_within_limit(right))
    :repeat(times, body) => times * (try count_within_limit(body))
    :mirror(side, center) => 2 * (try count_within_limit(side)) + (try count_within_limit(center))
  }

  if count <= max_count { count } else { none }
}

// Whether the band has just one row of threads, which a loom could hold and is symmetric.
fn is_fixed_and_symmetric(band: Band) -> Bool {
  if not is_fixed(band) { return false }
  layout = narrowest(band)
  if count_within_limit(layout) is none { return false }
  threads = expand(layout)
  threads == threads.reversed()
}

// Whether the band is known to read the same from both edges, however it's stretched.
pub fn is_mirrored(band: Band) -> Bool {
  match band {
    :nothing | :stripe(_, _) => true
    :pair(_, _) => is_fixed_and_symmetric(band)
    :repeat(_, body) => is_mirrored(body)
    :mirror(_, center) => is_mirrored(center)
  }
}

// Whether each stripe's color is one of this many yarns.
pub fn has_known_colors(band: Band, yarn_count: Int) -> Bool {
  match band {
    :nothing => true
    :stripe(color, _) => color < yarn_count
    :repeat(_, body) => has_known_colors(body, yarn_count)
    :pair(a, b) | :mirror(a, b) =>
      has_known_colors(a, yarn_count) and has_known_colors(b, yarn_count)
  }
}

pub proof fn threads_have_known_colors(band: Band, layout: Layout, yarn_count: Int) {
  require has_known_colors(band, yarn_count), follows(layout, band)
  claim every color in threads_of(layout) { color < yarn_count }
}

pub proof fn fixed_bands_never_change(band: Band, one: Layout, other: Layout) {
  require is_fixed(band), follows(one, band), follows(other, band)
  claim threads_of(one) == threads_of(other)
}

pub proof fn mirrored_bands_read_the_same_from_both_edges(band: Band, layout: Layout) {
  require is_mirrored(band), follows(layout, band)
  claim threads_of(layout).reversed() == threads_of(layout)

  if band is :pair(_, _) { fixed_bands_never_change(band, layout, narrowest(band)) }

  // The induction ends at a stripe, which is one thread repeated.
  if layout is :stripe(color, threads) { repeating_keeps_symmetry([color], threads) }
  if band is :repeat(_, inner) and layout is :repeat(times, body) {
    mirrored_bands_read_the_same_from_both_edges(inner, body)

    // A row of symmetric bodies is symmetric, as a stripe is a row of single threads.
    repeating_keeps_symmetry(threads_of(body), times)
  }

  if band is :mirror(_, inner) and layout is :mirror(side, center) {
    mirrored_bands_read_the_same_from_both_edges(inner, center)
  }
}

// The rest say that no good band is refused.

// Only a range lets a band be laid out in two ways.
pub proof fn only_ranges_keep_a_band_from_being_fixed(band: Band) {
  require not is_fixed(band)
  claim any one: Layout, other: Layout {
    follows(one, band) and follows(other, band) and one != other
  }

  ends_differ_unless_fixed(band)
}

pub proof fn symmetric_fixed_bands_can_be_centers(band: Band, layout: Layout) {
  require is_fixed(band), follows(layout, band), thread_count(layout) <= 100_000
  require threads_of(layout).reversed() == threads_of(layout)
  claim is_mirrored(band)

  if band is :pair(_, _) { fixed_bands_never_change(band, layout, narrowest(band)) }
  if band is :repeat(_, inner) and layout is :repeat(times, body) {
    symmetric_repeats_have_symmetric_bodies(threads_of(body), times)
    symmetric_fixed_bands_can_be_centers(inner, body)
  }

  if band is :mirror(_, inner) and layout is :mirror(side, center) {
    symmetric_fixed_bands_can_be_centers(inner, center)
  }
}

// A stripe can be a center, and so can a repeat of any center or a mirror around one.
pub proof fn centers_can_stretch_and_nest(band: Band) {
  require match band {
    :nothing | :stripe(_, _) => true
    :pair(_, _) => false
    :repeat(_, inner) | :mirror(_, inner) => is_mirrored(inner)
  }

  claim is_mirrored(band)
}
