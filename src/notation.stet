// Reads bands as a designer writes them, such as `mirror { 4 red 2..6 blue } around 1 white`.
import scan { Scanner }
import ./bands { Band, Span }
import ./tokens { Names, eat_keyword, next_offset, read_count }

// Reads one or more bands in braces.
pub fn read_group(edit input: Scanner, yarns: Names) -> Band {
  start = next_offset(edit input)
  input.expect_token("\{")
  var row = List<Band>()
  while not input.eat_token("}") {
    if input.is_at_end() { fail input.error_at(start, "this brace is never closed") }
    row.push(read_band(edit input, yarns))
  }

  if row.is_empty() {
    fail input.error_at(start, "these braces need at least one band")
  }

  side_by_side(row)
}

// The tree is balanced, so that a long row doesn't make a deep one.
fn side_by_side(row: [Band]) -> Band {
  require not row.is_empty()

  if row.size == 1 { return row[0] }
  :pair(side_by_side(row[..row.size / 2]), side_by_side(row[row.size / 2..]))
}

fn read_band(edit input: Scanner, yarns: Names) -> Band {
  max_depth 100

  if eat_keyword(edit input, "fixed") { return read_fixed(edit input, yarns) }
  if eat_keyword(edit input, "mirror") { return read_mirror(edit input, yarns) }
  if eat_keyword(edit input, "repeat") {
    times = read_span(edit input)
    return :repeat(times, read_group(edit input, yarns))
  }

  if input.peek_byte() is not some('0'..='9') {
    fail input.error("expected a number of threads, `repeat`, `mirror` or `fixed`")
  }

  threads = read_span(edit input)
  :stripe(yarns.read_known(edit input), threads)
}

fn read_span(edit input: Scanner) -> Span {
  start = next_offset(edit input)
  least = read_count(edit input)
  most = if input.eat_token("..") { read_count(edit input) } else { least }
  if least > most {
    fail input.error_at(start, "write the smaller number first: {most}..{least}")
  }

  Span { least, most }
}

fn read_fixed(edit input: Scanner, yarns: Names) -> Band {
  claim if succeeds { bands.is_fixed(result) }

  start = next_offset(edit input)
  band = read_group(edit input, yarns)
  if not bands.is_fixed(band) {
    fail input.error_at(start, "a fixed band can't have a range inside it")
  }

  band
}

fn read_mirror(edit input: Scanner, yarns: Names) -> Band {
  claim if succeeds { bands.is_mirrored(result) }

  side = read_group(edit input, yarns)
  has_center = eat_keyword(edit input, "around")
  start = next_offset(edit input)
  center: Band = if has_center { read_band(edit input, yarns) } else { :nothing }
  band = Band.mirror(side, center)
  if not bands.is_mirrored(band) {
    fail input.error_at(
      start,
      "a center has to read the same both ways, "
        + "so make it a stripe, a mirror, a `fixed` band that does, or a repeat of one",
    )
  }

  band
}
