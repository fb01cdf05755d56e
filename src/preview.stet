// Colored pictures of a warp.
import markup
import ./bands { Count }
import ./design { Rgb, Yarn }
import ./fitting { Warp }

const terminal_rows = 5

// Draws the warp across this many columns, with 24-bit color codes. A half block lets each column
// show two colors.
pub fn for_terminal(warp: Warp, yarns: [Yarn], columns: Count) -> Text {
  colors = warp.threads.map(color => yarns[color].rgb)
  var row = ""
  for column in 0..columns {
    left = blend(colors, 2 * column, 2 * columns)
    right = blend(colors, 2 * column + 1, 2 * columns)
    row.add("\u{1b}[38;2;{left.code()};48;2;{right.code()}m▌")
  }

  "{row}\u{1b}[0m\n".repeat(terminal_rows)
}

data Shade { red: Int, green: Int, blue: Int }

fn Shade.code(self) -> Text { "{@red};{@green};{@blue}" }

// Averages the threads under one pixel, so that a thin stripe tints it and a mirrored warp stays
// mirrored. Positions are scaled to be whole: a thread is `pixels` wide, and a pixel `colors.size`.
fn blend(colors: [Rgb], pixel: Int, pixels: Int) -> Shade {
  start = pixel * colors.size
  end = start + colors.size
  var red = 0, green = 0, blue = 0
  for thread in start / pixels..end.ceil_div(pixels) {
    overlap = min(end, (thread + 1) * pixels) - max(start, thread * pixels)
    red += overlap * (colors[thread] >> 16)
    green += overlap * ((colors[thread] >> 8) & 0xff)
    blue += overlap * (colors[thread] & 0xff)
  }

  Shade { red: red / colors.size, green: green / colors.size, blue: blue / colors.size }
}

// Draws each stripe exactly, across this fraction of the page. One unit of the drawing is a thread.
pub fn svg(warp: Warp, yarns: [Yarn], fraction: F64) -> Html {
  var stripes = List<Html>(), left = 0
  for stripe in warp.threads.chunks_by(color => color) {
    stripes.push(rectangle(left, stripe.size, yarns[stripe[0]]))
    left += stripe.size
  }

  """
    <svg class="cloth" role="img" aria-label="{warp.job.label()}" width="{(100.0 * fraction).to_fixed(2)}%"
      viewBox="0 0 {left} 1" preserveAspectRatio="none" shape-rendering="crispEdges">{stripes}</svg>
    """
}

// This is a drawing and not a background color, which browsers leave out when they print.
pub fn swatch(yarn: Yarn) -> Html {
  "<svg class='swatch' viewBox='0 0 1 1' preserveAspectRatio='none'>{rectangle(0, 1, yarn)}</svg>"
}

fn rectangle(left: Int, width: Int, yarn: Yarn) -> Html {
  "<rect x='{left}' width='{width}' height='1' fill='#{yarn.rgb.hex(6)}'/>"
}
