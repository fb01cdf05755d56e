// What a design file says: the yarns, the bands, and who is to weave which piece.
import ./bands { Band, Count, max_count }
import ./rounds { Round }

pub type Cm = Decimal(2)
pub type Length = Cm where 0 <= it <= 100_000
pub type PerCm = Decimal(2)
pub type Density = PerCm where 0 < it <= 100_000
pub type Percent = Int where 0 <= it <= 100
pub type Rgb = Int where 0 <= it <= 0xffffff
pub type Grams = Int where 0 <= it <= 100_000

pub data Yarn {
  name: Text,
  rgb: Rgb,
  meters_per_kg: Count,
  cone_grams: Count,
  shelf_grams: Grams = 0,  // what the cooperative already has
}

pub data Weaver {
  name: Text,
  density: Density,   // threads in each centimeter of her finished cloth
  loom: Length,       // the widest cloth that she can weave
  waste: Length,      // the length of each thread that can't be woven
  round: Round,       // how many threads she lays at a time, all of one yarn
  checkpoint: Count,  // how many rounds she winds between counts
} where 1 <= threads_within(loom, density) <= max_count

pub data Piece {
  name: Text,
  width: Length,
  tolerance: Length,  // how much narrower or wider it may come out
  length: Length,
  takeup: Percent,  // the extra length that a thread needs to go over and under the weft
}

// Each copy of the piece is wound as a warp of its own.
pub data Job { piece: Piece, weaver: Weaver, copies: Count }

pub data Design {
  title: Text,
  yarns: List<Yarn>,
  warp: Band,
  is_asymmetric: Bool,  // whether the file says that a lopsided warp is meant
  jobs: List<Job>,
} where bands.has_known_colors(warp, yarns.size)

// Returns the most whole threads that fit in a width.
pub fn threads_within(width: Length, density: Density) -> Size {
  width.units * density.units / 10_000  // Both count in hundredths.
}

pub fn Weaver.capacity(self) -> Count { threads_within(@loom, @density) }

// Returns how wide she weaves this many threads, to the nearest tenth of a millimeter. Widths are
// compared as they're shown, so a width that's offered can be typed back with no tolerance at all.
pub fn Weaver.width_of(self, threads: Size) -> Cm {
  require threads <= max_count
  claim -@density.units < 2 * (result.units * @density.units - threads * 10_000) <= @density.units
  claim if threads <= @capacity() { 0 <= result <= @loom }

  Cm.units((threads * 20_000 + @density.units) / (2 * @density.units))
}

pub fn Job.label(self) -> Text { "{@piece.name} by {@weaver.name}" }

// Returns the length to wind each thread, rounded up to whole centimeters.
pub fn Job.thread_cm(self) -> Size {
  spec needed = @piece.length.units * (100 + @piece.takeup) + @weaver.waste.units * 100
  claim needed <= result * 10_000 < needed + 10_000

  woven = (@piece.length.units * (100 + @piece.takeup)).ceil_div(100)
  (woven + @weaver.waste.units).ceil_div(100)
}
