// Finds the pieces whose warps don't look alike, going by how many stripes they have.
import ./bands { Color }
import ./fitting { Warp }

// A stripe is an unbroken run of one yarn, however many bands its threads come from.
fn count(threads: [Color]) -> Size { threads.chunks_by(color => color).size }

pub data Tally { label: Text, stripes: Size }

// A piece's warp with the most stripes, and its warp with the fewest.
pub data Contrast { most: Tally, fewest: Tally }

// Returns at most one for each piece, in the order of the pieces' first warps.
pub fn contrasts(warps: [Warp]) -> List<Contrast> {
  var by_piece = Map<Text, List<Tally>>()
  for warp in warps {
    tally = Tally { label: warp.job.label(), stripes: count(warp.threads) }
    by_piece.get_or_insert(warp.job.piece.name, []).push(tally)
  }

  by_piece.filter_map((_, tallies) => contrast_among(tallies))
}

fn contrast_among(tallies: [Tally]) -> Contrast? {
  // No two warps that differ by half or more go unmentioned, and no others get a warning.
  claim (result is none) == every one in tallies {
    every other in tallies { 2 * one.stripes < 3 * other.stripes }
  }

  claim if result is some(Contrast { most, fewest }) {
    tallies.first_where(tally => tally.stripes == most.stripes) == most
      and tallies.first_where(tally => tally.stripes == fewest.stripes) == fewest
      and every tally in tallies { fewest.stripes <= tally.stripes <= most.stripes }
  }

  most = try tallies.max_by(tally => tally.stripes)
  fewest = try tallies.min_by(tally => tally.stripes)
  if 2 * most.stripes >= 3 * fewest.stripes { Contrast { most, fewest } } else { none }
}
