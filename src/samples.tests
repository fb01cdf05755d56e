// Small generated bands, and a slow model of what they can make, for several modules' tests.
import ./bands { Band, Color, Span }
import ./design { Density, Job, Length, Piece, Weaver }
import ./rounds { Round }

pub type Few = Int where 0 <= it <= 2
pub data SmallSpan { from: Few, extra: Few }

// Each step wraps the band that has been built so far.
pub type Step =
  | stripe_before(Few, SmallSpan)
  | repeat_after(Few, SmallSpan)
  | repeat(SmallSpan)
  | mirror
  | mirror_around(Few, SmallSpan)
  | border(Few, SmallSpan)

pub type Recipe = List<Step> where it.size <= 4

fn SmallSpan.span(self) -> Span { Span { least: @from + 1, most: @from + 1 + @extra } }

pub fn band_from(recipe: Recipe) -> Band {
  var band = Band.stripe(0, Span { least: 1, most: 2 })
  for step in recipe {
    band = match step {
      :stripe_before(color, small) => :pair(:stripe(color, small.span()), band)
      :repeat_after(color, small) =>
        :pair(band, :repeat(small.span(), :stripe(color, Span { least: 5, most: 5 })))
      :repeat(small) => :repeat(small.span(), band)
      :mirror => :mirror(band, :nothing)
      :mirror_around(color, small) => :mirror(band, :stripe(color, small.span()))
      :border(color, small) => :mirror(:stripe(color, small.span()), band)
    }
  }

  band
}

// Lists every row of threads that the band allows, by trying each count in each span.
pub fn all_warps(band: Band) -> List<List<Color>> {
  var warps = List<List<Color>>()
  match band {
    :nothing => warps.push([])
    :stripe(color, span) => for count in span.least..=span.most {
      warps.push(List.filled(count, color))
    }
    :pair(left, right) => for a in all_warps(left) {
      for b in all_warps(right) { warps.push(a + b) }
    }
    :repeat(span, body) => for once in all_warps(body) {
      for times in span.least..=span.most {
        warps.push(List.filled_by(times * once.size, at => once[at % once.size]))
      }
    }
    :mirror(side, center) => for a in all_warps(side) {
      for b in all_warps(center) { warps.push(a + b + a.reversed()) }
    }
  }

  warps
}

// One scarf whose threads are 200 cm long.
pub fn job(
  width: Length,
  tolerance: Length = 0,
  density: Density = 10,
  loom: Length = 50,
  round: Round = 1,
) -> Job {
  Job {
    piece: Piece { name: "scarf", width, tolerance, length: 150, takeup: 10 },
    weaver: Weaver { name: "Ana", density, loom, waste: 35, round, checkpoint: 10 },
    copies: 1,
  }
}

// The bands make an odd number of threads, from 11 to 27.
pub const design_text = """
  design "Little belt"
  yarn rojo \{ color #cc0000 runs 1000 m/kg cone 10 g }
  yarn añil \{ color #000080 runs 2000 m/kg cone 10 g }
  weaver Ana \{ density 5 threads/cm loom 20 cm waste 35 cm checkpoint 10 threads }
  weaver Rosa \{ density 8.5 threads/cm loom 20 cm waste 0 cm }
  piece belt \{ width 3 cm length 150 cm takeup 10% }
  piece strap \{ tolerance 0 cm width 4 cm length 50 cm takeup 0% }
  warp \{ mirror \{ fixed \{ 3 rojo } 2..10 añil } around 1 rojo }

  """
