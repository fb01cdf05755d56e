// Design files drawn at random, and a slow model of what each should give. It's written from
// README.md and NOTES.md, and shares no type or function with the program.
import random { Rng }

pub data Range { least: Int, most: Int }

pub type Band =
  | stripe(Range, color: Int)
  | repeat(Range, List<Band>)
  | mirror(side: List<Band>, center: List<Band>)  // The center has one band or none.
  | fixed(List<Band>)

pub data Yarn { name: Text, hex: Text, meters_per_kg: Int, cone_grams: Int, have: Int? }

// Lengths and densities count in hundredths, and a checkpoint in threads.
pub data Weaver { name: Text, density: Int, loom: Int, waste: Int, checkpoint: Int, round: Int = 1 }
pub data Piece { name: Text, width: Int, tolerance: Int, length: Int, takeup: Int }
pub data Job { piece: Piece, weaver: Weaver, copies: Int }

pub data Design {
  title: Text,
  yarns: List<Yarn>,
  weavers: List<Weaver>,
  pieces: List<Piece>,
  warp: List<Band>,
  is_asymmetric: Bool,
  makes: List<Job>,
}

// The model

pub fn Design.jobs(self) -> List<Job> {
  if not @makes.is_empty() { return @makes }
  @pieces.flat_map(piece => @weavers.map(weaver => Job { piece, weaver, copies: 1 }))
}

// The names that are given to `--piece` and `--weaver`.
pub data Choice { piece: Text? = none, weaver: Text? = none }

// The three ways to ask for a job: by its piece, by its weaver and by both.
pub fn choices(piece: Text, weaver: Text) -> List<Choice> {
  [Choice { piece }, Choice { weaver }, Choice { piece, weaver }]
}

pub fn Choice.options(self) -> Text {
  piece = @piece.map(name => "--piece '{name}'") else ""
  weaver = @weaver.map(name => "--weaver '{name}'") else ""
  "{piece} {weaver}"
}

pub fn Choice.jobs_in(self, design: Design) -> List<Job> {
  design.jobs().filter(
    job => job.piece.name.equals_no_case_ascii(@piece else job.piece.name)
      and job.weaver.name.equals_no_case_ascii(@weaver else job.weaver.name)
  )
}

pub fn Job.label(self) -> Text { "{@piece.name} by {@weaver.name}" }

// The piece's length, its take-up and the waste, rounded up to a centimeter.
pub fn Job.thread_cm(self) -> Int {
  (@piece.length * 100 + @piece.length * @piece.takeup + @weaver.waste * 100).ceil_div(10_000)
}

// Returns the whole number nearest to `top / bottom`, with a half going up.
fn rounded(top: Int, bottom: Int) -> Int {
  top / bottom + if top % bottom * 2 >= bottom { 1 } else { 0 }
}

pub fn Weaver.width_of(self, threads: Int) -> Int { rounded(threads * 10_000, @density) }

// Lists every row of threads that the bands allow.
pub fn all_warps(bands: [Band]) -> List<List<Int>> {
  first = bands.first() else return [[]]
  rests = all_warps(bands[1..])
  first.warps().flat_map(left => rests.map(right => left + right))
}

pub fn Range.counts(self) -> List<Int> { List.filled_by(@most - @least + 1, at => @least + at) }

fn Band.warps(self) -> List<List<Int>> {
  match self {
    :stripe(range, color) => range.counts().map(count => List.filled(count, color))
    :repeat(range, body) => all_warps(body).flat_map(
      once => range.counts()
        .map(times => List.filled_by(times * once.size, at => once[at % once.size]))
    )
    :mirror(side, center) =>
      all_warps(side).flat_map(a => all_warps(center).map(b => a + b + a.reversed()))
    :fixed(bands) => all_warps(bands)
  }
}

// Whether every unbroken run of one yarn is a whole number of rounds.
pub fn can_wind(warp: [Int], round: Int) -> Bool {
  warp.chunks_by(color => color).all(run => run.size % round == 0)
}

pub type Outcome = threads(Int) | offers(narrower: Int?, wider: Int?)

pub fn Design.outcome(self, job: Job) -> Outcome {
  exact = job.piece.width * job.weaver.density
  sizes = all_warps(@warp)
    .filter(warp => can_wind(warp, job.weaver.round))
    .map(warp => Int(warp.size))
    .filter(size => size * 10_000 <= job.weaver.loom * job.weaver.density)
  near =
    sizes.filter(size => (job.weaver.width_of(size) - job.piece.width).abs() <= job.piece.tolerance)
  if near.min_by(size => ((size * 10_000 - exact).abs(), size)) is some(best) {
    return :threads(best)
  }

  :offers(
    sizes.filter(size => size * 10_000 < exact).max(),
    sizes.filter(size => size * 10_000 > exact).min(),
  )
}

// The file

pub fn decimal(hundredths: Int) -> Text {
  whole = hundredths / 100
  if hundredths % 100 == 0 { return "{whole}" }
  "{whole}.{(hundredths % 100).zero_pad(2).trim_suffix("0")}"
}

fn quoted(name: Str) -> Text {
  if name.has(' ') { "\"{name}\"" } else { name }
}

fn Range.text(self) -> Text {
  if @least == @most { "{@least}" } else { "{@least}..{@most}" }
}

fn Design.group(self, bands: [Band]) -> Text { "\{ {bands.map(band => @band(band)).join("  ")} }" }

fn Design.band(self, band: Band) -> Text {
  match band {
    :stripe(range, color) => "{range.text()} {quoted(@yarns[color].name)}"
    :repeat(range, body) => "repeat {range.text()} {@group(body)}"
    :mirror(side, center) =>
      "mirror {@group(side)}" + center.map(only => " around {@band(only)}").join("")
    :fixed(bands) => "fixed {@group(bands)}"
  }
}

// Either unit would do, so an odd count is written in one and an even count in the other.
fn Weaver.checkpoint_field(self) -> Text {
  if 40 <= @checkpoint < 40 + @round { return "" }
  rounds = @checkpoint / @round
  if rounds % 2 == 0 { " checkpoint {rounds} rounds" } else { " checkpoint {@checkpoint} threads" }
}

// A field that has its default value is left out.
pub fn Design.file(self) -> Text {
  var text = "design {quoted(@title)}\n"
  for yarn in @yarns {
    text.add("yarn {quoted(yarn.name)} \{ color {yarn.hex} runs {yarn.meters_per_kg} m/kg")
    if yarn.have is some(grams) { text.add(" have {grams} g") }
    text.add(" cone {yarn.cone_grams} g }\n")
  }

  for weaver in @weavers {
    text.add("weaver {quoted(weaver.name)} \{ density {decimal(weaver.density)} threads/cm")
    text.add(weaver.checkpoint_field())
    if weaver.round != 1 { text.add(" round {weaver.round} threads") }
    text.add(" loom {decimal(weaver.loom)} cm waste {decimal(weaver.waste)} cm }\n")
  }

  for piece in @pieces {
    text.add("piece {quoted(piece.name)} \{ width {decimal(piece.width)} cm")
    if piece.tolerance != 50 { text.add(" tolerance {decimal(piece.tolerance)} cm") }
    text.add(" length {decimal(piece.length)} cm takeup {piece.takeup}% }\n")
  }

  text.add(if @is_asymmetric { "warp asymmetric " } else { "warp " })
  text.add("{@group(@warp)}  // from the left edge\n")
  for job in @makes {
    text.add("make {job.copies} {quoted(job.piece.name)} by {quoted(job.weaver.name)}\n")
  }

  text
}

// The drawing

const yarn_names: List<Text> = ["añil", "q'an", "rosa viejo", "<b> & co"]
const weaver_names: List<Text> = ["Ana", "Ixchel", "María José"]
const piece_names: List<Text> = ["scarf", "runner", "big shawl"]

// These keep the model quick, since it lists every warp.
const max_warps = 200
const max_threads = 250

fn one_of(edit rng: Rng, options: [Int]) -> Int { options[rng.below(options.size)] }

fn draw_range(edit rng: Rng, can_stretch: Bool, most_extra: Int) -> Range {
  least = 1 + rng.below(4)
  Range {
    least,
    most: least + if can_stretch and rng.chance(0.6) { rng.below(most_extra + 1) } else { 0 },
  }
}

fn draw_row(edit rng: Rng, depth: Int, can_stretch: Bool) -> List<Band> {
  var row = List<Band>()
  for _ in 0..=rng.below(3) {
    row.push(match if depth == 0 { 0 } else { rng.below(6) } {
      0..=2 => draw_symmetric(edit rng, depth, can_stretch)
      3 | 4 =>
        :repeat(draw_range(edit rng, can_stretch, 4), draw_row(edit rng, depth - 1, can_stretch))
      else => :fixed(draw_row(edit rng, depth - 1, can_stretch: false))
    })
  }

  row
}

// Draws a band that can be a mirror's center.
fn draw_symmetric(edit rng: Rng, depth: Int, can_stretch: Bool) -> Band {
  match if depth == 0 { 0 } else { rng.below(8) } {
    0..=2 => :stripe(draw_range(edit rng, can_stretch, 9), rng.below(yarn_names.size))
    3 => :repeat(draw_range(edit rng, can_stretch, 4), [
      draw_symmetric(edit rng, depth - 1, can_stretch),
    ])
    4 => :fixed(draw_palindrome(edit rng, depth - 1))
    5 => :repeat(draw_range(edit rng, can_stretch, 4), draw_palindrome(edit rng, depth - 1))
    else => draw_mirror(edit rng, depth - 1, can_stretch)
  }
}

// Draws bands with no range, and then spells out their threads backward, as plain stripes.
fn draw_palindrome(edit rng: Rng, depth: Int) -> List<Band> {
  row = draw_row(edit rng, depth, can_stretch: false)
  backward = all_warps(row)[0].reversed()
  row + backward[rng.below(2)..]
    .chunks_by(color => color)
    .map(run => Band.stripe(Range { least: run.size, most: run.size }, run[0]))
}

fn draw_mirror(edit rng: Rng, depth: Int, can_stretch: Bool) -> Band {
  side = draw_row(edit rng, depth, can_stretch)
  :mirror(side, if rng.chance(0.6) { [draw_symmetric(edit rng, depth, can_stretch)] } else { [] })
}

// Returns about how many warps the bands allow, without listing them.
fn warp_count(bands: [Band]) -> F64 {
  var count = 1.0
  for band in bands {
    count *= match band {
      :stripe(range, _) => F64(range.counts().size)
      :repeat(range, body) => F64(range.counts().size) * warp_count(body)
      :mirror(side, center) => warp_count(side) * warp_count(center)
      :fixed(_) => 1.0
    }
  }

  count
}

fn draw_warp(edit rng: Rng) -> List<Band> {
  loop {
    depth = rng.below(3)
    warp = if rng.chance(0.5) {
      [draw_mirror(edit rng, depth, true)]
    } else {
      draw_row(edit rng, depth + 1, true)
    }

    if warp_count(warp) <= F64(max_warps) and all_warps(warp).all(one => one.size <= max_threads) {
      return warp
    }
  }
}

// Few drawn warps work in rounds, so this draws until one with several yarns does. It returns that
// and its largest round.
fn draw_warp_in_rounds(edit rng: Rng) -> (List<Band>, Int) {
  loop {
    warp = draw_warp(edit rng)
    striped = all_warps(warp).filter(one => one.min() != one.max())
    for round in reverse 2..9 {
      if striped.any(one => can_wind(one, round)) { return (warp, round) }
    }
  }
}

fn draw_have(edit rng: Rng) -> Int? {
  if rng.chance(0.25) { return none }
  one_of(edit rng, [0, rng.below(20), rng.below(2000), 100_000])
}

// The looms and the widths are near to what the bands make, so that each outcome is common.
pub fn draw(seed: Int) -> Design {
  var rng = random.new(seed)
  (warp, usual_round) = if rng.chance(0.5) {
    draw_warp_in_rounds(edit rng)
  } else {
    (draw_warp(edit rng), 1)
  }

  sizes = all_warps(warp).filter(one => can_wind(one, usual_round)).map(one => Int(one.size))
  usual_density = one_of(edit rng, [100, 500, 1000, 1650, 2000, 4000, 30_000])
  has_shelf = rng.chance(0.5)

  var yarns = List<Yarn>(), weavers = List<Weaver>(), pieces = List<Piece>(), makes = List<Job>()
  for name in yarn_names {
    yarns.push(Yarn {
      name,
      hex: "#{rng.below(1 << one_of(edit rng, [12, 24, 24])).hex(6)}",
      meters_per_kg: one_of(edit rng, [1, 1000, 13_500, 1 + rng.below(100_000)]),
      cone_grams: one_of(edit rng, [1, 10, 250, 1 + rng.below(2000)]),
      have: if has_shelf { draw_have(edit rng) } else { none },
    })
  }

  for name in weaver_names[..1 + rng.below(3)] {
    density = usual_density + one_of(edit rng, [0, 0, rng.below(usual_density / 4)])
    room = one_of(edit rng, sizes) * one_of(edit rng, [1, 1, 2, 9]) - rng.below(2)
    round = one_of(edit rng, [1, usual_round, usual_round, usual_round, 1 + rng.below(8)])
    weavers.push(Weaver {
      name,
      density,
      loom: (max(room, 1) * 10_000).ceil_div(density),
      waste: one_of(edit rng, [0, 3000, rng.below(5000)]),
      checkpoint: one_of(edit rng, [1, 40, 2 + rng.below(20), 2 + rng.below(20)]).round_up(round),
      round,
    })
  }

  for name in piece_names[..1 + rng.below(3)] {
    half_threads = 2 * one_of(edit rng, sizes)
      + one_of(edit rng, [0, 0, 1, -1, rng.below(21) - 10, -rng.below(40)])
    pieces.push(Piece {
      name,
      width: rounded(max(half_threads, 0) * 5000, usual_density),
      tolerance: one_of(edit rng, [0, 50, 5000 / usual_density, rng.below(50_000 / usual_density)]),
      length: one_of(edit rng, [17_000, 1 + rng.below(30_000)]),
      takeup: one_of(edit rng, [0, 15, rng.below(101)]),
    })
  }

  if rng.chance(0.7) {
    for piece in pieces {
      for weaver in weavers {
        if rng.chance(0.7) { makes.push(Job { piece, weaver, copies: 1 + rng.below(12) }) }
      }
    }

    rng.shuffle(edit makes)
  }

  Design {
    title: "Río & lago",
    yarns,
    weavers,
    pieces,
    warp,
    is_asymmetric: rng.chance(0.25),
    makes,
  }
}

// The tests that use these designs would still pass if they were all alike.
test "drawn designs have every outcome, in single threads and in rounds" {
  var kinds = Map<(Bool, Text), Int>(), fitted_rounds = Set<Int>()
  for seed in 0..400 {
    design = draw(seed)
    for job in design.jobs() {
      kind: Text = match design.outcome(job) {
        :threads(_) => "fits"
        :offers(narrower, wider) => "{narrower is none} {wider is none}"
      }

      kinds.increment((job.weaver.round > 1, kind))
      if kind == "fits" { _ = fitted_rounds.add(job.weaver.round) }
    }
  }

  expect kinds.size == 10 and kinds.all((_, count) => count >= 20)
  expect fitted_rounds.size == 8
}

test "drawn warps are lopsided or not, whatever their files say" {
  var kinds = Map<(Bool, Bool), Int>()
  for seed in 0..100 {
    design = draw(seed)
    kinds.increment(
      (design.is_asymmetric, all_warps(design.warp).all(one => one == one.reversed()))
    )
  }

  expect kinds.size == 4 and kinds.all((_, count) => count >= 5)
}
