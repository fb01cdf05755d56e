// Reads a design file. README.md describes what it holds.
import scan { Scanner }
import ./bands { Band, Count, max_count }
import ./design {
  Cm, Density, Design, Grams, Job, Length, PerCm, Percent, Piece, Rgb, Weaver, Yarn,
}
import ./notation
import ./rounds { Round, max_round }
import ./tokens { Names, next_offset, read_word }

const default_checkpoint_threads = 40
const default_tolerance: Length = 0.5
const numerals = ascii_set("0123456789.")

pub fn parse(text: Str) -> Design fails scan.ParseError {
  source = tokens.with_lf_line_ends(text)
  var input = tokens.scanner(source), draft = Draft {}
  while input.skip_to_token() is not none {
    draft.read_statement(edit input) catch TooDeep(_) {
      fail input.error("the bands are nested too deeply")
    }
  }

  title = draft.title else fail input.error("the file has no `design` line")
  warp = draft.warp else fail input.error("the file has no `warp`")
  if draft.weavers.is_empty() { fail input.error("the file has no `weaver`") }
  if draft.pieces.is_empty() { fail input.error("the file has no `piece`") }
  Design {
    title,
    yarns: draft.yarns,
    warp,
    is_asymmetric: draft.is_asymmetric,
    jobs: draft.all_jobs(),
  }
}

// What has been read so far.
type Draft {
  title: Text? = none,
  warp: Band? = none,
  is_asymmetric: Bool = false,
  yarns: List<Yarn> = [],
  weavers: List<Weaver> = [],
  pieces: List<Piece> = [],
  jobs: Map<(Size, Size), Job> = Map(),  // by the positions of the piece and the weaver
  yarn_names: Names = Names.new("yarn"),
  weaver_names: Names = Names.new("weaver"),
  piece_names: Names = Names.new("piece"),
}

fn Draft.read_statement(edit self, edit input: Scanner) {
  start = next_offset(edit input)
  keyword = read_word(edit input)
  match keyword {
    "design" if @title is none => @title = tokens.read_name(edit input, "design")
    "warp" if @warp is none => {
      @is_asymmetric = tokens.eat_keyword(edit input, "asymmetric")
      @warp = notation.read_group(edit input, @yarn_names)
    }
    "design" | "warp" => fail input.error_at(start, "a file has only one `{keyword}`")
    "yarn" => @yarns.push(read_yarn(edit input, edit @yarn_names))
    "weaver" => @weavers.push(read_weaver(edit input, edit @weaver_names))
    "piece" => @pieces.push(read_piece(edit input, edit @piece_names))
    "make" => @read_job(edit input)
    else => fail input.error_at(start, "expected design, yarn, weaver, piece, warp or make")
  }
}

// Reads the rest of `make 4 scarf by Juana`.
fn Draft.read_job(edit self, edit input: Scanner) {
  start = next_offset(edit input)
  copies = tokens.read_count(edit input)
  piece = @piece_names.read_known(edit input)
  if not tokens.eat_keyword(edit input, "by") { fail input.error("expected `by` and a weaver") }
  weaver = @weaver_names.read_known(edit input)

  job = Job { piece: @pieces[piece], weaver: @weavers[weaver], copies }
  if @jobs.has((piece, weaver)) {
    fail input.error_at(start, "{job.label()} is already listed")
  }

  @jobs[(piece, weaver)] = job
}

// With no `make` lines, each weaver makes one of each piece.
fn Draft.all_jobs(self) -> List<Job> {
  if not @jobs.is_empty() { return @jobs.values() }
  @pieces.flat_map(piece => @weavers.map(weaver => Job { piece, weaver, copies: 1 }))
}

type YarnField = color | runs | cone | have

fn read_yarn(edit input: Scanner, edit names: Names) -> Yarn {
  name = names.read_new(edit input)
  var rgb: Rgb? = none, runs: Count? = none, cone: Count? = none, shelf_grams: Grams = 0
  read_fields(
    edit input,
    YarnField.all,
    field => field.name,
    (field, edit value) => match field {
      :color => rgb = read_rgb(edit value)
      :runs => runs = read_count_of(edit value, :meters_per_kg)
      :cone => cone = read_count_of(edit value, :cone_grams)
      :have => shelf_grams = read_grams(edit value)
    },
  )

  Yarn {
    name,
    rgb: rgb else fail missing(input, name, "color #23356b"),
    meters_per_kg: runs else fail missing(input, name, "runs 13500 m/kg"),
    cone_grams: cone else fail missing(input, name, "cone 250 g"),
    shelf_grams,
  }
}

type WeaverField = density | loom | waste | round | checkpoint

fn read_weaver(edit input: Scanner, edit names: Names) -> Weaver {
  name = names.read_new(edit input)
  var given_density: Density? = none, given_loom: Length? = none, given_waste: Length? = none
  var round: Round = 1, given_checkpoint: Interval? = none
  read_fields(
    edit input,
    WeaverField.all,
    field => field.name,
    (field, edit value) => match field {
      :density => given_density = read_density(edit value)
      :loom => given_loom = read_positive_length(edit value)
      :waste => given_waste = read_length(edit value)
      :round => round = read_round(edit value)
      :checkpoint => given_checkpoint = read_interval(edit value)
    },
  )

  density = given_density else fail missing(input, name, "density 20 threads/cm")
  loom = given_loom else fail missing(input, name, "loom 75 cm")
  waste = given_waste else fail missing(input, name, "waste 30 cm")
  if Count.of(design.threads_within(loom, density)) is none {
    fail input.error("a loom has to hold from 1 to {max_count} threads")
  }

  checkpoint = checkpoint_rounds(input, given_checkpoint, round)
  Weaver { name, density, loom, waste, round, checkpoint }
}

// A checkpoint as it's written. It can't be judged yet, since `round` may come after it.
data Interval { offset: Size, count: Count, is_in_rounds: Bool }

fn read_interval(edit input: Scanner) -> Interval {
  offset = next_offset(edit input)
  count = tokens.read_count(edit input)
  is_in_rounds = eat_unit(edit input, :rounds)
  if not is_in_rounds and not eat_unit(edit input, :threads) {
    fail input.error("expected `threads` or `rounds`")
  }

  Interval { offset, count, is_in_rounds }
}

fn checkpoint_rounds(input: Scanner, given: Interval?, round: Round) -> Count {
  Interval { offset, count, is_in_rounds } =
    given else return default_checkpoint_threads.ceil_div(round)
  threads = if is_in_rounds { count * round } else { count }
  if threads > max_count {
    fail input.error_at(
      offset,
      "a checkpoint can come to {max_count} threads at most, and this is {threads}",
    )
  }

  if threads % round != 0 {
    fail input.error_at(
      offset,
      "a checkpoint has to be a whole number of rounds, and {threads} isn't a multiple of {round} threads",
    )
  }

  threads / round
}

type PieceField = width | length | takeup | tolerance

fn read_piece(edit input: Scanner, edit names: Names) -> Piece {
  name = names.read_new(edit input)
  var width: Length? = none, length: Length? = none, takeup: Percent? = none
  var tolerance: Length = default_tolerance
  read_fields(
    edit input,
    PieceField.all,
    field => field.name,
    (field, edit value) => match field {
      // A very fine warp's width can round to 0 cm, and be offered as that.
      :width => width = read_length(edit value)
      :length => length = read_positive_length(edit value)
      :takeup => takeup = read_percent(edit value)
      :tolerance => tolerance = read_length(edit value)
    },
  )

  Piece {
    name,
    width: width else fail missing(input, name, "width 24 cm"),
    length: length else fail missing(input, name, "length 170 cm"),
    takeup: takeup else fail missing(input, name, "takeup 15%"),
    tolerance,
  }
}

// Reads `{ field value … }`, in which each of the fields may come once, in any order.
fn read_fields<F: Copy>(
  edit input: Scanner,
  fields: [F],
  name_of: fn(F) -> Str,
  read_value: fn(F, edit Scanner) fails scan.ParseError,
) {
  input.expect_token("\{")
  var seen = Set<Size>()
  while not input.eat_token("}") {
    start = next_offset(edit input)
    name = read_word(edit input)
    at = fields.find_where(field => name_of(field) == name) else {
      names = fields.map(field => Text(name_of(field)))
      fail input.error_at(start, "expected {names.join(", ")} or a closing brace")
    }

    if not seen.add(at) { fail input.error_at(start, "`{name}` is given twice") }
    read_value(fields[at], edit input)
  }
}

fn missing(input: Scanner, name: Str, example: Str) -> scan.ParseError {
  input.error("{name} needs something like `{example}`")
}

// Units are required, so that inches are never taken for centimeters.
//
// Only some have to end a word: `cone 250 ghave 1 g` is accepted, and `have 1 gcone 250 g` isn't.
// Nothing about the units calls for that difference, but changing the last column would change
// which files are accepted, or the message for one that isn't.
table Unit       | text: Str    | must_end_word: Bool {
  cm             | "cm"         | true
  shelf_grams    | "g"          | true
  cone_grams     | "g"          | false
  meters_per_kg  | "m/kg"       | false
  threads        | "threads"    | false
  rounds         | "rounds"     | false
  threads_per_cm | "threads/cm" | false
  percent        | "%"          | false
}

fn eat_unit(edit input: Scanner, unit: Unit) -> Bool {
  if unit.must_end_word {
    tokens.eat_keyword(edit input, unit.text)
  } else {
    input.eat_token(unit.text)
  }
}

// Reads a count and its unit, each of which has its own message.
fn read_count_of(edit input: Scanner, unit: Unit) -> Count {
  count = tokens.read_count(edit input)
  if not eat_unit(edit input, unit) { fail input.error("expected `{unit.text}`") }
  count
}

// Reads a number that `convert` accepts, and its unit. A mistake in either is shown at the number.
fn read_measure<T>(edit input: Scanner, convert: fn(Str) -> T?, unit: Unit, expected: Str) -> T {
  start = next_offset(edit input)
  if convert(input.eat_word(numerals)) is some(measure) and eat_unit(edit input, unit) {
    return measure
  }

  fail input.error_at(start, "expected {expected}")
}

fn read_round(edit input: Scanner) -> Round {
  expected = "a round such as 2 threads, from 1 to {max_round}"
  read_measure(edit input, number => Round.of(try number.to_int()), :threads, expected)
}

fn read_grams(edit input: Scanner) -> Grams {
  expected = "whole grams such as 300 g, from 0 to 100000"
  read_measure(edit input, number => Grams.of(try number.to_int()), :shelf_grams, expected)
}

fn read_percent(edit input: Scanner) -> Percent {
  expected = "a whole percentage from 0% to 100%"
  read_measure(edit input, number => Percent.of(try number.to_int()), :percent, expected)
}

fn read_density(edit input: Scanner) -> Density {
  expected = "a density such as 18.5 threads/cm, from 0.01 to 100000"
  read_measure(
    edit input,
    number => Density.of(try to_decimal<PerCm>(number)),
    :threads_per_cm,
    expected,
  )
}

fn read_length(edit input: Scanner) -> Length {
  expected = "a length such as 24.75 cm, up to 100000"
  read_measure(edit input, number => Length.of(try to_decimal<Cm>(number)), :cm, expected)
}

fn read_positive_length(edit input: Scanner) -> Length {
  start = next_offset(edit input)
  length = read_length(edit input)
  if length == 0 { fail input.error_at(start, "this has to be more than 0 cm") }
  length
}

// A third place is refused even if it's 0, since many people write 1.200 for twelve hundred.
fn to_decimal<D: Decimal>(number: Str) -> D? {
  if number.cut('.') is (_, some(places)) and places.size > 2 { return none }
  D.read(number)
}

fn read_rgb(edit input: Scanner) -> Rgb {
  start = next_offset(edit input)
  if input.eat("#") {
    hex = read_word(edit input)
    if hex.size == 6 and hex.parse_digits(16) is some(rgb) { return Rgb(rgb) }
  }

  fail input.error_at(start, "expected a color such as #23356b")
}
