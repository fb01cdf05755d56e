// Reads back what the commands print in a terminal.
import ./recount { Row }

// Columns are at least two spaces apart, and no drawn name has two spaces in a row.
pub fn table(lines: [Str]) -> List<Row> {
  lines.map(line => Row {
    cells: line.split_text("  ").map(cell => Text(cell.trim())).filter(cell => not cell.is_empty()),
  })
}

type Hundredths = Decimal(2)

pub data Offer { width: Int, threads: Int }

// Finds each "3.8 cm (19 threads)" in a refusal.
pub fn offers(refusal: Str) -> List<Offer> {
  words = refusal.words().list()
  var found = List<Offer>()
  for at, word in words {
    count = word.strip_prefix("(") else continue
    width = Hundredths.read(words[at - 2]) else panic("an offer begins with a width")
    found.push(Offer { width: width.units, threads: count.to_int() else panic("and has a count") })
  }

  found
}
