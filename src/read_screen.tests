// Reads back what the commands print in a terminal.
import ./recount { Page, Row }

// Columns are at least two spaces apart, and no drawn name has two spaces in a row.
pub fn table(lines: [Str]) -> List<Row> {
  var rows = List<Row>()
  for line in lines {
    if line.starts_with("-") {
      rows[rows.size - 1].has_rule_below = true
      continue
    }

    cells = line.split_text("  ").map(cell => Text(cell.trim()))
    rows.push(Row { cells: cells.filter(cell => not cell.is_empty()) })
  }

  rows
}

fn owned(lines: [Str]) -> List<Text> { lines.map(line => Text(line)) }

pub fn sheets(printed: Str) -> List<Page> {
  if printed.is_empty() { return [] }
  printed.split_text("\n\n\n").map(text => sheet(text))
}

fn sheet(text: Str) -> Page {
  [top, bottom] =
    text.split_text("\n\n").map(part => part.lines()) else panic("a sheet has two parts")
  expect top[1] == "=".repeat(top[0].char_count())
  Page {
    title: top[0],
    above: owned(top[2..]),
    rows: table(bottom[..bottom.size - 1]),
    below: owned(bottom.last_items(1)),
  }
}

pub fn order(printed: Str) -> Page {
  [title, rows, notes] = printed.split_text("\n\n").list() else panic("an order has three parts")
  Page { title, above: [], rows: table(rows.lines()), below: owned(notes.lines()) }
}

type Hundredths = Decimal(2)

pub data Offer { width: Int, threads: Int }

// Finds each "3.8 cm (19 threads)" in a refusal.
pub fn offers(refusal: Str) -> List<Offer> {
  words = refusal.words().list()
  var found = List<Offer>()
  for at, word in words {
    count = word.strip_prefix("(") else continue
    width = Hundredths.read(words[at - 2]) else panic("an offer begins with a width")
    found.push(Offer { width: width.units, threads: count.to_int() else panic("and has a count") })
  }

  found
}
