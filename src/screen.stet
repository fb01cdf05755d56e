// What the commands print in a terminal.
import unicode
import ./plan { Plan }
import ./wording { Table }

pub fn overview(plan: Plan) -> Text {
  if plan.warps.is_empty() { return "" }
  "{plan.title}\n\n{aligned(wording.overview(plan.warps))}"
}

fn aligned(table: Table) -> Text {
  unicode.format_table([table.headings] + table.rows, table.alignments)
}
