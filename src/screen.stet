// What the commands print in a terminal.
import unicode
import ./bands { Count }
import ./fitting { Warp }
import ./plan { Plan }
import ./preview
import ./wording { Table }

pub fn overview(plan: Plan) -> Text {
  if plan.warps.is_empty() { return "" }
  "{plan.title}\n\n{aligned(wording.overview(plan.warps))}"
}

pub fn sheets(plan: Plan) -> Text { plan.warps.map(warp => sheet(warp, plan)).join("\n\n") }

fn sheet(warp: Warp, plan: Plan) -> Text {
  title = "{plan.title}: {warp.job.label()}"
  """
    {title}
    {"=".repeat(unicode.display_width(title))}
    {wording.instructions(warp, plan).join("\n")}

    {aligned(wording.steps(warp, plan.yarns))}{wording.final_count(warp, plan.yarns)}

    """
}

pub fn previews(plan: Plan, columns: Count) -> Text {
  plan.warps
    .map(warp => "{wording.caption(warp)}\n{preview.for_terminal(warp, plan.yarns, columns)}")
    .join("\n")
}

pub fn order(plan: Plan) -> Text {
  """
    {plan.title}: yarn order

    {aligned(wording.order(plan))}
    {wording.order_notes(plan).join("\n")}

    """
}

// Lines up the columns, and draws a rule under each group of rows.
fn aligned(table: Table) -> Text {
  plain =
    unicode.format_table([table.headings] + table.rows.map(row => row.cells), table.alignments)
  lines = plain.lines()
  width = lines.map(line => unicode.display_width(line)).max() else panic("a table has headings")
  var text = "{lines[0]}\n"
  for at, row in table.rows {
    text.add("{lines[at + 1].trim_end()}\n")
    if row.ends_group { text.add("{"-".repeat(width)}\n") }
  }

  text
}
