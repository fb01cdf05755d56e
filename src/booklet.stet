// The previews, winding sheets and yarn order as one page to open in a browser and print. It's one
// file so that sheets from an older design can never be left beside a newer order.
import markup
import unicode { Align }
import ./design { Yarn }
import ./fitting { Warp }
import ./plan { Plan }
import ./preview
import ./wording { Row, Table }

const style: Html = embed "booklet_style.html"

// Every booklet begins with this, which is how an old one is known.
pub const doctype: Html = "<!doctype html>"

pub fn html(plan: Plan) -> Html {
  """
    {doctype}
    <html lang="en">
    <head>
    <meta charset="utf-8">
    <meta name="viewport" content="width=device-width, initial-scale=1">
    <title>{plan.title}</title>
    {style}</head>
    <body>
    {cover(plan)}
    {plan.warps.map(warp => sheet(warp, plan))}
    {order(plan)}
    </body>
    </html>

    """
}

fn cover(plan: Plan) -> Html {
  """
    <section>
    <h1>{plan.title}</h1>
    <div class="refusals">{paragraphs(plan.refusals.map(refused => wording.refusal(refused)))}</div>
    {previews_to_scale(plan)}
    {grid(wording.overview(plan.warps), plan.yarns)}
    </section>
    """
}

fn previews_to_scale(plan: Plan) -> List<Html> {
  widths = plan.warps.map(warp => F64(warp.threads.size) / F64(warp.job.weaver.density))
  widest = widths.max_by(width => width) else return []
  var figures = List<Html>()
  for at, warp in plan.warps {
    picture = preview.svg(warp, plan.yarns, widths[at] / widest)
    figures.push("<figure>{picture}<figcaption>{wording.caption(warp)}</figcaption></figure>\n")
  }

  figures
}

fn sheet(warp: Warp, plan: Plan) -> Html {
  title = "{plan.title}: {warp.job.label()}"
  """
    <section>
    <h2>{title}</h2>
    {preview.svg(warp, plan.yarns, 1.0)}
    {paragraphs(wording.instructions(warp, plan))}
    <div class="steps">{grid(wording.steps(warp, plan.yarns), plan.yarns, title)}</div>
    <p><b>{wording.final_count(warp, plan.yarns)}</b></p>
    </section>

    """
}

fn order(plan: Plan) -> Html {
  """
    <section>
    <h2>{plan.title}: yarn order</h2>
    {grid(wording.order(plan), plan.yarns)}
    {paragraphs(wording.order_notes(plan))}
    </section>
    """
}

fn paragraphs(lines: [Text]) -> List<Html> { lines.map(line => paragraph(line)) }

fn paragraph(line: Str) -> Html { "<p>{line}</p>" }

// A browser prints the `thead` again on each page, so a title there tells whose a loose page is.
fn grid(table: Table, yarns: [Yarn], title: Str? = none) -> Html {
  title_row: Html = if title is some(words) {
    "<tr><th class='left' colspan='{table.headings.size + 1}'>{words}</th></tr>"
  } else {
    ""
  }

  var headings = List<Html>()
  for at, heading in table.headings {
    headings.push("<th class='{table.alignments[at].name}'>{heading}</th>")
  }

  rows = table.rows.map(row => grid_row(row, table.alignments, yarns))
  "<table><thead>{title_row}<tr><th></th>{headings}</tr></thead><tbody>\n{rows}</tbody></table>"
}

fn grid_row(row: Row, alignments: [Align], yarns: [Yarn]) -> Html {
  swatch: Html = if row.color is some(color) { preview.swatch(yarns[color]) } else { "" }
  var cells = List<Html>()
  for at, cell in row.cells { cells.push("<td class='{alignments[at].name}'>{cell}</td>") }
  if row.ends_group {
    "<tr class='tie'><td>{swatch}</td>{cells}</tr>\n"
  } else {
    "<tr><td>{swatch}</td>{cells}</tr>\n"
  }
}
