// Reads back a booklet, splitting it into tags as a browser does.
import html
import ./recount { Page, Row }

// An element, or a run of text, whose tag has no name.
data Node { tag: html.Tag, text: Text = "", children: List<Node> = [] }

// Every element has to be closed, and in the right order.
fn parse(source: Str) -> Node {
  var open: List<Node> = [Node { tag: html.Tag { name: "document" } }]
  for token in html.tokens(source) {
    node = match token {
      :comment(_) => continue
      :text(text) => Node { tag: html.Tag { name: "" }, text }
      :start(tag) if html.is_void(tag.name) or (tag.is_self_closing and tag.foreign) => Node { tag }
      :start(tag) => {
        open.push(Node { tag })
        continue
      }
      :end(name) => {
        closed = open.pop() else panic("the document is always open")
        expect closed.tag.name == name
        closed
      }
    }

    open[open.size - 1].children.push(node)
  }

  expect open.size == 1
  open[0]
}

// Returns the elements with one of these names, at any depth and in order.
fn Node.all(self, names: [Str]) -> List<Node> {
  @children.flat_map(child => if names.has(child.tag.name) { [child] } else { child.all(names) })
}

fn Node.only(self, names: [Str]) -> Node {
  found = @all(names)
  expect found.size == 1
  found[0]
}

fn Node.words(self) -> Text { @text + @children.map(child => child.words()).join("") }

fn Node.attribute(self, name: Str) -> Text { @tag.get(name) else "" }

fn Node.number(self, name: Str) -> Int {
  @attribute(name).to_int() else panic("{name} is a number")
}

// Returns the color of each unit of a drawing. Its rectangles have to fill it, and not overlap.
fn paint(svg: Node) -> List<Text> {
  var colors = List<Text>()
  for rect in svg.children {
    expect rect.tag.name == "rect" and rect.tag.attributes.size == 4
    expect rect.number("x") == colors.size and rect.number("height") == 1
    colors.grow_by(rect.number("width"), rect.attribute("fill"))
  }

  expect svg.attribute("viewbox") == "0 0 {colors.size} 1"
  expect svg.attribute("preserveaspectratio") == "none"
  colors
}

pub data Picture { label: Text, colors: List<Text>, percent_of_page: F64 }

fn picture(svg: Node) -> Picture {
  percent = svg.attribute("width").strip_suffix("%") else panic("a picture's width is a percentage")
  Picture {
    label: svg.attribute("aria-label"),
    colors: paint(svg),
    percent_of_page: percent.to_float() else panic("a picture's width is a number"),
  }
}

pub data Section {
  page: Page,
  running_titles: List<Text>,  // what's above the table's columns on each page that it's printed on
  pictures: List<Picture>,
  captions: List<Text>,
  swatches: List<List<Text>>,  // the colors at the start of each row of the table
}

// A cell can be empty only at the end of a row, so that the others stay under their headings.
fn row(tr: Node) -> Row {
  var cells = tr.all(["th", "td"]).map(cell => cell.words())
  expect cells.remove(0) == ""  // This one holds the swatch.
  if cells.last() == "" { _ = cells.pop() }
  Row { cells, has_rule_below: tr.attribute("class") == "tie" }
}

fn section(node: Node) -> Section {
  blocks = node.all(["p", "table"])
  table_at = blocks.find_where(block => block.tag.name == "table") else panic("there's a table")
  table = node.only(["table"])
  head = table.only(["thead"]).all(["tr"])
  titles = head[..head.size - 1].map(tr => tr.only(["th"]))
  rows = table.all(["tr"])[titles.size..]
  expect titles.all(title => title.number("colspan") == rows[0].children.size)
  Section {
    page: Page {
      title: node.only(["h1", "h2"]).words(),
      above: blocks[..table_at].map(block => block.words()),
      rows: rows.map(tr => row(tr)),
      below: blocks[table_at + 1..].map(block => block.words()),
    },
    running_titles: titles.map(title => title.words()),
    pictures: node.all(["svg"])
      .filter(svg => svg.attribute("class") == "cloth")
      .map(svg => picture(svg)),
    captions: node.all(["figcaption"]).map(caption => caption.words()),
    swatches: rows.map(tr => tr.all(["svg"]).flat_map(svg => paint(svg))),
  }
}

pub data Booklet { cover: Section, sheets: List<Section>, order: Section }

pub fn read(source: Str) -> Booklet {
  sections = parse(source).only(["body"]).all(["section"]).map(node => section(node))
  last = sections.size - 1
  Booklet { cover: sections[0], sheets: sections[1..last], order: sections[last] }
}
