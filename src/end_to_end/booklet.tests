// What a booklet holds.
import server/scenarios { CommandResult, run_command }
import /src/drawn
import /src/main { with_file }
import /src/read_booklet
import /src/recount { Expected }
import /src/samples { design_text }
import ./helpers { belts_and_straps, loom_refusal, refusal, run_drawn, saved_booklet, wind_sheets }

test "a booklet has the previews, the sheets, the order and the refusals" with scenarios {
  with_file(design_text, () => {
    expect run_command("booklet d.warp --weaver Ana --out out.html")
      == CommandResult { exit_code: 1, stderr: refusal }
    page = saved_booklet()
    expect page.contains("<rect x='3' width='4' height='1' fill='#000080'/>")
    expect page.contains("<h2>Little belt: belt by Ana</h2>") and page.contains("tie 2: 15 wound")
    expect not page.contains("<h2>Little belt: strap")
    expect page.contains("2 × 10 g") and page.contains("NOT INCLUDED")
    expect page.contains("3.8 cm (19 threads) and 4.2 cm (21 threads)")
  })
}

const whole_booklet: [u8] = embed "golden/whole_booklet.html"
const juanas_booklet: [u8] = embed "golden/juanas_booklet.html"

test "a booklet is just as expected, and so is a shorter one that replaces it" with scenarios {
  with_file(belts_and_straps.file(), () => {
    expect run_command("booklet d.warp --out out.html")
      == CommandResult { exit_code: 1, stderr: loom_refusal }
    expect saved_booklet().bytes == whole_booklet
    expect run_command("booklet d.warp --weaver Juana --out out.html") == CommandResult {}
    expect saved_booklet().bytes == juanas_booklet
  })
}

// A browser prints a table's `thead` again on each page.
test "each printed page of a sheet says whose it is" with scenarios {
  with_file(design_text, () => {
    expect run_command("booklet d.warp --piece belt --weaver Rosa --out out.html")
      == CommandResult {}
    steps = saved_booklet().cut_text(`class="steps"`).1 else panic("there's a sheet")
    expect steps.cut_text("</thead>").0.contains("Little belt: belt by Rosa")
  })
}

test "a name can't put markup in the booklet" with scenarios {
  with_file(design_text.replace(each("rojo", "Ana", `"Little belt"`), `"<script>"`), () => {
    expect run_command("booklet d.warp --piece belt --out out.html") == CommandResult {}
    expect saved_booklet().contains("&lt;script&gt;") and not saved_booklet().contains("<script>")
  })
}

test "a drawn design's booklet winds the same warps, and draws each thread in its color" (seed: Int)
    with scenarios {
  design = drawn.draw(seed)
  expected = Expected(design)
  with_file(design.file(), () => {
    warps = wind_sheets(expected)
    expect run_drawn("booklet --out out.html", expected, warps) == ""
    expect expected.check_booklet(read_booklet.read(saved_booklet())) == warps
  })
}
