// These tests run the real main on a simulated machine. So do those in end_to_end/, which has a
// file for each subject.
import server/scenarios { CommandResult, run_command }
import ./drawn
import ./read_booklet
import ./recount { Expected }
import ./samples { design_text }
import ./end_to_end/helpers {
  check_sheets_and_order, refusal, rejected, run_drawn, saved_booklet, wind_sheets,
}

// Runs the scene on a machine whose only file, d.warp, holds this text.
pub fn with_file(text: Str, scene: fn()) {
  scenarios.run(main, autostart: false, files: [("d.warp", text)], scene)
}

test "a refusal is shown even if the sheets aren't read to the end" with scenarios {
  with_file(design_text, () => {
    tool = scenarios.start_command("sheets d.warp --weaver Ana")
    tool.close_output()
    exit_code = tool.wait_for_exit(10s)
    expect tool.stderr().starts_with("{refusal}warp: standard output: ")
    expect exit_code == 3
  })
}

test "bad input exits with 2" with scenarios {
  with_file(design_text, () => {
    scenarios.write_file("bad.warp", design_text.replace("3 rojo", "3 roja"))
    expect run_command("fit bad.warp")
      == rejected("bad.warp:8:27: no yarn named roja is declared above")
    expect run_command("fit lost.warp") == rejected("lost.warp: no such file or folder")
    expect run_command("fit d.warp --weaver Eva")
      == rejected("d.warp: nothing to be made matches that --piece or --weaver")
    expect run_command("fit").exit_code == 2
  })
}

test "an option that's given twice is refused, so that neither value is dropped" with scenarios {
  (option, command) = each(
    ("--piece", "order d.warp --piece strap --piece belt"),
    ("--piece", "--piece strap order d.warp --piece belt"),
    ("--weaver", "sheets d.warp --weaver Ana --weaver Rosa"),
    ("--out", "booklet d.warp --out a.html --out b.html"),
  )
  with_file(design_text, () => {
    expect run_command(command) == rejected("{option} was given twice (see --help)")
  })
}

test "a booklet has the previews, the sheets, the order and the refusals" with scenarios {
  with_file(design_text, () => {
    expect run_command("booklet d.warp --weaver Ana --out out.html")
      == CommandResult { exit_code: 1, stderr: refusal }
    page = saved_booklet()
    expect page.contains("<rect x='3' width='4' height='1' fill='#000080'/>")
    expect page.contains("<h2>Little belt: belt by Ana</h2>") and page.contains("tie 2: 15 wound")
    expect not page.contains("<h2>Little belt: strap")
    expect page.contains("2 × 10 g") and page.contains("NOT INCLUDED")
    expect page.contains("3.8 cm (19 threads) and 4.2 cm (21 threads)")
  })
}

// A browser prints a table's `thead` again on each page.
test "each printed page of a sheet says whose it is" with scenarios {
  with_file(design_text, () => {
    expect run_command("booklet d.warp --piece belt --weaver Rosa --out out.html")
      == CommandResult {}
    steps = saved_booklet().cut_text(`class="steps"`).1 else panic("there's a sheet")
    expect steps.cut_text("</thead>").0.contains("Little belt: belt by Rosa")
  })
}

test "a name can't put markup in the booklet" with scenarios {
  with_file(design_text.replace(each("rojo", "Ana", `"Little belt"`), `"<script>"`), () => {
    expect run_command("booklet d.warp --piece belt --out out.html") == CommandResult {}
    expect saved_booklet().contains("&lt;script&gt;") and not saved_booklet().contains("<script>")
  })
}

test "a booklet never replaces its design, and one that can't be saved exits with 3"
    with scenarios {
  with_file(design_text, () => {
    expect run_command("booklet d.warp --out ./d.warp")
      == rejected("--out would overwrite the design")
    expect scenarios.read_file("d.warp") == design_text
    expect run_command("booklet d.warp --out lost/out.html").exit_code == 3
  })
}

const not_a_booklet = "--out would overwrite a file that isn't a booklet"

test "a booklet doesn't replace another design" with scenarios {
  other = design_text.replace("Little belt", "Other")
  with_file(design_text, () => {
    scenarios.write_file("other.warp", other)
    before = run_command("fit other.warp")
    expect run_command("booklet d.warp --out other.warp") == rejected(not_a_booklet)
    expect scenarios.read_file("other.warp") == other and run_command("fit other.warp") == before
  })
}

type Naming = directly | by_link | by_link_to_link | by_hard_link

// Returns a name for the file "target".
fn name_target(naming: Naming) -> Path {
  scenarios.main_host().run_function(() => {
    file_details.make_symlink("target", "link")
    file_details.make_symlink("link", "far")
    file_details.make_hard_link("target", "hard")
  })

  match naming {
    :directly => "target"
    :by_link => "link"
    :by_link_to_link => "far"
    :by_hard_link => "hard"
  }
}

// Only an empty file or a booklet is replaced, and no other file changes at all.
fn check_replacing(contents: [u8], naming: Naming) {
  with_file(design_text, () => {
    scenarios.write_file("target", contents)
    out = name_target(naming)
    outcome = run_command("booklet d.warp --piece belt --out {out}")
    after = scenarios.main_host().run_function(() => io.read(out))
    if contents.is_empty() or contents.starts_with("<!doctype html>") {
      expect outcome == CommandResult {}
      expect run_command("booklet d.warp --piece belt --out out.html") == CommandResult {}
      expect after == saved_booklet().bytes
    } else {
      expect outcome == rejected(not_a_booklet) and after == contents
    }

    expect scenarios.read_file("d.warp") == design_text
  })
}

test "whatever a file holds and however it's named, only an empty one or a booklet is replaced" (
  start: Text,
  rest: List<u8>,
  naming: Naming,
) with scenarios {
  check_replacing(concat([each(start, "<!doctype html>"), rest]), naming)
}

test "a file that's nearly a booklet, or nearly a design, isn't replaced" with scenarios {
  contents: Text = each(
    "<!doctype html",
    "<!DOCTYPE html>",
    "<!doctype html >",
    " <!doctype html>",
    "\u{feff}<!doctype html>",
    "\n",
    "// <!doctype html>\n{design_text}",
    design_text.replace("3 rojo", "3 roja"),
  )
  check_replacing(contents.bytes, each(Naming.all))
}

test "an empty file is replaced" with scenarios { check_replacing([], each(Naming.all)) }

test "a file that can't be read is left alone, and exits with 3" with scenarios {
  contents: Text = each(design_text, "<!doctype html>", "")
  with_file(design_text, () => {
    scenarios.write_file("out.html", contents)
    scenarios.main_host().run_function(() => file_details.chmod("out.html", 0o200))
    expect run_command("booklet d.warp --weaver Ana --out out.html")
      == CommandResult { exit_code: 3, stderr: "{refusal}warp: out.html: access is denied\n" }
    expect saved_booklet() == contents
  })
}

test "whatever fails, a file that isn't a booklet stays as it is" with scenarios {
  with_file(design_text, () => {
    scenarios.write_file("other.warp", design_text)
    simulate(() => {
      _ = run_command("booklet d.warp --piece belt --out other.warp")
    })

    expect scenarios.read_file("other.warp") == design_text
  })
}

test "whatever fails, the booklet is the old one or the new one" with scenarios {
  with_file(design_text, () => {
    expect run_command("booklet d.warp --piece belt --weaver Ana --out out.html")
      == CommandResult {}
    scenarios.check_all_or_nothing("booklet d.warp --piece belt --out out.html")
  })
}

test "two runs that write one booklet don't mix their pages" with scenarios {
  command = "booklet d.warp --piece belt --out out.html --weaver"
  with_file(design_text, () => scenarios.check_concurrent("{command} Ana", "{command} Rosa"))
}

test "every command reports a drawn design's warnings and refusals when its output is lost" (
  seed: Int,
) with scenarios {
  design = drawn.draw(seed)
  expected = Expected(design)
  command = each("fit", "sheets", "preview", "order", "booklet --out lost/out.html")
  with_file(design.file(), () => {
    messages = expected.messages(wind_sheets(expected))
    tool = scenarios.start_command("{command} d.warp")
    tool.close_output()
    exit_code = tool.wait_for_exit(10s)
    expect tool.stderr().starts_with(messages)

    has_nothing_to_print = expected.made.is_empty() and command is "fit" | "sheets" | "preview"
    expect exit_code == if has_nothing_to_print { 1 } else { 3 }
  })
}

test "--piece and --weaver give the sheets and the order for just those warps" (seed: Int)
    with scenarios {
  design = drawn.draw(seed)
  jobs = design.jobs()
  drawn.Job { piece, weaver, .. } = jobs[jobs.size - 1]
  with_file(design.file(), () => {
    for choice in drawn.choices(piece.name.upper_ascii(), weaver.name.lower_ascii()) {
      check_sheets_and_order(Expected(design, choice))
    }
  })
}

test "a drawn design's booklet winds the same warps, and draws each thread in its color" (seed: Int)
    with scenarios {
  design = drawn.draw(seed)
  expected = Expected(design)
  with_file(design.file(), () => {
    warps = wind_sheets(expected)
    expect run_drawn("booklet --out out.html", expected, warps) == ""
    expect expected.check_booklet(read_booklet.read(saved_booklet())) == warps
  })
}
