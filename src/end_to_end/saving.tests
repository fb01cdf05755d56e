// Saving a booklet, and what it may replace.
import file_details
import io
import server/scenarios { CommandResult, run_command }
import /src/main { with_file }
import /src/samples { design_text }
import ./helpers { belts_and_straps, refusal, rejected, saved_booklet }

test "a booklet never replaces its design, and one that can't be saved exits with 3"
    with scenarios {
  text: Text = each(design_text, belts_and_straps.file())
  with_file(text, () => {
    expect run_command("booklet d.warp --out ./d.warp")
      == rejected("--out would overwrite the design")
    expect scenarios.read_file("d.warp") == text
    expect run_command("booklet d.warp --out lost/out.html").exit_code == 3
  })
}

const not_a_booklet = "--out would overwrite a file that isn't a booklet"

test "a booklet doesn't replace another design" with scenarios {
  other = design_text.replace("Little belt", "Other")
  with_file(design_text, () => {
    scenarios.write_file("other.warp", other)
    before = run_command("fit other.warp")
    expect run_command("booklet d.warp --out other.warp") == rejected(not_a_booklet)
    expect scenarios.read_file("other.warp") == other and run_command("fit other.warp") == before
  })
}

type Naming = directly | by_link | by_link_to_link | by_hard_link

// Returns a name for the file "target".
fn name_target(naming: Naming) -> Path {
  scenarios.main_host().run_function(() => {
    file_details.make_symlink("target", "link")
    file_details.make_symlink("link", "far")
    file_details.make_hard_link("target", "hard")
  })

  match naming {
    :directly => "target"
    :by_link => "link"
    :by_link_to_link => "far"
    :by_hard_link => "hard"
  }
}

// Only an empty file or a booklet is replaced, and no other file changes at all.
fn check_replacing(contents: [u8], naming: Naming) {
  with_file(design_text, () => {
    scenarios.write_file("target", contents)
    out = name_target(naming)
    outcome = run_command("booklet d.warp --piece belt --out {out}")
    after = scenarios.main_host().run_function(() => io.read(out))
    if contents.is_empty() or contents.starts_with("<!doctype html>") {
      expect outcome == CommandResult {}
      expect run_command("booklet d.warp --piece belt --out out.html") == CommandResult {}
      expect after == saved_booklet().bytes
    } else {
      expect outcome == rejected(not_a_booklet) and after == contents
    }

    expect scenarios.read_file("d.warp") == design_text
  })
}

test "whatever a file holds and however it's named, only an empty one or a booklet is replaced" (
  start: Text,
  rest: List<u8>,
  naming: Naming,
) with scenarios {
  check_replacing(concat([each(start, "<!doctype html>"), rest]), naming)
}

test "a file that's nearly a booklet, or nearly a design, isn't replaced" with scenarios {
  contents: Text = each(
    "<!doctype html",
    "<!DOCTYPE html>",
    "<!doctype html >",
    " <!doctype html>",
    "\u{feff}<!doctype html>",
    "\n",
    "// <!doctype html>\n{design_text}",
    design_text.replace("3 rojo", "3 roja"),
  )
  check_replacing(contents.bytes, each(Naming.all))
}

test "an empty file is replaced" with scenarios { check_replacing([], each(Naming.all)) }

test "a file that can't be read is left alone, and exits with 3" with scenarios {
  contents: Text = each(design_text, "<!doctype html>", "")
  with_file(design_text, () => {
    scenarios.write_file("out.html", contents)
    scenarios.main_host().run_function(() => file_details.chmod("out.html", 0o200))
    expect run_command("booklet d.warp --weaver Ana --out out.html")
      == CommandResult { exit_code: 3, stderr: "{refusal}warp: out.html: access is denied\n" }
    expect saved_booklet() == contents
  })
}

test "whatever fails, a file that isn't a booklet stays as it is" with scenarios {
  with_file(design_text, () => {
    scenarios.write_file("other.warp", design_text)
    simulate(() => {
      _ = run_command("booklet d.warp --piece belt --out other.warp")
    })

    expect scenarios.read_file("other.warp") == design_text
  })
}

test "whatever fails, the booklet is the old one or the new one" with scenarios {
  with_file(design_text, () => {
    expect run_command("booklet d.warp --piece belt --weaver Ana --out out.html")
      == CommandResult {}
    scenarios.check_all_or_nothing("booklet d.warp --piece belt --out out.html")
  })
}

test "two runs that write one booklet don't mix their pages" with scenarios {
  command = "booklet d.warp --piece belt --out out.html --weaver"
  with_file(design_text, () => scenarios.check_concurrent("{command} Ana", "{command} Rosa"))
}
