// Tests of the command line: its options, its exit codes and output that's lost. They run the real
// main on a simulated machine. So do those in end_to_end/, which has a file for each other subject.
import server/scenarios { run_command }
import ./drawn
import ./recount { Expected }
import ./samples { design_text }
import ./end_to_end/helpers {
  belts_and_straps, check_sheets_and_order, refusal, rejected, wind_sheets,
}

// Runs the scene on a machine whose only file, d.warp, holds this text.
pub fn with_file(text: Str, scene: fn()) {
  scenarios.run(main, autostart: false, files: [("d.warp", text)], scene)
}

test "bad input exits with 2" with scenarios {
  with_file(design_text, () => {
    scenarios.write_file("bad.warp", design_text.replace("3 rojo", "3 roja"))
    expect run_command("fit bad.warp")
      == rejected("bad.warp:8:27: no yarn named roja is declared above")
    expect run_command("fit lost.warp") == rejected("lost.warp: no such file or folder")
    expect run_command("fit d.warp --weaver Eva")
      == rejected("d.warp: nothing to be made matches that --piece or --weaver")
    expect run_command("fit").exit_code == 2
  })
}

test "a mistake in the file is given with its line and column" with scenarios {
  with_file(belts_and_straps.file().replace("15%", "12.5%"), () => {
    expect run_command("fit d.warp")
      == rejected("d.warp:7:46: expected a whole percentage from 0% to 100%")
  })
}

test "a piece and a weaver that no `make` line pairs choose nothing" with scenarios {
  with_file(belts_and_straps.file(), () => {
    expect run_command("fit d.warp --piece strap --weaver Ana")
      == rejected("d.warp: nothing to be made matches that --piece or --weaver")
  })
}

test "an option that's given twice is refused, so that neither value is dropped" with scenarios {
  (option, command) = each(
    ("--piece", "order d.warp --piece strap --piece belt"),
    ("--piece", "--piece strap order d.warp --piece belt"),
    ("--weaver", "sheets d.warp --weaver Ana --weaver Rosa"),
    ("--out", "booklet d.warp --out a.html --out b.html"),
  )
  with_file(design_text, () => {
    expect run_command(command) == rejected("{option} was given twice (see --help)")
  })
}

test "--piece and --weaver give the sheets and the order for just those warps" (seed: Int)
    with scenarios {
  design = drawn.draw(seed)
  jobs = design.jobs()
  drawn.Job { piece, weaver, .. } = jobs[jobs.size - 1]
  with_file(design.file(), () => {
    for choice in drawn.choices(piece.name.upper_ascii(), weaver.name.lower_ascii()) {
      check_sheets_and_order(Expected(design, choice))
    }
  })
}

test "a refusal is shown even if the sheets aren't read to the end" with scenarios {
  with_file(design_text, () => {
    tool = scenarios.start_command("sheets d.warp --weaver Ana")
    tool.close_output()
    exit_code = tool.wait_for_exit(10s)
    expect tool.stderr().starts_with("{refusal}warp: standard output: ")
    expect exit_code == 3
  })
}

test "every command reports a drawn design's warnings and refusals when its output is lost" (
  seed: Int,
) with scenarios {
  design = drawn.draw(seed)
  expected = Expected(design)
  command = each("fit", "sheets", "preview", "order", "booklet --out lost/out.html")
  with_file(design.file(), () => {
    messages = expected.messages(wind_sheets(expected))
    tool = scenarios.start_command("{command} d.warp")
    tool.close_output()
    exit_code = tool.wait_for_exit(10s)
    expect tool.stderr().starts_with(messages)

    has_nothing_to_print = expected.made.is_empty() and command is "fit" | "sheets" | "preview"
    expect exit_code == if has_nothing_to_print { 1 } else { 3 }
  })
}
