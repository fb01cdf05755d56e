// Fitting a width, or refusing it and offering others.
import server/scenarios { CommandResult, run_command }
import /src/drawn
import /src/main { with_file }
import /src/read_screen
import /src/recount { Expected }
import /src/samples { design_text }
import ./helpers { refusal, run_drawn, wind_sheets }

test "fit lists each weaver's thread count" with scenarios {
  with_file(design_text, () => {
    expected = """
      Little belt

      Piece  Weaver  Make  Threads    Width  Asked for
      belt   Ana        1       15     3 cm       3 cm
      belt   Rosa       1       25  2.94 cm       3 cm

      """
    expect run_command("fit d.warp --piece belt") == CommandResult { stdout: expected }
  })
}

test "a refused width exits with 1, and the others are still fitted" with scenarios {
  with_file(design_text, () => {
    outcome = run_command("fit d.warp --weaver ana")
    expect outcome.exit_code == 1 and outcome.stderr == refusal
    expect outcome.stdout.contains("belt   Ana") and not outcome.stdout.contains("strap")
    expect run_command("fit d.warp --weaver ana --piece strap")
      == CommandResult { exit_code: 1, stderr: refusal }
  })
}

test "a width of 0 cm is refused like any other that's too narrow" with scenarios {
  with_file(design_text.replace("width 3 cm", "width 0 cm"), () => {
    expect run_command("fit d.warp --weaver Ana --piece belt") == CommandResult {
      exit_code: 1,
      stderr: "warp: belt by Ana can't be 0 cm wide: the bands don't shrink that far. "
        + "The nearest workable width is 2.2 cm (11 threads).\n",
    }
  })
}

test "an offered width can be typed back, even if it rounds to 0 cm" with scenarios {
  fine = design_text.replace("density 5 ", "density 6000 ").replace("loom 20", "loom 10")
  with_file(fine, () => {
    command = "fit d.warp --weaver Ana --piece strap"
    expect run_command(command).stderr.ends_with("workable width is 0 cm (27 threads).\n")
    scenarios.write_file("d.warp", fine.replace("width 4 cm", "width 0 cm"))
    retry = run_command(command)
    expect retry.exit_code == 0 and retry.stdout.ends_with("11   0 cm       0 cm\n")
  })
}

fn check_fit(design: drawn.Design) {
  expected = Expected(design)
  printed = run_drawn("fit", expected, wind_sheets(expected))
  if expected.made.is_empty() {
    expect printed == ""
    return
  }

  lines = printed.lines()
  expect lines[..2] == [design.title, ""]
  expected.check_overview(read_screen.table(lines[2..]))
}

test "a drawn design's widths are fitted or refused as the model says" (seed: Int) with scenarios {
  design = drawn.draw(seed)
  with_file(design.file(), () => check_fit(design))
}

test "each width in a drawn design's refusals is accepted when it's typed back" (seed: Int)
    with scenarios {
  design = drawn.draw(seed)
  with_file(design.file(), () => {
    for job in design.jobs() {
      scenarios.write_file("d.warp", drawn.Design { ..design, makes: [job] }.file())
      for offer in read_screen.offers(run_command("fit d.warp").stderr) {
        piece = drawn.Piece { ..job.piece, width: offer.width, tolerance: 0 }
        retry = drawn.Design { ..design, pieces: [piece], makes: [drawn.Job { ..job, piece }] }
        scenarios.write_file("d.warp", retry.file())
        outcome = run_command("fit d.warp")
        expect outcome.exit_code == 0
        cells = read_screen.table(outcome.stdout.lines()[3..])[0].cells
        expect cells[4] == "{drawn.decimal(offer.width)} cm"
        if job.weaver.density <= 100_00 { expect cells[3] == "{offer.threads}" }
      }
    }
  })
}
