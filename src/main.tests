// These tests run the real main on a simulated machine.
import server/scenarios { CommandResult, run_command }
import ./samples { design_text }

fn with_tool(scene: fn()) {
  scenarios.run(main, autostart: false, files: [("belt.warp", design_text)], scene)
}

const refusal =
  "warp: strap by Ana can't be 4 cm wide: the bands make nothing within 0 cm of that. "
    + "The nearest workable widths are 3.8 cm (19 threads) and 4.2 cm (21 threads).\n"

test "fit lists each weaver's thread count" with scenarios {
  with_tool(() => {
    expected = """
      Little belt

      Piece  Weaver  Make  Threads    Width  Asked for
      belt   Ana        1       15     3 cm       3 cm
      belt   Rosa       1       25  2.94 cm       3 cm

      """
    expect run_command("fit belt.warp --piece belt") == CommandResult { stdout: expected }
  })
}

test "a refused width exits with 1, and the others are still fitted" with scenarios {
  with_tool(() => {
    outcome = run_command("fit belt.warp --weaver ana")
    expect outcome.exit_code == 1 and outcome.stderr == refusal
    expect outcome.stdout.contains("belt   Ana") and not outcome.stdout.contains("strap")
    expect run_command("fit belt.warp --weaver ana --piece strap")
      == CommandResult { exit_code: 1, stderr: refusal }
  })
}

fn rejected(message: Str) -> CommandResult {
  CommandResult { exit_code: 2, stderr: "warp: {message}\n" }
}

test "bad input exits with 2" with scenarios {
  with_tool(() => {
    scenarios.write_file("bad.warp", design_text.replace("3 rojo", "3 roja"))
    expect run_command("fit bad.warp")
      == rejected("bad.warp:8:27: no yarn named roja is declared above")
    expect run_command("fit lost.warp") == rejected("lost.warp: no such file or folder")
    expect run_command("fit belt.warp --weaver Eva")
      == rejected("belt.warp: nothing to be made matches that --piece or --weaver")
    expect run_command("fit").exit_code == 2
  })
}

test "sheets prints each step and checkpoint" with scenarios {
  with_tool(() => {
    expected = """
      Little belt: belt by Ana
      ========================
      Wind 1 warp of 15 threads, with each thread 200 cm long.
      At 5 threads/cm it weaves 3 cm wide (3 cm asked for).
      Tie a counting cord at each checkpoint, every 10 threads.
      It reads the same from both edges. The center is thread 8.

      Wind  Yarn  From  To  Checkpoint
         3  rojo     1   3
         4  añil     4   7
         1  rojo     8   8
         2  añil     9  10  tie 1: 10 wound
      -------------------------------------
         2  añil    11  12
         3  rojo    13  15  tie 2: 15 wound
      -------------------------------------
      Final count: 7 rojo + 8 añil = 15 threads.

      """
    expect run_command("sheets belt.warp --piece belt --weaver Ana")
      == CommandResult { stdout: expected }
  })
}

test "order totals each color, and names the warp that it leaves out" with scenarios {
  with_tool(() => {
    scenarios.write_file(
      "belt.warp",
      design_text + "make 3 belt by Ana make 1 belt by Rosa make 2 strap by Ana",
    )

    // Ana winds 3 × (7 rojo + 8 añil) at 200 cm, and Rosa 7 rojo + 18 añil at 165 cm.
    expected = """
      Little belt: yarn order

      Yarn  Length  Weight       Buy  Left over
      rojo    54 m    54 g  6 × 10 g        6 g
      añil    78 m    39 g  4 × 10 g        1 g

      This is warp yarn only, with take-up and loom waste. Weft is extra.
      For: 3 × belt by Ana, 1 × belt by Rosa.
      NOT INCLUDED, as the width was refused: 2 × strap by Ana.

      """
    expect run_command("order belt.warp")
      == CommandResult { exit_code: 1, stdout: expected, stderr: refusal }
  })
}
