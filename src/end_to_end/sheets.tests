// The winding sheets. Those that count rounds are in rounds.tests.
import server/scenarios { CommandResult, run_command }
import /src/drawn
import /src/main { with_file }
import /src/recount { Expected }
import /src/samples { design_text }
import ./helpers { check_sheets_and_order }

test "sheets prints each step and checkpoint" with scenarios {
  with_file(design_text, () => {
    expected = """
      Little belt: belt by Ana
      ========================
      Wind 1 warp of 15 threads, with each thread 200 cm long.
      At 5 threads/cm it weaves 3 cm wide (3 cm asked for).
      Tie a counting cord at each checkpoint, every 10 threads.
      It reads the same from both edges. The center is thread 8.

      Wind  Yarn  From  To  Checkpoint
         3  rojo     1   3
         4  añil     4   7
         1  rojo     8   8
         2  añil     9  10  tie 1: 10 wound
      -------------------------------------
         2  añil    11  12
         3  rojo    13  15  tie 2: 15 wound
      -------------------------------------
      Final count: 7 rojo + 8 añil = 15 threads.

      """
    expect run_command("sheets d.warp --piece belt --weaver Ana")
      == CommandResult { stdout: expected }
  })
}

test "a drawn design's sheets wind its warps, and its order is for what they wind" (seed: Int)
    with scenarios {
  design = drawn.draw(seed)
  with_file(design.file(), () => check_sheets_and_order(Expected(design)))
}
