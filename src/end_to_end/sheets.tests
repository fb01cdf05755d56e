// The winding sheets. Those that count rounds are in rounds.tests.
import server/scenarios { CommandResult, run_command }
import /src/drawn
import /src/main { with_file }
import /src/recount { Expected }
import /src/samples { design_text }
import ./helpers { belts_and_straps, check_sheets_and_order, loom_refusal }

test "sheets prints each step and checkpoint" with scenarios {
  with_file(design_text, () => {
    expected = """
      Little belt: belt by Ana
      ========================
      Wind 1 warp of 15 threads, with each thread 200 cm long.
      At 5 threads/cm it weaves 3 cm wide (3 cm asked for).
      Tie a counting cord at each checkpoint, every 10 threads.
      It reads the same from both edges. The center is thread 8.

      Wind  Yarn  From  To  Checkpoint
         3  rojo     1   3
         4  añil     4   7
         1  rojo     8   8
         2  añil     9  10  tie 1: 10 wound
      -------------------------------------
         2  añil    11  12
         3  rojo    13  15  tie 2: 15 wound
      -------------------------------------
      Final count: 7 rojo + 8 añil = 15 threads.

      """
    expect run_command("sheets d.warp --piece belt --weaver Ana")
      == CommandResult { stdout: expected }
  })
}

test "each job that fits gets a sheet, though another is refused" with scenarios {
  with_file(belts_and_straps.file(), () => {
    expected = """
      Test: belt by Juana
      ===================
      Wind 1 warp of 20 threads, with each thread 140 cm long.
      At 10 threads/cm it weaves 2 cm wide (2 cm asked for).
      Tie a counting cord at each checkpoint, every 10 threads.
      It reads the same from both edges. The center is between threads 10 and 11.

      Wind  Yarn  From  To  Checkpoint
         8  a        1   8
         2  b        9  10  tie 1: 10 wound
      -------------------------------------
         2  b       11  12
         8  a       13  20  tie 2: 20 wound
      -------------------------------------
      Final count: 16 a + 4 b = 20 threads.


      Test: strap by Juana
      ====================
      Wind 3 warps of 10 threads, with each thread 88 cm long.
      At 10 threads/cm it weaves 1 cm wide (1 cm asked for).
      Tie a counting cord at each checkpoint, every 10 threads.
      It reads the same from both edges. The center is between threads 5 and 6.

      Wind  Yarn  From  To  Checkpoint
         3  a        1   3
         4  b        4   7
         3  a        8  10  tie 1: 10 wound
      -------------------------------------
      Final count: 6 a + 4 b = 10 threads.

      """
    expect run_command("sheets d.warp")
      == CommandResult { exit_code: 1, stdout: expected, stderr: loom_refusal }
  })
}

test "a drawn design's sheets wind its warps, and its order is for what they wind" (seed: Int)
    with scenarios {
  design = drawn.draw(seed)
  with_file(design.file(), () => check_sheets_and_order(Expected(design)))
}
