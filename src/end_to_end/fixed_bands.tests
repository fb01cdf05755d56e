// Fixed bands, and a mirror's center.
import server/scenarios { CommandResult, run_command }
import /src/main { with_file }
import /src/small_design { SmallDesign, piece }
import ./helpers { rejected }

test "a fixed band can hold a long repeat" with scenarios {
  design = SmallDesign {
    pieces: [piece("belt", width: "4")],
    warp: `warp { mirror { fixed { repeat 5 { 2 a  2 b } } } }`,
  }

  with_file(design.file(), () => {
    expected = """
      Test

      Piece  Weaver  Make  Threads  Width  Asked for
      belt   Juana      1       40   4 cm       4 cm

      """
    expect run_command("fit d.warp") == CommandResult { stdout: expected }
  })
}

test "a fixed center that reads the same both ways is wound" with scenarios {
  design = SmallDesign {
    pieces: [piece("belt", width: "2.1")],
    warp: `warp { mirror { 2..10 q'an } around fixed { repeat 2 { 1 b  2 a }  1 b } }`,
  }

  with_file(design.file(), () => {
    expected = """
      Test: belt by Juana
      ===================
      Wind 1 warp of 21 threads, with each thread 140 cm long.
      At 10 threads/cm it weaves 2.1 cm wide (2.1 cm asked for).
      Tie a counting cord at each checkpoint, every 40 threads.
      It reads the same from both edges. The center is thread 11.

      Wind  Yarn  From  To  Checkpoint
         7  q'an     1   7
         1  b        8   8
         2  a        9  10
         1  b       11  11
         2  a       12  13
         1  b       14  14
         7  q'an    15  21  tie 1: 21 wound
      -------------------------------------
      Final count: 4 a + 3 b + 14 q'an = 21 threads.

      """
    expect run_command("sheets d.warp") == CommandResult { stdout: expected }
  })
}

test "a fixed center that's lopsided is refused, with advice" with scenarios {
  design = SmallDesign { warp: `warp { mirror { 2..10 q'an } around fixed { 1 b  2 a  2 b } }` }
  with_file(design.file(), () => {
    expect run_command("sheets d.warp") == rejected(
      "d.warp:7:37: a center has to read the same both ways, "
        + "so make it a stripe, a mirror, a `fixed` band that does, or a repeat of one"
    )
  })
}
