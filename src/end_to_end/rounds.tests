// Weavers who wind several threads to a round.
import server/scenarios { CommandResult, run_command }
import /src/main { with_file }
import /src/small_design { SmallDesign, piece, weaver }
import ./helpers { printed_order, rejected }

test "each weaver is fitted in her own rounds, and the order pools their threads" with scenarios {
  design = SmallDesign {
    weavers: [
      weaver("Juana", more: "round 2 threads"),
      weaver("Ixchel", more: "round 4 threads"),
      weaver("Catarina"),
    ],
    pieces: [piece("belt", width: "3.1")],
    warp: `warp { mirror { 4 b  2..14 a } around 2..10 q‘an }`,
  }

  with_file(design.file(), () => {
    table = """
      Test

      Piece  Weaver    Make  Threads   Width  Asked for
      belt   Juana        1       30    3 cm     3.1 cm
      belt   Ixchel       1       32  3.2 cm     3.1 cm
      belt   Catarina     1       31  3.1 cm     3.1 cm

      """
    order_table = """
      Yarn  Length  Weight        Buy  Left over
      a       68 m     7 g  1 × 100 g       93 g
      b       34 m     4 g  1 × 100 g       96 g
      q'an    30 m     3 g  1 × 100 g       97 g
      """
    order =
      printed_order(order_table, "1 × belt by Juana, 1 × belt by Ixchel, 1 × belt by Catarina")
    expect run_command("fit d.warp") == CommandResult { stdout: table }
    expect run_command("order d.warp") == CommandResult { stdout: order }
  })
}

test "an odd center isn't padded, and is refused just for the weaver who winds in pairs"
    with scenarios {
  design = SmallDesign {
    weavers: [weaver("Juana", more: "round 2 threads"), weaver("Catarina")],
    pieces: [piece("belt", width: "2.1")],
    warp: `warp { mirror { 2..12 a } around 3 b }`,
  }

  with_file(design.file(), () => {
    table = """
      Yarn  Length  Weight        Buy  Left over
      a       26 m     3 g  1 × 100 g       97 g
      b        5 m     1 g  1 × 100 g       99 g
      """
    expected = printed_order(table, "1 × belt by Catarina", refused: "1 × belt by Juana")
    expect run_command("order d.warp") == CommandResult {
      exit_code: 1,
      stdout: expected,
      stderr: "warp: belt by Juana can't be 2.1 cm wide: "
        + "the bands make nothing on the 50 cm loom in rounds of 2 threads. No width is workable.\n",
    }
  })
}

test "a refusal offers the nearest widths that work in her rounds" with scenarios {
  design = SmallDesign {
    weavers: [weaver("Juana", more: "round 2 threads")],
    pieces: [piece("belt", width: "2", more: "tolerance 0.1 cm")],
    warp: `warp { mirror { 2..12 a } around 2 b }`,
  }

  with_file(design.file(), () => {
    expect run_command("fit d.warp") == CommandResult {
      exit_code: 1,
      stderr: "warp: belt by Juana can't be 2 cm wide: "
        + "the bands make nothing within 0.1 cm of that in rounds of 2 threads. "
        + "The nearest workable widths are 1.8 cm (18 threads) and 2.2 cm (22 threads).\n",
    }
  })
}

test "a checkpoint that would split a round is a mistake, shown where it's written" with scenarios {
  design = SmallDesign {
    weavers: [weaver("Juana", more: "checkpoint 50 threads round 4 threads")],
    warp: `warp { mirror { 2..12 a } around 2 b }`,
  }

  with_file(design.file(), () => {
    expect run_command("fit d.warp") == rejected(
      "d.warp:5:72: a checkpoint has to be a whole number of rounds, and 50 isn't a multiple of 4 threads"
    )
  })
}

test "a sheet counts its weaver's rounds" with scenarios {
  design = SmallDesign {
    weavers: [weaver("Juana", more: "checkpoint 3 rounds round 2 threads")],
    pieces: [piece("belt", width: "2.1")],
    warp: `warp { mirror { fixed { 2 b }  3..9 a } around 1..5 q'an }`,
  }

  with_file(design.file(), () => {
    expected = """
      Test: belt by Juana
      ===================
      Wind 1 warp of 10 rounds (20 threads), with each thread 140 cm long.
      One round is 2 threads.
      At 10 threads/cm it weaves 2 cm wide (2.1 cm asked for).
      Tie a counting cord at each checkpoint, every 3 rounds (6 threads).
      It reads the same from both edges. The center is between rounds 5 and 6.

      Rounds  Yarn  From  To  Checkpoint
           1  b        1   1
           2  a        2   3  tie 1: 3 rounds (6 threads) wound
      -----------------------------------------------------------
           1  a        4   4
           2  q'an     5   6  tie 2: 6 rounds (12 threads) wound
      -----------------------------------------------------------
           3  a        7   9  tie 3: 9 rounds (18 threads) wound
      -----------------------------------------------------------
           1  b       10  10  tie 4: 10 rounds (20 threads) wound
      -----------------------------------------------------------
      Final count: 6 a + 2 b + 2 q'an = 10 rounds (20 threads).

      """
    expect run_command("sheets d.warp") == CommandResult { stdout: expected }
  })
}

test "runs that cross the edges of a repeat, a fixed band and a mirror are wound whole"
    with scenarios {
  design = SmallDesign {
    weavers: [weaver("Juana", more: "round 2 threads checkpoint 20 threads")],
    pieces: [piece("belt", width: "2.5")],
    warp: `warp { mirror { 1 a  repeat 1..5 { 1 a  2 b  1 a }  fixed { 1 a  3 q'an } } }`,
  }

  with_file(design.file(), () => {
    expected = """
      Test: belt by Juana
      ===================
      Wind 1 warp of 13 rounds (26 threads), with each thread 140 cm long.
      One round is 2 threads.
      At 10 threads/cm it weaves 2.6 cm wide (2.5 cm asked for).
      Tie a counting cord at each checkpoint, every 10 rounds (20 threads).
      It reads the same from both edges. The center is round 7.

      Rounds  Yarn  From  To  Checkpoint
           1  a        1   1
           1  b        2   2
           1  a        3   3
           1  b        4   4
           1  a        5   5
           3  q'an     6   8
           1  a        9   9
           1  b       10  10  tie 1: 10 rounds (20 threads) wound
      -----------------------------------------------------------
           1  a       11  11
           1  b       12  12
           1  a       13  13  tie 2: 13 rounds (26 threads) wound
      -----------------------------------------------------------
      Final count: 6 a + 4 b + 3 q'an = 13 rounds (26 threads).

      """
    expect run_command("sheets d.warp") == CommandResult { stdout: expected }
  })
}
