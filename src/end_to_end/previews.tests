// The previews in a terminal.
import server/scenarios { CommandResult, run_command }
import /src/drawn
import /src/main { with_file }
import /src/recount { Expected }
import /src/samples { design_text }
import ./helpers { belts_and_straps, run_drawn, wind_sheets }

test "preview draws the warp in its yarns' colors" with scenarios {
  with_file(design_text, () => {
    red = "\u{1b}[38;2;204;0;0;48;2;204;0;0m▌"
    blue = "\u{1b}[38;2;0;0;128;48;2;0;0;128m▌"
    row = "{red.repeat(3)}{blue.repeat(4)}{red}{blue.repeat(4)}{red.repeat(3)}\u{1b}[0m\n"
    expect run_command("preview d.warp --piece belt --weaver Ana --columns 15")
      == CommandResult { stdout: "belt by Ana: 15 threads, 3 cm\n{row.repeat(5)}" }
  })
}

test "a narrow preview blends the threads under each half of a column" with scenarios {
  with_file(belts_and_straps.file(), () => {
    row = "\u{1b}[38;2;255;0;0;48;2;153;0;102m▌\u{1b}[38;2;153;0;102;48;2;255;0;0m▌\u{1b}[0m\n"
    expect run_command("preview d.warp --piece belt --weaver Juana --columns 2")
      == CommandResult { stdout: "belt by Juana: 20 threads, 2 cm\n{row.repeat(5)}" }
  })
}

type Columns = Int where 1 <= it <= 30

test "a drawn design's previews blend the threads that its sheets wind" (
  seed: Int,
  columns: Columns,
) with scenarios {
  design = drawn.draw(seed)
  expected = Expected(design)
  with_file(design.file(), () => {
    warps = wind_sheets(expected)
    var pictures = List<Text>()
    for at, warp in warps {
      cells = expected.pixels(warp, 2 * columns)
        .chunks(2)
        .map(pair => "\u{1b}[38;2;{pair[0]};48;2;{pair[1]}m▌")
      row = "{cells.join("")}\u{1b}[0m\n"
      pictures.push("{expected.made[at].caption()}\n{row.repeat(5)}")
    }

    expect run_drawn("preview --columns {columns}", expected, warps) == pictures.join("\n")
  })
}
