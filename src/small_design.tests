// Writes the small design files that the tests use as examples.

// A test gives the warp, and whatever else it needs besides one 2 cm belt by Juana. Each statement
// gets a line, in the order of these fields, after the `design` line.
pub data SmallDesign {
  yarns: List<Text> = three_yarns(),
  weavers: List<Text> = [weaver("Juana")],
  pieces: List<Text> = [piece("belt", width: "2")],
  warp: Text,
  makes: List<Text> = [],
}

pub fn SmallDesign.file(self) -> Text {
  statements = @yarns + @weavers + @pieces + [@warp] + @makes
  "design Test\n{statements.join("\n")}\n"
}

// In each of these, `more` holds any optional fields.

pub fn yarn(name: Str, color: Str, more: Str = "") -> Text {
  "yarn {name} \{ color {color} runs 10000 m/kg cone 100 g {more} }"
}

pub fn weaver(
  name: Str,
  density: Str = "10",
  loom: Str = "50",
  waste: Str = "30",
  more: Str = "",
) -> Text {
  "weaver {name} \{ density {density} threads/cm loom {loom} cm waste {waste} cm {more} }"
}

pub fn piece(
  name: Str,
  width: Str,
  length: Str = "100",
  takeup: Str = "10",
  more: Str = "",
) -> Text {
  "piece {name} \{ width {width} cm length {length} cm takeup {takeup}% {more} }"
}

// Declares a, b and q'an. Each argument adds to that yarn's fields.
pub fn three_yarns(a: Str = "", b: Str = "", qan: Str = "") -> List<Text> {
  [yarn("a", "#1f2f63", a), yarn("b", "#b81f45", b), yarn("q'an", "#f0c040", qan)]
}
