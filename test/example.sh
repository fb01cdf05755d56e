#!/bin/sh
# Checks that README.md's example runs as shown, and then the sheets, the booklet, the orders and a
# refusal for examples/atitlan.warp.
. "$(dirname "$0")/helpers.sh"

# Prints one of README.md's fenced blocks, counting from 1.
readme_block() {
  awk -v wanted="$1" '/^```/ { fences++; next } fences == 2 * wanted - 1' "$project/README.md"
}

readme_example_runs_as_shown() {
  readme_block 1 > belt.warp
  cmp belt.warp "$project/examples/belt.warp"
  "$PROGRAM" sheets belt.warp --piece belt > sheet
  readme_block 2 | cmp - sheet
  "$PROGRAM" order belt.warp > order
  readme_block 3 | cmp - order
  "$PROGRAM" booklet belt.warp --out belt.html
}
check readme_example_runs_as_shown

sheets_add_up() {
  "$PROGRAM" sheets "$example" --piece shawl --weaver Ixchel > sheet
  recount sheet 1560 60
  "$PROGRAM" sheets "$example" --piece scarf --weaver Catarina > sheet
  recount sheet 362 40
  "$PROGRAM" sheets "$example" --piece shawl --weaver Juana > sheet
  recount sheet 649 20
  grep -qF '= 649 rounds (1,298 threads).' sheet
}
check sheets_add_up

booklet_has_six_sheets_and_the_order() {
  "$PROGRAM" booklet "$example" --out booklet.html
  test "$(grep -c '<h2>' booklet.html)" = 7
}
check booklet_has_six_sheets_and_the_order

whole_order_uses_the_shelf() {
  "$PROGRAM" order "$example" > order
  grep -qxF 'grana     4,881 m    362 g  138 g  1 × 250 g       26 g' order
  grep -qxF 'verde     1,069 m     80 g   95 g       none       15 g' order
}
check whole_order_uses_the_shelf

# Ordered a piece at a time, the example's 362 g of grana take a cone for each.
partial_orders_leave_the_shelf() {
  for piece in scarf runner shawl; do
    "$PROGRAM" order "$example" --piece $piece | grep -q '^grana .* 1 × 250 g'
  done
}
check partial_orders_leave_the_shelf

shawl_is_refused_on_a_narrow_loom() {
  { cat "$example"; echo "make 1 shawl by Catarina"; } > refused.warp
  exits_with 1 fit refused.warp > out
  grep -qF 'The nearest workable width is 49.94 cm (824 threads).' err
}
check shawl_is_refused_on_a_narrow_loom
