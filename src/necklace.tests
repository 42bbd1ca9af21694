import ./fixtures { beads }

expect letters(turned(beads("RGBY"), 1)) == "GBYR"
expect letters(canonical(beads("RBGRBB"))) == "BBRBGR"

test "a turned copy is the same loop" {
  expect is_same_loop(beads("RGBY"), beads(each("RGBY", "GBYR", "BYRG", "YRGB")))
}

test "a mirror image, a shuffle and a repeat are different loops" {
  expect not is_same_loop(beads("RGBY"), beads(each("YBGR", "RBGY", "RGBYRGBY", "RGB")))
}

test "two necklaces are the same loop if one is found in the other written twice" (
  a: Beads,
  b: Beads,
) {
  is_found = a.size == b.size and letters(a).repeat(2).contains(letters(b))
  expect is_same_loop(a, b) == is_found
}
