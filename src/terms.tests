fn span(first: Code, last: Code) -> Term { :characters(Range { first, last }) }

test "a number has four to six hex digits, in either case" {
  expect parse(each("U+00aB", "U+000Ab", "U+0000AB")) == span(0xAB, 0xAB)
  expect parse("U+D800") == span(0xD800, 0xD800)
}

test "a range has both of its ends" {
  expect parse("U+200c..U+200D") == span(0x200C, 0x200D)
  expect parse("U+0000..U+10FFFF") == span(0, 0x10_FFFF)
  expect parse("U+10FFFF..U+10FFFF") == span(0x10_FFFF, 0x10_FFFF)
}

test "a malformed character is refused, alone or at either end of a range" {
  digits = each("", "24", "024", "0000024", "110000", "00G4", "+024", "-000", "0x24", "0_24", "00é")
  expect parse(each("U+{digits}", "U+{digits}..U+10FFFF", "U+0000..U+{digits}")) is none
}

test "a malformed or backward range is refused" {
  rest = each("..", "..0039", "..u+0039", ".U+0039", "...U+0039", "-U+0039", "..U+0035..U+0039")
  expect parse("U+0030{rest}") is none
  expect parse("U+0031..U+0030") is none
}

test "a word that doesn't begin with U+ is a property" {
  word = each("U", "Upper", "u+0024", "0024", "$", "..U+0024")
  expect parse(word) == :property(word)
}
