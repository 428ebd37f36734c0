fn span(first: Code, last: Code) -> Range { Range { first, last } }

test "a character is written with at least four digits, in capitals" {
  expect notation(0xDF) == "U+00DF" and notation(0x10_FFFF) == "U+10FFFF"
}

test "the complement reaches both ends" {
  expect complement([]) == [span(0, 0x10_FFFF)]
  expect complement([span(0, 0x10_FFFF)]).is_empty()
  expect complement([span(1, 0x10_FFFE)]) == [span(0, 0), span(0x10_FFFF, 0x10_FFFF)]
}

test "unsorted, nested, repeated and touching ranges are merged" {
  expect difference([span(21, 30), span(5, 6), span(1, 20), span(5, 6)], []) == [span(1, 30)]
}

test "removing a range can split, trim or erase another" {
  whole = [span(0, 9), span(20, 29), span(40, 49)]
  expect difference(whole, [span(25, 60), span(4, 4)]) == [span(0, 3), span(5, 9), span(20, 24)]
}
