test "the file has the documented layout" {
  packed = pack(:anywhere([Range { first: 0x41, last: 0x48 }]), "15.0")
  expect packed.bytes.size == 4358 + 2 * 64 + 4
  expect packed.bytes.starts_with("IDT1") and packed.bytes.ends_with("15.0")
  expect packed.bytes[4..12] == [2, 0, 0, 0, 1, 0, 1, 0]
  expect packed.bytes[4358 + 7..4358 + 11] == [0, 0xFE, 0x01, 0]
}

test "equal blocks are stored once" {
  expect pack(:anywhere([]), "").block_count == 1
  expect pack(:anywhere([Range { first: 0, last: 0x10_FFFF }]), "").block_count == 1
  alike: List<Range> = [Range { first: 3, last: 9 }, Range { first: 1027, last: 1033 }]
  expect pack(:anywhere(alike), "").block_count == 2
}

test "every character gets the right answer when no two blocks are alike" {
  // Each block spells its own number in its last twelve bits.
  var allowed = List<Range>(), expected = List.filled(character_count, false)
  for block in 0..2176 {
    for bit in 0..12 {
      if ((block >> bit) & 1) == 0 { continue }
      code = block * 512 + 511 - bit
      allowed.push(Range { first: code, last: code })
      expected[code] = true
    }
  }

  packed = pack(:anywhere(allowed), "15.0")
  expect packed.block_count == 2176 and packed.bytes[4..6] == [0x80, 0x08]
  expect packed.bytes[4358 + 2176 * 64..] == "15.0".bytes
  for code, is_allowed in expected {
    for place in Place.all { expect packed.allows(place, code) == is_allowed }
  }
}

test "a file with places has two indexes, and then the blocks" {
  packed = pack(:by_place([Range { first: 0, last: 1 }], [Range { first: 0, last: 2 }]), "15.0")
  expect packed.bytes.size == 8710 + 3 * 64 + 4
  expect packed.bytes.starts_with("IDT2") and packed.bytes.ends_with("15.0")
  expect packed.bytes[4..10] == [3, 0, 0, 0, 1, 0] and packed.bytes[4358..4362] == [2, 0, 1, 0]
  expect packed.bytes[8710] == 0b11 and packed.bytes[8710 + 2 * 64] == 0b111
}

test "the two indexes share their blocks" {
  expect pack(:by_place([], []), "").bytes.size == 8710 + 64
  (first, later) = (Range { first: 3, last: 9 }, Range { first: 1027, last: 1033 })
  expect pack(:by_place([first], [later]), "").block_count == 2
}

test "every character gets the right answer in each place when no two blocks are alike" {
  // Each block spells its own number in its last twelve bits, and the later ones are the inverse.
  var first = List<Range>(), is_first = List.filled(character_count, false)
  for code in 0..character_count {
    bit = 511 - code % 512
    if bit >= 12 or (((code / 512) >> bit) & 1) == 0 { continue }
    first.push(Range { first: code, last: code })
    is_first[code] = true
  }

  packed = pack(:by_place(first, ranges.complement(first)), "15.0")
  expect packed.block_count == 4352 and packed.bytes[4..6] == [0x00, 0x11]
  expect packed.bytes[8710 + 4352 * 64..] == "15.0".bytes
  for code, expected in is_first {
    expect packed.allows(:first, code) == expected and packed.allows(:later, code) != expected
  }
}
