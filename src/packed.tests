test "the file has the documented layout" {
  packed = pack([Range { first: 0x41, last: 0x48 }], "15.0")
  expect packed.bytes.size == 4358 + 2 * 64 + 4
  expect packed.bytes.starts_with("IDT1") and packed.bytes.ends_with("15.0")
  expect packed.bytes[4..12] == [2, 0, 0, 0, 1, 0, 1, 0]
  expect packed.bytes[4358 + 7..4358 + 11] == [0, 0xFE, 0x01, 0]
}

test "equal blocks are stored once" {
  expect pack([], "").block_count == 1
  expect pack([Range { first: 0, last: 0x10_FFFF }], "").block_count == 1
  expect pack([Range { first: 3, last: 9 }, Range { first: 1027, last: 1033 }], "").block_count == 2
}

test "every character gets the right answer when no two blocks are alike" {
  // Each block spells its own number in its last twelve bits.
  var allowed = List<Range>(), expected = List.filled(character_count, false)
  for block in 0..2176 {
    for bit in 0..12 {
      if ((block >> bit) & 1) == 0 { continue }
      code = block * 512 + 511 - bit
      allowed.push(Range { first: code, last: code })
      expected[code] = true
    }
  }

  packed = pack(allowed, "15.0")
  expect packed.block_count == 2176 and packed.bytes[4..6] == [0x80, 0x08]
  expect packed.bytes[4358 + 2176 * 64..] == "15.0".bytes
  for code, is_allowed in expected { expect packed.allows(code) == is_allowed }
}
