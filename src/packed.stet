// The two-level lookup table, as the bytes of its file. README.md describes the layout.
import ./places { Allowed, Place }
import ./ranges { Code, Range, character_count, covers }

// A block has one bit for each of this many characters.
const block_characters = 512
const block_bytes = block_characters / 8

const index_start = 6
const index_entries = character_count / block_characters

table Layout | magic: Str | index_count: Int {
  anywhere   | "IDT1"     | 1
  by_place   | "IDT2"     | 2
}

type Block = [u8; block_bytes]

pub type Table { pub readonly bytes: List<u8>, pub readonly block_count: Int }

spec fn is_set(byte: u8, bit: Int) -> Bool { 0 <= bit < 8 and ((byte >> bit) & 1) == 1 }

pub spec fn file_has_places(file: [u8]) -> Bool { file.slice(0, 4) == "IDT2".bytes }

spec fn file_blocks_start(file: [u8]) -> Int {
  if file_has_places(file) { 8710 } else { 4358 }
}

// What a reader who follows README.md finds in a table file, or none if they run off its end. The
// numbers are written out, so that a change to the constants above can't change the layout
// unnoticed.
pub spec fn file_answer(file: [u8], place: Place, code: Int) -> Bool? {
  index = if file_has_places(file) and place is :later { 4358 } else { 6 }
  low = try file.get(index + 2 * (code / 512))
  high = try file.get(index + 1 + 2 * (code / 512))
  byte = try file.get(file_blocks_start(file) + 64 * (Int(low) + 256 * Int(high)) + code % 512 / 8)
  is_set(byte, code % 8)
}

// The number of blocks that a table file's header gives.
pub spec fn file_block_count(file: [u8]) -> Int { Int(file.le16(4) else 0) }

spec fn file_block(file: [u8], start: Int, number: Int) -> [u8]? {
  file.slice(start + 64 * number, start + 64 * number + 64)
}

// The rest of README.md's layout: the header counts the blocks, the indexes point at all of them
// and at no other, none is stored twice, and only the label comes after them.
pub spec fn has_layout(file: [u8], has_places: Bool, label: [u8]) -> Bool {
  count = file_block_count(file)
  (entries, start) = if has_places { (4352, 8710) } else { (2176, 4358) }
  file.size == start + 64 * count + label.size
    and file[..4] == (if has_places { "IDT2" } else { "IDT1" }).bytes
    and file[start + 64 * count..] == label
    and (every entry in 0..entries { file.le16(6 + 2 * entry) is some(number) and number < count })
    and (every number in 0..count {
      any entry in 0..entries { file.le16(6 + 2 * entry) == number }
    })
    and every later in 0..count {
      every earlier in 0..later {
        file_block(file, start, earlier) != file_block(file, start, later)
      }
    }
}

pub fn Table.has_places(self) -> Bool {
  claim result == file_has_places(@bytes)

  @bytes.starts_with(Layout.by_place.magic)
}

pub fn Table.allows(self, place: Place, code: Code) -> Bool {
  claim file_answer(@bytes, place, code) == result

  layout: Layout = if @has_places() { :by_place } else { :anywhere }
  blocks_start = index_start + 2 * index_entries * layout.index_count

  // Later characters have the last index, which may be the only one.
  index = if place is :first { index_start } else { blocks_start - 2 * index_entries }
  block =
    @bytes.le16(index + 2 * (code / block_characters)) else panic("every table has whole indexes")
  byte = @bytes[blocks_start + block_bytes * Int(block) + code % block_characters / 8]
  ((byte >> (code % 8)) & 1) == 1
}

// Packs the characters that are allowed in each place. The file ends with `label`.
pub fn pack(allowed: Allowed, label: Str) -> Table {
  claim every place: Place {
    every code in 0..character_count {
      file_answer(result.bytes, place, code) == covers(allowed.at(place), code)
    }
  }

  claim has_layout(result.bytes, allowed is :by_place(_, _), label)
    and file_block_count(result.bytes) == result.block_count

  (layout, unshared) = match allowed {
    :anywhere(both) => (Layout.anywhere, to_blocks(both))
    :by_place(first, later) => (Layout.by_place, to_blocks(first) + to_blocks(later))
  }

  (index, distinct) = share(unshared)
  Table { bytes: encode(layout, index, distinct, label), block_count: distinct.size }
}

spec fn has_bit(blocks: [Block], code: Int) -> Bool {
  0 <= code < block_characters * blocks.size
    and is_set(blocks[code / block_characters][code % block_characters / 8], code % 8)
}

fn set_bit(edit blocks: List<Block>, code: Code) {
  require blocks.size == index_entries
  claim blocks.size == index_entries
  claim every other in 0..character_count {
    has_bit(blocks, other) == (other == code or has_bit(old blocks, other))
  }

  blocks[code / block_characters][code % block_characters / 8] |= u8(1) << (code % 8)
}

// Returns a block for each entry of the index, with none shared yet.
fn to_blocks(allowed: [Range]) -> List<Block> {
  claim result.size == index_entries
  claim every code in 0..character_count { has_bit(result, code) == covers(allowed, code) }

  empty: Block = [0; block_bytes]
  var blocks = List.filled(index_entries, empty)
  for range in allowed {
    for code in range.first..range.last + 1 { set_bit(edit blocks, code) }
  }

  blocks
}

// Returns where each block is among the distinct ones, and then those.
fn share(blocks: [Block]) -> (List<u16>, List<Block>) {
  require blocks.size <= 2 * index_entries
  claim result.0.size == blocks.size and result.1.size <= blocks.size
  claim every at, number in result.0 { number < result.1.size and result.1[number] == blocks[at] }

  // No block is stored twice.
  claim every at, block in result.1 {
    every earlier in 0..at { result.1[earlier] != block }
  }

  // No block is unused.
  claim every number in 0..result.1.size {
    any used in result.0 { used == number }
  }

  var index = List<u16>(), distinct = List<Block>()
  for block in blocks {
    number = distinct.find(block) else distinct.size
    if number == distinct.size { distinct.push(block) }
    index.push(u16(number))
  }

  (index, distinct)
}

// `index` has the layout's indexes, one after the other.
fn encode(layout: Layout, index: [u16], blocks: [Block], label: Str) -> List<u8> {
  require index.size == index_entries * layout.index_count and blocks.size <= index.size
  spec blocks_start = index_start + 2 * index.size
  claim result.size == blocks_start + block_bytes * blocks.size + label.size
  claim result[..4] == layout.magic.bytes and result.le16(4) == blocks.size
  claim result[blocks_start + block_bytes * blocks.size..] == label.bytes
  claim every number, block in blocks { file_block(result, blocks_start, number) == block[..] }
  claim every at, number in index { result.le16(index_start + 2 * at) == number }
  claim every at in 0..block_bytes * blocks.size {
    result[blocks_start + at] == blocks[at / block_bytes][at % block_bytes]
  }

  var file = copy layout.magic.bytes
  file.put_le16(u16(blocks.size))
  for number in index { file.put_le16(number) }
  for block in blocks { file.extend(block) }
  file.extend(label)
  file
}
