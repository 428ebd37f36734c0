// The two-level lookup table, as the bytes of its file. README.md describes the layout.
import ./ranges { Code, Range, character_count, covers }

const magic = "IDT1"

// A block has one bit for each of this many characters.
const block_characters = 512
const block_bytes = block_characters / 8

const index_start = 6
const index_entries = character_count / block_characters
const blocks_start = index_start + 2 * index_entries

type Block = [u8; block_bytes]

pub type Table { pub readonly bytes: List<u8>, pub readonly block_count: Int }

spec fn is_set(byte: u8, bit: Int) -> Bool { 0 <= bit < 8 and ((byte >> bit) & 1) == 1 }

// What a reader who follows README.md finds in a table file, or none if they run off its end. The
// numbers are written out, so that a change to the constants above can't change the layout
// unnoticed.
pub spec fn file_answer(file: [u8], code: Int) -> Bool? {
  low = try file.get(6 + 2 * (code / 512))
  high = try file.get(7 + 2 * (code / 512))
  byte = try file.get(4358 + 64 * (Int(low) + 256 * Int(high)) + code % 512 / 8)
  is_set(byte, code % 8)
}

// The number of blocks that a table file's header gives.
pub spec fn file_block_count(file: [u8]) -> Int { Int(file.le16(4) else 0) }

spec fn file_block(file: [u8], number: Int) -> [u8]? {
  file.slice(4358 + 64 * number, 4358 + 64 * number + 64)
}

// The rest of README.md's layout: the header counts the blocks, the index points at no other, none
// is stored twice, and only the label comes after them.
pub spec fn has_layout(file: [u8], label: [u8]) -> Bool {
  count = file_block_count(file)
  file.size == 4358 + 64 * count + label.size
    and file[..4] == "IDT1".bytes
    and file[4358 + 64 * count..] == label
    and (every entry in 0..2176 { file.le16(6 + 2 * entry) is some(number) and number < count })
    and every later in 0..count {
      every earlier in 0..later { file_block(file, earlier) != file_block(file, later) }
    }
}

pub fn Table.allows(self, code: Code) -> Bool {
  claim file_answer(@bytes, code) == result

  block = @bytes.le16(index_start + 2 * (code / block_characters))
    else panic("every table has a whole index")
  byte = @bytes[blocks_start + block_bytes * Int(block) + code % block_characters / 8]
  ((byte >> (code % 8)) & 1) == 1
}

// Packs the characters that the ranges cover. The file ends with `label`.
pub fn pack(allowed: [Range], label: Str) -> Table {
  claim every code in 0..character_count {
    file_answer(result.bytes, code) == covers(allowed, code)
  }

  claim has_layout(result.bytes, label) and file_block_count(result.bytes) == result.block_count

  (index, distinct) = share(to_blocks(allowed))
  Table { bytes: encode(index, distinct, label), block_count: distinct.size }
}

spec fn has_bit(blocks: [Block], code: Int) -> Bool {
  0 <= code < block_characters * blocks.size
    and is_set(blocks[code / block_characters][code % block_characters / 8], code % 8)
}

fn set_bit(edit blocks: List<Block>, code: Code) {
  require blocks.size == index_entries
  claim blocks.size == index_entries
  claim every other in 0..character_count {
    has_bit(blocks, other) == (other == code or has_bit(old blocks, other))
  }

  blocks[code / block_characters][code % block_characters / 8] |= u8(1) << (code % 8)
}

// Returns a block for each entry of the index, with none shared yet.
fn to_blocks(allowed: [Range]) -> List<Block> {
  claim result.size == index_entries
  claim every code in 0..character_count { has_bit(result, code) == covers(allowed, code) }

  empty: Block = [0; block_bytes]
  var blocks = List.filled(index_entries, empty)
  for range in allowed {
    for code in range.first..range.last + 1 { set_bit(edit blocks, code) }
  }

  blocks
}

// Returns where each block is among the distinct ones, and then those.
fn share(blocks: [Block]) -> (List<u16>, List<Block>) {
  require blocks.size == index_entries
  claim result.0.size == blocks.size and result.1.size <= blocks.size
  claim every at, number in result.0 { number < result.1.size and result.1[number] == blocks[at] }

  // No block is stored twice.
  claim every at, block in result.1 {
    every earlier in 0..at { result.1[earlier] != block }
  }

  var index = List<u16>(), distinct = List<Block>()
  for block in blocks {
    number = distinct.find(block) else distinct.size
    if number == distinct.size { distinct.push(block) }
    index.push(u16(number))
  }

  (index, distinct)
}

fn encode(index: [u16], blocks: [Block], label: Str) -> List<u8> {
  require index.size == index_entries and blocks.size <= index_entries
  claim result.size == blocks_start + block_bytes * blocks.size + label.size
  claim result[..4] == magic.bytes and result.le16(4) == blocks.size
  claim result[blocks_start + block_bytes * blocks.size..] == label.bytes
  claim every number, block in blocks { file_block(result, number) == block[..] }
  claim every at, number in index { result.le16(index_start + 2 * at) == number }
  claim every at in 0..block_bytes * blocks.size {
    result[blocks_start + at] == blocks[at / block_bytes][at % block_bytes]
  }

  var file = copy magic.bytes
  file.put_le16(u16(blocks.size))
  for number in index { file.put_le16(number) }
  for block in blocks { file.extend(block) }
  file.extend(label)
  file
}
