// Each word is a line, with a letter for its name and a digit for its checksum.
fn index_of(words: Str) -> List<Listing> {
  words.words().map(word => Listing { file: word[..1], checksum: word.bytes[1..] })
}

fn keeps(suspect: Str, index: Str) -> Bool {
  stand_ins(index_of(suspect), index_of(index)) is not none
}

test "a line may keep either its name or its checksum, in any order" {
  expect keeps("a1 b2", "c2 a3")
  expect keeps("a1 b2", "b1 c2")
  expect keeps("a1 b2", "a2 b3")
  expect keeps("a1 b1", "c1 a2")
  expect keeps("a1 a1", "a1 b1")
  expect keeps("a1 a1", "b1 b1")
  expect not keeps("a1 b2", "a1 c3")
  expect not keeps("a1 a1 a2", "a1 a2 c2")
}

test "one line never stands for two, by its checksum, its name or one of each" {
  expect not keeps("a1 b1", "a1 d9")
  expect not keeps("a1 b1", "c1 d9")
  expect not keeps("a1 a2", "a3 d9")
  expect not keeps("a1 b2", "a2 d9")
  expect not keeps("a1 a1", "a1 d9")
}

test "a file that's listed twice doesn't stand for two files" {
  expect not keeps("a1 b1 c2", "a1 a1 d2")
  expect not keeps("a1 b1", "c1 c1")
  expect not keeps("a1 b1", "a1 a2")
}

fn can_pair_by_trial(all: [Listing], lines: [Listing], candidates: [Listing]) -> Bool {
  line = lines.first() else return true
  for at, candidate in candidates {
    is_mended = candidate.file == line.file and not all.has(candidate)
    if candidate.checksum != line.checksum and not is_mended { continue }
    if can_pair_by_trial(all, lines[1..], candidates[..at] + candidates[at + 1..]) { return true }
  }

  false
}

type Few = u8 where it < 4
type DrawnIndex = List<(Few, Few)> where it.size <= 6

fn listings_of(drawn: DrawnIndex) -> List<Listing> {
  drawn.map(((name, checksum)) => Listing { file: "{name}", checksum: [checksum] })
}

// The claim says that a pairing is right, but not that one is found.
test "lines are paired whenever they can be" (first: DrawnIndex, second: DrawnIndex) {
  (lines, candidates) = (listings_of(first), listings_of(second))
  expect (find_partners(lines, candidates) is not none)
    == can_pair_by_trial(lines, lines, candidates)
}
