// Sets of characters, written as lists of ranges.

pub const character_count = 0x11_0000

// A character's number. Unlike a Char, it may be a surrogate.
pub type Code = Int where 0 <= it < character_count

// How messages and the report write a character, as in U+00DF.
pub fn notation(code: Code) -> Text { "U+{code.hex(4).upper_ascii()}" }

// The characters from `first` to `last`, with both ends included.
pub data Range { first: Code, last: Code } where first <= last

pub fn Range.size(self) -> Int { @last - @first + 1 }

pub spec fn covers(ranges: [Range], code: Int) -> Bool {
  any range in ranges { range.first <= code <= range.last }
}

// Returns the characters that aren't in `ranges`, which may overlap and be in any order.
pub fn complement(ranges: [Range]) -> List<Range> {
  claim every code in 0..character_count { covers(result, code) == not covers(ranges, code) }

  // The result is in order, and no two of its ranges overlap or touch.
  claim every at in 1..result.size { result[at - 1].last + 1 < result[at].first }

  sorted = ranges.sorted_by(range => range.first)
  var gaps = List<Range>(), next = 0
  for done, range in sorted {
    // Everything below `next` is settled, and no range so far reaches it.
    invariant 0 <= next <= character_count
    invariant every seen in sorted[..done] { seen.last < next }
    invariant every code in 0..next { covers(gaps, code) == not covers(sorted, code) }
    invariant every gap in gaps { gap.last + 1 < next }

    if next < range.first { gaps.push(Range { first: next, last: range.first - 1 }) }
    next = max(next, range.last + 1)
  }

  if next < character_count { gaps.push(Range { first: next, last: character_count - 1 }) }
  gaps
}

// Returns the characters that are in `whole` and not in `removed`, in as few ranges as possible.
pub fn difference(whole: [Range], removed: [Range]) -> List<Range> {
  claim every code in 0..character_count {
    covers(result, code) == (covers(whole, code) and not covers(removed, code))
  }

  claim every at in 1..result.size { result[at - 1].last + 1 < result[at].first }

  complement(complement(whole) + removed)
}
