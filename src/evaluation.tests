import sha256
import ./formats

// Letter is spread over both files.
fn sample() -> Database {
  var database = Database("15")
  for contents in [
    "edition 15\n61..7A Letter\n30..39 Digit\nend 2\n",
    "edition 15\n41..5A Letter\n4F Confusable\n30 Confusable\nend 3\n",
  ] {
    database.add(formats.parse_properties(contents, "15", sha256.sha256(contents)))
  }

  database
}

fn listed(allowed: [Range]) -> Text {
  allowed.map(range => "{range.first.hex(2)}-{range.last.hex(2)}").join(" ")
}

fn allowed_by(text: Str) -> Text {
  match parse(text).evaluate(sample()) {
    :anywhere(both) => listed(both)
    :by_place(first, later) => "first [{listed(first)}], later [{listed(later)}]"
  }
}

test "a property is gathered from every file" {
  expect allowed_by("include Letter") == "41-5a 61-7a"
}

test "an exclusion wins, wherever it's written" {
  expect allowed_by("include Letter Digit\nexclude Confusable") == "31-39 41-4e 50-5a 61-7a"
  expect allowed_by("exclude Confusable\ninclude Digit # 0 to 9\ninclude Letter")
    == "31-39 41-4e 50-5a 61-7a"
  expect allowed_by("include Digit\nexclude Digit") == ""
}

test "characters stand wherever a property may, whether or not the edition lists them" {
  expect allowed_by("include U+0024 Digit U+003a..U+0041") == "24-24 30-41"
  expect allowed_by("include U+0000..U+10FFFF\nexclude U+0001..U+10FFFE") == "00-00 10ffff-10ffff"
}

test "an exclusion wins, whether each side is a property or a character" {
  expect allowed_by("exclude Confusable\ninclude U+0030 U+004E..U+0050") == "4e-4e 50-50"
  expect allowed_by("exclude U+0031..U+0038 U+0024\ninclude Digit U+0024") == "30-30 39-39"
}

test "a word that begins with U+ isn't a property, even if the edition has one of that name" {
  contents = "edition 15\n41 U+0024\nend 1\n"
  var database = Database("15")
  database.add(formats.parse_properties(contents, "15", sha256.sha256(contents)))
  expect parse("include U+0024").evaluate(database)
    == :anywhere([Range { first: 0x24, last: 0x24 }])
}

test "an unknown property is refused, whether it's included or excluded" {
  expect allowed_by("include letter") fails UnknownProperty { edition: "15", property: "letter" }
  expect allowed_by("include Letter\nexclude Old") fails UnknownProperty {
    edition: "15",
    property: "Old",
  }
}

test "a comment can't swallow an exclusion that follows a lone CR" {
  expect parse("include Letter # all\rexclude Confusable\r") fails :stray_break(StrayBreak {
    line_number: 1,
  })

  expect allowed_by("include Digit # all\r\nexclude Confusable\r\n") == "31-39"
}

test "a line with a place applies there alone, and a plain line applies to both" {
  expect allowed_by("include Letter\nlater include Digit\nfirst include U+0024\nexclude Confusable")
    == "first [24-24 41-4e 50-5a 61-7a], later [31-39 41-4e 50-5a 61-7a]"
}

test "an exclusion wins in its own place, which may end up allowing nothing" {
  expect allowed_by("first exclude Digit\ninclude Digit\nfirst include U+0031")
    == "first [], later [30-39]"
  expect allowed_by("include Digit\nlater exclude U+0000..U+10FFFF") == "first [30-39], later []"
}

test "a recipe with a place keeps the two apart, even if they come out equal" {
  expect allowed_by("include Digit\nlater exclude Letter") == "first [30-39], later [30-39]"
  expect allowed_by("include Digit # first\n# later exclude Letter") == "30-39"
}

test "an unknown property is refused on any line, even if it's named like a place" {
  start = "{each("", "first", "later")} {each("include", "exclude")}"
  property = each("Digits", "first", "later")
  expect allowed_by("include Letter\n{start} {property}") fails UnknownProperty { .. }
}

test "a kept name's characters are allowed in their own places, whatever the edition lists" {
  expect allowed_by("include Digit\nlater include U+005F\nkeep $a・ 𐐀")
    == "first [24-24 30-39 10400-10400], later [30-39 5f-5f 61-61 30fb-30fb]"
  expect allowed_by("first include U+0030\nlater include U+0031\nkeep aba e\u{301}")
    == "first [30-30 61-61 65-65], later [31-31 61-62 301-301]"
}

test "in a recipe with no places, a kept character is allowed anywhere" {
  expect allowed_by("keep $a・\ninclude Digit") == "24-24 30-39 61-61 30fb-30fb"
}

test "such a space may be in a comment, or included by its number" {
  expect allowed_by("include U+3000\nkeep \u{200b}#\u{a0}") == "200b-200b 3000-3000"
}

test "after include or exclude, keep is a property" {
  expect allowed_by("include Letter\n{each("include", "exclude")} keep") fails UnknownProperty {
    edition: "15",
    property: "keep",
  }
}

test "a kept character that's excluded is a clash, in either order and however it's excluded" {
  exclusion = "exclude {each("Confusable", "U+004F", "U+004E..U+0050")}"
  name = each("OK", "KO")
  text = each("keep a {name}\n{exclusion}", "{exclusion}\nkeep a\nkeep {name}")
  expect allowed_by("include Digit\n{text}") fails Clash {
    edition: "15",
    name,
    place: none,
    code: 0x4F,
  }
}

test "an exclusion clashes with a kept name only in a place where that needs the character" {
  start = "first include U+0041\nlater include U+0042"
  expect allowed_by("{start}\nfirst exclude Digit\nlater exclude U+0024\nkeep $2")
    == "first [24-24 41-41], later [32-32 42-42]"

  (exclusion, place) = each(("first exclude", Place.first), ("later exclude", Place.later))
  expect allowed_by("{start}\n{exclusion} Digit\nkeep 22") fails Clash {
    edition: "15",
    name: "22",
    place,
    code: 0x32,
  }
}

test "the first place's faults come before the later's, and unknown properties before a clash" {
  expect allowed_by("exclude Old\ninclude New") fails UnknownProperty { property: "New", .. }

  clashing = "include Letter\nexclude Digit\nkeep 22"
  expect allowed_by("{clashing}\nfirst exclude Old") fails UnknownProperty { .. }
  expect allowed_by("{clashing}\nlater exclude Old") fails Clash { place: some(:first), .. }
}
