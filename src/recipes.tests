test "a recipe's mistakes are reported" {
  expect parse("include Letter\n\nexlude Digit") fails :bad_line(3)
  expect parse("include Letter\nexclude # Digit") fails :bad_line(2)
  expect parse(each("", "exclude Digit")) fails :nothing_included
}

test "a place is followed by a whole line" {
  line = each(
    "first",
    "later include",
    "first Digit",
    "first first include Digit",
    "First include Digit",
  )
  expect parse("include Letter\n{line}") fails :bad_line(2)
}

test "a malformed line is reported before a place that has no include line" {
  expect parse("first include Letter\nlater includ Digit") fails :bad_line(2)
}

test "every word after keep is a name, up to a comment" {
  text = "\u{feff}keep U+24\tDigit\r\ninclude Letter\n keep first keep a\u{200c}b, Digit x#y z"
  expect parse(text).kept_names == ["U+24", "Digit", "first", "keep", "a\u{200c}b,", "Digit", "x"]
}

test "a kept name can't hold a space from beyond ASCII, and the first is reported" {
  for space in "\u{a0}\u{1680}\u{2000}\u{2005}\u{200a}\u{202f}\u{205f}\u{3000}".chars {
    for names in ["a{space}b", "{space}a", "a b{space}", "{space}", "a{space}\u{2001} \u{2002}"] {
      expect parse("include Letter\nkeep {names}\ninclude U+24") fails :space_in_name(2, space)
    }
  }
}

test "a keep line has a name and no place, and isn't an include line" {
  line = each("keep", "keep #a", "first keep a", "later keep a", "Keep a")
  expect parse("include Letter\n{line}\ninclude U+24") fails :bad_line(2)
  expect parse("keep a") fails :nothing_included
  expect parse("later include Letter\nkeep a") fails :nothing_included_for(:first)
}
