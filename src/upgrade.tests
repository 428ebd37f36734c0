import ./ranges { Range }

fn ranges_of(characters: Str) -> List<Range> {
  characters.char_list().map(character => Range { first: Int(character), last: Int(character) })
}

fn table_of(characters: Str) -> Table { packed.pack(:anywhere(ranges_of(characters)), "") }

fn table_by_place(first: Str, later: Str) -> Table {
  packed.pack(:by_place(ranges_of(first), ranges_of(later)), "")
}

test "names are read one to a line" {
  expect parse_names("\u{feff}one\r\n\n  two words \n#three") == ["one", "two words", "#three"]
}

test "a sample name may hold a space that a kept name can't" {
  expect parse_names("合計\u{3000}名前\na\u{a0}") == ["合計\u{3000}名前", "a\u{a0}"]
}

test "each character at fault is named once" {
  expect describe(["a𐐀b𐐀"], table_of("ab𐐀"), table_of("a"), "2")
    == "Edition 2 would reject 1 of 1 sample name.\nBroken by the upgrade:\n  a𐐀b𐐀 (U+10400 U+0062)"
}

test "a harmless upgrade takes one line" {
  expect describe(["a"], table_of("ab"), table_of("a"), "2")
    == "Edition 2 would reject 0 of 1 sample name."
  expect describe([], table_of("a"), table_of(""), "2")
    == "Edition 2 would reject 0 of 0 sample names."
}

test "both counts have commas" {
  expect describe(List<Str>.filled(1000, "a€"), table_of("a"), table_of("a"), "2.0")
    .starts_with("Edition 2.0 would reject 1,000 of 1,000 sample names.\n")
}

test "a name can't send control characters to the terminal" {
  expect describe(["a\u{1b}\u{202e}"], table_of("a"), table_of("a"), "2")
    .ends_with("a\u{fffd}\u{fffd} (U+001B U+202E)")
}

test "a name isn't normalized" {
  expect describe(parse_names("é\ne\u{301}\n"), table_of("ée\u{301}"), table_of("ée"), "2")
    == "Edition 2 would reject 1 of 2 sample names.\nBroken by the upgrade:\n  e\u{301} (U+0301)"
}

test "an upgrade can break a name by taking a character from just one place" {
  (names, current) = (["a𐐀", "𐐀a", "𐐀"], table_by_place("a𐐀", "a𐐀"))
  expect compare(names, current, table_by_place("a", "a𐐀")).broken == ["𐐀a", "𐐀"]
  expect compare(names, current, table_by_place("a𐐀", "a")).broken == ["a𐐀"]
  expect compare(names, current, table_by_place("a𐐀", "")).broken == ["a𐐀", "𐐀a"]
}

test "each character at fault is named once for its place, in the order in which it comes there" {
  (name, faults) = each(
    ("2a2", "first U+0032"),
    ("$€$€", "later U+20AC U+0024"),
    ("€$€", "first U+20AC, later U+0024 U+20AC"),
    ("\u{301}a", "first U+0301"),
    ("a\u{200c}a", "later U+200C"),
  )
  expect name_line(name, table_by_place("a$", "a2")) == "\n  {name} ({faults})"
}

test "places are named if the table has them, even if they're equal" {
  expect name_line("€a$€", table_by_place("a", "a"))
    .ends_with("(first U+20AC, later U+0024 U+20AC)")
  expect name_line("€a$€", table_of("a")).ends_with("(U+20AC U+0024)")
}
