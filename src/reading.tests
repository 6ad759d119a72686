test "a word is a whole run of letters, with their accents" {
  expect words_of("Rosé d'Anjou, lot C2b") == ["Rosé", "d", "Anjou", "lot", "C", "b"]
  expect words_of("Ba\u{302}tard 茶A Чай") == ["Ba\u{302}tard", "茶A", "Чай"]
  expect words_of("\u{feff}A\u{200b}\u{301}B\u{200b}") == ["A\u{301}B"]
  expect words_of(each("", "12", "\u{301}", "\u{3164}")) == []
}

// The characters that can be seen, at either end of each of Unicode's ranges for a category.
fn some_chars_of(category: Str) -> List<Char> {
  ends = unicode.category_ranges(category) else panic("Unicode has this category")
  ends.filter_map(code => Char.of(u32(code))).filter(c => not unicode.is_default_ignorable(c))
}

test "any letter or accent joins a word, and any digit, space or sign ends one" {
  for c in some_chars_of("L") + some_chars_of("M") { expect words_of("A{c}B") == ["A{c}B"] }
  for c in ["N", "Z", "P", "S"].flat_map(category => some_chars_of(category)) {
    expect words_of("A{c}B") == ["A", "B"]
  }
}

test "an accent that's on no letter is no part of the next word" {
  for c in some_chars_of("M") { expect words_of("{c}A 1{c}B") == ["A", "B"] }
}
