// The proofs keep codes apart as strings. These tests ask that they stay apart in print.

import unicode

import blindlabels { Alphabet }

import ./helpers { chars_with }

fn is_accepted(text: Str) -> Bool {
  _ = Alphabet(text, allow_look_alikes: true) catch _ { return false }
  true
}

test "each character of any alphabet takes one place of its own in a code" {
  // Each of these merges with some kind of character: a letter, an emoji, half a flag and Hangul.
  neighbors = ['A', '👍', '\u{1f1e9}', '\u{1100}', '\u{1161}', '\u{11a8}', '\u{ac00}']
  for c in chars_with("Assigned").filter(c => unicode.category(c) != :private_use) {
    for other in neighbors {
      if unicode.grapheme_count("{c}{other}{c}{c}") != 4 { expect not is_accepted("{c}{other}") }
    }
  }
}

test "a letter that runs from right to left only shares an alphabet with others that do" {
  script = each("Hebrew", "Arabic", "Syriac", "Thaana", "Nko", "Adlam", "Hanifi_Rohingya")
  for c in chars_with(script).filter(c => unicode.is_letter(c)) {
    // Even the digits of Arabic and Persian run from left to right.
    for other in "4AЖ茶-\u{664}\u{6f4}".chars {
      expect not is_accepted("{c}{other}") and not is_accepted("{other}{c}")
    }
  }
}

// Around a sign, Arabic digits change places, so that 1-2 prints as 2-1.
expect not is_accepted("\u{661}\u{662}{each('-', '★', '\u{61f}')}")

test "the letters or the digits of one script make an alphabet" {
  (first, last) = each(
    ('\u{5d0}', '\u{5ea}'),    // Hebrew
    ('\u{627}', '\u{63a}'),    // Arabic
    ('\u{660}', '\u{669}'),    // Arabic digits
    ('\u{6f0}', '\u{6f9}'),    // Persian digits
    ('\u{915}', '\u{939}'),    // Devanagari
    ('\u{e01}', '\u{e2e}'),    // Thai
    ('\u{2801}', '\u{283f}'),  // Braille
    ('\u{3131}', '\u{314e}'),  // Hangul
    ('🍅', '🍓'),
  )

  expect is_accepted(Text.from_chars(chars_with("Assigned").filter(c => first <= c <= last)))
}

// Unicode's confusables (UTS 39, by ICU 72) among the digits and the letters of Latin-1, Greek and
// Cyrillic, and the dotless i. They're written out here, and not taken from the package's table.
const confusables = """
  0OΟО 1IlΙІ 3З 6б AΑА BΒВ CС EΕЕ HΗН JЈ KΚК MΜМ NΝ PΡР SЅ TΤТ XΧХ YΥУ ZΖ
  aαа bЬ cс eе iıιі jј oοσо pρр rг sѕ uυ vν xх yγу ßβ
  ÁΆ ÈЀ ÉΈ ËЁ ÍΊ ÏΪЇ ÓΌ ÝΎ áά èѐ ëё íί ïϊї óό úύ üϋ
  ΓГ ΛЛ ΠП ΦФ εє κк πп τт φф
  """

test "no two characters that Unicode calls confusable share an alphabet" {
  for group in confusables.words() {
    chars = group.char_list()
    for at, a in chars {
      for b in chars[..at] { expect Alphabet("{a}{b}") fails :look_alike(_, _) }
    }
  }
}

test "no character shares an alphabet with another form of itself" {
  for c in chars_with("Assigned") {
    plain = unicode.nfkc("{c}")
    if plain != "{c}" and plain.char_count() == 1 { expect Alphabet("{c}{plain}") fails _ }
  }
}

test "characters that are easy to tell apart need no permission" {
  text = each(
    "CFHJKMPRTX",
    "34679ACEFHJKMNPRTWXY",
    "AÅÄÆOÖØ",
    "ΑΒΓΔΕΖΗΘΙΚΛΜΝΞΟΠΡΣΤΥΦΧΨΩ",
    "АБВГДЕЁЖЗИЙКЛМНОПРСТУФХЦЧШЩЪЫЬЭЮЯ",
    "абвгдеёжзийклмнопрстуфхцчшщъыьэюя",
    "あいうえおかがきぎ",
    "가나다라각",
  )

  expect Alphabet(text).chars == text.char_list()
}
