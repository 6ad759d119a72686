// Text as a person reads it. What's pasted or read from a file often has more in it than that.

import unicode

// Two names have the same key if they differ only in case, in the kind or number of their spaces,
// in characters that can't be seen, or in how an accent was typed.
pub fn name_key(name: Str) -> Text {
  seen = name.char_list().filter(c => not is_unseen(c)).map(c => if is_gap(c) { ' ' } else { c })
  unicode.name_key(unicode.words(Text.from_chars(seen)).join(" "))
}

pub fn word_keys(name: Str) -> List<Text> { words_of(name).map(word => name_key(word)) }

// A word is a whole run of letters, of any script, with their accents. Characters that can't be
// seen are left out, and don't end one.
fn words_of(name: Str) -> List<Text> {
  var spaced = "", is_in_word = false
  for c in name.chars {
    if is_unseen(c) { continue }
    is_in_word = unicode.is_letter(c) or (is_in_word and is_mark(c))
    spaced.push_char(if is_in_word { c } else { ' ' })
  }

  spaced.words().map(word => copy word)
}

pub fn is_blank(text: Str) -> Bool { not text.chars.any(leaves_ink) }

pub fn leaves_ink(c: Char) -> Bool { not is_gap(c) and not is_unseen(c) }

// Unicode counts the Braille cell with no dots as a symbol.
fn is_gap(c: Char) -> Bool { c.is_space() or c == '\u{2800}' }

fn is_mark(c: Char) -> Bool {
  unicode.category(c) is :nonspacing_mark | :spacing_mark | :enclosing_mark
}

fn is_unseen(c: Char) -> Bool {
  unicode.is_default_ignorable(c) or (unicode.category(c) == :control and not c.is_space())
}
