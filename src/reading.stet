// Text as a person reads it. What's pasted or read from a file often has more in it than that.
//
// Each of the three keys overlooks more than the one before it. src/edition.stet says which of them
// a plan goes by, and which the two lists do.

import unicode

import ./characters { is_apostrophe_letter, is_gap, is_mark, is_numeral, is_unseen, leaves_ink }

const dot_above = '\u{307}'

// Two names have the same key if they differ only in case, in the kind or number of their spaces,
// in characters that can't be seen, or in how an accent was typed.
pub fn spelling_key(name: Str) -> Text {
  seen = name.char_list().filter(c => not is_unseen(c)).map(c => if is_gap(c) { ' ' } else { c })
  unicode.name_key(unicode.words(Text.from_chars(seen)).join(" "))
}

// Like `spelling_key`, but I, ı, İ and i are one letter, since Turkish pairs them another way.
pub fn one_i_key(name: Str) -> Text { with_one_i(spelling_key(name)) }

// Like `one_i_key`, but only letters and digits count, if there are any. Spaces, signs, and accents
// on Latin or Greek letters come and go as a person signs, where other scripts' marks spell a name.
pub fn letters_key(name: Str) -> Text { letters_and_digits(one_i_key(name)) }

// The result has each accent as a character of its own.
fn with_one_i(lower_case: Str) -> Text {
  var key = "", is_on_i = false
  for c in unicode.nfd(lower_case).chars {
    if not is_mark(c) { is_on_i = c is 'i' | 'ı' }
    if is_on_i and c == dot_above { continue }
    key.push_char(if c == 'ı' { 'i' } else { c })
  }

  key
}

fn letters_and_digits(key: Str) -> Text {
  if not key.chars.any(is_letter_or_digit) { return key }

  var kept = "", do_accents_count = false
  for c in key.chars {
    if is_mark(c) {
      // An accent that several scripts share goes by the letter that it's on.
      if do_accents_count or unicode.script(c) is not :inherited | :common { kept.push_char(c) }
    } else {
      if is_letter_or_digit(c) { kept.push_char(c) }
      do_accents_count = is_letter_of_a_name(c) and unicode.script(c) is not :latin | :greek
    }
  }

  kept
}

pub fn word_keys(name: Str) -> List<Text> { words_of(name).map(word => one_i_key(word)) }

// A word is a whole run of letters, of any script, with their accents. Characters that can't be
// seen are left out, and don't end one. Any of Unicode's letters counts, even ʼ, which is a sign in
// a person's name. Ending a word there too would change the groups' names that a plan gets.
fn words_of(name: Str) -> List<Text> {
  var spaced = "", is_in_word = false
  for c in name.chars {
    if is_unseen(c) { continue }
    is_in_word = unicode.is_letter(c) or (is_in_word and is_mark(c))
    spaced.push_char(if is_in_word { c } else { ' ' })
  }

  spaced.words().map(word => copy word)
}

pub fn is_blank(text: Str) -> Bool { not text.chars.any(leaves_ink) }

fn is_letter_or_digit(c: Char) -> Bool { is_letter_of_a_name(c) or is_numeral(c) }

// A person may sign with ʼ one day and with ' the next, so in a name both are signs.
fn is_letter_of_a_name(c: Char) -> Bool { unicode.is_letter(c) and not is_apostrophe_letter(c) }
