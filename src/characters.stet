// Facts about single characters, for names, alphabets and printing.

import unicode

pub const left_to_right_mark = '\u{200e}'

pub fn leaves_ink(c: Char) -> Bool { not is_gap(c) and not is_unseen(c) }

// Unicode counts the Braille cell with no dots as a symbol.
pub fn is_gap(c: Char) -> Bool { c.is_space() or c == '\u{2800}' }

pub fn is_unseen(c: Char) -> Bool {
  unicode.is_default_ignorable(c) or (unicode.category(c) == :control and not c.is_space())
}

// An accent, a vowel sign or anything else that's written on the character before it.
pub fn is_mark(c: Char) -> Bool {
  unicode.category(c) is :nonspacing_mark | :spacing_mark | :enclosing_mark
}

// Unicode counts these apostrophes and primes as letters, such as the one in Ukrainian names.
pub fn is_apostrophe_letter(c: Char) -> Bool { c is '\u{2b9}'..='\u{2bf}' }

pub fn is_numeral(c: Char) -> Bool {
  unicode.category(c) is :decimal_number | :letter_number | :other_number
}

// Unicode keeps the scripts that are written from right to left in these blocks.
pub fn is_of_right_to_left_script(c: Char) -> Bool {
  Int(c) is 0x590..=0x8ff | 0xfb1d..=0xfdff | 0xfe70..=0xfeff | 0x10800..=0x10fff
    | 0x1e800..=0x1efff
}

// The invisible marks that count as a left-to-right, a right-to-left or an Arabic letter.
pub fn is_direction_mark(c: Char) -> Bool { c is '\u{200e}' | '\u{200f}' | '\u{61c}' }

pub fn is_same_letter(a: Char, b: Char) -> Bool { unicode.fold_char(a) == unicode.fold_char(b) }
