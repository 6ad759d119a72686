// The characters that codes are written in.

import unicode

pub type Alphabet { pub readonly chars: List<Char> }
  claim @chars.size >= 2
  claim every i in 0..@chars.size {
    every j in 0..i { @chars[i] != @chars[j] }
  }

pub type AlphabetError =
  | too_few_characters
  | not_visible(Char)
  | repeated(Char)
  | look_alike(Char, Char)

AlphabetError is Shown {
  fn text(self) -> Text {
    match self {
      :too_few_characters => "an alphabet needs at least two characters"
      :not_visible(c) => "U+{Int(c).hex(4).upper_ascii()} doesn't print as a character of its own"
      :repeated(c) => "{c} is in the alphabet twice, in the same case or another"
      :look_alike(a, b) => "{a} and {b} look alike, so leave one out or pass allow_look_alikes"
    }
  }
}

// Any two characters of one entry are easily mistaken for each other, in print or in handwriting.
// The escapes are the Greek and Cyrillic capitals that have the shape of a Latin one or a digit.
const look_alikes: List<Text> = [
  "0OoQD\u{39f}\u{41e}",
  "1IilL|!\u{399}\u{406}",
  "2Zz\u{396}",
  "3\u{417}",
  "5Ss$\u{405}",
  "6Gb",
  "8B\u{392}\u{412}",
  "9gq",
  "UVuv",
  "A\u{391}\u{410}",
  "Cc\u{421}",
  "E\u{395}\u{415}",
  "H\u{397}\u{41d}",
  "J\u{408}",
  "Kk\u{39a}\u{41a}",
  "M\u{39c}\u{41c}",
  "N\u{39d}",
  "Pp\u{3a1}\u{420}",
  "T\u{3a4}\u{422}",
  "Xx\u{3a7}\u{425}",
  "Yy\u{3a5}\u{423}",
]

// Makes an alphabet of the characters in `text`, which may be of any script.
pub fn Alphabet.new(text: Str, allow_look_alikes: Bool = false) -> Alphabet fails AlphabetError {
  var chars = List<Char>()
  for c in text.chars {
    if not is_visible(c) { fail :not_visible(c) }

    // Codes are read in either case, so a and A would be one character.
    if chars.has(c) or chars.any(other => is_same_letter(other, c)) { fail :repeated(c) }
    if not allow_look_alikes and chars.first_where(other => look_alike(other, c)) is some(other) {
      fail :look_alike(other, c)
    }

    chars.push(c)
  }

  if chars.size < 2 { fail :too_few_characters }
  Alphabet { chars }
}

// The ten digits, which most taste panels use.
pub fn Alphabet.digits() -> Alphabet {
  Alphabet { chars: ['0', '1', '2', '3', '4', '5', '6', '7', '8', '9'] }
}

// Returns a code that someone typed as it would be printed: trimmed, and in the alphabet's case.
pub fn Alphabet.normalize(self, typed: Str) -> Text {
  chars = unicode.trim(typed).char_list()
  Text.from_chars(chars.map(c => @chars.first_where(own => is_same_letter(own, c)) else c))
}

fn is_visible(c: Char) -> Bool {
  is_mark = unicode.category(c) is :nonspacing_mark | :spacing_mark | :enclosing_mark
  unicode.is_printable(c) and not (is_mark or c.is_space() or unicode.is_default_ignorable(c))
}

fn is_same_letter(a: Char, b: Char) -> Bool { unicode.fold_char(a) == unicode.fold_char(b) }

fn look_alike(a: Char, b: Char) -> Bool {
  look_alikes.any(group => group.chars.has(a) and group.chars.has(b))
}
