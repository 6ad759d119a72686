// The characters that codes are written in.

import unicode

import ./characters { is_mark, is_of_right_to_left_script, is_same_letter, leaves_ink }

pub type Alphabet { pub readonly chars: List<Char> }
  claim @chars.size >= 2
  claim every i in 0..@chars.size {
    every j in 0..i { @chars[i] != @chars[j] }
  }

pub type AlphabetError =
  | too_few_characters
  | not_visible(Char)
  | repeated(Char)
  | look_alike(Char, Char)
  | mixed_directions(Char, Char)

AlphabetError is Shown {
  fn text(self) -> Text {
    match self {
      :too_few_characters => "an alphabet needs at least two characters"
      :not_visible(c) => "U+{Int(c).hex(4).upper_ascii()} doesn't print as a character of its own"
      :repeated(c) => "{c} is in the alphabet twice, in the same case or another"
      :look_alike(a, b) => "{a} and {b} look alike, so leave one out or pass allow_look_alikes"
      :mixed_directions(a, b) => "{a} and {b} could change places in print, so leave one kind out"
    }
  }
}

// Any two characters of one entry are easily mistaken for each other, in print or in handwriting.
// The escapes are mostly Greek and Cyrillic letters, which would look like Latin ones here.
const look_alikes: List<Text> = [
  "0OoQD\u{39f}\u{41e}\u{3bf}\u{3c3}\u{43e}",
  "1IilL|!\u{399}\u{406}\u{131}\u{3b9}\u{456}",
  "2Zz\u{396}",
  "3\u{417}\u{437}",
  "5Ss$\u{405}\u{455}",
  "6Gb\u{431}",
  "8B\u{392}\u{412}",
  "9gq",
  "UVuv\u{3c5}\u{3bd}",
  "A\u{391}\u{410}",
  "a\u{3b1}\u{430}",
  "b\u{42c}\u{44c}",
  "Cc\u{421}\u{441}",
  "E\u{395}\u{415}",
  "e\u{435}",
  "H\u{397}\u{41d}",
  "J\u{408}",
  "j\u{458}",
  "Kk\u{39a}\u{41a}\u{3ba}\u{43a}",
  "M\u{39c}\u{41c}",
  "N\u{39d}",
  "Pp\u{3a1}\u{420}\u{3c1}\u{440}",
  "r\u{433}",
  "T\u{3a4}\u{422}",
  "Xx\u{3a7}\u{425}\u{3c7}\u{445}",
  "Yy\u{3a5}\u{423}\u{3b3}\u{443}",
  "\u{df}\u{3b2}",
  "\u{393}\u{413}",
  "\u{39b}\u{41b}",
  "\u{3a0}\u{41f}\u{3c0}\u{43f}",
  "\u{3a6}\u{424}\u{3c6}\u{444}",
  "\u{3b5}\u{454}",
  "\u{3c4}\u{442}",
]

// Makes an alphabet of the characters in `text`, which may be of any script.
pub fn Alphabet.new(text: Str, allow_look_alikes: Bool = false) -> Alphabet fails AlphabetError {
  for c in text.chars {
    if not prints_by_itself(c) { fail :not_visible(c) }
  }

  alphabet = restore_alphabet(text)
  first = alphabet.chars[0]
  var seen = Map<Text, Char>()
  for c in alphabet.chars {
    if not run_the_same_way(first, c) { fail :mixed_directions(first, c) }
    if allow_look_alikes { continue }

    for shape in shapes_of(c) {
      if seen.get(shape) is some(other) { fail :look_alike(other, c) }
      seen[shape] = c
    }
  }

  alphabet
}

// Doesn't ask how the characters print. A saved study's codes are on the cups already, and refusing
// them would only lose the key.
pub fn restore_alphabet(text: Str) -> Alphabet fails AlphabetError {
  var chars = List<Char>()
  for c in text.chars {
    // Codes are read in either case, so a and A would be one character.
    if chars.has(c) or chars.any(other => is_same_letter(other, c)) { fail :repeated(c) }
    chars.push(c)
  }

  if chars.size < 2 { fail :too_few_characters }
  Alphabet { chars }
}

// The ten digits, which most taste panels use.
pub fn Alphabet.digits() -> Alphabet {
  Alphabet { chars: ['0', '1', '2', '3', '4', '5', '6', '7', '8', '9'] }
}

// Returns a code that someone typed as it would be printed: trimmed, and in the alphabet's case.
pub fn Alphabet.normalize(self, typed: Str) -> Text {
  chars = unicode.trim(typed).char_list()
  Text.from_chars(chars.map(c => @chars.first_where(own => is_same_letter(own, c)) else c))
}

fn prints_by_itself(c: Char) -> Bool {
  // Half a flag, a skin tone or a part of a Hangul syllable merges with what's beside it.
  merges = unicode.grapheme_count("{c}{c}") < 2
  unicode.is_printable(c) and leaves_ink(c) and not (is_mark(c) or merges)
}

// Text that runs both ways is reordered in print, where two codes could then look the same. Even a
// right-to-left script's own digits and signs don't run as its letters do.
fn run_the_same_way(a: Char, b: Char) -> Bool {
  if is_of_right_to_left_script(a) != is_of_right_to_left_script(b) { return false }
  not is_of_right_to_left_script(a)
    or (unicode.is_letter(a) and unicode.is_letter(b))
    or (unicode.is_digit(a) and unicode.is_digit(b) and unicode.script(a) == unicode.script(b))
}

// Two characters look alike if they share one of these. A wide or styled form has the shapes of the
// plain one, and an accented letter has its base letter's, with the accent.
fn shapes_of(c: Char) -> List<Text> {
  plain = unicode.nfkd("{c}")
  parts = plain.char_list()
  accents = Text.from_chars(parts[1..])
  [plain] + look_alikes.filter(entry => entry.chars.has(parts[0])).map(entry => "{entry}{accents}")
}
