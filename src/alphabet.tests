test "an alphabet keeps its characters, of any script" {
  expect Alphabet("0123456789").chars == Alphabet.digits().chars
  expect Alphabet("Ж7茶★").chars == ['Ж', '7', '茶', '★']
}

expect Alphabet(each("", "A")) fails :too_few_characters
expect Alphabet("ACA") fails :repeated('A')
expect Alphabet("Жж", allow_look_alikes: true) fails :repeated('ж')

test "a character that can't be seen by itself is refused" {
  c = each(' ', '\n', '\u{a0}', '\u{200b}', '\u{301}', '\u{3164}')
  expect Alphabet("AC{c}") fails :not_visible(_)
}

test "look-alikes are refused unless they're allowed" {
  expect Alphabet("0AO") fails :look_alike('0', 'O')
  expect Alphabet("l1") fails :look_alike('l', '1')
  expect Alphabet("A\u{410}") fails :look_alike('A', '\u{410}')
  expect Alphabet("0123456789ABCDEF", allow_look_alikes: true).chars.size == 16
}

test "a typed code is trimmed and put in the alphabet's case, and nothing else is guessed" {
  alphabet = Alphabet("0Acж")
  expect alphabet.normalize(" aCЖ\u{a0}") == "Acж"
  expect alphabet.normalize("O a") == "O A"
}

// With the first, the codes 4, he, dalet and he, dalet, 4 print the same, and can share a sheet.
test "an alphabet is refused if its codes wouldn't print as they're spelled" {
  expect Alphabet("2346789\u{5d0}\u{5d1}\u{5d2}\u{5d3}\u{5d4}") fails :mixed_directions(
    '2',
    '\u{5d0}',
  )
  expect Alphabet("\u{1f1e9}\u{1f1ea}") fails :not_visible(_)  // These two make one flag.
  expect Alphabet("\u{2800}\u{2801}") fails :not_visible(_)
}

test "small letters of two scripts, and wide forms, can be look-alikes too" {
  expect Alphabet("a\u{430}") fails :look_alike('a', '\u{430}')
  expect Alphabet("0123456789\u{43e}") fails :look_alike('0', '\u{43e}')
  expect Alphabet("1\u{ff11}") fails :look_alike('1', '\u{ff11}')
}
