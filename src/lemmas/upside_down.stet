// Why default codes that are upright as digits are still so once they're spelled.

part of codes

// `flips_into`, for default codes that haven't been spelled yet.
spec fn is_flip_of(a: [Int], b: [Int]) -> Bool {
  a.size == b.size and every i in 0..a.size { is_upside_down('0' + a[i], '0' + b[a.size - 1 - i]) }
}

spec fn is_upright_set(codes: Set<List<Int>>, length: Int) -> Bool {
  every a in codes {
    is_code(a, default_base, length) and every b in codes { a == b or not is_flip_of(a, b) }
  }
}

proof fn spelling_keeps_upright(codes: [List<Int>], texts: [Text]) {
  require texts.size == codes.size
  require every at, code in codes { spells(utf8_chars(texts[at]), code, Alphabet.digits()) }
  require every i, a in codes {
    every j, b in codes { i == j or not is_flip_of(a, b) }
  }

  claim are_all_upright(texts)
}
