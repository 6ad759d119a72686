// Codes that run from right to left, in lines that run from left to right.

import unicode

import blindlabels { Alphabet, Key, KeyRow, Plan, Score, Study }

import ../src/event { score_text }
import ./helpers { force_open, signed, small_plan, small_study }

// The bidirectional classes of Unicode's UAX 9, as far as these tests' characters need them.
type Class = l | r | al | en | an | es | cs | neutral

fn class_of(c: Char) -> Class {
  match Int(c) {
    0x30..=0x39 | 0x6f0..=0x6f9 => :en
    0x660..=0x669 | 0x10d30..=0x10d39 => :an
    0x2b | 0x2d => :es
    0x2c | 0x2e | 0x2f | 0x3a => :cs
    0x620..=0x7bf => :al
    0x590..=0x5ff | 0x7c0..=0x7ff | 0x1e900..=0x1e95f | 0x200f => :r
    else => if unicode.is_letter(c) or c == '\u{200e}' { :l } else { :neutral }
  }
}

// Each character's level in a left-to-right paragraph, by rules W2 to W7, N1, N2 and I1.
fn levels_of(chars: [Char]) -> List<Int> {
  var classes = chars.map(class_of)
  strong =
    List.filled_by(chars.size, at => classes[..at].last_where(k => k is :l | :r | :al) else :l)
  for at, edit class in classes {
    if class == :en and strong[at] == :al { class = :an }
    if class == :al { class = :r }
  }

  for at in 1..chars.size - 1 {
    around = classes[at - 1]
    joins = (classes[at], around) is (:es | :cs, :en) | (:cs, :an)
    if joins and classes[at + 1] == around { classes[at] = around }
  }

  for at, edit class in classes {
    if class is :es | :cs { class = :neutral }
    if class == :en and strong[at] == :l { class = :l }
  }

  List.filled_by(chars.size, at => match classes[at] {
    :r => 1
    :en | :an => 2
    :neutral => {
      before = classes[..at].last_where(k => k != :neutral) else :l
      after = classes[at..].first_where(k => k != :neutral) else :l
      Int(before != :l and after != :l)
    }
    else => 0
  })
}

// What a reader sees, from left to right, by rule L2.
fn laid_out(line: Str) -> Text {
  var chars = line.char_list()
  levels = levels_of(chars)
  for level in [2, 1] {
    var start = 0
    for end in 0..=chars.size {
      if end < chars.size and levels[end] >= level { continue }
      chars[start..end].reverse()
      start = end + 1
    }
  }

  Text.from_chars(chars.filter(c => not unicode.is_default_ignorable(c)))
}

// These are as FriBidi lays them out.
expect laid_out("Ann  ללג  -2  A") == "Ann  2-  גלל  A"
expect laid_out("for ללג: 1.5") == "for 1.5 :גלל"
expect laid_out("דנה  ١٢  -2") == "2-  ١٢  הנד"
expect laid_out("1  علي  ۱۲  7") == "1  7  ۱۲  يلع"

test "a Hebrew code stays under Code, and its score after it" {
  var study = small_study(Plan { ..small_plan(), alphabet: Alphabet("אבגשל") })
  study.score("Ann", "ללג", -2, signed("Ann"))
  study.override_lock("Ann", "absent", signed("Dee"))
  study.open_groups("Ann", signed("Dee"))

  expect laid_out("{study.key()}".lines()[1]) == "Ann    גלל   -2     A"
  expect laid_out("{study.log()[0]}").ends_with("Ann entered Ann's score for גלל: -2")
  expect study.key().csv().lines()[1] == `"Ann","ללג","-2","A",""`
}

test "a code that's copied from the printed key with its marks is refused" {
  var study = small_study(Plan { ..small_plan(), alphabet: Alphabet("אבגשל") })
  marked = "\u{200e}ללג\u{200e}"
  expect study.sheet("Ann").codes[0] == "ללג"
  expect study.score("Ann", marked, 5, signed("Ann")) fails :unknown_code(_)
  study.score("Ann", "ללג", 5, signed("Ann"))
  force_open(edit study, "Ann")
  expect "{study.key()}".contains(marked)
}

table Script    | chars: Str {
  hebrew        | "אבגשל"
  arabic        | "بتجدسع"
  arabic_digits | "٠١٢٣٤٥"
  farsi_digits  | "۰۱۲۳۴۵"
  nko_digits    | "߀߁߂߃"
  thaana        | "ހށނރ"
  adlam         | "𞤀𞤁𞤂𞤃"
  hanifi_digits | "𐴰𐴱𐴲𐴳"
}

// Each cell reads as it would alone, and stands in its own column.
fn expect_in_order(printed: Str, rows: [List<Text>]) {
  seen = printed.lines().map(line => "{laid_out(line)}\n").join("")
  expect seen == unicode.format_table(rows.map(row => row.map(cell => laid_out(cell))), [])
}

fn has_marks(text: Str) -> Bool { text.chars.any(c => unicode.is_default_ignorable(c)) }

test "any right-to-left code and its neighbors print in order" (
  script: Script,
  score: Score,
  seed: u32,
) {
  alphabet = Alphabet(script.chars)
  plan = Plan { samples: ["Assam", "תה 2"], judges: ["Ann"], repeats: 1, alphabet }
  first_code = Study(plan, seed.zero_pad(16)).sheet("Ann").codes[0]
  judge = each("Ann", "דנה", "علي 2", first_code)
  var study = Study(Plan { ..plan, judges: [judge] }, seed.zero_pad(16))
  study.score(judge, first_code, score, signed(judge))
  expect laid_out("{study.log()[0]}").ends_with("for {laid_out(first_code)}: {score_text(score)}")

  labeling = study.take_labeling_list(signed("Fay"))
  labels: List<List<Text>> = labeling.rows.map(row => ["{row.cup}", row.judge, row.code])
  expect_in_order("{labeling}", [["Cup", "Judge", "Code"]] + labels)

  force_open(edit study, judge)
  key = study.key()
  expect_in_order("{key}", cells_of(key))

  sheet = study.sheet(judge)
  expect not has_marks("{sheet}{sheet.codes}{key.rows}{labeling.rows}{study.save()}")
  for text in [sheet.csv(), labeling.csv(), key.csv()] {
    expect not has_marks(text.trim_prefix("\u{feff}"))
  }
}

fn cells_of(key: Key) -> List<List<Text>> {
  rows: List<List<Text>> = key.rows.map(row => {
    [row.judge, row.code, row.score.map(score_text) else "", row.group, row.sample else ""]
  })

  [["Judge", "Code", "Score", "Group", "Sample"]] + rows
}

test "any key prints as a plain table, but for marks beside right-to-left codes" (
  rows: List<KeyRow>,
) {
  hebrew = KeyRow { judge: "ללג", code: "ללג", score: none, group: "", sample: none }
  latin = KeyRow { ..hebrew, code: "992" }
  key = Key { rows: [hebrew, latin] + rows }
  expect "{key}".replace("\u{200e}", "") == unicode.format_table(cells_of(key), [])
  expect not has_marks("{key}".lines()[2])
}
