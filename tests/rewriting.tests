// A save may pass through another JSON tool, which writes the same values in its own way.

import json
import random

import blindlabels { Plan, Score, Stamp, Study }

import ./helpers { Design, open_all, signed, small_plan, small_study }
import ./older { older_save, older_save_names }

fn scored_small_study() -> Study {
  var study = small_study()
  study.score("Ann", "992", 5, signed("Ann"))
  study.score("Ann", "925", 0.000001, signed("Ann"))
  study
}

test "a save loads once it's indented, sorted and escaped, and its scores are written as floats" {
  study = scored_small_study()
  sorted = json.sort_keys(study.save()) else panic("a save is JSON")
  rewritten = json.pretty(sorted)
    .replace("Ann", `\u0041nn`)
    .replace("5.000000", "5.0")
    .replace("0.000001", "1e-06")

  loaded = Study.load(rewritten)
  for judge in ["Ann", "Bo"] { expect loaded.sheet(judge) == study.sheet(judge) }
  expect loaded.log() == study.log() and loaded.unscored("Ann") == ["247", "343"]
  expect Study.load(rewritten.replace("5.0", "5.1")) fails :damaged
}

// Writes the same value, with its spacing, order of keys, escapes and forms of numbers drawn.
fn respelled(node: json.Node, edit rng: random.Rng) -> Text {
  gap = ["", " ", "\t", "\r\n  "][rng.below(4)]
  var parts = List<Text>()
  written = match node.value() {
    :number(source) => respelled_number(source, edit rng)
    :text(text) => respelled_text(text, edit rng)
    :list(items) => {
      for item in items { parts.push(respelled(item, edit rng)) }
      "[{parts.join(",")}{gap}]"
    }
    :object(members) => {
      for member in members {
        name = respelled_text(member.name, edit rng)
        parts.push("{gap}{name}{gap}:{respelled(member.value, edit rng)}")
      }

      rng.shuffle(edit parts)
      "\{{parts.join(",")}}"
    }
    else => node.json()
  }

  "{gap}{written}{gap}"
}

fn respelled_number(source: Str, edit rng: random.Rng) -> Text {
  (whole, after_point) = source.cut('.')
  places = after_point else ""
  units = "{whole}{places}".to_int() else panic("a save has only plain decimals")
  sign = if units < 0 or (units == 0 and rng.below(2) == 0) { "-" } else { "" }
  digits = "{units.abs()}"
  match rng.below(5) {
    0 => source
    1 => json.normalize(source) catch _ { panic("it's a number") }
    2 => "{whole}.{places}{"0".repeat(1 + rng.below(30))}"
    3 => "{sign}{digits}e-0{places.size}"
    else => "{sign}0.000000{digits}E+{6 + digits.size - places.size}"
  }
}

fn respelled_text(text: Str, edit rng: random.Rng) -> Text {
  var written = ""
  for c in text.chars {
    quoted = json.quote("{c}")
    beyond = Int(c) - 0x10000
    written.add(
      if rng.below(3) > 0 {
        quoted[1..quoted.size - 1].replace("/", `\/`)
      } else if beyond < 0 {
        "\\u{Int(c).hex(4).upper_ascii()}"
      } else {
        "\\u{(0xd800 + beyond / 1024).hex(4)}\\u{(0xdc00 + beyond % 1024).hex(4)}"
      }
    )
  }

  "\"{written}\""
}

fn expect_same_study(saved: Str, seed: u32) {
  var rng = random.new(seed)
  rewritten = respelled(json.parse(saved).root(), edit rng)
  expect json.normalize(rewritten) == json.normalize(saved)

  var study = Study.load(saved), loaded = Study.load(rewritten)
  expect loaded.save() == saved.trim() and loaded.log() == study.log()
  if study.log().any(event => event.action is :opened_groups(_)) { return }
  open_all(edit study)
  open_all(edit loaded)
  expect loaded.key() == study.key()
}

test "any save loads however its values are written" (
  design: Design,
  entries: List<(Text, Moment, Score)>,
) {
  drawn = design.study()
  var study = Study(Plan { ..drawn.plan, code_length: each(none, 9) }, design.seed.zero_pad(16))
  judge = study.plan.judges[0]
  codes = study.sheet(judge).codes
  for n, (name, at, score) in entries {
    study.score(judge, codes[n % codes.size], score, Stamp { by: "🍵/{name}", at })
  }

  expect_same_study(study.save(), design.seed)
}

test "an older save loads however its values are written" (seed: u32) {
  for name in older_save_names() { expect_same_study(older_save(name), seed) }
}

fn with_part(parts: [Text], at: Size, part: Text) -> Text {
  (parts[..at] + [part] + parts[at + 1..]).filter(text => not text.is_empty()).join(",")
}

// Each way to change one thing in a value, however deep it is.
fn changes(node: json.Node) -> List<Text> {
  var found: List<Text> = ["null", "[{node.json()}]"]
  match node.value() {
    :number(source) => {
      found.extend(["1{source}", "-{source}", "\"{source}\"", "{source}e1"])
      if source.has('.') { found.push("{source}00000000000000000001") }
    }
    :text(text) => {
      found.extend([json.quote("{text} "), json.quote(text.lower_ascii())])
      found.push(json.quote(text.replace(".000Z", "Z")))
      found.push(node.json().replace("\u{fffd}", `\ud800`))
    }
    :bool(value) => found.push("{not value}")
    :list(items) => {
      parts = items.map(item => item.json())
      found.push("[{parts.reversed().join(",")}]")
      for at, item in items.list() {
        for changed in changes(item) + ["", "{parts[at]},{parts[at]}"] {
          found.push("[{with_part(parts, at, changed)}]")
        }
      }
    }
    :object(members) => {
      parts = members.map(member => "\"{member.name}\":{member.value.json()}")
      for added in [`"note":1`, `"passed_over":[]`, `"code_length":null`] {
        found.push("\{{parts.join(",")},{added}}")
      }

      for at, member in members.list() {
        name = "\"{member.name}\""

        // Where a key comes twice, other readers may take the first.
        others: List<Text> = ["", "{name}:0,{parts[at]}", "{parts[at]},{name}:0"]
        for changed in changes(member.value).map(text => "{name}:{text}") + others {
          found.push("\{{with_part(parts, at, changed)}}")
        }
      }
    }
    else => {}
  }

  found.filter(text => text != node.json())
}

test "a save with any value changed, added or taken out is refused" {
  var study = small_study(Plan { ..small_plan(), repeats: 2, balanced: true })
  study.score("Ann", "992", 5, signed("Ann"))
  study.override_lock("Ann", "absent \u{fffd}", signed("Dee"))
  saved = json.parse(study.save())
  start = "\{\"checksum\": {saved.at("checksum").json()}, \"study\": "
  expect Study.load("{start}{json.pretty(saved.at("study").json())}}").log() == study.log()

  changed = changes(saved.at("study"))
  expect changed.size > 200
  for text in changed { expect Study.load("{start}{text}}") fails :damaged }
}
