// The format of a saved study. It holds what the study was drawn from and what was done since, so
// loading it can go through the same checks as the calls did.

import codec
import json { Json }
import sha256

import ./edition { Edition }
import ./event { Event }

pub data Archive {
  edition: Edition = :first,
  samples: List<Text>,
  judges: List<Text>,
  repeats: Size,
  alphabet: Text,
  code_length: Size?,
  balanced: Bool = false,
  random: List<u8>,
  passed_over: List<Text> = [],  // The names that no group was given.
  layout_digest: Text,
  log: List<Event>,
}

Archive is Json {
  is_saved = true
  omits_defaults = true
}

// The checksum catches damage. It's no signature, and anyone can work out a new one.
data Envelope { checksum: Text, study: json.RawJson }
Envelope is Json { is_saved = true }

pub type LoadError = damaged | drawn_differently | impossible(why: Text)

LoadError is Shown {
  fn text(self) -> Text {
    match self {
      :damaged => "this isn't a saved study, or it has been changed"
      :drawn_differently => "the saved study had another key than its plan and random bytes give"
      :impossible(why) => "the saved study breaks a rule: {why}"
    }
  }
}

pub fn Archive.encode(self) -> Text {
  study = json.encode_raw(self)
  json.encode(Envelope { checksum: digest(study.text()), study })
}

// A save that's still as it was written matches its checksum, and is decoded at once. The other
// path takes more than twice as long to load a study, and would refuse a key that a later release
// added.
pub fn Archive.decode(saved: [u8]) -> Archive fails LoadError {
  envelope = json.decode<Envelope>(saved) catch _ { fail :damaged }
  study = envelope.study.text()
  if digest(study) != envelope.checksum { return decode_rewritten(study, envelope.checksum) }
  envelope.study.decode<Archive>() catch _ { fail :damaged }
}

// Another tool may have written the same values its own way. The checksum is of the text that
// `encode` writes for them, so that text has to stay the same in later releases.
fn decode_rewritten(study: Str, checksum: Str) -> Archive fails LoadError {
  values = values_of(study)
  archive = json.decode<Archive>(values) catch _ { fail :damaged }
  original = json.encode(archive)

  // Decoding overlooks some changes, such as a key that was added.
  if digest(original) != checksum or values_of(original) != values { fail :damaged }
  archive
}

// Two texts give the same result just if they have the same values.
fn values_of(text: Str) -> Text fails LoadError {
  // `parse` refuses a key that comes twice, where `normalize` would drop one of its values.
  _ = json.parse(text) catch _ { fail :damaged }
  json.normalize(text) catch _ { fail :damaged }
}

pub fn digest(bytes: [u8]) -> Text { codec.hex(sha256.sha256(bytes)) }
