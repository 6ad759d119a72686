// The rules that a study was drawn under. A saved study is drawn again, and its log replayed, under
// its own edition, since its codes are on the cups already and refusing it would only lose the key.
// So an edition that has been released mustn't change.

import ./reading

// The first edition knew a name, and a person, only by `spelling_key`. It let a code be another
// upside down, and left the odd cups of a balanced triangle test to chance.
pub type Edition = first | second

// Every new study is of this edition, and every new call follows it, even on an older study.
pub const latest = Edition.second

// A plan can't have two samples or two judges with the same key.
pub fn Edition.name_key(self, name: Str) -> Text {
  match self {
    :first => reading.spelling_key(name)
    :second => reading.name_key(name)
  }
}

// To the two lists, names with the same key are one person's.
pub fn Edition.person_key(self, name: Str) -> Text {
  match self {
    :first => reading.spelling_key(name)
    :second => reading.person_key(name)
  }
}
