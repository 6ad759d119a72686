// The rules that have changed between releases. Every difference between editions is stated here.
//
// A saved study is drawn again, and its log replayed, under its own edition, since its codes are on
// the cups already and refusing it would only lose the key. So an edition that has been released
// mustn't change.

import ./reading { letters_key, one_i_key, spelling_key }

// The columns are the rules of the draw: whether no default code may be another upside down, and
// whether a balanced triangle test serves its six orders evenly.
pub table Edition | keeps_codes_upright: Bool | evens_triangles: Bool {
  first           | false                     | false
  second          | true                      | true
}

// Every new study is of this edition, and every new call follows it, even on an older study.
pub const latest = Edition.second

// The rule on names in a plan, which can't have two samples or two judges with the same key.
pub fn Edition.name_key(self, name: Str) -> Text {
  match self {
    :first => spelling_key(name)
    :second => one_i_key(name)
  }
}

// The rule on names for the two lists, which take names with the same key for one person's. A new
// edition may join names that an earlier one kept apart, but never part names that it joined, or a
// new call could leave a log that the study's own edition refuses to replay.
pub fn Edition.person_key(self, name: Str) -> Text {
  match self {
    :first => spelling_key(name)
    :second => letters_key(name)
  }
}
