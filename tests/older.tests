// The studies in older/, which earlier releases saved. Beside some of them is a printout from that
// release, of the log and then of the whole key.

const files: [(Str, Str)] = embed "older/"

pub fn older_save(name: Str) -> Text { file("{name}.json") }

pub fn older_printout(name: Str) -> Text { file("{name}.txt") }

pub fn older_save_names() -> List<Text> { names_with(".json") }

pub fn older_printout_names() -> List<Text> { names_with(".txt") }

expect older_save_names().size == 14 and older_printout_names().size == 8

fn file(name: Str) -> Text {
  (_, text) = files.first_where(((own, _)) => own == name) else panic("the file is in older/")
  text
}

fn names_with(ending: Str) -> List<Text> {
  files.filter_map(((name, _)) => name.strip_suffix(ending).map(stem => copy stem))
}
