// What a judge is given.

import ./printout { Printout }

// A judge's codes, in the order to serve them.
pub data Sheet { judge: Text, codes: List<Text> }

Sheet is Shown {
  fn text(self) -> Text { @printout(blank: "________").aligned() }
}

pub fn Sheet.csv(self) -> Text { @printout(blank: "").spreadsheet() }

fn Sheet.printout(self, blank: Str) -> Printout {
  Printout {
    columns: [("Judge", :codes), ("Order", :general), ("Code", :codes), ("Score", :general)],
    rows: List.filled_by(@codes.size, at => [@judge, "{at + 1}", @codes[at], blank]),
  }
}
