// How samples get under their codes while nobody knows both. One person fills numbered cups, and
// another replaces each number with a code. The numbers are shuffled, so neither list alone says
// what's under a code, or which codes are repeats.

pub data FillingList { rows: List<FillingRow> }
pub data FillingRow { sample: Text, cup: Int }

pub data LabelingList { rows: List<LabelingRow> }
pub data LabelingRow { cup: Int, judge: Text, code: Text }
