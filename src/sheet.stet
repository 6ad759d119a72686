// What a judge is given.

// A judge's codes, in the order to serve them.
pub data Sheet { judge: Text, codes: List<Text> }
