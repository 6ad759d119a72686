Judge    Code  Score  Group  Sample
Judge 1  220          A      Old
Judge 1  001          B      New
Judge 1  351          B      New
Judge 2  036          B      New
Judge 2  570          A      Old
Judge 2  087          A      Old
Judge 3  685          A      Old
Judge 3  327          B      New
Judge 3  378          B      New
Judge 4  474          B      New
Judge 4  247          A      Old
Judge 4  589          A      Old
Judge 5  765          A      Old
Judge 5  140          B      New
Judge 5  108          B      New
Judge 6  853          B      New
Judge 6  992          A      Old
Judge 6  212          A      Old
