# Notes

## Open questions
None.

## Rules that must always hold
1. One misread character, or two neighbors swapped, never turns a code into another code of the study, on any sheet. In a new study with the default alphabet, nor does reading it upside down.
2. Neither a code nor a group's name says anything about which sample it's on. In a new study, no group's name is a sample's name, or a word in one.
3. Every judge gets every sample, and the repeats look like any other serving.
4. Nobody is told which group or sample is under a judge's code until that judge has a lock or an override that hasn't been taken back, or in a balanced study, until every judge has. The lists for preparing the cups are the exception.
5. Under README.md's rules on names, no call gives a judge a list, or anybody both without an override.
6. No score changes once the judge could have seen the key. An unlock itself changes no score, code or order, and no other judge's stage.
7. Every score, lock, override, unlock and opening is on record, in order, and nothing leaves the record. An unlock is there with who, when and why.
8. A saved study never comes back with another key, group name, score or record. One that this release or an earlier one saved does come back, so long as its JSON has the same values. A balanced one comes back balanced, with the same wait.
9. In a balanced study, no sample is served more than once more than another, at any position or in all. In a new one with two samples and one repeat, nor is any of the six orders.

## Other rules
**Orders**
- Which samples are repeated is drawn for each judge. None is repeated again until all have been repeated as often.
- With three or more samples, none is served twice in a row. That hints at which servings are repeats, though not at their sample: with three samples and one repeat, each end of the sheet has a twin two times in three. With two samples the order is free, since taking turns would give the repeats away.
- In a balanced study, which judge gets which order is drawn.

**Codes**
- A code's last character is a check character, so with ten characters that aren't the default alphabet, three hold 91 codes and four hold 909. A `code_length` that's too short is refused, with the shortest that would do.
- Of two default codes that are each other upside down, the later one is drawn again. A code that reads the same upside down is kept.
- Codes are random, so an alphabet with vowels may spell words.
- An alphabet can't have spaces, invisible characters or one letter in both cases. In a right-to-left script, it has to be all letters or all digits.
- Look-alikes are known among digits and Latin, Greek and Cyrillic letters, and between a character and its wide or styled forms. In other scripts, and among signs, the coordinator has to choose with care.
- A typed code may be in either case, but for Turkish İ and ı, and have spaces around it. A misread one is refused, and never corrected by a guess.

**Calls**
- A name or a reason needs at least one character that can be seen. A `judge` argument has to be spelled as in the plan.
- A score has up to six decimal places, and is within a trillion of zero. The scale is the coordinator's business.
- Anyone who signs may enter a score, lock, override a lock, unlock or open the key. So someone with both lists may enter scores, and a judge may unlock themselves, or override or take back another judge's lock.
- Each opening happens once, and so does each lock until it's taken back, which may be done any number of times.
- An unlock is refused for an unknown judge, an unsigned stamp, a blank reason, a judge who is still scoring, a judge whose groups are open, and a balanced study in which anybody's are, in that order. An opening is refused for the wait only if it has no other fault.

**The key, the log and CSV**
- Since judges share their groups, one judge's identities name the groups of every judge whose groups are open.
- Whoever filled the cups may be able to name groups by their sizes, once every judge's groups are open. A plan avoids that if `repeats` is a multiple of the number of samples. A balanced one also does if `repeats` times the number of judges is.
- A mean gap is rounded to six places, with halves going up.
- The table of positions is made from the key's rows alone, and counts unscored servings. A serving's position is its place among its judge's rows, and the groups are in the order A to Z, AA, AB and so on.
- The log is in the order of the calls, even if the stamps' times aren't. It shows scores and codes, but no groups or samples.
- In CSV, a ' goes before a name or a code that a spreadsheet might change or run. That's any with a digit, such as 036, MAR12 or Lot 4, unless it's a plain number. `score` doesn't take the ' off, so read a filled sheet with `csv.unescape_formula`.

**Saves**
- A save is refused if a key was added to it, taken out or repeated, or any string was reworded, even if it would mean the same. It's also refused, with the reason, if its names or its log break a rule of its edition.
- A save says which edition of the rules it was drawn under, and one that doesn't is of the first. Loading draws it again and replays its log under that edition, so an edition's draw and its rules on names have to stay the same in later releases.
- An earlier release refuses a save that it would get wrong: one with a group name that was passed over, with balance or with an unlock, if it lacks that feature, or one of a later edition that it would draw differently. It loads most others.
