# Notes

## Open questions
None.

## Rules that must always hold
1. One misread character, or two neighbors swapped, never turns a code into another code of the study, on the same sheet or on another judge's.
2. A code says nothing about which sample it's on.
3. Every judge gets every sample, and the repeats look like any other serving.
4. Nobody is told which group or sample is under a judge's code until that judge's scores are locked or an override is on record. One that has been taken back doesn't count.
5. No score changes once the judge could have seen the key.
6. Every score, lock, override, unlock and opening is on record, in order, and nothing leaves the record. An unlock is there with who, when and why.
7. A saved study never comes back with another key, group name, score or record. One that this release or an earlier one saved does come back, so long as its JSON has the same values. A balanced one comes back balanced, with the same wait.
8. In a newly drawn study, no group has a name that is a sample's name, or a word in one.
9. A group's name says nothing of which sample is in it.
10. In a balanced study, no sample is served at any position, or in all, more than once more than another.
11. In a balanced study, nobody is told any group or sample while any judge can still score. The lists for preparing the cups are the exception.
12. An unlock itself changes no score, code or order, and no other judge's stage.
13. Under README.md's rules on names, no call gives a judge a list, or anybody both without an override.
14. With the default alphabet, no code of a new study is another of its codes upside down.
15. In a new balanced study with two samples and one repeat, none of the six orders is served more than once more than another.

## Other rules
- The cups are prepared from two lists. One says which sample goes in each numbered cup, and the other which code replaces each number. Together they're the whole key, so one person gets both only after a recorded override, and a judge gets neither. A balanced study gives them, and allows that override, as any study does, since a coordinator may work alone.
- Groups wait for a judge's lock or override, as identities do. They're shared by all judges, so one judge's identities name the groups of every judge whose groups are open.
- In a balanced study, nobody's groups open until every judge has a lock or an override. An opening that's refused only for that names the judges who are still scoring, in the plan's order. One that any study would refuse gets the same refusal as there.
- An override ends a judge's scoring, as a lock does.
- An unlock takes back a lock or an override, any number of times. The judge is then scoring again, with the same sheet and scores, and whatever needs a lock or an override waits for a new one.
- An unlock is refused for an unknown judge, an unsigned stamp, a blank reason, a judge who is still scoring, a judge whose groups are open, and a balanced study in which anybody's are, in that order. A score that was changed after an opening wouldn't be blind, so a slip that's first seen in the key stays. Without balance, other judges' openings don't stop it, just as they don't stop a judge who is still scoring.
- In a balanced study with no repeats, the counts of each sample coming straight before each other one differ by one at most, or by two with an odd number of samples. They're equal if the judges are a multiple of the samples, or with an odd number, of twice the samples.
- Taken alone, a judge's order and the places of their twins are as hard to guess with balance as without. Which judge gets which order is drawn. The same random bytes give the same sheets and labeling list either way.
- The table of positions is made from the key's rows alone, and counts unscored servings. A serving's position is its place among its judge's rows. The groups are in the order A to Z, AA, AB and so on, and one is named if any of its rows is.
- Which samples are repeated is drawn for each judge. None is repeated again until all have been repeated as often.
- With three or more samples, none is served twice in a row. With two the order is free, since taking turns would give the repeats away.
- Keeping twins apart hints at which servings are repeats, though not at their sample. With three samples and one repeat, each end of the sheet has a twin two times in three.
- Whoever filled the cups may be able to name groups by their sizes, once every judge's groups are open. A plan avoids that if `repeats` is a multiple of the number of samples. A balanced one also does if `repeats` times the number of judges is.
- A code's last character is a check character, so with ten characters, three hold 91 codes and four hold 909, or a few less in the default alphabet. A `code_length` that's too short is refused, with the shortest that would do.
- If a code that's drawn is an earlier one upside down, just that code is drawn again. A code that turns into itself, or into something that isn't a code of the study, is kept.
- Codes are random, so an alphabet with vowels may spell words.
- An alphabet can't have spaces, invisible characters, characters that merge with their neighbors, or one letter in both cases. In a right-to-left script, such as Hebrew or Arabic, it has to be all letters or all digits, since a mix is reordered in print. A saved study keeps whatever alphabet it was drawn with.
- Look-alikes are known among digits and Latin, Greek and Cyrillic letters, and between a character and its wide or styled forms. In other scripts, and among signs, the coordinator has to choose with care.
- A typed code may be in either case, but for Turkish İ and ı, and have spaces around it. A misread one is refused, and never corrected by a guess.
- A name or a reason needs at least one character that can be seen. A `judge` argument has to be spelled as in the plan.
- A score has up to six decimal places, and is within a trillion of zero. The scale is the coordinator's business. A mean gap is rounded to six places, with halves going up.
- Anyone who signs may enter a score, lock, override a lock, unlock or open the key. So someone with both lists may enter scores, and a judge may unlock themselves, or override or take back another judge's lock. The log shows all of those. Each opening happens once, and so does each lock until it's taken back. A second try is refused.
- The log is in the order of the calls, even if the stamps' times aren't. It shows scores and codes, but no groups or samples.
- A study with right-to-left names prints from `csv()`, since in a printed table such a name can swap places with the numbers after it.
- In CSV, a ' goes before a name or a code that a spreadsheet might change or run. That's any with a digit, such as 036, MAR12 or Lot 4, unless it's a plain number. `score` doesn't take the ' off, so read a filled sheet with `csv.unescape_formula`.
- A saved study is refused if a key was added to it, taken out or repeated, or a time or any other string was reworded, even if it would mean the same. It's also refused, with the reason, if its samples' or judges' names or its log break a rule of its edition.
- A save says which edition of the rules it was drawn under, and one that doesn't is of the first. Loading draws it again and replays its log under that edition, so an edition's draw and its rules on names have to stay the same in later releases.
- A study in which a group name was passed over is refused by a release that doesn't pass names over, since that would rename its groups. So is a balanced study by a release that has no balance, since that would open it early, and a study with an unlock in its log by a release that has no unlocks. A release that has only the first edition refuses a later study that it would draw differently, and loads most others.
