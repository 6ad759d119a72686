# Notes

## Open questions
- **Who puts the codes on the cups?** Someone has to before any score exists, but SPEC.md reveals identities only after a lock or an override. So the job is split between two lists: one gives each sample a lot number, and the other gives each lot its codes. Together they are the whole key, so one person gets both only after a recorded override, and a judge gets neither.
- **Do anonymous groups wait for the lock too?** SPEC.md only says that identities do. Groups show which servings are repeats, so here they wait as well.
- **Are groups the same for all judges?** Here they are, so that an analyst can compare judges while still blind. The price is that one judge's identities name the groups of every judge whose groups are open. Those judges have all finished scoring.
- **May a judge go on scoring after an override?** Here they may not, since those scores wouldn't be blind.

## Rules that must always hold
1. One misread character, or two neighbors swapped, never turns a code into another code of the study, on the same sheet or on another judge's.
2. A code says nothing about which sample it's on.
3. Every judge gets every sample, and the repeats look like any other serving.
4. Nobody sees a judge's groups or identities until that judge's scores are locked or an override is on record.
5. No score changes once the judge could have seen the key.
6. Every score, lock, override and opening is on record, in order, and nothing leaves the record.
7. A saved study comes back with the same key, scores and record, or not at all.
