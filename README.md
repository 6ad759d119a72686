# blindlabels

A Stet package for taste panels, graders and testing labs. It hides what each sample is behind random, hard-to-confuse codes, gives each judge a separate set with secret repeats, and reveals identities in recorded stages. It does no input or output of its own: you pass in the random bytes and the time.

Add it with `stet add DIR lab/blindlabels`, where DIR is this folder.

```stet
import lab/blindlabels { Plan, Stamp, Study }

fn signed(name: Str) -> Stamp { Stamp { by: name, at: Clock.now() } }

fn main() {
  plan = Plan { samples: ["Assam", "Ceylon", "Keemun"], judges: ["Ann", "Bo"], repeats: 2 }
  var study = Study(plan, Random.bytes(32))  // Use new, secret bytes for each study.

  // Eve fills numbered cups, and Fay swaps the numbers for codes. Neither learns the key.
  Console.print("{study.take_filling_list(signed("Eve"))}")
  Console.print("{study.take_labeling_list(signed("Fay"))}")

  sheet = study.sheet("Ann")
  Console.print("{sheet}")
  for code in sheet.codes { study.score("Ann", code, 7.5, signed("Ann")) }
  study.lock("Ann", signed("Ann"))

  study.open_groups("Ann", signed("Dee"))
  Console.print("{study.key()}")  // Ann's codes and scores, in groups A, B and C.
  study.open_identities("Ann", signed("Dee"))
  Console.print("{study.key()}")  // The same with the teas' names. Bo's rows are still shut.
}
```

demo/main.stet is a whole tasting, with each judge's consistency and the log.

| Call | What it does |
|-|-|
| `Plan { samples, judges, repeats, alphabet, code_length, balanced }` | Each judge gets every sample, and `repeats` more servings. By default a code is three digits, or more if the study needs them, and each judge's order is drawn alone. |
| `Alphabet("CFHJKMPRTX")` | Takes characters of any script. It refuses common look-alikes, such as 0 with O, unless you pass `allow_look_alikes: true`. It always refuses characters that would merge or change places in print, such as digits with Hebrew letters. |
| `Study(plan, random)` | Draws a study from at least 16 random bytes. |
| `sheet(judge)` | Returns the judge's codes, in the order to serve them. |
| `take_filling_list(stamp)`, `take_labeling_list(stamp)` | Return each cup's sample, and each cup's code. A judge gets neither. To take both, first sign `override_split(reason, stamp)`. |
| `score(judge, code, score, stamp)` | Enters or corrects a score. `unscored(judge)` lists the codes that are left. |
| `lock(judge, stamp)` | Ends the judge's scoring. If some scores are missing, it needs `allow_unscored: true`. |
| `override_lock(judge, reason, stamp)` | Stands in for the lock, and also ends the judge's scoring. |
| `unlock(judge, reason, stamp)` | Takes back a lock or an override, so the judge can correct scores or enter missing ones, and then needs a new one. It's refused once the judge's groups are open, or in a balanced study, anybody's, so check the scores in `log()` before you open. |
| `open_groups(judge, stamp)`, then `open_identities(judge, stamp)` | Open the judge's rows of the key. `stage(judge)` says how far they've got. In a balanced study, groups wait until nobody is scoring. |
| `key()` | Returns the rows that are open. Its `consistency()` gives each judge's mean and widest gap between two scores for one sample. |
| `key().positions()` | Returns the table of positions, for a report: each group in the key, its sample if any row names it, its opened servings at each position, and their total. |
| `log()` | Returns who did what, and when. |
| `save()`, `Study.load(saved)` | Write the study as JSON, and read it back. |

Sheets, lists, the key and the table of positions are plain records. They print as tables, and have `csv()` for a spreadsheet. Print them from left to right. In the printed key, the labeling list and the log, a code of a right-to-left script, such as Hebrew or Arabic, has an invisible mark (U+200E) on each side, which keeps it and its neighbors in order. Sheets, records, CSV and saves have none, so take a code from one of those, since `score` doesn't skip the marks. If a study has right-to-left names, print it from `csv()`. In a table, such a name can swap places with the numbers after it, and pull the 3 off a code such as 3AC.

**The package keeps people blind, but can't bind the program that holds the study.** Whoever has the random bytes, a saved study or a copy of the value can open a key of their own, with no trace in yours. Names and times in stamps are taken on trust. The draw uses Stet's SHA-256, which no cryptographer has reviewed.

## Codes upside down
On a round lid, 896 can be read as 968. So with the default alphabet, no code of a new study is another of its codes turned over. Only codes made wholly of 0, 1, 6, 8 and 9 turn over: they reverse, and 6 and 9 swap. That leaves room for 90 codes of three digits, and 905 of four.

Other alphabets get no such check, even if they have these digits, and nor does a study that was saved before this rule. `Alphabet("0123456789")` is the default alphabet, but the same digits in another order aren't.

## Names
A plan can't have one name twice. Two names are one if they differ only in case, in the kind or number of their spaces, in invisible characters or in how an accent was typed. I, ı, İ and i are one letter, so `Işık` is `IŞIK`. But `Lê` and `Lệ` can share a plan, and so can `1.5%` and `15%`.

For taking a list or overriding the split, only a name's letters and digits count. Spaces, signs, and accents on Latin or Greek letters make no difference, so `O'Neil` is `O’Neil`, and `Ayse Yildiz` is refused if `Ayşe Yıldız` is a judge. Other scripts' marks do, so `राम` isn't `रमा`. Any numeral counts as a digit, such as ② or Ⅳ. A name with no letter or digit, such as `★`, is compared as in a plan.

- **Other spellings still pass as two people:** `Bob` and `Robert`, `Ann Lee` and `Lee, Ann`, `Müller` and `Mueller`, or one name in two scripts or in wide letters. So do `Søren` and `Soren`, since Unicode takes ø, ł and đ for letters of their own. Have everyone sign in one way.
- Two people whose names count as one also share their lists and their override, so have one of them add an initial or a digit.
- A study that was saved before these rules loads with the plan and the log that it had, even if they break them. Its later calls follow these rules, and count the lists that were taken before.

## Balanced orders
A sample's score depends on when it's served, and on what came just before. If each order is drawn alone, a small panel may get one sample first many times, and another never. So put `balanced: true` in the plan when you'll compare the samples' scores over the panel, and can wait for the last judge before you open anything. Any plan can be balanced, and its sheets and labeling list stay the same.

| What's counted | Two counts differ by at most | They're equal if |
|-|-|-|
| Each sample's servings at one position, repeats included | 1 | the number of judges is a multiple of the number of samples |
| Each sample's cups | 1 | judges times repeats is a multiple of the number of samples |
| How often one sample comes straight before another, with no repeats and an even number of samples | 1 | the number of judges is a multiple of the number of samples |
| The same, with an odd number of samples | 2 | it's a multiple of twice the number of samples |
| Each of the six orders of a triangle test, which is two samples and one repeat | 1 | the number of judges is a multiple of 6 |

So six samples come out exact with 6, 12 or 18 judges. Five do with 10 or 20, or with 5 or 15 if neighbors don't matter.

Some judges' rows would give away the orders of the rest, so nobody's groups open until every judge has a lock or an override. Until then, opening the groups of a judge who has finished fails with `:others_still_scoring(judges)`. If someone won't finish, override their lock. An unlock starts the wait again, and after the first opening nobody can be unlocked.

- Neighbors aren't balanced when there are repeats.
- A triangle test that was saved before its six orders were balanced keeps the orders that it had.
- Judges who compare notes can learn more than without balance. Taken alone, an order is as hard to guess, but one judge's order narrows down the others', and several judges have their twins in the same places.
- A small balanced panel may have all its twins in the same places, so one judge who points out a twin gives it away for everyone.
- The wait is for the key, and not for the two lists, since the cups have to be prepared first. Someone who signs `override_split` and takes both knows every order.
- It's the servings that are balanced. If a judge is absent, the scores that are left may not be.

## The groups' names
Groups are named from the series A to Z, AA, AB and so on. A name is passed over if it's a word in any sample's name, and the groups take the first names that are left. So samples A, B and C are in groups D, E and F, in a random order. A word is a whole run of letters, of any script, with their accents, so a digit, a space or a sign ends one. Case and invisible characters make no difference, and İ and ı count as I. "Recipe a" and "Lot-A2" both rule out A, and "Assam" and "À" don't.

- `样品A` and `SampleA` don't rule out group A, since each is one word. Put a space before the letter.
- No rule can foresee every likeness. A sample that's named with a Cyrillic А, or a wide Ａ, doesn't rule out the Latin A.
- The names that are missing show that some sample has those words, but not which group it's in.
- A saved study keeps the group names that it had. If it was saved before this rule, a group may have another sample's name.

## Saves
A save loads if its values are the same, whatever its spacing, order of keys, escapes or way of writing a number. So it can pass through another JSON tool, and `5.0` will do for `5.000000`. A changed value is refused with `:damaged`. That includes a score that a tool has rounded, as many do past 15 digits, and a time that it has reworded.

Restoring an earlier save undoes an opening without a trace, along with all else that was done since. Scores can then be changed by someone who has seen the key, so save after each opening, and only go on from the latest save.

## What's proved
These hold for every call that returns, in a new study or a loaded one, and take the claims of Stet's own libraries as given. They're about the records that the calls return, and not how those are printed. Three gaps are shared by several rules:
- That the draw is hard to guess is only tested. The proofs would still hold if the cups were numbered in the order of serving, or group A were always the plan's first sample.
- The rules know a person only by the name in the stamp, so another spelling can pass as another person. Which spellings count as one name, or as one person, is only tested.
- What counts as blank, how a name is split into words and how a typed code is read are only tested too.

**Codes**
- Any two codes of a study, on one sheet or on two, differ in at least two positions, and swapping neighboring characters never turns one into the other.
- With the default alphabet, no code of a new study is another of its codes upside down. That the rule changes no other code is only tested.
- Codes don't depend on what's served. With the same random bytes and as many servings for each judge, the sheets and the labeling list are the same whatever the samples are, and however many of the servings are repeats.
- Nor does what's served depend on the codes. With the same random bytes, another alphabet or code length changes nobody's servings.

**The key and the lists**
- The key has rows for a judge only after a lock or override of theirs that hasn't been taken back, and then the opening of their groups. It then has one row for each of their codes, in the sheet's order, with the last score that was logged.
- Two rows share a group just when they share a sample. A row names its sample just when the judge's identities have been opened, which can only follow their groups.
- In a newly drawn study, no group has a name that's a word in a sample's name. No call on a study renames a group.
- With the same random bytes, listing the samples in another order leaves each code of a new study in the group of the same name.
- Each list has every cup once. Following both puts the sample that the key names under each code, and no other.
- Every judge gets every sample, by the lists and by the opened key, and as many extra servings as the plan asks for.
- A stamp in a judge's name gets neither list. Any other signed stamp gets one, but a person who has taken one list gets the other only after signing `override_split`. That's about new calls, since an older save's log may break today's rule on names.

**Balance**
- In a balanced study, any two samples' counts of servings differ by one at most, at each position and in all.
- In a new balanced triangle test, any two of the six orders' counts differ by one at most.
- Its key has no rows while any judge can still enter a score. Nothing is opened until every judge has a lock or override that hasn't been taken back. An opening that's refused only for that names just the judges who are still scoring, in the plan's order.
- With the same random bytes, the sheets and the labeling list are the same with balance as without.

**What stays hidden**
- Take two studies that differ only in what's under their codes, and make the same calls on both. They give the same sheets, stages, unscored codes, labeling list, refusals and log, and their keys differ only in a group or a sample that has been opened.
- That leaves out the plan, the filling list's rows and a saved study, which are meant to name samples, and how long a call takes. It covers the methods that src/secrecy.stet lists, which are all the others today.

**Calls and the log**
- A score, a lock, an override of a lock, an unlock or an opening has to be signed, be for one of the judges and come at the right stage. It's then accepted, unless it lacks one of these:
  - A score needs a code on that judge's sheet.
  - A lock needs a score for every code, or `allow_unscored`.
  - An override or an unlock needs a reason.
  - In a balanced study, opening groups needs every judge to have finished, and an unlock needs nobody's groups to be open.
- A judge's scores never change after their lock or override, unless an unlock is logged first.
- An unlock puts its judge back to scoring, and changes no score, code or order, and no other judge's stage. Its event has who, when and why.
- No judge is unlocked, or has a score entered, once their groups have been opened, or in a balanced study, once anybody's have.
- A plan is accepted if it has samples and judges with distinct names, enough random bytes, and room for its codes. Working out that room is only tested.
- Each score, lock, override, unlock, opening or list that's accepted adds just its own event to the log. No method changes the draw or removes anything from the log, and one that's refused changes nothing.

**Loading**
- A study that loads has the samples, judges, choice of balance and whole log that were read from the JSON. Every load draws the study again, and checks that draw against a fingerprint in the JSON.
- Saving, and reading the JSON, are only tested, so it isn't proved that a study comes back as it was saved.

The laws that compare calls are in proved.stet and src/secrecy.stet. The rest are claims in src/study.stet, src/balance.stet, src/groups.stet, src/logbook.stet and src/saving.stet.

## What's only tested
- That the draw ends, that it's fair, and that repeats are spread evenly and kept apart.
- That neighbors are balanced, and that one judge's order in a balanced study is as hard to guess as in any other.
- That no digit, rank of a code, cup number or other judge's row hints at a serving's sample or at a repeat, and no group's name at its sample. One test looks for such links in 2,000 studies of one plan, which isn't balanced.
- That codes stay apart in print: an alphabet has no common look-alikes, and no characters that merge or change places.
- That a right-to-left code and its neighbors print in order. The tests lay lines out by their own model of Unicode's rules.
- Which refusal a call gets in other cases, reading typed codes, consistency, the table of positions and printing.
- That a saved study loads, with the scores, log and group names that it had, and goes on as if it had never been saved, that it does so after a JSON tool has rewritten it or if an earlier release saved it, and that a damaged one is refused.
- Size: a study of 100,000 servings takes one to eight seconds, balanced or not, from the draw to a reload. Time grows in step with the samples and the judges, but a million repeats for one judge take minutes. The table of positions has a cell for each sample at each position, so it grows with their product: printing it takes a tenth of a second for 1,000 samples, and 2 GB of memory for 5,000.
