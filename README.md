# blindlabels

This is a Stet package for taste panels, graders and testing labs, whose judges are fairer when they can't tell what they're handling. It hides each sample behind random codes that are hard to confuse, gives each judge a separate set with secret repeats, and reveals the samples in recorded stages once the scores are locked. It does no input or output of its own, so you pass in the random bytes and the time.

## Running a study
Add the package with `stet add DIR lab/blindlabels`, where DIR is this folder. This program takes a study from its plan to the opened key.

```stet
import lab/blindlabels { Plan, Stamp, Study }

// A stamp says who is acting, and when.
fn signed(name: Str) -> Stamp { Stamp { by: name, at: Clock.now() } }

fn main() {
  // 1. Draw the study, from secret bytes that are new each time.
  plan = Plan { samples: ["Assam", "Ceylon", "Keemun"], judges: ["Ann"], repeats: 1 }
  var study = Study(plan, Random.bytes(32))

  // 2. Eve fills numbered cups, and Fay swaps the numbers for codes. Neither learns the key.
  Console.print("{study.take_filling_list(signed("Eve"))}")
  Console.print("{study.take_labeling_list(signed("Fay"))}")

  // 3. Ann scores the codes on her sheet, and locks her scores.
  sheet = study.sheet("Ann")
  Console.print("{sheet}")
  for code in sheet.codes { study.score("Ann", code, 7.5, signed("Ann")) }
  study.lock("Ann", signed("Ann"))

  // 4. Dee opens the key, first to anonymous groups and then to the samples' names.
  study.open_groups("Ann", signed("Dee"))
  Console.print("{study.key()}")
  study.open_identities("Ann", signed("Dee"))
  Console.print("{study.key()}")
}
```

It prints the two lists, Ann's sheet, and the key at each stage. Every run draws other codes and orders. To get just these, put `"0000000000000003"` in place of `Random.bytes(32)`, but never do that in a real study.

```text
Sample  Cup
Assam   3
Ceylon  1
Ceylon  4
Keemun  2

Cup  Judge  Code
1    Ann    925
2    Ann    992
3    Ann    247
4    Ann    343

Judge  Order  Code  Score
Ann    1      992   ________
Ann    2      925   ________
Ann    3      247   ________
Ann    4      343   ________

Judge  Code  Score  Group  Sample
Ann    992   7.5    A
Ann    925   7.5    C
Ann    247   7.5    B
Ann    343   7.5    C

Judge  Code  Score  Group  Sample
Ann    992   7.5    A      Keemun
Ann    925   7.5    C      Ceylon
Ann    247   7.5    B      Assam
Ann    343   7.5    C      Ceylon
```

demo/main.stet is a tasting with two judges, which also prints their consistency and the log.

## The calls and their rules
A call that's refused fails with the reason, and changes nothing.

| Call | What it does |
|-|-|
| `Plan { samples, judges, repeats, alphabet, code_length, balanced }` | It gives each judge every sample, and `repeats` more servings. The last three fields are optional. |
| `Alphabet("CFHJKMPRTX")` | It takes the characters for the codes, in any script. |
| `Study(plan, random)` | It draws a study from at least 16 random bytes. |
| `sheet(judge)` | It returns the judge's codes, in the order to serve them. |
| `take_filling_list(stamp)`, `take_labeling_list(stamp)` | They return each cup's sample, and each cup's code. A judge gets neither. |
| `override_split(reason, stamp)` | It lets the signer take both lists, which together are the whole key. |
| `score(judge, code, score, stamp)` | It enters or corrects a score. `unscored(judge)` lists the codes that are left. |
| `lock(judge, stamp)` | It ends the judge's scoring. If scores are missing, it needs `allow_unscored: true`. |
| `override_lock(judge, reason, stamp)` | It stands in for the lock, and also ends the judge's scoring. |
| `unlock(judge, reason, stamp)` | It takes back a lock or an override, so the judge can score again and needs a new one. It's refused once their groups are open, so check the scores in `log()` before you open. |
| `open_groups(judge, stamp)`, then `open_identities(judge, stamp)` | They open the judge's rows of the key, after a lock or an override. `stage(judge)` says how far the judge has got. |
| `key()` | It returns the rows that are open. |
| `key().consistency()` | It gives each judge's mean and widest gap between two scores for one sample. |
| `key().positions()` | It counts each group's opened servings at each position and in all, and names the group's sample if any row does. |
| `log()` | It returns who did what, and when. |
| `save()`, `Study.load(saved)` | They write the study as JSON, and read it back. |

**Codes.** By default a code has three digits, or more if the study needs them. No default code is another upside down, as 896 is 968 on a round lid. Only codes made of 0, 1, 6, 8 and 9 can be read that way, which leaves room for 90 codes of three digits and 905 of four. An alphabet can't have characters that merge or change places in print, such as digits with Hebrew letters. It can have common look-alikes, such as 0 with O, only if you pass `allow_look_alikes: true`.

**Names in a plan.** A plan can't have one name twice. Two names are one if they differ only in case, in the kind or number of their spaces, in invisible characters or in how an accent was typed, and I, ı, İ and i are one letter. So `Işık` is `IŞIK`, but `Lê` and `Lệ` can share a plan, as can `1.5%` and `15%`.

**Names for the lists.** For taking a list or overriding the split, only a name's letters and digits count, and any numeral, such as ②, is a digit. Accents on Latin or Greek letters don't count, but other scripts' marks do. So `O'Neil` is `O’Neil` and `Ayse` is `Ayşe`, but `राम` isn't `रमा`. A name with no letter or digit is compared as in a plan.

**Groups.** Each sample has one group, for all judges. The groups take the first names from A to Z, AA, AB and so on that aren't a word in any sample's name, so samples A, B and C are in groups D, E and F, in a random order. A word is a whole run of letters, of any script, with their accents, and is compared like a name in a plan. So `Recipe a` and `Lot-A2` rule out A, but `Assam` and `À` don't.

**Balance.** A score depends on when a sample is served and on what came before it, and by default each judge's order is drawn alone. To compare samples over the panel, put `balanced: true` in any plan.

| What's counted | Two counts differ by at most | They're equal if |
|-|-|-|
| Each sample's servings at one position | 1 | the judges are a multiple of the samples |
| Each sample's cups | 1 | judges times repeats is a multiple of the samples |
| How often one sample comes straight before another, with no repeats and an even number of samples | 1 | the judges are a multiple of the samples |
| The same, with an odd number of samples | 2 | the judges are a multiple of twice the samples |
| Each of the six orders of a triangle test, which has two samples and one repeat | 1 | the judges are a multiple of 6 |

In a balanced study, some judges' rows would give away the other orders, so nobody's groups open until every judge has a lock or an override. Until then, opening a finished judge's groups fails with `:others_still_scoring(judges)`. If someone won't finish, override their lock. An unlock starts that wait again, and after the first opening nobody can be unlocked.

**Printing.** Sheets, lists, the key and the table of positions are plain records that print as tables, and have `csv()` for a spreadsheet. In the printed key, labeling list and log, a right-to-left code has an invisible mark (U+200E) on each side to keep it in place.

**Saving.** A save loads if its values are the same, whatever its spacing, order of keys, escapes or way of writing a number, so it can pass through another JSON tool. A changed value is refused with `:damaged`.

### Limits
**Trust**
- The package keeps people blind, but can't bind the program that holds the study. Whoever has the random bytes, a save or a copy of the value can open a key of their own, with no trace in yours.
- Names and times in stamps are taken on trust.
- The draw uses Stet's SHA-256, which no cryptographer has reviewed.
- Restoring an earlier save undoes all that was done since, even an opening, without a trace. Someone who has seen the key could then change scores, so save after each opening, and only go on from the latest save.

**Codes and names**
- Only the default alphabet is checked for upside-down codes. `Alphabet("0123456789")` is that alphabet, but the same digits in another order aren't.
- Other spellings pass as two people, such as `Bob` and `Robert`, `Ann Lee` and `Lee, Ann`, `Müller` and `Mueller`, or one name in two scripts or in wide letters. So do `Søren` and `Soren`, since ø, ł and đ are letters of their own. Have everyone sign in one way.
- Two people whose names count as one share their lists and their override, so have one add an initial or a digit.
- A group may still resemble a sample. `样品A` and `SampleA` are each one word, and don't rule out group A unless you put a space before the letter. Nor does a Cyrillic А or a wide Ａ.
- A group name that's missing shows that some sample has that word, though not which group it's in.

**Balance**
- Neighbors aren't balanced when there are repeats.
- Judges who compare notes learn more than without balance. Taken alone, an order is as hard to guess, but it narrows down the others. Several judges, or all of a small panel, have their twins in the same places, so one who points out a twin gives it away for them all.
- The two lists don't wait, since the cups are prepared first. Someone who takes both knows every order.
- It's the servings that are balanced. If a judge is absent, the scores that are left may not be.

**Printing, saving and size**
- Print tables from left to right, and use `csv()` if a study has right-to-left names. In a table, such a name can swap places with the numbers after it, and pull the 3 off a code such as 3AC.
- `score` doesn't skip the marks around a printed code, so take codes from a sheet, a record, CSV or a save, which have none.
- A save is refused if a tool has rounded a score, as many do past 15 digits, or has reworded a time.
- A study of 100,000 servings takes one to eight seconds from the draw to a reload, balanced or not. Time grows in step with the samples and the judges, but a million repeats for one judge take minutes.
- The table of positions has a cell for each sample at each position. Printing it takes a tenth of a second for 1,000 samples, and 2 GB of memory for 5,000.

### Older saves
A study that an earlier release saved loads with the plan, alphabet, codes, orders, group names and log that it had, even if a new study couldn't have them.
- One code may be another upside down, and a balanced triangle test may not serve its six orders evenly.
- A group may have another sample's name.
- Its plan and log may break today's rules on names. Its later calls follow today's rules, and count the lists that were taken before.

## What's proved
These rules hold for every call that returns, in a new study or a loaded one, and take the claims of Stet's own libraries as given. They're about the records that calls return, and not how those print. The laws that compare calls are in proved.stet and src/secrecy.stet, and the rest are claims beside the code in src/.

**Codes**
- Any two codes of a study differ in at least two positions, and swapping neighboring characters never turns one into the other.
- With the default alphabet, no code of a new study is another upside down.
- With the same random bytes and as many servings for each judge, the sheets and the labeling list are the same whatever the samples are, and however many servings are repeats. Balance doesn't change them either.
- With the same random bytes, another alphabet or code length changes nobody's servings.

**The key and the lists**
- The key has a judge's rows only after a lock or override that hasn't been taken back, and then the opening of their groups. It then has a row for each of their codes, in the sheet's order, with the last score that was logged.
- Two rows share a group just when they share a sample. A row names its sample just when the judge's identities have been opened, which can only follow their groups.
- In a new study, no group's name is a word in a sample's name, and no call renames a group. With the same random bytes, listing the samples in another order leaves each code of a new study in the group of the same name.
- Each list has every cup once, and following both puts just the sample that the key names under each code. Every judge gets every sample, and as many repeats as the plan asks for.
- In a new call, a judge's stamp gets neither list. Any other signed stamp gets one, and gets the other only after signing `override_split`.
- Two studies that differ only in what's under their codes give the same sheets, stages, unscored codes, labeling list, refusals and log for the same calls, and their keys differ only in what has been opened. That covers the methods that src/secrecy.stet lists, and leaves out the plan, the filling list's rows, a save and how long a call takes.

**Balance**
- In a balanced study, any two samples' counts of servings differ by one at most, at each position and in all. So do the counts of a new balanced triangle test's six orders.
- A balanced study's key has no rows while any judge can still score. An opening that's refused only for that names just those judges, in the plan's order.

**Calls, the log and loading**
- A plan is accepted if it has samples and judges with distinct names, enough random bytes, and room for its codes.
- A score, a lock, an override of a lock, an unlock or an opening is accepted just when it's signed, is for one of the judges, comes at the right stage and has what it needs. A score needs a code on that judge's sheet, a lock needs every score or `allow_unscored`, and an override or an unlock needs a reason. With balance, opening groups needs every judge to have finished, and an unlock needs nobody's groups to be open.
- A judge's scores never change after their lock or override, unless an unlock is logged first. No judge is unlocked or scored once their groups are open, or with balance, once anybody's are.
- An unlock puts its judge back to scoring, and changes no score, code or order, and no other judge's stage.
- Each accepted change adds just its own event to the log. No call changes the draw or removes an event, and one that's refused changes nothing.
- A study that loads has the samples, judges, choice of balance and whole log that were read from the JSON. Every load draws the study again, and checks that draw against a fingerprint in the JSON.

## What's only tested
- The draw ends, is fair and is hard to guess, and it spreads repeats evenly and keeps them apart. The proofs would still hold if the cups were numbered in the order of serving, or group A were always the first sample.
- No digit, rank of a code, cup number or other judge's row hints at a sample or a repeat, and no group's name hints at its sample. One test looks for such links in 2,000 studies of one plan, which isn't balanced.
- Neighbors are balanced, and one judge's order is as hard to guess with balance as without.
- The room for codes is worked out rightly, and replacing an upside-down code changes no other.
- The rules on names hold: which spellings are one name or one person, what counts as blank, and how a name is split into words. The proofs know a person only by those rules.
- Codes stay apart in print, and a right-to-left code prints in order with its neighbors. The tests lay lines out by their own model of Unicode's rules.
- Typed codes are read rightly, other refusals give the right reason, and consistency, the table of positions and printing are right.
- A study comes back as it was saved and goes on as before, even if a JSON tool rewrote it or an earlier release saved it, and a damaged save is refused.
- Studies of 100,000 servings run from the draw to a reload, and their time grows in step with their size.
