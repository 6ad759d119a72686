# blindlabels

A Stet package for taste panels, graders and testing labs. It hides what each sample is behind random, hard-to-confuse codes, gives each judge a separate set with secret repeats, and reveals identities in recorded stages. It does no input or output of its own: you pass in the random bytes and the time.

Add it with `stet add DIR lab/blindlabels`, where DIR is this folder.

```stet
import lab/blindlabels { Plan, Stamp, Study }

fn signed(name: Str) -> Stamp { Stamp { by: name, at: Clock.now() } }

fn main() {
  plan = Plan { samples: ["Assam", "Ceylon", "Keemun"], judges: ["Ann", "Bo"], repeats: 2 }
  var study = Study(plan, Random.bytes(32))  // Use new, secret bytes for each study.

  // Eve fills numbered cups, and Fay swaps the numbers for codes. Neither learns the key.
  Console.print("{study.take_filling_list(signed("Eve"))}")
  Console.print("{study.take_labeling_list(signed("Fay"))}")

  sheet = study.sheet("Ann")
  Console.print("{sheet}")
  for code in sheet.codes { study.score("Ann", code, 7.5, signed("Ann")) }
  study.lock("Ann", signed("Ann"))

  study.open_groups("Ann", signed("Dee"))
  Console.print("{study.key()}")  // Ann's codes and scores, in groups A, B and C.
  study.open_identities("Ann", signed("Dee"))
  Console.print("{study.key()}")  // The same with the teas' names. Bo's rows are still shut.
}
```

demo/main.stet is a whole tasting, with each judge's consistency and the log.

| Call | What it does |
|-|-|
| `Plan { samples, judges, repeats, alphabet, code_length }` | Each judge gets every sample, and `repeats` more servings. By default a code is three digits, or more if the study needs them. |
| `Alphabet("CFHJKMPRTX")` | Takes characters of any script. It refuses common look-alikes, such as 0 with O, unless you pass `allow_look_alikes: true`. |
| `Study(plan, random)` | Draws a study from at least 16 random bytes. |
| `sheet(judge)` | Returns the judge's codes, in the order to serve them. |
| `take_filling_list(stamp)`, `take_labeling_list(stamp)` | Return each cup's sample, and each cup's code. A judge gets neither. To take both, first sign `override_split(reason, stamp)`. |
| `score(judge, code, score, stamp)` | Enters or corrects a score. `unscored(judge)` lists the codes that are left. |
| `lock(judge, stamp)` | Makes the scores final. If some are missing, it needs `allow_unscored: true`. |
| `override_lock(judge, reason, stamp)` | Stands in for the lock, and also ends the judge's scoring. |
| `open_groups(judge, stamp)`, then `open_identities(judge, stamp)` | Open the judge's rows of the key. `stage(judge)` says how far they've got. |
| `key()` | Returns the rows that are open. Its `consistency()` gives each judge's mean and widest gap between two scores for one sample. |
| `log()` | Returns who did what, and when. |
| `save()`, `Study.load(saved)` | Write the study as JSON, and read it back. |

Sheets, lists and the key are plain records. They print as tables, and have `csv()` for a spreadsheet.

**The package keeps people blind, but can't bind the program that holds the study.** Whoever has the random bytes, a saved study or a copy of the value can open a key of their own, with no trace in yours. Names and times in stamps are taken on trust. The draw uses Stet's SHA-256, which no cryptographer has reviewed.

## What's proved
These hold for every call that returns, and take the claims of Stet's own libraries as given.
- Any two codes of a study, on one sheet or on two, differ in at least two positions, and swapping neighboring characters never turns one into the other.
- With the same random bytes, changing the samples' names or their order changes no sheet.
- The draw gives each judge every sample, and as many extra servings as the plan asks for.
- The key has a row for a judge only if the log has their lock or override, and after it the opening of their groups. The row's `sample` is filled in only if the log also has the opening of their identities.
- A judge's scores never change after their lock or override.
- Taking a list is always logged, and a name that has taken both has signed an override.
- No method changes the draw or removes anything from the log, and one that's refused changes nothing.

## What's only tested
- That the draw ends, that it's fair, and that repeats are spread evenly and kept apart.
- That the calls that should be accepted are, and that groups come before identities.
- That the key has all the rows that were opened, with the right groups and samples, and agrees with the two lists. That judges are refused the lists.
- Look-alikes, reading typed codes, consistency, printing, saving and loading.
- Size: a study of 100,000 servings takes one to five seconds, from the draw to a reload.
