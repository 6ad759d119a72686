# Reviews

## 2027-01-08, at 307fc14
One bug was found. Below, "the seed" is the 16 random bytes of the text `0000000000000003`, and "the teas" are Assam, Ceylon and Keemun.

### What was tried
A separate program added the package and called it. Apart from what's listed below, every answer was right.
- 2,970 balanced plans, with 1 to 11 samples, 1 to 45 judges and up to 12 repeats, each counted against README.md's table and reloaded.
- Unlocks before and after openings, and by a judge or by someone with both lists.
- Names in other cases and spellings, names that resemble formulas, numbers or groups, and line breaks in names and reasons. Extreme scores and times. All were printed or reloaded where that applies.
- Alphabets of signs, of Turkish or Hebrew letters, of two letters and of 3,000 characters, and 8,012 codes read back from CSV. No Turkish code that was typed in lower case put its score on another code, in 4,000 tries.
- Saves with a line break or a byte-order mark added, which load, and one written twice over, which is refused.
- Size: a million servings took 12 s from the draw to a reload, and 100,000 judges took 2 s. A million repeats for one judge took four minutes, as README.md warns.

### Bugs
**1. A Turkish name in another case passes as another person, so a judge gets a list, and one helper gets both with no override.**
- Input: the teas, the judges `Ayşe Yıldız` and `Bo`, 1 repeat and the seed. Call `take_filling_list` or `take_labeling_list` with a stamp by `AYŞE YILDIZ`, which is that name in capitals.
- Right answer: `:judge_cannot_prepare`, as `ANN` gets when `Ann` is a judge. NOTES.md says that two names that differ only in case are the same name, "in a plan and when a list is taken". Its exception for İ and ı is only for typed codes.
- What it did: it returned the list, with all eight cups.
- With the judges Ann and Bo, `Ayşe Yıldız` took the filling list and `AYŞE YILDIZ` then took the labeling list. That should be `:has_other_list`. She got the whole key before any lock, and the log has no override.
- A plan with both spellings as judges and as samples is accepted, and should be `:repeated_name`. All three also happen with `Işık` and `IŞIK`, `İpek` and `ipek`, and `Ali` and `ALİ`.

### For the owner to decide
These are as README.md or NOTES.md allows, or nearly so, but could hurt a user.
1. **Other everyday spellings of a name pass as two people,** with the same results as in the bug. Seen with `O'Neil` and `O’Neil` (the apostrophe that a phone types), `Νίκος` and `ΝΙΚΟΣ` (Greek capitals drop the accent), `山田 太郎` and `山田太郎`, `Ștefan` and `Ştefan`, and `Anne-Marie` with a plain and a non-breaking hyphen.
2. **Someone who knows the key can change a locked score.** Dee overrode the split and took both lists. Bo scored and locked, and Ann's identities were opened. Bo then unlocked himself, and Dee changed his 5 for 968 to 9 and locked again. The key shows a plain 9, and only the log tells.
3. **A slip that's first seen in the key can't be corrected.** Once Ann's groups were open, her unlock was refused. This is NOTES.md's open question.
4. **A small balanced panel has all its twins in the same places.** README.md says "several judges". With 6 samples, 6 judges, 2 repeats and the seed, all six had twins at servings 1 and 5, and at 3 and 7. One judge who spots a twin and says so gives it away for the whole panel.
5. **Some Latin and Cyrillic letters of the very same shape pass the look-alike check,** though NOTES.md only tells the coordinator to take care in other scripts. `Alphabet("AYҮ")`, whose last letter is the Kazakh U+04AE, is accepted. With 8 samples, 1 judge, 2 repeats and the seed, the sheet has `ҮҮҮA` and `YYҮA`, which print alike. I with U+04C0, h with U+04BB, and Đ with Ð are accepted too. Few alphabets would mix these.
6. **Whoever filled the cups can name a group by its size.** With the teas, Ann and Bo, 1 repeat and the seed, only Assam has two cups, and only group B has two servings. NOTES.md gives this as settled.

## 2027-01-08, second review, at 87f032c
No new bug was found. The code hasn't changed since the review above, so its bug is still open. "The seed" and "the teas" are as there, and "the tea study" has those, the judges Ann and Bo, and 1 repeat.

### What was tried
Separate programs added the package and called it, looking where the first review didn't. Apart from what's listed below, every answer was right.
- Saves across releases: 640 studies from each of five commits (57aab90, d48a978, 5bc1e23, e1df1cf and this one), loaded by all five. Each came back the same in its own and every later one. An earlier one gave the same study or refused it, as NOTES.md says.
- 360,000 random scores, locks, overrides, unlocks and openings, with reloads among them, against a separate model. It checked what was accepted, the key, consistency and the table of positions after each call.
- 72,000 studies of 12 plans, with and without balance. No code's first or last digit, or cup's number, hinted at a sample, a group or a repeat, and no group's name at its sample.
- 193,856 names made of quotes, commas, signs, digits and line breaks, read back from all five kinds of CSV and from a save.
- Each character below U+1FFFF in a name, in its other case and with its accent typed apart. Only the Turkish ı of the bug above made a second name. In a typed code, a letter whose capital is two characters, as ß's is SS, is refused in that form.
- The package's tests as JavaScript and as Wasm, README.md's example, and an importer's `stet run`, `stet test` and `stet release`.
- Size: 20,000 samples, 8,000 judges, 20,000 repeats, codes of 1,000 characters, 11,172 Hangul syllables and names of 150 KB each took under a second. Using all 90,909 codes of six digits took 2 s.

### For the owner to decide
These are as the documents allow, but could hurt a user.
1. **A code that's read upside down can be another code.** 896 and 968 are each other turned over, as on a round lid, and both are codes of the default alphabet. With the tea study's plan and the bytes `0000000000000118`, Ann has Keemun under 896 and Ceylon under 968. A second score for 968 replaced the first, and only the lock's refusal showed that 896 had none. If she swaps the two, nothing shows it. With 6 samples, 6 judges and 2 repeats, some judge had both in 4% of 3,000 studies. They're the only such pair of three digits. Four digits have more, such as 1899 and 6681.
2. **A group can still be taken for a sample if no space comes before the sample's letter,** which is usual in Chinese and Japanese. In the tea study with the samples `样品A`, `样品B` and `样品C` ("sample A" and so on), group A was 样品C, B was 样品A and C was 样品B. The same happened with `サンプルA` and `SampleA`, and with the Russian `Образец А`, whose letter is Cyrillic. README.md's rule on words allows all of these.
3. **Balance doesn't spread the odd cup of a triangle test, and makes the worst case likelier.** With the samples Old and New, 6 judges, 1 repeat, `balanced: true` and the bytes `0000000000000016`, every judge's odd cup came first, and the table of positions showed 3 in every cell. All six had it in one place in 10% of 3,000 balanced studies, against 0.4% without balance. Only 23% had each of the six orders once, as such a test usually does.
4. **A save that passes through another JSON tool is refused, and with it the key.** The tea study with some scores was read and written by Python's `json`, with the same order and spacing. That turned `5.000000` into `5.0`, and loading said "this isn't a saved study, or it has been changed". NOTES.md says so, but README.md only calls it JSON, and doesn't say to store it as exact text.
5. **An earlier save undoes an opening without a trace.** The tea study was saved after Ann scored, and then locked and opened. From that save, her 5 for 343 became 9, and the study was locked and opened again. Its log shows an ordinary correction before the lock. README.md warns of a program that means to cheat, but restoring a backup does the same.
6. **Bytes that are used twice give the same key, with no warning.** The tea study and one of Rye, Oat and Spelt, both with the seed, had the same sheets, groups and twins. Ann's first key tells her which codes are twins in the second. README.md does say to use new bytes.
7. **A Hebrew alphabet moves the scores in the printed key, even if no name runs from right to left.** README.md only warns about names. In the tea study with `Alphabet("אבגשל")`, Unicode's ordering (by FriBidi) puts each score under Code and each code under Score, and shows -2 as `2-`. The log, which has no `csv()`, does the same. Sheets were right.
8. **Samples that differ only in case can't share a plan,** even where the case is the difference, as in the genotypes `Aa` and `AA`, or `10 mU` and `10 MU`. The refusal says "AA is listed twice".
