# Reviews

## 2027-01-08, at 307fc14
One bug was found. Below, "the seed" is the 16 random bytes of the text `0000000000000003`, and "the teas" are Assam, Ceylon and Keemun.

### What was tried
A separate program added the package and called it. Apart from what's listed below, every answer was right.
- 2,970 balanced plans, with 1 to 11 samples, 1 to 45 judges and up to 12 repeats, each counted against README.md's table and reloaded.
- Unlocks before and after openings, and by a judge or by someone with both lists.
- Names in other cases and spellings, names that resemble formulas, numbers or groups, and line breaks in names and reasons. Extreme scores and times. All were printed or reloaded where that applies.
- Alphabets of signs, of Turkish or Hebrew letters, of two letters and of 3,000 characters, and 8,012 codes read back from CSV. No Turkish code that was typed in lower case put its score on another code, in 4,000 tries.
- Saves with a line break or a byte-order mark added, which load, and one written twice over, which is refused.
- Size: a million servings took 12 s from the draw to a reload, and 100,000 judges took 2 s. A million repeats for one judge took four minutes, as README.md warns.

### Bugs
**1. A Turkish name in another case passes as another person, so a judge gets a list, and one helper gets both with no override.**
- Input: the teas, the judges `Ayşe Yıldız` and `Bo`, 1 repeat and the seed. Call `take_filling_list` or `take_labeling_list` with a stamp by `AYŞE YILDIZ`, which is that name in capitals.
- Right answer: `:judge_cannot_prepare`, as `ANN` gets when `Ann` is a judge. NOTES.md says that two names that differ only in case are the same name, "in a plan and when a list is taken". Its exception for İ and ı is only for typed codes.
- What it did: it returned the list, with all eight cups.
- With the judges Ann and Bo, `Ayşe Yıldız` took the filling list and `AYŞE YILDIZ` then took the labeling list. That should be `:has_other_list`. She got the whole key before any lock, and the log has no override.
- A plan with both spellings as judges and as samples is accepted, and should be `:repeated_name`. All three also happen with `Işık` and `IŞIK`, `İpek` and `ipek`, and `Ali` and `ALİ`.

### For the owner to decide
These are as README.md or NOTES.md allows, or nearly so, but could hurt a user.
1. **Other everyday spellings of a name pass as two people,** with the same results as in the bug. Seen with `O'Neil` and `O’Neil` (the apostrophe that a phone types), `Νίκος` and `ΝΙΚΟΣ` (Greek capitals drop the accent), `山田 太郎` and `山田太郎`, `Ștefan` and `Ştefan`, and `Anne-Marie` with a plain and a non-breaking hyphen.
2. **Someone who knows the key can change a locked score.** Dee overrode the split and took both lists. Bo scored and locked, and Ann's identities were opened. Bo then unlocked himself, and Dee changed his 5 for 968 to 9 and locked again. The key shows a plain 9, and only the log tells.
3. **A slip that's first seen in the key can't be corrected.** Once Ann's groups were open, her unlock was refused. This is NOTES.md's open question.
4. **A small balanced panel has all its twins in the same places.** README.md says "several judges". With 6 samples, 6 judges, 2 repeats and the seed, all six had twins at servings 1 and 5, and at 3 and 7. One judge who spots a twin and says so gives it away for the whole panel.
5. **Some Latin and Cyrillic letters of the very same shape pass the look-alike check,** though NOTES.md only tells the coordinator to take care in other scripts. `Alphabet("AYҮ")`, whose last letter is the Kazakh U+04AE, is accepted. With 8 samples, 1 judge, 2 repeats and the seed, the sheet has `ҮҮҮA` and `YYҮA`, which print alike. I with U+04C0, h with U+04BB, and Đ with Ð are accepted too. Few alphabets would mix these.
6. **Whoever filled the cups can name a group by its size.** With the teas, Ann and Bo, 1 repeat and the seed, only Assam has two cups, and only group B has two servings. NOTES.md gives this as settled.
