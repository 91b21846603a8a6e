# Reviews

## 2027-01-08, at 9311149: no bug found

### What was tried
- **Puzzles.** A separate solver checked 60,000 printed puzzles, 1,000 random seeds for each kind, level
  and size: one answer, each reason and the steps that it cites, first choices, and the number of blanks
  and the length of their chain. The slowest took 0.6 s.
- **Classes and names.** 400 random recipes, alone and as a class, with all 26 dancers renamed, including
  swaps, very wide names and seeds at both ends of the range. Only the names changed in the text, the
  pictures and the pages. Each printed sheet and marking entry matched a run for its own seed.
- **Limits.** 120 classes that need all 24 answers at 4 couples came to an end. A class of 100 at
  13 couples, hard, took under 6 s for either kind.
- **Pictures.** Text was measured in Chromium, in Liberation Sans and DejaVu Sans, with usual and wide
  names and a 20-character seed. None left its box or page, or ran into its neighbor. Two renamed
  classes printed with one side for each page. No other browser was tried.
- **Options and files.** About 65 odd option values, a full or closed output, `--out` as a file, a link
  and a path with `..`, and four runs saving one class at once. One path was refused, with exit 1: it
  had `..` after a folder that didn't exist.

### For the owner to decide
README.md or NOTES.md allows each of these, so none is counted as a bug, but each could hurt a teacher.

1. **Saving again without `--rename` brings the old name back, with no warning.** Run
   `--seed 42 --rename Ben=Bo --out w`, and then `--seed 42 --out w`, as the line by the title suggests
   for a lost key. Both renamed pictures are replaced by ones that say Ben. After a swap such as
   `Ben=Ada,Ada=Ben`, the remade key looks as if it fits the sheet, but has "Ada & Pia" where the sheet's
   answer is "Ben & Pia". The ticket keeps headings and file names as they were. Should the key or
   standard error record the list?
2. **Classes with nearby seeds share nearly all their sheets.** `--class 30 --seed 1` and
   `--class 30 --seed 2`, as a teacher might choose for two sections, have 29 puzzles in common. Only
   README.md warns of it. Is that enough?
3. **One seed's two kinds give each other away, in a class too.** With `--class 30 --seed 42`, the
   rankings sheets print the answers to 26 of the 30 pairs sheets. For single puzzles, the lists were the
   same for 95 to 100 seeds in 100 at easy and medium, and 19 to 58 at hard (5 and 13 couples). The owner
   has already accepted this for single puzzles, with README.md's warning.
