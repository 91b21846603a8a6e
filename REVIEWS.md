# Reviews

## 2027-01-08, at 9311149: no bug found

### What was tried
- **Puzzles.** A separate solver checked 60,000 printed puzzles, 1,000 random seeds for each kind, level
  and size: one answer, each reason and the steps that it cites, first choices, and the number of blanks
  and the length of their chain. The slowest took 0.6 s.
- **Classes and names.** 400 random recipes, alone and as a class, with all 26 dancers renamed, including
  swaps, very wide names and seeds at both ends of the range. Only the names changed in the text, the
  pictures and the pages. Each printed sheet and marking entry matched a run for its own seed.
- **Limits.** 120 classes that need all 24 answers at 4 couples came to an end. A class of 100 at
  13 couples, hard, took under 6 s for either kind.
- **Pictures.** Text was measured in Chromium, in Liberation Sans and DejaVu Sans, with usual and wide
  names and a 20-character seed. None left its box or page, or ran into its neighbor. Two renamed
  classes printed with one side for each page. No other browser was tried.
- **Options and files.** About 65 odd option values, a full or closed output, `--out` as a file, a link
  and a path with `..`, and four runs saving one class at once. One path was refused, with exit 1: it
  had `..` after a folder that didn't exist.

### For the owner to decide
README.md or NOTES.md allows each of these, so none is counted as a bug, but each could hurt a teacher.

1. **Saving again without `--rename` brings the old name back, with no warning.** Run
   `--seed 42 --rename Ben=Bo --out w`, and then `--seed 42 --out w`, as the line by the title suggests
   for a lost key. Both renamed pictures are replaced by ones that say Ben. After a swap such as
   `Ben=Ada,Ada=Ben`, the remade key looks as if it fits the sheet, but has "Ada & Pia" where the sheet's
   answer is "Ben & Pia". The ticket keeps headings and file names as they were. Should the key or
   standard error record the list?
2. **Classes with nearby seeds share nearly all their sheets.** `--class 30 --seed 1` and
   `--class 30 --seed 2`, as a teacher might choose for two sections, have 29 puzzles in common. Only
   README.md warns of it. Is that enough?
3. **One seed's two kinds give each other away, in a class too.** With `--class 30 --seed 42`, the
   rankings sheets print the answers to 26 of the 30 pairs sheets. For single puzzles, the lists were the
   same for 95 to 100 seeds in 100 at easy and medium, and 19 to 58 at hard (5 and 13 couples). The owner
   has already accepted this for single puzzles, with README.md's warning.

## 2027-01-08, at dab9ec6: no bug found

This review looked where the one above didn't. That one's three points for the owner still stand.

### What was tried
- **Rare seeds, for a search that never ends or a check that fails.** Classes were made from every
  fresh seed, 0 to 999,999, at 4 and 5 couples: rankings at each level, and hard pairs. Easy and medium
  pairs weren't run apart, since rankings begin by inventing and solving the same lists. From 6 to
  13 couples it was 2 million puzzles in all, and at least 2,000 for each of those four at each size.
  None hung or panicked. The slowest class of 100 took 8 s, on a busy machine.
- **What the pairs levels promise.** In 3,000 puzzles, a separate solver found that pairing off best
  choices finishes every easy one and no medium one. The keys have the right number of harder steps.
- **Printing.** Both kinds, at every size, were printed by Chromium on Letter and A4, and each side had
  just its own page's words. So did the largest class, on the default paper: its 1,201 pages of keys
  took 4 minutes. A sheet's PDF has no seed in its properties. Three renamed pictures were checked by
  eye. No other browser was tried.
- **Names that clash.** 4,000 random lists, with chains, repeats, absent dancers, words such as Not and
  So, and `--rename` given twice. The 2,282 with a clash or a repeat were refused, and the rest changed
  only the names.
- **Saves that go wrong.** A run killed while saving, a write that fails partway, a link, pipe or folder
  in place of a saved file, odd folder names, and a closed or full standard error. No file was left
  cut short, and nothing outside the folder was changed.

### For the owner to decide
None breaks a rule as the tickets or NOTES.md state it, so none is counted as a bug.

1. **A small hard puzzle's answer is sometimes just one side's first choices.** With
   `--level hard --seed 11003`, the leaders' 1st column is Pia, Rex, Ned, Quin, Ola, and so is the answer.
   A student who tries that first is done, though the key takes 20 steps. Of 2,000 hard pairs puzzles at
   each size, it was so for 158 at 4 couples, 32 at 5, 6 at 6, and none at 7 or 8. Medium is much the
   same. Redrawing these would change their seeds' puzzles (rule 6). Should README.md suggest 7 couples
   or more for graded work?
2. **In a small rankings class, copying can work.** With `--kind rankings --level easy --couples 4
   --class 30 --seed 29000`, sheets 5 and 18 both have Quin, Ned, Quin, Pia, Ada, Cal in their blanks,
   from the top down. The blanks are in different dancers' rows, so the ticket counts the answers as
   different. Of 200 easy classes of 30, 15 had such a pair at 4 couples, and none at 5.
3. **A save that stops partway can leave new sheets beside old keys.** Save a class, save it again with
   `--rename Ben=Ada,Ada=Ben`, and stop the run while it's on keys.html. The sheets and marking list have
   the swap, and the keys don't. A failed write does the same, but says so and exits with 1. Nothing in
   the folder shows it afterward. Saving again mends it.
