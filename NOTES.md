# Notes

## Open questions about the spec
None.

## Rules that must always hold
1. In the answer, every dancer has exactly one partner, and no two dancers would both leave theirs.
2. The printed puzzle has exactly one answer, and it's the one in the key.
3. Each reason in the key follows from the visible rankings and the earlier steps that it names.
4. A hard puzzle never has two dancers who are each other's first choice, even behind a blank.
5. The puzzle sheet doesn't give the answer away, so a class's sheets never show a seed.
6. The same options and seed make the same puzzle or class, in later versions too, so a lost key can
   be made again.
7. The pictures show what the printed puzzle and key say. Nothing in them is cut off or runs into
   anything else, whatever the names.
8. No two sheets in a class have the same answer.
9. A sheet's marking entry, seed and key all belong to that sheet's puzzle.
10. Splitting into pages loses and repeats nothing, and makes no text smaller for the page's width. No
    break cuts a table, a card or a marking entry, or parts a heading from what it heads.
11. Renaming changes only names, and changes them everywhere. The lists, blanks, answer, steps, rows,
    printed columns and a class's seeds are the same with any names.
12. No two dancers in a puzzle have the same name, even on different sides.
13. A puzzle is called `renamed` exactly when one of its dancers has a new name.
14. However a save ends, a puzzle's or class's files all come from one run.

## Other rules that a user would notice
### Puzzles
- Without options, it makes a medium pairs puzzle for 5 couples, with a fresh seed below a million.
- In an easy puzzle, at most a third of the couples are each other's first choice.
- A hard pairs key has, for every two couples, about three or more steps whose two dancers aren't
  each other's best choice left.
- For n couples, n − 1 lists have blanks if it's easy, n if it's medium, and 3n/2 if it's hard.
  Halves are rounded down, here and in the length of a medium chain.
- A reader who fills in blanks need only assume that the printed couples are stable. A list has two
  blanks or none, and a dancer's partner is only blanked out if that partner is their first choice.
- A rankings key strikes out a name and a blank that it can't fill, and names the two dancers who
  would then leave their partners.

### Classes
- Sheet 1 is the first seed's puzzle. Each next seed is tried in turn, and skipped if an earlier sheet
  has its answer, as the marking list writes it. After the largest seed comes 0.
- The sheets are printed in order, with an empty line between them. Each has `sheet 3` in place of
  `seed 42`, and then `Name: ` and 20 underscores.
- `--key` adds the marking list, headed `Answers`, in place of the reasons. A rankings entry has each
  list with blanks, in the sheet's order, with the missing names from left to right.
- The warning of sheets with the same names in their blanks reads the blanks in that order too. Each
  sheet that repeats an earlier one stays in the class, and gets one line, with the first such sheet.
  The lines are in the later sheets' order, after `First seed` and before any `Saved`.

### Other names
- If `--rename` is given more than once, its entries make one list.
- OLD is given only once, and always means the dancer who usually has that name. An entry has to be
  well formed even if its dancer isn't in the puzzle.
- `renamed` comes last in each heading that has the kind, level and size, so a marking list's has
  `class of 30, renamed`.

### Pictures and pages
- A single puzzle's pictures are 800 wide, and as tall as they need to be.
- In a key's tables, each step number is above its name.
- A new name that might not fit is drawn with narrower letters of the same height, and so is a line of
  text that has one.
- A class's files take the place of the two pictures. Each is a self-contained web page of SVG pages,
  with no scripts. Its sheets and keys have all that a single puzzle's pictures have.
- Each page prints on one side of the paper, with no empty ones between. Each sheet and key starts a new
  page, and each of its pages says `Sheet 3, page 1 of 2`.
- A class's sheet has both sides' lists on its first page, so from 11 couples their rows are closer
  together.
- A marking entry that has one line with the usual names has one with any names. The list for 30 pairs
  sheets at 5 couples takes one page.

### Saving
- `--out` makes its folder if need be, and replaces files of the same name. It lists each on standard
  error once it's in place, and a class's with their folder's name.
- A save writes all its files under hidden names that end in `.draft`, so it needs room for the old and
  the new together. A stopped run may leave those, and the next save of the same files removes them.
- A disk error after all the files are written, while they're put in place, may leave some missing.
- Runs that save in one folder take turns by locking it, so a folder that can't be read or locked is
  refused. So is a link, a folder or a read-only file that has a saved file's name.

### Exit codes
- It exits with 2 for a wrong option, and then saves nothing and prints no sheet. If a class has too
  many sheets, the message gives the limit. If names can't be used, it has `--rename`, and says what to
  correct.
- It exits with 1 if it can't save or print, even if that's the help.
