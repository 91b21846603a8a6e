# Notes

## Open questions about the spec
None.

## Rules that must always hold
1. In the answer, every dancer has exactly one partner, and no two dancers would both leave theirs.
2. The printed puzzle has exactly one answer, and it's the one in the key.
3. Each reason in the key follows from the visible rankings and the earlier steps that it names.
4. A hard puzzle never has two dancers who are each other's first choice, even behind a blank.
5. The puzzle sheet doesn't give the answer away.
6. The same options and seed make the same puzzle or class, in later versions too, so a lost key can
   be made again.
7. The pictures show what the printed puzzle and key say, and all of it lies on the page.
8. No two sheets in a class have the same answer.
9. A sheet's marking entry, seed and key all belong to that sheet's puzzle.
10. Splitting into pages loses, repeats and cuts nothing.
11. Renaming changes only names: a seed gives the same lists, blanks, answer and steps.
12. A renamed dancer has the new name everywhere.
13. No two dancers in a puzzle have the same name, even on different sides.
14. A puzzle is marked `renamed` exactly when one of its dancers has a new name.
15. However a save ends, a puzzle's or class's files all come from one run.

## Other rules that a user would notice
- Leaders' usual names begin with A to M, and followers' with N to Z. They're the same in every puzzle.
- Without options, it makes a medium pairs puzzle for 5 couples, with a fresh seed below a million.
- In an easy puzzle, at most a third of the couples are each other's first choice.
- A hard pairs key has, for every two couples, about three or more steps whose two dancers aren't
  each other's best choice left.
- For n couples, n − 1 lists have blanks if it's easy, n if it's medium, and 3n/2 if it's hard.
  Halves are rounded down, here and in the length of a medium chain.
- A reader who fills in blanks need only assume that the printed couples are stable. A list has two
  blanks or none, and a dancer's partner is only blanked out if that partner is their first choice.
- A rankings key strikes out a name and a blank that it can't fill, and names the two dancers who
  would then leave their partners.
- In a key's tables, each step number is above its name and clear of it, whatever the names.
- A single puzzle's pictures are 800 wide and as tall as they need to be, and aren't split into pages.
- `--out` makes its folder if need be, always saves the key, and replaces files of the same name. It
  lists each on standard error once it's in place.
- A save writes all its files under hidden names that end in `.draft`, so it needs room for the old and
  the new together. A stopped run may leave those, and the next save of the same files removes them.
- A disk error after all the files are written, while they're put in place, may leave some missing.
- Runs that save in one folder take turns by locking it, so a folder that can't be read or locked is
  refused. So is a link, a folder or a read-only file that has a saved file's name.
- It exits with 2 for a wrong option, and with 1 if it can't save or print, even if that's the help.

### Other names
- `--rename` takes entries `OLD=NEW`, with commas between them and no spaces. If the option is given
  more than once, its entries make one list.
- OLD is a usual name, spelled as on a sheet, and is given only once. It always means the dancer who
  usually has it, so two dancers can swap names. NEW is a capital and one to three small letters, A to Z.
- An entry for a dancer who isn't in the puzzle has to follow those rules, and changes nothing.
- A dancer keeps their side, row and place in every list. Printed columns and a class's seeds are as
  they are with the usual names.
- `renamed` comes last in each heading that has the kind, level and size, so a marking list's has
  `class of 30, renamed`. The list of names is never shown, since it has the old ones.
- A value that can't be used is a wrong option. The message has `--rename`, and says what to correct.
- In a picture, a new name or a line that has one is drawn with narrower letters of the same height, if
  it might not fit. A marking entry that has one line with the usual names keeps to one line.

### A class set
- `--class N` makes 1 to 100 numbered sheets of one kind, level and size. More than 24 for pairs at
  4 couples is a wrong option, and the message gives 24. A refusal saves nothing and prints no sheet.
- Sheet 1 is the first seed's puzzle. Each next seed is tried in turn, and skipped if an earlier sheet
  has its answer, as the marking list writes it. After the largest seed comes 0.
- The sheets are printed in order, with an empty line between them. Each has `sheet 3` in place of
  `seed 42`, and then `Name: ` and 20 underscores. Standard error has `First seed 42`.
- Rankings sheets with the same names in their blanks stay in the class. The blanks are read in the
  marking list's order. Standard error has a line for each sheet that repeats an earlier one, with the
  first such sheet. The lines are in the later sheets' order, after `First seed` and before any `Saved`.
- `--key` adds the marking list in place of the reasons: `Answers`, and a line for each sheet with its
  number, seed and couples. For rankings it has each list with blanks, in the sheet's order, with the
  missing names from left to right.
- `--out` saves sheets.html, answers.html and keys.html in a folder such as
  pairs-medium-5-seed42-class30, in place of the two pictures. Each is a self-contained web page of
  SVG pages, with no scripts. Sheets and keys have all that a single puzzle's pictures have.
  Standard error lists each with that folder's name.
- A sheet has a line for a name. It takes one page up to 6 couples, and at most two beyond that, with
  both sides' lists on the first, so from 11 couples their rows are closer together. Neither
  sheets.html nor its printout shows a seed.
- The marking list and the keys show their seeds. The list for 30 pairs sheets at 5 couples takes one
  page.
- With a browser's usual settings, each page prints on one side of Letter or A4, with no empty sides.
  Each sheet and key starts a new page, and each of its pages says `Sheet 3, page 1 of 2`.
- No page break cuts a table, a card or a marking entry, or parts a heading from what it heads. Text
  is no smaller, for the page's width, than in a single puzzle's pictures.
