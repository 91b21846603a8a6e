# Notes

## Open questions about the spec
- **May two puzzles with one seed give each other away?** Today they can. With `--seed 1`, the rankings
  sheet prints the couples that the pairs sheet asks for, and the pairs sheet prints what's behind the
  blanks. That's so for most seeds at easy and medium, and for some at hard. Mixing the kind into the
  seed would end it, but would break rule 6 for one kind's printed sheets. So README.md only warns.
- **May a blank be filled in by a trick?** A dancer's partner is only blanked out if that partner is
  their first choice, so a reader who notices can fill in such a list without thinking about stability.
  That's about two thirds of an easy puzzle's lists with blanks, and all of them in one easy puzzle in
  ten at 5 couples. At hard it's about a quarter. Choosing other blanks would break rule 6 too.
- **Should a picture be split into printed pages?** It's 800 wide and as tall as it needs to be. On
  Letter paper most keys take more than one page, as does a sheet from 7 couples (8 for rankings).
  A browser prints it all, but may break the page in the middle of a line.
- **What may the reader assume when rankings are blanked out?** Only that the printed arrangement is
  stable. It's also the only stable one, so a reader who assumes that gets the same answer. Stability
  can settle at most two blanks in one list, so a list has either two blanks or none.
- **What is an "impossible pair" in a puzzle whose couples are printed?** We take it to be a name and
  a blank that it can't fill. The reason names the two dancers who would then leave their partners.
- **How large is a puzzle?** The spec doesn't say. It has 4 to 13 couples. With fewer, the three
  levels can't all be made, and with more, two dancers would share an initial.

## Rules that must always hold
1. In the answer, every dancer has exactly one partner, and no two dancers would both leave theirs.
2. The printed puzzle has exactly one answer, and it's the one in the key.
3. Each reason in the key follows from the visible rankings and the earlier steps that it names.
4. A hard puzzle never has two dancers who are each other's first choice, even behind a blank.
5. The puzzle sheet doesn't give the answer away.
6. The same options and seed make the same puzzle, in later versions too, so a lost key can be made
   again.
7. The pictures show what the printed puzzle and key say, and all of it lies on the page.

## Other rules that a user would notice
- Leaders' names begin with A to M, and followers' with N to Z. They're the same in every puzzle.
- Without options, it makes a medium pairs puzzle for 5 couples, with a fresh seed below a million.
- In an easy puzzle, at most a third of the couples are each other's first choice.
- A hard pairs key has, for every two couples, about three or more steps whose two dancers aren't
  each other's best choice left.
- For n couples, n − 1 lists have blanks if it's easy, n if it's medium, and 3n/2 if it's hard.
  Halves are rounded down, here and in the length of a medium chain.
- `--out` makes its folder if need be, always saves the key, and replaces files of the same name. It
  lists what it saved on standard error.
- It exits with 2 for a wrong option, and with 1 if it can't save or print.
