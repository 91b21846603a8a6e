# Notes

## Open questions about the spec
- **What may the reader assume when rankings are blanked out?** Only that the printed arrangement is
  stable. It's also the only stable one, so a reader who assumes that gets the same answer. Stability
  can settle at most two blanks in one list, so a list has either two blanks or none.
- **What is an "impossible pair" in a puzzle whose couples are printed?** We take it to be a name and
  a blank that it can't fill. The reason names the two dancers who would then leave their partners.
- **How large is a puzzle?** The spec doesn't say. It has 4 to 13 couples. With fewer, the three
  levels can't all be made, and with more, two dancers would share an initial.

## Rules that must always hold
1. In the answer, every dancer has exactly one partner, and no two dancers would both leave theirs.
2. The printed puzzle has exactly one answer, and it's the one in the key.
3. Each reason in the key follows from the visible rankings and the earlier steps that it names.
4. A hard puzzle never has two dancers who are each other's first choice, even behind a blank.
5. The puzzle sheet doesn't give the answer away.
6. The same options and seed make the same puzzle, in later versions too, so a lost key can be made
   again.
7. The pictures show what the printed puzzle and key say, and all of it lies on the page.

## Other rules that a user would notice
- Leaders' names begin with A to M, and followers' with N to Z. They're the same in every puzzle.
- Without options, it makes a medium pairs puzzle for 5 couples, with a fresh seed below a million.
- In an easy puzzle, at most a third of the couples are each other's first choice.
- A hard pairs key has, for every two couples, about three or more steps whose two dancers aren't
  each other's best choice left.
- For n couples, n − 1 lists have blanks if it's easy, n if it's medium, and 3n/2 if it's hard.
  Halves are rounded down, here and in the length of a medium chain.
- A dancer's partner is only blanked out if that partner is their first choice.
- `--out` makes its folder if need be, always saves the key, and replaces files of the same name. It
  lists what it saved on standard error.
- A picture is 800 wide and as tall as it needs to be, so a long key is taller than a printed page.
- It exits with 2 for a wrong option, and with 1 if it can't save or print.
