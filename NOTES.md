# Notes

## Open questions about the spec
- **What may the reader assume when rankings are blanked out?** Only that the printed arrangement is
  stable. It's also the only stable one, so a reader who assumes that gets the same answer. Stability
  can settle at most two blanks in one list, so a list has either two blanks or none.
- **What is an "impossible pair" in a puzzle whose couples are printed?** We take it to be a name and
  a blank that it can't fill. The reason names the two dancers who would then leave their partners.
- **How large is a puzzle?** The spec doesn't say. It has 4 to 13 couples. With fewer, the three
  levels can't all be made, and with more, two dancers would share an initial.

## Rules that must always hold
1. In the answer, every dancer has exactly one partner, and no two dancers would both leave theirs.
2. The printed puzzle has exactly one answer, and it's the one in the key.
3. Each reason in the key follows from the visible rankings and the earlier steps that it names.
4. A hard puzzle never has two dancers who are each other's first choice, even behind a blank.
5. The puzzle sheet doesn't give the answer away.
6. The same options and seed make the same puzzle, so a lost key can be made again.
