# Partners Who Will Stay

Makes puzzles about stable pairing for a discrete math class. Leaders and followers rank each other,
and an arrangement is stable if no two dancers would both leave their partners for each other. Each
puzzle has exactly one answer, and a key that strikes out one possibility at a time and says why.

## Running it
Build it with `stet build`, which writes tmp/main.

    tmp/main                                         # prints a new puzzle
    tmp/main --level hard --seed 3 --key             # always the same puzzle, with its key
    tmp/main --kind rankings --couples 6 --out tmp/class

`--out` also saves the sheet and its key as SVG, with names such as rankings-medium-6-seed42.svg and
rankings-medium-6-seed42-key.svg. A puzzle has 4 to 13 couples, and the largest usually takes under a
second. The line by the title has the options that make it again.

| Level | `--kind pairs`: find the couples | `--kind rankings`: fill in the blanks |
|-|-|-|
| easy | Keep pairing off two who are each other's best choice left. | Each list can be filled in from what's printed. |
| medium | One such pair starts you off, but that isn't enough. | Some lists wait on others, in a chain half as long as there are couples. |
| hard | No two dancers are each other's first choice. | No two are each other's first choice, and the chain is as long as there are couples. |

## What's proved, and what's only tested
These are proved of the puzzle's data, for every seed and size:
- The answer gives every dancer exactly one partner, and no two would both leave. The program makes
  sure of that by checking each answer, and it's the check that's proved right.
- There's no other answer: no other arrangement is stable, or no other way to fill in the blanks
  makes the given couples stable.
- Each step follows from the visible rankings and the earlier steps that it cites. If what it strikes
  out were so, the two dancers whom it names would leave their partners.
- The key never strikes out part of the answer.
- A hard puzzle's lists have no two dancers who are each other's first choice. That the blanks fill
  in to those same lists is checked on every run.

These are only tested:
- The words and pictures match that data. A test reads the printed puzzle back, solves it by trying
  everything, and checks each sentence of the key. Others compare the SVG's text with the printed one.
- The sheet doesn't give the answer away, and a seed makes the same puzzle each time.
- The search for all stable arrangements misses none, and the couples of a rankings puzzle are the
  only stable ones.
- The rest of what each level promises, and that the random search for a puzzle comes to an end.

## The code
src/puzzle.stet makes a puzzle. It has invent.stet adjust the lists until arrangements.stet finds just
one, and blanks.stet hide some rankings. pairs.stet and rankings.stet work out the keys, and have the
main claims. wording.stet has the sentences, for plain_text.stet and the two pictures.
