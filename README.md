# Partners Who Will Stay

Makes puzzles about stable pairing for a discrete math class. Leaders and followers rank each other,
and an arrangement is stable if no two dancers would both leave their partners for each other. Each
puzzle has exactly one answer, and a key that strikes out one possibility at a time and says why.

## Running it
Build it with `stet build`, which writes tmp/main.

    tmp/main                                         # prints a new puzzle
    tmp/main --level hard --seed 3 --key             # always the same puzzle, with its key
    tmp/main --kind rankings --couples 6 --out tmp/class

`--out` also saves the sheet and its key as SVG, with names such as rankings-medium-6-seed42.svg and
rankings-medium-6-seed42-key.svg. A puzzle has 4 to 13 couples, and the largest usually takes under a
second. The line by the title has the options that make it again, but for any `--rename`.

A save that fails while writing, as on a full disk, leaves the earlier files as they were. One that's
stopped may leave some missing, but never old and new together. That goes for a class set too.

Give each puzzle in a handout its own seed. A pairs sheet and a rankings sheet with the same level,
size and seed usually have the same lists, and then each shows the other's answer.

| Level | `--kind pairs`: find the couples | `--kind rankings`: fill in the blanks |
|-|-|-|
| easy | Keep pairing off two who are each other's best choice left. | Each list can be filled in from what's printed. |
| medium | One such pair starts you off, but that isn't enough. | Some lists wait on others, in a chain half as long as there are couples. |
| hard | No two dancers are each other's first choice. | No two are each other's first choice, and the chain is as long as there are couples. |

A small pairs puzzle's answer is sometimes just one side's first choices, even if it's hard. For graded
work, use 7 couples or more.

## Printing a class set
    tmp/main --class 30 --out tmp/handouts           # 30 numbered sheets, each with its own answer
    tmp/main --class 30 --seed 42 --key              # a set as text, with its marking list

The first saves three web pages, in a folder such as tmp/handouts/pairs-medium-5-seed42-class30. Open
each in a browser and print it, on Letter or A4, with the usual settings.

| File | What's in it |
|-|-|
| sheets.html | The sheets to hand out, each with a line for a name, and no seed. One takes a page up to 6 couples, and at most two beyond that. |
| answers.html | The marking list: each sheet's number, seed and answer. |
| keys.html | Each sheet's whole key, with its seed. |

A class has 1 to 100 sheets, or at most 24 for pairs at 4 couples. To put one puzzle on paper, use
`--class 1`, since a single puzzle's pictures aren't split into pages. Standard error has a line such
as `First seed 42`, and `--seed 42` makes that set again. A set uses the seeds from there upward, so
give two sets seeds that are far apart, or they'll share puzzles.

Two small rankings sheets can have the same names in their blanks, from the top down, though in
different dancers' rows. Standard error then has a line such as `Sheets 5 and 18 have the same names in
their blanks`. Keep those two apart, since one could be copied from the other.

The folder's name has the first seed, so keep it from the students. The pages keep Chromium from
printing the file's address. If another browser's preview shows it, turn off headers and footers.

The largest set takes about 15 seconds to make. For pairs, its keys.html has 120 MB and 1,200 pages,
and a browser takes minutes to print it.

## Giving a dancer another name
    tmp/main --class 30 --out tmp/handouts --rename Ben=Bo,Ola=Lila

If a student has a dancer's name, change the dancer's. These are the usual names, to compare with the
class roll. A puzzle for 5 couples has the first five on each side.

| Side | Usual names |
|-|-|
| Leaders | Ada, Ben, Cal, Dot, Eli, Fay, Gus, Hal, Ida, Jon, Kit, Lou, Max |
| Followers | Ned, Ola, Pia, Quin, Rex, Sam, Tia, Uma, Val, Wes, Xan, Yui, Zoe |

Each entry is `OLD=NEW`, with commas between entries and no spaces. OLD is a usual name, and NEW has
two to four letters from A to Z: a capital, and then small ones. The dancer has the new name in all
that's printed or saved, and the puzzle stays the same. In a picture, a wide name is narrowed to fit.

One list can serve for a whole term, since an entry for a dancer who isn't in the puzzle changes
nothing. But no two dancers in a puzzle may have the same name, so `Ben=Ada` is refused unless Ada is
renamed too.

If a dancer in the puzzle has a new name, the line by the title ends with `renamed`. What's saved is then
named like pairs-medium-5-seed42-renamed.svg, pairs-medium-5-seed42-renamed-key.svg and
pairs-medium-5-seed42-class30-renamed. Saves with two different lists still replace each other.

To make a lost key for such a sheet, give the list again. It's never shown, but you can work it out from
the sheet, since each dancer keeps their row. Read each side's rows from the top down, beside the usual
names above, and write `OLD=NEW` wherever they differ. If the leaders' rows are Ben, Ada, Cal, Dot and
Eli, and the followers' are as usual, it's `--rename Ada=Ben,Ben=Ada`.

## What's proved, and what's only tested
The proofs are about the puzzles, names and page breaks that the program works out, and the order in
which it replaces files. Reading the options, and turning the results into words, pictures and pages,
are only tested. So is that a puzzle or a class set can always be found.

These are proved of any puzzle that's made, for every seed and size:
- The sheet has exactly one answer, and it's the key's. In that answer every dancer has exactly one
  partner, and no two would both leave theirs.
- The sheet shows just the rankings and couples that the key's reasons start from. A pairs sheet has no
  couples, and a rankings sheet has at least one blank.
- Each step of the key follows from the visible rankings and the earlier steps that it cites, and what
  it says of the lists is true. What it strikes out would make the two dancers whom it names leave
  their partners. In a rankings key, the names that it then writes in the blanks are right.
- The key never strikes out part of the answer. A pairs key strikes out all the other pairs, once each.
- The couples of a rankings puzzle are the only stable ones for its lists.
- A hard puzzle has no two dancers who are each other's first choice, even behind a blank.

That there's exactly one answer rests on checks that are made on every run: the key's steps have to
leave just one answer, it has to be stable, and the blanks have to fill in to the lists that were
invented. It's proved that a puzzle that passes has no other answer, and one that fails is never printed.

These are proved of any class set that's made:
- It has as many sheets as were asked for, numbered from 1, and the first has the first seed. Each is
  the puzzle that its own seed makes, of the given kind, level and size.
- No two pairs sheets have the same couples, so a copied answer is always wrong.
- No two rankings sheets have the same answer in the marking list, with the usual names. That the list
  gives just the missing names, and that renaming keeps the answers different, are only tested.
- Choosing the page breaks loses, repeats, reorders and splits no block, such as a table or a row of
  cards. Each page gets at least one block, and no more than fit. That a block is short enough for a
  page is checked on every run. That each table or card lies within one block is only tested.

These are proved of the names that are chosen for a puzzle, once the entries of `--rename` are read:
- Each dancer gets the name that was asked for, or else their usual one, and no two get the same.
- The puzzle counts as renamed exactly when one of its own dancers was given another name. That the
  headings and the names of files then say so is only tested.
- Well-formed entries are refused only if two dancers who are in the puzzle would have the same name.

This is proved of a save: no old file is removed until all the new ones are written, and no new one is
put in place until all the old ones are gone.

These are only tested:
- A kill, a power cut, a disk error or other runs at the same time never leave files from two runs, and
  a file that's listed is in place. A full disk leaves the earlier files. That's on a simulated disk.
- The words match the data. For every kind, level and size, a test reads the printed puzzle back,
  solves it for itself, and checks each sentence of the key, and that every blank gets filled in.
- The pictures match the words. For the same range, a test reads the saved SVG by where its marks are:
  each name, blank, strike, gold box, step number and card. The drawn sheet shows none of the answer.
- All that's drawn lies on the page, and clear of the rest, with a gap between any two texts, such as a
  step number and its name. The size of text is estimated, for Helvetica or Arial and for DejaVu Sans,
  the wide font that often stands in for them.
- A seed makes the puzzle that it always has. Nine seeds are pinned for every kind, level and size.
- The search for all stable arrangements misses none. That's tested in full up to 5 couples, and
  beyond that only for each side's best arrangement.
- The rest of what each level promises, that the random search for a puzzle comes to an end, and that
  the checks on every run pass.
- A class takes its seeds in turn, skips only repeated answers, and finds enough different ones. Each
  printed sheet and marking entry, and each saved sheet and key, matches a run for its seed alone.
- A class is warned of just the sheets that have the same names in their blanks as an earlier one.
- The saved pages have all that the single pictures have, with text of the same size, and their labels
  and page counts are right. No break cuts a table, a card or an entry, or parts it from its heading.
- `--rename` is read rightly, and a value that can't be used is refused. What's printed then differs
  only in the names and the `renamed` mark, and a class has the same seeds. The pictures and pages have
  the new names in the same places, and even the widest fit.
- Each page prints on one side of Letter and of A4, and a sheet's printout has no seed. That's tested
  in Chromium, and in no other browser.

## The code
src/puzzle.stet makes a puzzle. It has invent.stet adjust the lists until arrangements.stet finds just
one, and blanks.stet hide some rankings. pairs.stet and rankings.stet work out the keys, and have the
main claims. wording.stet has the sentences, for plain_text.stet and the pictures. They get the dancers'
names from naming.stet, which also reads `--rename`.

class_set.stet chooses a class's puzzles, and class_files.stet makes its three web pages. A drawing
says where a page may break, and paper.stet splits it there. saving.stet is the only way to the disk.

Three helpers in src/ check the output from outside: reader.tests reads the printed text, viewer.tests
sees a picture, and proofreader.tests compares the two.
