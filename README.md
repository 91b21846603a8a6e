# Partners Who Will Stay

This program makes puzzles about stable pairing for a discrete math class. Leaders and followers rank
each other, and an arrangement is stable if no two dancers would both leave their partners for each
other. Each puzzle has exactly one answer, and a key that strikes out one possibility at a time and
says why.

## An example
Build the program, which writes tmp/main, and ask it for a small puzzle with its key:

    stet build
    tmp/main --couples 4 --seed 1 --key

It prints this:

```text
Partners Who Will Stay (pairs, medium, 4 couples, seed 1)

Each dancer ranks possible partners, best first. An arrangement is stable if no
two dancers would both rather have each other than the partners they were given.
Give every dancer one partner from the other side, so that the arrangement is
stable. There is exactly one way.

Leaders    1st  2nd  3rd  4th
  Ada:     Ned  Pia  Quin Ola
  Ben:     Quin Pia  Ola  Ned
  Cal:     Ned  Pia  Ola  Quin
  Dot:     Ola  Pia  Quin Ned

Followers  1st  2nd  3rd  4th
  Ned:     Dot  Ben  Cal  Ada
  Ola:     Dot  Ada  Ben  Cal
  Pia:     Ben  Cal  Ada  Dot
  Quin:    Cal  Dot  Ben  Ada

Key

1. Not Dot & Pia. Dot and Ola are each other's first choice, so Dot would leave Pia for Ola.
2. Not Dot & Quin. Dot and Ola are each other's first choice, so Dot would leave Quin for Ola.
3. Not Dot & Ned. Dot and Ola are each other's first choice, so Dot would leave Ned for Ola.
4. Not Ada & Ola. Ola and Dot are each other's first choice, so Ola would leave Ada for Dot.
```

The key goes on to step 12, and ends with `Answer: Ada & Pia, Ben & Quin, Cal & Ned, Dot & Ola`.

## Making a puzzle
There are two kinds of puzzle. A **pairs** puzzle, like the one above, shows all the lists, and the
reader finds the couples. A **rankings** puzzle shows the couples and blanks out some names in the
lists, and the reader fills them in. Each kind has three levels.

| Level | `--kind pairs` | `--kind rankings` |
|-|-|-|
| easy | Keep pairing off two who are each other's best choice left. | Each list can be filled in from what's printed. |
| medium | One such pair starts you off, but that isn't enough. | Some lists wait on others, in a chain half as long as there are couples. |
| hard | No two dancers are each other's first choice. | No two are each other's first choice, and the chain is as long as there are couples. |

A puzzle has 4 to 13 couples, and the largest usually takes under a second to make.

    tmp/main                                         # prints a new puzzle
    tmp/main --level hard --seed 3 --key             # always the same puzzle, with its key
    tmp/main --kind rankings --couples 6 --out tmp/class

`--out` also saves the sheet and its key as SVG pictures, with names such as
rankings-medium-6-seed42.svg and rankings-medium-6-seed42-key.svg. The line by the title has the options
that make the puzzle again, but for any `--rename`. `tmp/main --help` lists all the options.

Two things are worth knowing before you hand puzzles out:
- A small pairs puzzle's answer is sometimes just one side's first choices, even if it's hard. For
  graded work, use 7 couples or more.
- Give each puzzle in a handout its own seed. A pairs sheet and a rankings sheet with the same level,
  size and seed usually have the same lists, and then each shows the other's answer.

## Printing a class set
`--class` makes a numbered sheet for each student, and no two have the same answer.

    tmp/main --class 30 --out tmp/handouts           # 30 numbered sheets, each with its own answer
    tmp/main --class 30 --seed 42 --key              # a set as text, with its marking list

The first command saves three web pages, in a folder such as tmp/handouts/pairs-medium-5-seed42-class30.
Open each in a browser and print it, on Letter or A4, with the usual settings.

| File | What's in it |
|-|-|
| sheets.html | The sheets to hand out, each with a line for a name, and no seed. One takes a page up to 6 couples, and at most two beyond that. |
| answers.html | The marking list: each sheet's number, seed and answer. |
| keys.html | Each sheet's whole key, with its seed. |

A class has 1 to 100 sheets, or at most 24 for pairs at 4 couples. To put one puzzle on paper, use
`--class 1`, since a single puzzle's pictures aren't split into pages. Standard error has a line such
as `First seed 42`, and `--seed 42` makes that set again. A set uses the seeds from there upward, so
give two sets seeds that are far apart, or they'll share puzzles.

Two small rankings sheets can have the same names in their blanks, from the top down, though in
different dancers' rows. Standard error then has a line such as `Sheets 5 and 18 have the same names in
their blanks`. Keep those two apart, since one could be copied from the other.

The folder's name has the first seed, so keep it from the students. The pages keep Chromium from
printing the file's address. If another browser's preview shows it, turn off headers and footers.

The largest set takes about 15 seconds to make. For pairs, its keys.html has 120 MB and 1,200 pages,
and a browser takes minutes to print it.

## Giving a dancer another name
If a student has a dancer's name, change the dancer's:

    tmp/main --class 30 --out tmp/handouts --rename Ben=Bo,Ola=Lila

These are the usual names, to compare with the class roll. A puzzle for 5 couples has the first five on
each side.

| Side | Usual names |
|-|-|
| Leaders | Ada, Ben, Cal, Dot, Eli, Fay, Gus, Hal, Ida, Jon, Kit, Lou, Max |
| Followers | Ned, Ola, Pia, Quin, Rex, Sam, Tia, Uma, Val, Wes, Xan, Yui, Zoe |

Each entry is `OLD=NEW`, with commas between entries and no spaces. OLD is a usual name, and NEW has
two to four letters from A to Z: a capital, and then small ones. The dancer has the new name in all
that's printed or saved, and the puzzle stays the same. In a picture, a wide name is narrowed to fit.

One list can serve for a whole term, since an entry for a dancer who isn't in the puzzle changes
nothing. But no two dancers in a puzzle may have the same name, so `Ben=Ada` is refused unless Ada is
renamed too.

If a dancer in the puzzle has a new name, the line by the title ends with `renamed`. What's saved is then
named like pairs-medium-5-seed42-renamed.svg, pairs-medium-5-seed42-renamed-key.svg and
pairs-medium-5-seed42-class30-renamed. Saves with two different lists still replace each other.

To make a lost key for such a sheet, give the list again. It's never shown, but you can work it out from
the sheet, since each dancer keeps their row. Read each side's rows from the top down, beside the usual
names above, and write `OLD=NEW` wherever they differ. If the leaders' rows are Ben, Ada, Cal, Dot and
Eli, and the followers' are as usual, it's `--rename Ada=Ben,Ben=Ada`.

## If a save goes wrong
A puzzle's or a class's files are replaced together. A save that fails while writing, as on a full
disk, leaves the earlier files as they were. One that's stopped may leave some missing, but never old
and new together.

## What's proved, and what's only tested
The proofs cover what the program works out: the puzzles, a class's answers, the names, the page breaks
and the order in which it replaces files. They hold for every seed and size. Reading the options, and
turning the results into words, pictures and pages, are only tested.

### A puzzle and its key
These are proved of any puzzle that's made:
- The sheet has exactly one answer, and it's the key's. In it, every dancer has exactly one partner and
  no two would both leave theirs. No other couples are stable for its lists, even in a rankings puzzle.
- The sheet shows just what the key's reasons start from, and leaves something to find.
- Each step of the key follows from the visible rankings and the earlier steps that it cites. No step
  strikes out part of the answer. A pairs key strikes out every other pair once, and a rankings key
  writes the right names in the blanks.
- A hard puzzle has no two dancers who are each other's first choice, even behind a blank.

The one answer rests on checks that are made on every run: the key's steps have to leave just one
answer, it has to be stable, and the blanks have to fill in to the lists that were invented. It's proved
that a puzzle that passes has no other answer, and one that fails is never printed.

It's only tested that a puzzle can always be found, that it passes those checks, that it keeps the rest
of its level's promises, and that a seed makes the puzzle that it always has. The search for all stable
arrangements is tested in full up to 5 couples, and beyond that only for each side's best arrangement.

### A class set
It's proved that any class has as many sheets as were asked for, numbered from 1, and begins with the
first seed. Each sheet is the puzzle that its own seed makes. With the usual names, no two sheets have
the same answer, as it's written for the marking list. So couples that are copied from another pairs
sheet are always wrong.

It's only tested that the seeds are taken in turn, that enough different answers are found, that the
marking list gives the right answers, and that the right sheets get a warning about their blanks.

### Other names
Once the entries of `--rename` are read, it's proved that each dancer gets the name that was asked for,
or else their usual one. The entries are then refused exactly when two dancers in the puzzle would have
the same name. The puzzle counts as renamed exactly when one of its own dancers has a new name.

Reading the entries is only tested. So is that the headings and the names of files say `renamed`, and
that nothing else changes but the names.

### Words, pictures and pages
It's proved that choosing the page breaks loses, repeats, reorders and splits no block of a drawing, and
that each page gets at least one block and no more than fit. That a block is short enough for a page is
checked on every run. That each table, card or marking entry lies within one block is only tested.

The rest is only tested too. For every kind, level and size, a test reads the printed puzzle back,
solves it for itself and checks each sentence of the key. Another checks that the pictures show the
same, and that nothing in them is cut off or runs together. It estimates the size of text, for Helvetica
or Arial and for the wider DejaVu Sans. A class's pages are compared with the single pictures, and
printing them on Letter and A4 is tested in Chromium and in no other browser.

### Saving
It's proved that no old file is removed until all the new ones are written, and that no new one is put
in place until all the old ones are gone. What's left after a kill, a power cut, a full or failing disk,
or several runs at once is only tested, on a simulated disk.

## The code
Run the proofs with `stet prove`, and the tests with `stet test --scripts`. NOTES.md has the rules that
a change has to keep. The code is in src/, and main.stet is the command itself.

- **Puzzles.** puzzle.stet makes one. It has invent.stet adjust the lists until arrangements.stet finds
  just one that's stable, and blanks.stet hide some rankings. pairs.stet and rankings.stet work out the
  keys, and have the main claims. class_set.stet chooses a class's puzzles.
- **Words.** wording.stet has the sentences, for plain_text.stet and the drawings. naming.stet has the
  dancers' names, and reads `--rename`.
- **Drawings.** A *drawing* is a whole sheet, key or marking list, made of *marks* such as texts and
  boxes. sheet_drawing.stet, key_drawing.stet and answers_drawing.stet each `make` one, and a `draw_…`
  function adds to one. svg.stet writes a *picture*, which is either a whole drawing or one of the
  *pages* that paper.stet splits it into.
- **Files.** class_files.stet makes a class's three web pages, file_names.stet names what's saved, and
  saving.stet is the only way to the disk.

Most tests are beside the module that they're about, and pictures.tests has those of a saved sheet and
key. The scripts in test/ run the built program. The helpers below check it from outside, so they keep
their own letter widths, file names and ways of solving a puzzle.

| Helper | Its job |
|-|-|
| teacher.tests | It runs the command, and picks up the saved files. |
| printout.tests | It takes a printed puzzle and key apart. |
| reader.tests | It solves the printed puzzle, and checks each sentence of the key. |
| viewer.tests | It sees what's where in a picture. |
| proofreader.tests | It compares a picture with the printout. |
| renamer.tests | It makes up new names, and changes names by hand. |
| helpers.tests | It has samples, and slow, plain ways to solve a puzzle. |
