usage: partners [options]
Makes a puzzle about stable pairing that has exactly one answer.
  --kind NAME       what the reader has to find (one of pairs, rankings) (pairs by default)
  --level NAME      how hard it is (one of easy, medium, hard) (medium by default)
  --couples N       how many couples are at the dance (4 to 13) (5 by default)
  --seed N          makes the same puzzle again; without it, each run makes a new one
  --class N         make this many numbered sheets, each with a different answer (1 to 100)
  --key             print the key after the puzzle, or the marking list after a class
  --rename OLD=NEW  give dancers other names, as in Ben=Bo,Ola=Lila (can be repeated)
  --out FOLDER      also save the sheet and its key in this folder, as SVG, or a class as web pages
  -h, --help
