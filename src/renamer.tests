// Makes up values for `--rename`, and changes names by hand, in what's printed or in a picture.
import random
import ./dancers
import ./naming
import ./teacher { Handout }
import ./viewer { Mark, Picture }

// Gives about half of the 26 dancers a name of any length, and no two the same.
pub fn random_entries(seed: Int) -> Text {
  var rng = random.new(seed), initials = copy "ABCDEFGHIJKLMNOPQRSTUVWXYZ".bytes
  rng.shuffle(edit initials)
  var entries = List<Text>()
  for dancer in dancers.everyone(26) {
    if rng.below(2) == 0 and not entries.is_empty() { continue }

    // No usual name has any of these letters second.
    var name = "{Char(initials[dancer])}{Char("bcfgjkmnprstvwxz"[rng.below(16)])}"
    for _ in 0..rng.below(3) { name.push('a' + u8(rng.below(26))) }
    entries.push("{naming.usual.of(dancer)}={name}")
  }

  rng.shuffle(edit entries)
  entries.join(",")
}

// Gives each of the 26 dancers a capital of their own, and then `rest`.
pub fn entries_ending(rest: Str) -> Text {
  entries = dancers.everyone(26).map(dancer => {
    "{naming.usual.of(dancer)}={Char("WMOQGDHNUABCKRVXZEPSTYFLIJ"[dancer])}{rest}"
  })

  entries.join(",")
}

fn changes_in(entries: Str) -> Map<Text, Text> {
  halves = entries.split(',').map(entry => entry.split('=').list())
  Map.of(halves, words => (Text(words[0]), Text(words[1])))
}

// Changes whole words, all at once.
fn reworded(text: Str, changes: Map<Text, Text>) -> Text {
  runs = text.bytes.chunks_by(byte => byte.is_letter()).map(run => run.utf8_lossy())
  runs.map(run => changes.get(run) else run).join("")
}

// The same, but a table's row keeps the columns that it has with any names, and the headings say
// so if a name has changed.
pub fn renamed_by_hand(printed: Str, entries: Str) -> Text {
  changed = reworded(printed, changes_in(entries))
  lines = changed.split('\n').map(line => {
    if line.starts_with("Partners Who") and changed != printed {
      return line.replace(")", ", renamed)")
    }

    if not line.starts_with("  ") { return Text(line) }
    words = line.words().list()
    ("  {words[0].pad_end(9)}" + words[1..].map(word => word.pad_end(5)).join("")).trim_end()
  })

  lines.join("\n")
}

// Each new name goes back to the usual one. A usual name that was left in by mistake gets the new
// one, so that the proofreader sees it.
fn swaps_for(entries: Str) -> Map<Text, Text> {
  if entries.is_empty() { return Map() }
  reversed = entries.split(',').map(entry => entry.split('=').list().reversed().join("="))
  changes_in("{entries},{reversed.join(",")}")
}

pub fn with_usual_names(picture: Picture, entries: Str) -> Picture {
  if entries.is_empty() { return picture }
  swaps = swaps_for(entries)
  marks = picture.marks.map(mark => Mark { ..mark, words: reworded(mark.words, swaps) })
  Picture { ..picture, marks }
}

// The proofreader knows only the usual names. A new name may also be a word, such as "An", so the
// printed text is changed back in the same way as the pictures.
pub fn changed_back(handout: Handout, entries: Str) -> Handout {
  Handout {
    printed: reworded(handout.printed, swaps_for(entries)),
    sheet: with_usual_names(handout.sheet, entries),
    key: with_usual_names(handout.key, entries),
  }
}
