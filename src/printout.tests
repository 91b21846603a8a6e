// Takes apart a printed puzzle and its key, for the tests that check them or compare something else
// with them. It calls none of the code that prints.
import ./dancers { Dancer, everyone }
import ./helpers { dancer_with_initial }
import ./naming { usual }

pub data Printout {
  sheet: Text,                // all that comes before the key
  title: Text,                // the heading, as far as the caption
  caption: Text,              // what the heading has in parentheses
  instructions: Text,         // on one line
  rows: List<List<Dancer?>>,  // as the sheet has them, with none for a blank
  lists: List<List<Dancer>>,  // with any blanks filled in
  couples: Text,              // as in "Ada & Ned, Ben & Ola"
  steps: List<Text>,          // without their numbers
}

// The dancers have to have their usual names.
pub fn Printout.new(text: Str) -> Printout {
  (sheet, some(key)) = text.cut_text("\nKey\n") else panic("expected a key")
  has_blanks = text.contains(blank)
  printout = Printout {
    sheet,
    title: sheet.cut_text(" (").0,
    caption: between(sheet, "(", ")"),
    instructions: between(sheet, "\n\n", "\n\n").replace("\n", " "),
    rows: read_rows(sheet),
    lists: read_lists(if has_blanks { key } else { text }),
    couples: if has_blanks {
      between(sheet, "Couples: ", "\n")
    } else {
      between(key, "Answer: ", "\n")
    },
    steps: read_steps(text),
  }

  expect printout.has_blanks() == has_blanks
  printout
}

pub fn Printout.has_blanks(self) -> Bool { @rows.any(row => row.has(none)) }

pub fn Printout.partners(self) -> List<Dancer> {
  couples = @couples.split_text(", ").map(couple => couple.split_text(" & ").map(named))
  var partners = List.filled(2 * couples.size, Dancer(0))
  for couple in couples {
    partners[couple[0]] = couple[1]
    partners[couple[1]] = couple[0]
  }

  partners
}

// The owner of each row that has blanks, from the top down, and the names that go in them.
pub fn Printout.names_in_blanks(self) -> List<(Text, List<Text>)> {
  var found = List<(Text, List<Text>)>()
  for owner in in_row_order(@rows.size) {
    var names = List<Text>()
    for place, cell in @rows[owner] {
      if cell is none { names.push(usual.of(@lists[owner][place])) }
    }

    if not names.is_empty() { found.push((usual.of(owner), names)) }
  }

  found
}

// What a marker needs: the couples, or else the names that go in each list's blanks.
pub fn Printout.answer(self) -> Text {
  if not @has_blanks() { return @couples }
  @names_in_blanks().map(((owner, names)) => "{owner}: {names.join(", ")}").join("; ")
}

// The leaders, and then the followers.
pub fn in_row_order(count: Int) -> List<Dancer> { everyone(count).sorted_by(dancer => dancer % 2) }

const blank = "___"

// The rows of the tables in this text, by dancer. A blank is none.
fn read_rows(text: Str) -> List<List<Dancer?>> {
  lines = text.lines().filter(line => line.starts_with("  ")).map(line => line.words().list())
  headings =
    text.lines().filter(line => line.contains(" 1st  ")).map(line => line.words().list().join(" "))
  places = ordinals[..lines.size / 2].join(" ")
  expect headings == ["Leaders {places}", "Followers {places}"]
  expect lines.map(words => named(words[0])) == in_row_order(lines.size)
  lines.sorted_by(words => named(words[0])).map(words => words[1..].map(read_cell))
}

fn read_cell(word: Str) -> Dancer? {
  if word == blank { none } else { named(word) }
}

// Each list has to name everyone on the other side once.
fn read_lists(text: Str) -> List<List<Dancer>> {
  lists = read_rows(text).map(row => row.map(cell => cell else panic("expected no blanks")))
  for owner, list in lists {
    expect list.sorted() == everyone(lists.size).filter(other => other % 2 != owner % 2)
  }

  lists
}

fn read_steps(text: Str) -> List<Text> {
  var steps = List<Text>()
  for line in text.lines() {
    if line.strip_prefix("{steps.size + 1}. ") is some(step) { steps.push(step) }
  }

  steps
}

pub fn between(text: Str, start: Str, end: Str) -> Text {
  (_, some(rest)) = text.cut_text(start) else panic("expected '{start}' in '{text}'")
  (inside, some(_)) = rest.cut_text(end) else panic("expected '{end}' in '{rest}'")
  inside
}

pub fn named(word: Str) -> Dancer {
  dancer = dancer_with_initial(word[0])
  expect word.trim_suffix("'s").trim_chars(punctuation) == usual.of(dancer)
  dancer
}

const punctuation = ascii_set(":,.")

pub const ordinals: List<Text> = [
  "1st", "2nd", "3rd", "4th", "5th", "6th", "7th", "8th", "9th", "10th", "11th", "12th", "13th",
]

// Reads "3rd" as place 2.
pub fn read_place(word: Str) -> Int {
  ordinals.find(word.trim_chars(punctuation)) else panic("not a place")
}
