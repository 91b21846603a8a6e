// Works out from the printed puzzle and key what their pictures should show, and compares. It's
// reader.tests that checks the printed text itself.
import ./dancers { Dancer, everyone }
import ./reader { between, named, pair }
import ./viewer { Entry, Picture }

// The rows as the sheet has them, the whole lists, the couples, and the key's steps.
type Printed {
  caption: Text,
  rows: List<List<Dancer?>>,
  lists: List<List<Dancer>>,
  couples: List<Text>,
  steps: List<Text>,
}

fn Printed.new(text: Str) -> Printed {
  (sheet, some(key)) = text.cut_text("\nKey\n") else panic("expected a key")
  has_blanks = sheet.contains("___")
  Printed {
    caption: between(sheet, "(", ")"),
    rows: reader.read_rows(sheet),
    lists: reader.read_lists(if has_blanks { key } else { sheet }),
    couples: between(text, if has_blanks { "Couples: " } else { "Answer: " }, "\n")
      .split_text(", ")
      .map(couple => "{couple}"),
    steps: reader.read_steps(key),
  }
}

fn Printed.has_blanks(self) -> Bool { @rows.any(row => row.has(none)) }

fn as_given(dancer: Dancer?) -> Entry {
  Entry { dancer, style: if dancer is none { :blank } else { :plain } }
}

// The sheet has the printed rows and instructions, and nothing that hints at the answer.
pub fn check_sheet(picture: Picture, text: Str) {
  printed = Printed(text)
  count = printed.rows.size
  words = picture.marks.filter(mark => mark.shape == :text).map(mark => mark.words).join(" ")
  instructions = between(text, "\n\n", "\n\n").replace("\n", " ")
  expect words.contains("{printed.caption} {instructions}")
  expect picture.lists().size == count
  expect picture.tables(count) == printed.rows.map(row => row.map(as_given))
  expect not picture.marks.any(mark => mark.shape == :strike)
  if printed.has_blanks() {
    expect picture.couples() == printed.couples
  } else {
    expect picture.couples() == printed.couples.map(couple => "{couple.cut(' ').0} & ___")

    // The squares of the scratch grid are all alike.
    squares = picture.marks
      .filter(mark => mark.shape == :box)
      .last_items(count * count / 4)
      .map(box => (box.color, box.outline))
    expect squares.all(square => square == ("white", squares[0].1))
  }
}

pub fn check_key(picture: Picture, text: Str) {
  printed = Printed(text)
  count = printed.rows.size
  expect picture.marks.any(mark => mark.words == "Key · {printed.caption}")
  expect picture.couples() == printed.couples
  expect picture.tables(count) == everyone(count).map(owner => printed.answer_for(owner))
}

// The dancers in each step's verdict: "Not Ada & Ned", or "Ada isn't Ned's 1st choice".
fn Printed.verdicts(self) -> List<(Dancer, Dancer)> {
  (first, second) = if @has_blanks() { (0, 2) } else { (1, 3) }
  @steps.map(step => {
    words = step.words().list()
    (named(words[first]), named(words[second]))
  })
}

// A list in the key's answer. Each name that a step strikes out or fills in has that step's number.
fn Printed.answer_for(self, owner: Dancer) -> List<Entry> {
  verdicts = @verdicts()
  @lists[owner].map(dancer => {
    if @has_blanks() {
      if @rows[owner].has(dancer) { return as_given(dancer) }
      index = verdicts.find_where(verdict => verdict.1 == owner) else panic("no step fills it in")
      return Entry { dancer, style: :blank, number: index + 1 }
    }

    index = verdicts.find_where(((a, b)) => pair(a, b) == pair(owner, dancer))
      else return Entry { dancer, style: :gold }
    Entry { dancer, style: :struck, number: index + 1 }
  })
}
