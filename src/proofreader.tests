// Works out from the printed puzzle and key what their pictures should show, and compares. It's
// reader.tests that checks the printed text itself.
import ./dancers { Dancer, Side, everyone }
import ./naming { usual }
import ./printout { Printout, between, named, ordinals, read_place }
import ./reader { pair }
import ./viewer { Card, Entry, Picture, Style }

// The two dancers in a step's "Not Ada & Ned" or "Ada isn't Ned's 1st choice".
type Verdict = (Dancer, Dancer)

fn read_verdict(step: Str) -> Verdict {
  words = step.trim_prefix("Not ").words().list()
  (named(words[0]), named(words[2]))
}

fn as_given(dancer: Dancer?) -> Entry {
  Entry { dancer, style: if dancer is none { :blank } else { :plain } }
}

// All the words that a drawn sheet should have, in no particular order.
fn words_for_sheet(printed: Printout) -> Text {
  count = printed.rows.size
  places = ordinals[..count / 2].join(" ")
  all_names = everyone(count).map(dancer => usual.of(dancer)).join(" ")
  listed =
    printed.rows.flat_map(row => row.filter_map(cell => cell)).map(dancer => usual.of(dancer))
  tables = "Leaders {places} Followers {places} {all_names} {listed.join(" ")}"
  below_tables = if printed.has_blanks() {
    "The couples {printed.couples.replace(",", "")}"
  } else {
    leaders = Side.leaders.members(count).map(leader => "{usual.of(leader)} &")
    "Cross out the pairs that can't last {all_names} The couples {leaders.join(" ")}"
  }

  "{printed.title} {printed.caption} {printed.instructions} {tables} {below_tables}"
}

// The sheet has the printed rows and instructions, and nothing that hints at the answer.
pub fn check_sheet(picture: Picture, printed: Printout) {
  count = printed.rows.size
  expect picture.words().contains("{printed.caption} {printed.instructions}")
  expect picture.words().words().list().sorted() == words_for_sheet(printed).words().list().sorted()
  expect picture.lists().size == count
  expect picture.tables(count) == printed.rows.map(row => row.map(as_given))
  expect not picture.marks.any(mark => mark.shape == :strike)
  if printed.has_blanks() {
    expect picture.couples().join(", ") == printed.couples
  } else {
    leaders = printed.couples.split_text(", ").map(couple => couple.cut(' ').0)
    expect picture.couples() == leaders.map(leader => "{leader} & ___")

    // The squares of the scratch grid are all alike.
    squares = picture.marks
      .filter(mark => mark.shape == :box)
      .last_items(count * count / 4)
      .map(box => (box.color, box.outline))
    expect squares.all(square => square == ("white", squares[0].1))
  }
}

pub fn check_key(picture: Picture, printed: Printout) {
  count = printed.rows.size
  verdicts = printed.steps.map(read_verdict)
  expect picture.marks.any(mark => mark.words == "Key · {printed.caption}")
  expect picture.couples().join(", ") == printed.couples
  expect picture.tables(count) == everyone(count).map(owner => answer_for(printed, verdicts, owner))
  meaning = if printed.has_blanks() { "fills in that blank" } else { "strikes out that pair" }
  expect picture.words().contains("Each small number is the step that {meaning}.")

  cards = picture.cards()
  expect cards.size == printed.steps.size
  for index, step in printed.steps {
    lists = if printed.has_blanks() {
      blank_lists(printed, verdicts, index)
    } else {
      pair_lists(printed, verdicts, index)
    }

    expect cards[index] == Card { words: "{index + 1}. {step}", lists }
  }
}

// A list in the key's answer. Each name that a step strikes out or fills in has that step's number.
fn answer_for(printed: Printout, verdicts: [Verdict], owner: Dancer) -> List<Entry> {
  printed.lists[owner].map(dancer => {
    if printed.has_blanks() {
      if printed.rows[owner].has(dancer) { return as_given(dancer) }
      index = verdicts.find_where(verdict => verdict.1 == owner) else panic("no step fills it in")
      return Entry { dancer, style: :blank, number: index + 1 }
    }

    index = verdicts.find_where(((a, b)) => pair(a, b) == pair(owner, dancer))
      else return Entry { dancer, style: :gold }
    Entry { dancer, style: :struck, number: index + 1 }
  })
}

// A card has the suitor's list and the courted dancer's, with what the earlier steps struck out.
fn pair_lists(printed: Printout, verdicts: [Verdict], index: Int) -> List<(Dancer, List<Entry>)> {
  step = printed.steps[index]
  (courted, suitor) = (named(between(step, ", so ", " ")), named(between(step, " for ", ".")))
  struck = verdicts[..=index].map(((a, b)) => pair(a, b))
  [suitor, courted].map(owner => {
    entries = printed.lists[owner].map(dancer => {
      style: Style = match struck.find(pair(owner, dancer)) {
        some(at) => if at == index { :struck_in_red } else { :struck }
        none => if dancer == suitor or dancer == courted { :gold } else { :plain }
      }

      Entry { dancer, style }
    })

    (owner, entries)
  })
}

// The suitor's list has only what's known by this step, and the other has the suitor in its blank.
fn blank_lists(printed: Printout, verdicts: [Verdict], index: Int) -> List<(Dancer, List<Entry>)> {
  (suitor, courted) = verdicts[index]
  var suitors = printed.rows[suitor].map(as_given)
  if verdicts[..index].any(verdict => verdict.1 == suitor) {
    for place, dancer in printed.lists[suitor] { suitors[place].dancer = dancer }
  }

  wanted = suitors.find_where(entry => entry.dancer == courted) else panic("it isn't known yet")
  suitors[wanted].style = :gold

  var courteds = printed.rows[courted].map(as_given)
  upper = read_place(between(printed.steps[index], "'s ", " choice"))
  courteds[upper] = Entry { dancer: suitor, style: :struck_in_red }
  [(suitor, suitors), (courted, courteds)]
}

// A mark's words and size, wherever it is. A box's height is left out, as a sheet's rows may be
// closer together on paper.
fn looks_of(picture: Picture) -> List<Text> {
  looks = picture.marks.map(mark => {
    height = if mark.shape == :box { 0 } else { mark.area.bottom - mark.area.top }
    "{mark.shape} '{mark.words}' {mark.color} {mark.area.left} {mark.area.right} {height}"
  })

  looks.sorted()
}

// A class's sheet has just what the single picture has, at the same size, but for its caption and a
// line for a name. `printed` is what the sheet's own seed prints.
pub fn check_sheet_pages(pages: [Picture], number: Int, single: Picture, printed: Printout) {
  seed = between("{printed.caption},", "seed ", ",")
  caption = printed.caption.replace("seed {seed}", "sheet {number}")
  expect pages.size <= if printed.rows.size <= 12 { 1 } else { 2 }
  expect pages[0].lists().size == printed.rows.size

  var whole = viewer.taped(pages)
  label =
    whole.marks.remove(whole.marks.find_where(mark => mark.words == "Name:") else panic("no name"))
  line =
    whole.marks.remove(whole.marks.find_where(mark => mark.shape == :rule) else panic("no line"))
  expect (line.area.top - label.area.bottom).abs() < 5 and line.area.right - label.area.right > 200
  check_sheet(whole, Printout { ..printed, caption })

  whole.marks.retain(mark => mark.words != caption)
  captionless = single.marks.filter(mark => mark.words != printed.caption)
  expect looks_of(whole) == looks_of(Picture { ..single, marks: captionless })
  for page in pages { check_nothing_parted(page, printed.rows.size / 2) }
}

// A class's key has just what the single picture has, and each card is whole on one page.
pub fn check_key_pages(pages: [Picture], single: Picture, printed: Printout) {
  whole = viewer.taped(pages)
  check_key(whole, printed)
  expect looks_of(whole) == looks_of(single)
  expect pages.flat_map(page => page.cards()) == single.cards()
  for page in pages { check_nothing_parted(page, single.couples().size) }
}

// Each heading on the page has all that it heads, and none of that is there without its heading.
fn check_nothing_parted(page: Picture, couples: Int) {
  texts = page.marks.map(mark => mark.words)
  expect page.couples().size == if texts.has("The couples") { couples } else { 0 }

  squares = page.marks.count(mark => mark.shape == :box and mark.outline == "#c9c4ce")
  has_grid = texts.has("Cross out the pairs that can't last")
  expect squares == if has_grid { couples * couples } else { 0 }

  sides = texts.count(words => words == "Leaders" or words == "Followers")
  expect texts.count(words => ordinals.has(words)) == sides * couples
  expect page.lists().size == sides * couples + 2 * page.cards().size
}

// The pages have each printed entry once, in order, and whole on one page. An entry begins at the
// margin, and its later lines are indented.
pub fn check_marking_pages(pages: [Picture], text: Str) {
  (_, some(printed)) = text.cut_text("\nAnswers\n\n") else panic("expected a marking list")
  var entries = List<Text>()
  for index, page in pages {
    texts = page.marks.filter(mark => mark.shape == :text)
    lines = if index == 0 { texts[3..] } else { texts[..] }
    expect (index > 0 or texts[2].words == "Answers") and lines[0].words.starts_with("Sheet ")
    for line in lines {
      if line.area.left == lines[0].area.left {
        entries.push(line.words)
      } else {
        edit entry = entries[entries.size - 1]
        expect entry.ends_with(if entry.contains("&") { "," } else { ";" })
        entry.add(" {line.words}")
      }
    }
  }

  expect entries.join("\n") + "\n" == printed
}
