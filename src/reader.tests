// A doubting student, who has only the printed text. It finds the answers for itself, and checks
// each sentence of the key. It calls none of the code that makes or solves puzzles.
import ./dancers { Dancer, everyone }
import ./helpers { fillings_by_trying_all, stable_by_asking, stable_by_trying_all }
import ./invent { Level }
import ./naming { usual }
import ./printout { Printout, between, named, ordinals, read_place }

// How many couples are each other's first choice.
pub fn sweetheart_pairs(lists: [List<Dancer>]) -> Int {
  everyone(lists.size).count(dancer => lists[lists[dancer][0]][0] == dancer) / 2
}

// The indexes of the steps that a sentence cites, as in "(steps 1, 4–6)".
fn read_citations(sentence: Str) -> List<Int> {
  if not sentence.contains("(step") { return [] }
  between(sentence, "(step", ")").trim_chars("s").split_text(",").list().flat_map(part => {
    ends = part.trim().split_text("–").map(digits => digits.to_int() else panic("not a step"))
    List.filled_by(ends[ends.size - 1] - ends[0] + 1, offset => ends[0] + offset - 1)
  })
}

fn place(list: [Dancer], dancer: Dancer) -> Int { list.find(dancer) else panic("isn't listed") }

pub fn pair(a: Dancer, b: Dancer) -> (Dancer, Dancer) { (min(a, b), max(a, b)) }

// A step's own words, with X for each name and N for each place, and without its citation.
fn form_of(step: Str) -> Text {
  var form: Text = step
  if step.contains(" (") { form = form.replace(" ({between(step, " (", ")")})", "") }
  for dancer in everyone(dancers.max_dancers) { form = form.replace(usual.of(dancer), "X") }
  for ordinal in ordinals { form = form.replace(" {ordinal}", " N") }
  form
}

// There are too many arrangements to try them all for more than six couples.
fn check_only_stable(lists: [List<Dancer>], partners: List<Dancer>) {
  expect stable_by_asking(lists, 0) == partners and stable_by_asking(lists, 1) == partners
  if lists.size <= 12 { expect stable_by_trying_all(lists) == [partners] }
}

// Checks a puzzle of either kind, and its key.
pub fn check_puzzle(printed: Printout) {
  check_only_stable(printed.lists, printed.partners())

  // The other checks take these instructions for granted.
  instructions = printed.instructions
  expect instructions.contains("ranks possible partners, best first")
  expect instructions.contains("stable if no two dancers would both rather have each other")
  if printed.has_blanks() {
    expect instructions.contains("The couples shown here are stable. Fill in the blanks")
    check_rankings_puzzle(printed)
  } else {
    expect instructions.contains("Give every dancer one partner")
    check_pairs_puzzle(printed)
  }
}

// Checks a puzzle that asks for the couples, and its key.
fn check_pairs_puzzle(printed: Printout) {
  (lists, answer) = (printed.lists, printed.partners())
  var struck = List<(Dancer, Dancer)>()
  for step in printed.steps {
    words = step.words().list()
    courted = named(between(step, ", so ", " would"))
    rival = named(between(step, "would leave ", " for"))
    suitor = named(between(step, " for ", "."))
    expect pair(named(words[1]), named(words[3])) == pair(courted, rival)
    expect answer[courted] != rival and not struck.has(pair(courted, rival))
    expect place(lists[courted], suitor) < place(lists[courted], rival)

    cited = read_citations(step).map(index => struck[index])
    choice = if cited.is_empty() { "first choice" } else { "best choice left" }
    expect lists[suitor].first_where(other => not cited.has(pair(suitor, other))) == courted
    expect named(words[4]) == courted and named(words[6]) == suitor
    if step.contains("each other's") {
      expect form_of(step)
        == "Not X & X. X and X are each other's {choice}, so X would leave X for X."
      expect lists[courted].first_where(other => not cited.has(pair(courted, other))) == suitor
    } else {
      expect form_of(step)
        == "Not X & X. X is X's {choice} and ranks X above X, so X would leave X for X."
      expect named(between(step, "ranks ", " above")) == suitor
      expect named(between(step, "above ", ",")) == rival
    }

    struck.push(pair(courted, rival))
  }

  couples = lists.size / 2
  expect struck.size == couples * (couples - 1)
}

const rankings_form = "X isn't X's N choice. X ranks X above X. If X ranked X N, above X, the two would leave their partners. So X ranks X N and X N."

// Checks a puzzle that asks for the blanked-out rankings, and its key.
fn check_rankings_puzzle(printed: Printout) {
  (rows, lists, partners) = (printed.rows, printed.lists, printed.partners())
  expect fillings_by_trying_all(rows, partners) == [lists]

  var penciled = copy rows, settled = List<Dancer>()
  for step in printed.steps {
    expect form_of(step) == rankings_form
    [verdict, premise, danger, outcome] =
      step.split_text(". ").map(part => part.words().list()) else panic("expected four sentences")
    (suitor, dancer, upper) = (named(verdict[0]), named(verdict[2]), read_place(verdict[3]))

    // "Ada ranks Ola above Ned": both names are printed, or were written in by the cited step.
    is_cited = read_citations(step).map(index => settled[index]).has(suitor)
    known = (if is_cited { penciled[suitor] } else { rows[suitor] }).filter_map(cell => cell)
    expect [0, 2, 4].map(at => named(premise[at])) == [suitor, dancer, partners[suitor]]
    expect place(known, dancer) < place(known, partners[suitor])

    // "If Ola ranked Ada 1st, above Ben": Ben isn't printed any higher, and there's no higher
    // blank.
    expect [1, 3, 6].map(at => named(danger[at])) == [dancer, suitor, partners[dancer]]
    expect read_place(danger[4]) == upper and penciled[dancer].find(none) == upper
    expect not rows[dancer].has(suitor) and not rows[dancer][..upper].has(partners[dancer])

    // "So Ola ranks Cal 1st and Ada 3rd": those are her only two blanks.
    expect named(outcome[1]) == dancer and named(outcome[6]) == suitor
    expect read_place(outcome[4]) == upper and rows[dancer].count(cell => cell is none) == 2
    penciled[dancer][upper] = named(outcome[3])
    penciled[dancer][read_place(outcome[7])] = suitor
    settled.push(dancer)
  }

  expect not settled.is_empty() and penciled == lists.map(list => list.map(name => some(name)))
}

// Checks what README.md and NOTES.md promise of a pairs puzzle at this level.
pub fn check_pairs_level(printed: Printout, level: Level) {
  lists = printed.lists
  couples = lists.size / 2
  harder_steps = printed.steps.count(step => not step.contains("each other's"))
  match level {
    :easy => expect harder_steps == 0 and 1 <= sweetheart_pairs(lists) <= couples / 3
    :medium => expect harder_steps > 0 and sweetheart_pairs(lists) == 1
    :hard => expect harder_steps >= couples * 3 / 2 and sweetheart_pairs(lists) == 0
  }
}

// The same, of a rankings puzzle.
pub fn check_rankings_level(printed: Printout, level: Level) {
  rows = printed.rows
  couples = rows.size / 2
  var chains = List<Int>()
  for step in printed.steps {
    chains.push(1 + read_citations(step).sum(index => chains[index]))
  }

  expect (rows.count(row => row.has(none)), chains.max() else 0) == match level {
    :easy => (couples - 1, 1)
    :medium => (couples, couples / 2)
    :hard => (couples * 3 / 2, couples)
  }

  for dancer, partner in printed.partners() {
    expect rows[dancer].has(partner) or printed.lists[dancer][0] == partner
  }
}
