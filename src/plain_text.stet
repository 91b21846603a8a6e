// A puzzle and its key as text for a terminal.
import ./classes { Assignment, Class }
import ./dancers { Side }
import ./naming { Names }
import ./puzzle { Kind, Puzzle, Recipe, Sheet }
import ./rankings { Row }
import ./wishes { Arrangement }
import ./wording

const line_width = 80

pub fn sheet(recipe: Recipe, given: Sheet, names: Names) -> Text {
  "{wording.title} ({wording.caption(recipe, names)})\n\n{question(recipe.kind, given, names)}"
}

pub fn class_sheets(class: Class, names: Names) -> Text {
  sheets = class.map(assignment => {
    Assignment { number, recipe, made } = assignment
    heading = "{wording.title} ({wording.numbered_caption(recipe, number, names)})"
    "{heading}\nName: {"_".repeat(20)}\n\n{question(recipe.kind, made.sheet(), names)}"
  })

  sheets.join("\n")
}

// All of a sheet but its heading.
fn question(kind: Kind, given: Sheet, names: Names) -> Text {
  var blocks: List<Text> = [
    wording.wrap("{wording.stability} {wording.task(kind)}", line_width).join("\n"),
    tables(given.rows, names),
  ]
  if given.partners is some(partners) { blocks.push("Couples: {wording.couples(partners, names)}") }
  blocks.join("\n\n") + "\n"
}

pub fn key(made: Puzzle, names: Names) -> Text {
  var steps = ""
  for index, explanation in wording.explanations(made, names) {
    steps.add("{index + 1}. {explanation.verdict} {explanation.reason}\n")
  }

  answer = match made {
    :pairs(solution) => "Answer: {wording.couples(solution.answer, names)}"
    :rankings(solution) => "Answer:\n\n{tables(rankings.rows_of(solution.answer), names)}"
  }

  "Key\n\n{steps}\n{answer}\n"
}

pub fn marking_list(class: Class, names: Names) -> Text {
  entries = class.map(assignment => wording.marking_entry(assignment, names))
  "Answers\n\n{entries.join("\n")}\n"
}

fn tables(rows: [Row], names: Names) -> Text {
  Side.all.map(side => table_of(side, rows, names)).join("\n\n")
}

fn table_of(side: Side, rows: [Row], names: Names) -> Text {
  places = List.filled_by(rows.size / 2, wording.ordinal)
  var lines: List<Text> = [table_line(side.title, places)]
  for dancer in side.members(rows.size) {
    cells = rows[dancer].map(cell => cell.map(listed => names.of(listed)) else "___")
    lines.push(table_line("  {names.of(dancer)}:", cells))
  }

  lines.join("\n")
}

fn table_line(label: Str, cells: [Text]) -> Text {
  (label.pad_end(11) + cells.map(cell => cell.pad_end(5)).join("")).trim_end()
}
