// A puzzle and its key as text for a terminal.
import ./class_set { Assignment }
import ./dancers { Side, name }
import ./puzzle { Kind, Puzzle, Recipe, Sheet }
import ./rankings { Row }
import ./wishes { Arrangement }
import ./wording

const line_width = 80

pub fn sheet(recipe: Recipe, given: Sheet) -> Text {
  "{wording.title} ({wording.caption(recipe)})\n\n{question(recipe.kind, given)}"
}

pub fn class_sheets(class: [Assignment]) -> Text {
  sheets = class.map(assignment => {
    Assignment { number, recipe, made } = assignment
    heading = "{wording.title} ({wording.numbered_caption(recipe, number)})"
    "{heading}\nName: {"_".repeat(20)}\n\n{question(recipe.kind, made.sheet())}"
  })

  sheets.join("\n")
}

// All of a sheet but its heading.
fn question(kind: Kind, given: Sheet) -> Text {
  var blocks: List<Text> = [
    wording.wrap("{wording.stability} {wording.task(kind)}", line_width).join("\n"),
    tables(given.rows),
  ]
  if given.partners is some(partners) { blocks.push("Couples: {couples(partners)}") }
  blocks.join("\n\n") + "\n"
}

pub fn key(made: Puzzle) -> Text {
  var steps = ""
  for index, explanation in wording.explanations(made) {
    steps.add("{index + 1}. {explanation.verdict} {explanation.reason}\n")
  }

  answer = match made {
    :pairs(solution) => "Answer: {couples(solution.answer)}"
    :rankings(solution) => "Answer:\n\n{tables(rankings.rows_of(solution.answer))}"
  }

  "Key\n\n{steps}\n{answer}\n"
}

pub fn marking_list(class: [Assignment]) -> Text {
  "Answers\n\n{class.map(assignment => assignment.marking_entry()).join("\n")}\n"
}

fn couples(partners: Arrangement) -> Text { wording.couples(partners).join(", ") }

fn tables(rows: [Row]) -> Text { Side.all.map(side => table_of(side, rows)).join("\n\n") }

fn table_of(side: Side, rows: [Row]) -> Text {
  places = List.filled_by(rows.size / 2, wording.ordinal)
  var lines: List<Text> = [table_line(side.title, places)]
  for dancer in side.members(rows.size) {
    cells = rows[dancer].map(cell => cell.map(name) else "___")
    lines.push(table_line("  {name(dancer)}:", cells))
  }

  lines.join("\n")
}

fn table_line(label: Str, cells: [Text]) -> Text {
  (label.pad_end(11) + cells.map(cell => cell.pad_end(5)).join("")).trim_end()
}
