// A puzzle and its key as text for a terminal.
import ./dancers { Side, name }
import ./pairs
import ./puzzle { Recipe }
import ./wishes { Wishes }
import ./wording

const line_width = 80

pub fn sheet(recipe: Recipe, wishes: Wishes) -> Text {
  var blocks: List<Text> = [
    "{wording.title} ({wording.caption(recipe)})",
    wording.wrap("{wording.stability} {wording.pairs_task}", line_width).join("\n"),
  ]
  for side in Side.all { blocks.push(table_of(side, wishes)) }
  blocks.join("\n\n") + "\n"
}

pub fn key(solution: pairs.Solution) -> Text {
  var text = "Key\n\n"
  for index, step in solution.steps {
    explanation = wording.explain_pair(step)
    text.add("{index + 1}. {explanation.verdict} {explanation.reason}\n")
  }

  text + "\nAnswer: {wording.couples(solution.answer).join(", ")}\n"
}

fn table_of(side: Side, wishes: Wishes) -> Text {
  places = List.filled_by(wishes.count() / 2, wording.ordinal)
  var lines: List<Text> = [table_line(side.title, places)]
  for dancer in side.members(wishes.count()) {
    lines.push(table_line("  {name(dancer)}:", wishes.lists[dancer].map(name)))
  }

  lines.join("\n")
}

fn table_line(label: Str, cells: [Text]) -> Text {
  (label.pad_end(11) + cells.map(cell => cell.pad_end(5)).join("")).trim_end()
}
