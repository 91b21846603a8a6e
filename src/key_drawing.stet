// Draws the key: the answer, and then a card for each step. A card has the reason, and the two
// lists that it speaks of, as they stand at that step.
import ./couples_chart
import ./dancers { Dancer, everyone }
import ./drawing { Drawing }
import ./grid { Grid }
import ./naming { Names }
import ./pairs
import ./puzzle { Puzzle, Recipe }
import ./rankings
import ./style { column_letters, column_step, column_width, margin, rule }
import ./svg { Font }
import ./wish_charts { Cell, Look, RowStyle }
import ./wording { Explanation }

// A dancer's list on a card.
type Excerpt { owner: Dancer, cells: List<Cell> }

pub fn make(recipe: Recipe, made: Puzzle, names: Names) -> Drawing {
  var drawing = Drawing("Key · {wording.caption(recipe, names)}", names)
  count = made.wishes().count()
  drawing.heading("The couples")
  couples_chart.draw_couples(edit drawing, count, made.partners())
  drawing.allow_break()
  lists = everyone(count).map(owner => final_cells(made, owner))
  wish_charts.draw_tables(edit drawing, lists, wish_charts.numbered_rows)
  drawing.allow_break()
  drawing.paragraph(wording.legend(recipe.kind))
  explanations = wording.explanations(made, names)
  for first in 0..explanations.size by 2 {
    drawing.allow_break()
    var bottom = drawing.y
    for index in first..min(first + 2, explanations.size) {
      bottom =
        max(bottom, draw_card(edit drawing, index, explanations[index], excerpts(made, index)))
    }

    drawing.y = bottom
  }

  drawing
}

// Draws a card in the left or the right column, and returns where it ends.
fn draw_card(
  edit drawing: Drawing,
  index: Size,
  explanation: Explanation,
  lists: [Excerpt],
) -> Int {
  x = margin + index % 2 * column_step
  drawing.line((x, drawing.y + 6), (x + column_width, drawing.y + 6), rule)
  var y = drawing.y + 25
  drawing.text(x, y, Font { size: 14, weight: "bold" }, "{index + 1}. {explanation.verdict}")
  y += 7
  for excerpt in lists {
    cell_width = min(44, column_width / (excerpt.cells.size + 1))
    row_style = RowStyle { height: 20, font_size: min(11, cell_width * 2 / 5 - 1) }
    grid = Grid { left: x, cell_width }
    wish_charts.draw_list(edit drawing, grid, y, row_style, excerpt.owner, excerpt.cells)
    y += row_style.height
  }

  for line in wording.wrap(explanation.reason, column_letters) {
    y += 15
    drawing.text_with_names(x, y, Font { size: 12 }, line, column_width)
  }

  y + 6
}

// A list in the answer. Each name that a step dealt with has that step's number.
fn final_cells(made: Puzzle, owner: Dancer) -> List<Cell> {
  match made {
    :pairs(solution) => solution.wishes.lists[owner].map(dancer => {
      step = solution.steps.find_where(each_step => each_step.strikes(owner, dancer))
      Cell { dancer, look: if step is none { :chosen } else { :struck }, step }
    })
    :rankings(solution) => penciled_cells(solution, solution.steps.size, owner)
  }
}

// The suitor's list comes first, as it does in the reason.
fn excerpts(made: Puzzle, index: Size) -> List<Excerpt> {
  match made {
    :pairs(solution) => pair_excerpts(solution, index)
    :rankings(solution) => blank_excerpts(solution, index)
  }
}

fn pair_excerpts(solution: pairs.Solution, index: Size) -> List<Excerpt> {
  step = solution.steps[index]
  [(step.suitor, step.courted), (step.courted, step.suitor)].map(((owner, wanted)) => {
    cells = solution.wishes.lists[owner].map(dancer => {
      look: Look = if step.strikes(owner, dancer) {
        :striking
      } else if solution.steps[..index].any(earlier => earlier.strikes(owner, dancer)) {
        :struck
      } else if dancer == wanted {
        :chosen
      } else {
        :plain
      }

      Cell { dancer, look }
    })

    Excerpt { owner, cells }
  })
}

fn blank_excerpts(solution: rankings.Solution, index: Size) -> List<Excerpt> {
  step = solution.steps[index]
  var suitors =
    penciled_cells(solution, index, step.suitor).map(cell => Cell { ..cell, step: none })
  for edit cell in suitors {
    if cell.dancer == step.dancer { cell.look = :chosen }
  }

  var courted = penciled_cells(solution, index, step.dancer)
  courted[step.place] = Cell { dancer: step.suitor, look: :striking }
  [Excerpt { owner: step.suitor, cells: suitors }, Excerpt { owner: step.dancer, cells: courted }]
}

// A dancer's row, with what the first `done` steps have written in its blanks.
fn penciled_cells(solution: rankings.Solution, done: Size, owner: Dancer) -> List<Cell> {
  var cells = solution.clues.rows[owner].map(wish_charts.printed_cell)
  step = solution.steps[..done].find_where(earlier => earlier.dancer == owner) else return cells
  for place, dancer in solution.answer.lists[owner] {
    if cells[place].dancer is none { cells[place] = Cell { dancer, look: :penciled, step } }
  }

  cells
}
