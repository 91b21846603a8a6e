// Draws the sheet that's handed to the reader.
import ./couples_chart
import ./dancers { Side }
import ./drawing { Drawing }
import ./grid { Grid }
import ./naming { Names }
import ./paper
import ./puzzle { Kind, Recipe, Sheet }
import ./style { color_of, content_width, ink, margin, rule }
import ./svg { Font }
import ./wish_charts { RowStyle }
import ./wording

pub fn make(recipe: Recipe, given: Sheet, names: Names) -> Drawing {
  var drawing = Drawing(wording.caption(recipe, names), names)
  draw_instructions(edit drawing, recipe.kind)
  draw_question(edit drawing, given, wish_charts.plain_rows)
  drawing
}

// A sheet for a class. Both sides' lists fit on its first page.
pub fn make_numbered(recipe: Recipe, number: Int, given: Sheet, names: Names) -> Drawing {
  var drawing = Drawing(wording.numbered_caption(recipe, number, names), names)
  draw_name_line(edit drawing)
  draw_instructions(edit drawing, recipe.kind)
  row_style = wish_charts.rows_to_fit(recipe.couples, paper.bottom - drawing.y)
  draw_question(edit drawing, given, row_style)
  drawing
}

// Draws a line for the reader's name, beside the title.
fn draw_name_line(edit drawing: Drawing) {
  drawing.text(520, 66, Font { size: 14, anchor: :end }, "Name:")
  drawing.line((526, 68), (margin + content_width, 68), ink)
}

fn draw_instructions(edit drawing: Drawing, kind: Kind) {
  drawing.paragraph(wording.stability)
  drawing.paragraph(wording.task(kind))
}

fn draw_question(edit drawing: Drawing, given: Sheet, row_style: RowStyle) {
  lists = given.rows.map(row => row.map(wish_charts.printed_cell))
  wish_charts.draw_tables(edit drawing, lists, row_style)
  if given.partners is none {
    drawing.allow_break()
    drawing.heading("Cross out the pairs that can't last")
    draw_scratch_grid(edit drawing, given.rows.size)
  }

  drawing.allow_break()
  drawing.heading("The couples")
  couples_chart.draw_couples(edit drawing, given.rows.size, given.partners)
}

const scratch_row_height = 34

// Draws an empty square for each possible pair, for the reader to cross out.
fn draw_scratch_grid(edit drawing: Drawing, count: Size) {
  columns = count / 2 + 1
  cell_width = min(64, content_width / columns)
  grid = Grid { left: margin + (content_width - cell_width * columns) / 2, cell_width }
  for index, follower in Side.followers.members(count) {
    font = Font { size: 14, color: color_of(:followers), weight: "bold", anchor: :middle }
    grid.draw_name(edit drawing, index + 1, drawing.y + 14, font, follower)
  }

  drawing.y += 21
  for leader in Side.leaders.members(count) {
    font = Font { size: 14, color: color_of(:leaders), weight: "bold", anchor: :middle }
    grid.draw_name(edit drawing, 0, drawing.y + 22, font, leader)
    for column in 1..columns {
      drawing.box(grid.box(column, drawing.y, scratch_row_height), "white", rule)
    }

    drawing.y += scratch_row_height
  }
}
