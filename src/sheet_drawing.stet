// Draws the sheet that's handed to the reader.
import ./charts
import ./drawing { Drawing }
import ./naming { Names }
import ./paper
import ./puzzle { Kind, Recipe, Sheet }
import ./style { content_width, ink, margin }
import ./svg { Font }
import ./wording

pub fn make(recipe: Recipe, given: Sheet, names: Names) -> Drawing {
  var drawing = Drawing(wording.caption(recipe, names), names)
  draw_question(edit drawing, recipe.kind, given, lists_bottom: none)
  drawing
}

// A sheet for a class. Both sides' lists fit on its first page.
pub fn make_numbered(recipe: Recipe, number: Int, given: Sheet, names: Names) -> Drawing {
  var drawing = Drawing(wording.numbered_caption(recipe, number, names), names)
  draw_name_line(edit drawing)
  draw_question(edit drawing, recipe.kind, given, lists_bottom: paper.bottom)
  drawing
}

// Draws a line for the reader's name, beside the title.
fn draw_name_line(edit drawing: Drawing) {
  drawing.text(520, 66, Font { size: 14, anchor: :end }, "Name:")
  drawing.line((526, 68), (margin + content_width, 68), ink)
}

fn draw_question(edit drawing: Drawing, kind: Kind, given: Sheet, lists_bottom: Int?) {
  drawing.paragraph(wording.stability)
  drawing.paragraph(wording.task(kind))
  charts.draw_lists(edit drawing, given.rows.map(row => row.map(charts.printed_cell)), lists_bottom)
  if given.partners is none {
    drawing.allow_break()
    drawing.heading("Cross out the pairs that can't last")
    charts.draw_scratch_grid(edit drawing, given.rows.size)
  }

  drawing.allow_break()
  drawing.heading("The couples")
  charts.draw_couples(edit drawing, given.rows.size, given.partners)
}
