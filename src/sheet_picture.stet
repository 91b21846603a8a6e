// The sheet that's handed to the reader, as SVG.
import ./charts
import ./naming { Names }
import ./page { Page }
import ./paper
import ./puzzle { Kind, Recipe, Sheet }
import ./wording

pub fn draw(recipe: Recipe, given: Sheet, names: Names) -> Text {
  var page = Page(wording.caption(recipe, names), names)
  draw_question(edit page, recipe.kind, given, lists_bottom: none)
  page.svg()
}

// A sheet for a class. Both sides' lists fit on its first side of paper.
pub fn numbered(recipe: Recipe, number: Int, given: Sheet, names: Names) -> Page {
  var page = Page(wording.numbered_caption(recipe, number, names), names)
  page.name_line()
  draw_question(edit page, recipe.kind, given, lists_bottom: paper.bottom)
  page
}

fn draw_question(edit page: Page, kind: Kind, given: Sheet, lists_bottom: Int?) {
  page.paragraph(wording.stability)
  page.paragraph(wording.task(kind))
  charts.draw_lists(edit page, given.rows.map(row => row.map(charts.printed_cell)), lists_bottom)
  if given.partners is none {
    page.allow_break()
    page.heading("Cross out the pairs that can't last")
    charts.draw_scratch_grid(edit page, given.rows.size)
  }

  page.allow_break()
  page.heading("The couples")
  charts.draw_couples(edit page, given.rows.size, given.partners)
}
