// The sheet that's handed to the reader, as SVG.
import ./charts
import ./page { Page }
import ./puzzle { Recipe, Sheet }
import ./wording

pub fn draw(recipe: Recipe, given: Sheet) -> Text {
  var page = Page(wording.caption(recipe))
  page.paragraph(wording.stability)
  page.paragraph(wording.task(recipe.kind))
  charts.draw_lists(edit page, given.rows.map(row => row.map(charts.printed_cell)))
  if given.partners is none {
    page.heading("Cross out the pairs that can't last")
    charts.draw_scratch_grid(edit page, given.rows.size)
  }

  page.heading("The couples")
  charts.draw_couples(edit page, given.rows.size, given.partners)
  page.svg()
}
