// Draws the couples, for a sheet or a key, as stick figures with their names below them.
import ./dancers { Side }
import ./drawing { Drawing }
import ./stick_figures
import ./style { content_width, ink, margin }
import ./svg { Font }
import ./wishes { Arrangement }

// This leaves each couple about 100 of the width, which is enough for two of the usual names.
const most_per_line = 7

// These are measured from the top of a line of couples. The names have to clear the figures, which
// are 68 high, and the next line has to clear the names.
const names_baseline = 90
const line_height = 104

// Draws a couple for each leader, spread evenly over as few lines as will do. If the partners
// aren't given, there's a blank to write each one on.
pub fn draw_couples(edit drawing: Drawing, count: Size, partners: Arrangement?) {
  leaders = Side.leaders.members(count)
  lines = leaders.size.ceil_div(most_per_line)
  per_line = leaders.size.ceil_div(lines)
  width = content_width / per_line
  reach = width / 2 - 4  // How far a couple's names may go from its middle.
  for index, leader in leaders {
    x = margin + index % per_line * width + width / 2
    top = drawing.y + index / per_line * line_height
    stick_figures.draw_couple(edit drawing, x, top, index)
    baseline = top + names_baseline
    first_half = "{drawing.names.of(leader)} &"
    drawing.text_with_names(x + 4, baseline, Font { size: 14, anchor: :end }, first_half, reach + 4)
    if partners is some(known) {
      partner = drawing.names.of(known[leader])
      drawing.text_with_names(x + 8, baseline, Font { size: 14 }, partner, reach - 8)
    } else {
      drawing.line((x + 8, baseline + 2), (x + 50, baseline + 2), ink)
    }
  }

  drawing.y += lines * line_height
}
