// Rows of boxes that line up, as in a wish list or the sheet's grid of pairs.
import ./dancers { Dancer }
import ./drawing { Drawing }
import ./svg { Font, Frame }

// The columns are numbered from 0, which is for the name at the head of each row.
pub data Grid { left: Int, cell_width: Int }

pub fn Grid.center(self, column: Int) -> Int { @left + column * @cell_width + @cell_width / 2 }

// The space between a box and each edge of its cell, and between a name and each end of its box.
const padding = 1

fn Grid.box_width(self) -> Int { @cell_width - 2 * padding }

// The box in this column, for a row of this top and height.
pub fn Grid.box(self, column: Int, top: Int, height: Int) -> Frame {
  Frame {
    x: @left + column * @cell_width + padding,
    y: top + padding,
    width: @box_width(),
    height: height - 2 * padding,
  }
}

// Draws a name in the middle of a column, and clear of the edges of its box.
pub fn Grid.draw_name(
  self,
  edit drawing: Drawing,
  column: Int,
  baseline: Int,
  font: Font,
  dancer: Dancer,
) {
  room = @box_width() - 2 * padding
  drawing.text_with_names(@center(column), baseline, font, drawing.names.of(dancer), room)
}
