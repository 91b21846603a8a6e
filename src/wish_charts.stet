// Draws wish lists, for a sheet or a key: one alone, or everyone's in two tables.
import ./dancers { Dancer, Side, side_of }
import ./drawing { Drawing }
import ./grid { Grid }
import ./style { color_of, column_step, column_width, content_width, faint, ink, margin }
import ./svg { Font }
import ./wording

const red = "#c4261d"

pub table Look | fill: Str | outline: Str | color: Str | weight: Str | is_struck: Bool {
  plain        | "#f4f2f6" | "none"       | ink        | "normal"    | false
  blank        | "white"   | ink          | ink        | "normal"    | false
  penciled     | "white"   | ink          | "#1f4fb0"  | "bold"      | false
  chosen       | "#ffe08a" | "none"       | ink        | "bold"      | false
  struck       | "#f4f2f6" | "none"       | faint      | "normal"    | true
  striking     | "white"   | red          | red        | "normal"    | true
}

// One place in a wish list. In a key, it may have the index of the step that dealt with it.
pub data Cell { dancer: Dancer?, look: Look, step: Size? = none }

pub fn printed_cell(dancer: Dancer?) -> Cell {
  Cell { dancer, look: if dancer is none { :blank } else { :plain } }
}

// The names in a row are `drop` below its middle.
pub data RowStyle { height: Int, font_size: Int, drop: Int = 0 }

// Draws a wish list after its owner's name.
pub fn draw_list(
  edit drawing: Drawing,
  grid: Grid,
  top: Int,
  row_style: RowStyle,
  owner: Dancer,
  cells: [Cell],
) {
  size = row_style.font_size
  baseline = top + row_style.height / 2 + size / 3 + row_style.drop
  drawing.box(grid.box(0, top, row_style.height), color_of(side_of(owner)), "none")
  label = Font { size, color: "white", weight: "bold", anchor: :middle }
  grid.draw_name(edit drawing, 0, baseline, label, owner)
  for place, cell in cells {
    box = grid.box(place + 1, top, row_style.height)
    drawing.box(box, cell.look.fill, cell.look.outline)
    dancer = cell.dancer else continue
    font = Font { size, color: cell.look.color, weight: cell.look.weight, anchor: :middle }
    grid.draw_name(edit drawing, place + 1, baseline, font, dancer)
    right = box.x + box.width
    if cell.look.is_struck {
      drawing.line((box.x + 3, baseline + 2), (right - 3, baseline - size + 1), cell.look.color)
    }

    if cell.step is some(index) {
      drawing.text(box.x + 2, box.y + 9, Font { size: 9, color: red }, "{index + 1}")
    }
  }
}

pub const plain_rows = RowStyle { height: 32, font_size: 14 }

// For tables that have step numbers. The names are lower, so that any name clears its number.
pub const numbered_rows = RowStyle { ..plain_rows, drop: 5 }

// What a side's table takes up besides its rows.
const above_rows = 47
const below_rows = 6

// With more couples, a cell in half the width would be under 50 wide, which is tight for a name.
fn are_tables_abreast(couples: Int) -> Bool { couples <= 6 }

// Plain rows, but closer together if both tables wouldn't otherwise fit in this height.
pub fn rows_to_fit(couples: Int, room: Int) -> RowStyle {
  room_for_each = if are_tables_abreast(couples) { room } else { room / 2 }
  tallest = (room_for_each - above_rows - below_rows) / couples
  RowStyle { ..plain_rows, height: min(plain_rows.height, tallest) }
}

// Draws everyone's wish list, in a table for each side. The followers' is beside the leaders' if
// there's room, and otherwise below it.
pub fn draw_tables(edit drawing: Drawing, lists: [List<Cell>], row_style: RowStyle) {
  if are_tables_abreast(lists.size / 2) {
    top = drawing.y
    draw_table(edit drawing, margin, column_width, row_style, :leaders, lists)
    drawing.y = top
    draw_table(edit drawing, margin + column_step, column_width, row_style, :followers, lists)
  } else {
    draw_table(edit drawing, margin, content_width, row_style, :leaders, lists)
    drawing.allow_break()
    draw_table(edit drawing, margin, content_width, row_style, :followers, lists)
  }
}

fn draw_table(
  edit drawing: Drawing,
  left: Int,
  width: Int,
  row_style: RowStyle,
  side: Side,
  lists: [List<Cell>],
) {
  couples = lists.size / 2
  grid = Grid { left, cell_width: width / (couples + 1) }
  title_font = Font { size: 16, color: color_of(side), weight: "bold" }
  drawing.text(left, drawing.y + 26, title_font, side.title)
  for place in 0..couples {
    font = Font { size: 11, color: faint, anchor: :middle }
    drawing.text(grid.center(place + 1), drawing.y + 42, font, wording.ordinal(place))
  }

  drawing.y += above_rows
  for dancer in side.members(lists.size) {
    draw_list(edit drawing, grid, drawing.y, row_style, dancer, lists[dancer])
    drawing.y += row_style.height
  }

  drawing.y += below_rows
}
