// The parts that a sheet and its key have in common: the wish lists, and the line of couples.
import ./dancers { Dancer, Side, side_of }
import ./drawing { Drawing }
import ./stick_figures
import ./style { color_of, column_step, column_width, content_width, faint, ink, margin, rule }
import ./svg { Font, Frame }
import ./wishes { Arrangement }
import ./wording

const red = "#c4261d"

pub table Look | fill: Str | outline: Str | color: Str | weight: Str | is_struck: Bool {
  plain        | "#f4f2f6" | "none"       | ink        | "normal"    | false
  blank        | "white"   | ink          | ink        | "normal"    | false
  penciled     | "white"   | ink          | "#1f4fb0"  | "bold"      | false
  chosen       | "#ffe08a" | "none"       | ink        | "bold"      | false
  struck       | "#f4f2f6" | "none"       | faint      | "normal"    | true
  striking     | "white"   | red          | red        | "normal"    | true
}

// One place in a wish list. In a key, it may have the index of the step that dealt with it.
pub data Cell { dancer: Dancer?, look: Look, step: Size? = none }

pub fn printed_cell(dancer: Dancer?) -> Cell {
  Cell { dancer, look: if dancer is none { :blank } else { :plain } }
}

// Draws a wish list after its owner's name. The frame is that of the name, and sets each cell's
// size. The names are `drop` below the middle.
pub fn draw_list(
  edit drawing: Drawing,
  frame: Frame,
  size: Int,
  owner: Dancer,
  cells: [Cell],
  drop: Int = 0,
) {
  baseline = frame.y + frame.height / 2 + size / 3 + drop
  drawing.box(frame_at(frame, 0), color_of(side_of(owner)), "none")
  label = Font { size, color: "white", weight: "bold", anchor: :middle }
  draw_name(edit drawing, frame, 0, baseline, label, owner)
  for place, cell in cells {
    box = frame_at(frame, place + 1)
    drawing.box(box, cell.look.fill, cell.look.outline)
    dancer = cell.dancer else continue
    font = Font { size, color: cell.look.color, weight: cell.look.weight, anchor: :middle }
    draw_name(edit drawing, frame, place + 1, baseline, font, dancer)
    right = box.x + box.width
    if cell.look.is_struck {
      drawing.line((box.x + 3, baseline + 2), (right - 3, baseline - size + 1), cell.look.color)
    }

    if cell.step is some(index) {
      drawing.text(box.x + 2, box.y + 9, Font { size: 9, color: red }, "{index + 1}")
    }
  }
}

// The box that's this many columns to the right of the first, with a little space around it.
fn frame_at(first: Frame, column: Int) -> Frame {
  Frame {
    x: first.x + column * first.width + 1,
    y: first.y + 1,
    width: first.width - 2,
    height: first.height - 2,
  }
}

fn center_of(first: Frame, column: Int) -> Int { first.x + column * first.width + first.width / 2 }

// Draws a name in the middle of a column, and clear of the edges of its box.
fn draw_name(
  edit drawing: Drawing,
  first: Frame,
  column: Int,
  baseline: Int,
  font: Font,
  dancer: Dancer,
) {
  room = frame_at(first, column).width - 2
  drawing.text_with_names(center_of(first, column), baseline, font, drawing.names.of(dancer), room)
}

const row_height = 32

// In tables that have step numbers, the names are this much lower, so that any name clears them.
const room_for_numbers = 5

// What a side's table takes up besides its rows.
const above_rows = 47
const below_rows = 6

// Draws everyone's wish list. The two sides are next to each other if there's room. If they aren't,
// and they have to end by `bottom`, their rows may be closer together, and no break parts them.
pub fn draw_lists(edit drawing: Drawing, rows: [List<Cell>], bottom: Int? = none) {
  if rows.size / 2 <= 6 {
    top = drawing.y
    draw_side(edit drawing, margin, column_width, row_height, :leaders, rows)
    drawing.y = top
    draw_side(edit drawing, margin + column_step, column_width, row_height, :followers, rows)
  } else {
    height = match bottom {
      some(end) => min(row_height, (end - drawing.y - 2 * (above_rows + below_rows)) / rows.size)
      none => row_height
    }

    draw_side(edit drawing, margin, content_width, height, :leaders, rows)
    if bottom is none { drawing.allow_break() }
    draw_side(edit drawing, margin, content_width, height, :followers, rows)
  }
}

fn draw_side(
  edit drawing: Drawing,
  x: Int,
  width: Int,
  height: Int,
  side: Side,
  rows: [List<Cell>],
) {
  couples = rows.size / 2
  frame = Frame { x, y: 0, width: width / (couples + 1), height }
  drawing.text(
    x,
    drawing.y + 26,
    Font { size: 16, color: color_of(side), weight: "bold" },
    side.title,
  )
  for place in 0..couples {
    font = Font { size: 11, color: faint, anchor: :middle }
    drawing.text(center_of(frame, place + 1), drawing.y + 42, font, wording.ordinal(place))
  }

  drawing.y += above_rows
  has_numbers = rows.any(row => row.any(cell => cell.step is not none))
  drop = if has_numbers { room_for_numbers } else { 0 }
  for dancer in side.members(rows.size) {
    draw_list(edit drawing, Frame { ..frame, y: drawing.y }, 14, dancer, rows[dancer], drop)
    drawing.y += frame.height
  }

  drawing.y += below_rows
}

// Draws a couple for each leader. If the partners aren't given, there's a line to write each one
// on.
pub fn draw_couples(edit drawing: Drawing, count: Size, partners: Arrangement?) {
  leaders = Side.leaders.members(count)
  per_line = leaders.size.ceil_div(leaders.size.ceil_div(7))
  width = content_width / per_line
  reach = width / 2 - 4  // How far a couple's names may go from its middle.
  for index, leader in leaders {
    x = margin + index % per_line * width + width / 2
    top = drawing.y + index / per_line * 104
    stick_figures.draw_couple(edit drawing, x, top, index)
    first_half = "{drawing.names.of(leader)} &"
    drawing.text_with_names(x + 4, top + 90, Font { size: 14, anchor: :end }, first_half, reach + 4)
    if partners is some(known) {
      drawing.text_with_names(
        x + 8,
        top + 90,
        Font { size: 14 },
        drawing.names.of(known[leader]),
        reach - 8,
      )
    } else {
      drawing.line((x + 8, top + 92), (x + 50, top + 92), ink)
    }
  }

  drawing.y += leaders.size.ceil_div(per_line) * 104
}

// Draws an empty square for each possible pair, for the reader to cross out.
pub fn draw_scratch_grid(edit drawing: Drawing, count: Size) {
  width = min(64, content_width / (count / 2 + 1))
  frame = Frame {
    x: margin + (content_width - width * (count / 2 + 1)) / 2,
    y: 0,
    width,
    height: 34,
  }

  for column, follower in Side.followers.members(count) {
    font = Font { size: 14, color: color_of(:followers), weight: "bold", anchor: :middle }
    draw_name(edit drawing, frame, column + 1, drawing.y + 14, font, follower)
  }

  drawing.y += 21
  for leader in Side.leaders.members(count) {
    font = Font { size: 14, color: color_of(:leaders), weight: "bold", anchor: :middle }
    draw_name(edit drawing, frame, 0, drawing.y + 22, font, leader)
    for column in 1..=count / 2 {
      drawing.box(frame_at(Frame { ..frame, y: drawing.y }, column), "white", rule)
    }

    drawing.y += frame.height
  }
}
