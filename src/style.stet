// The widths and colors that all the drawings share.
import ./dancers { Side }

pub const full_width = 800
pub const margin = 40
pub const content_width = full_width - 2 * margin

// Where there are two columns, this is the width of each, and how far the second is from the first.
pub const column_width = 350
pub const column_step = content_width - column_width

// The most letters on a line of a paragraph, and of a column's smaller text. They leave room for
// DejaVu Sans, which often stands in for Helvetica and Arial, and is much wider.
pub const paragraph_letters = 96
pub const column_letters = 50

pub const ink = "#26222b"
pub const faint = "#736d7a"
pub const rule = "#c9c4ce"

pub table color_of(side: Side) -> Str {
  :leaders   => "#14666b"
  :followers => "#8a3169"
}
