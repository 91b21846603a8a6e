// A drawing that's filled from top to bottom, and the marks that go on it.
import markup
import ./naming { Names }
import ./style { color_of, content_width, faint, ink, margin, paragraph_letters }
import ./svg { Font, Frame }
import ./wording

// Marks that have to stay on one page, and the heights that they lie between.
pub data Block { top: Int, bottom: Int, marks: List<Html> }

// `marks` has what's been drawn since the last of the `finished` blocks. The next part begins at
// `y`. The dancers in the drawing go by `names`.
pub type Drawing {
  finished: List<Block> = [],
  marks: List<Html>,
  pub y: Int,
  pub readonly names: Names,
}

// Begins a drawing with the title, and a line below it.
pub fn Drawing.new(subtitle: Str, names: Names) -> Drawing {
  var drawing = Drawing { marks: [svg.title(margin, 66, wording.title)], y: 116, names }
  drawing.text(margin, 92, Font { size: 14, color: faint }, subtitle)
  drawing.line((margin, 104), (margin + content_width, 104), ink)
  drawing
}

// On paper, a new page may begin here. All that's been drawn has to lie above `y`.
pub fn Drawing.allow_break(edit self) {
  claim @blocks().flat_map(block => block.marks)
    == (old self).blocks().flat_map(block => block.marks)

  @finished.push(@open_block())
  @marks = []
}

fn Drawing.open_block(self) -> Block {
  Block { top: @finished.last()?.bottom else margin, bottom: @y, marks: @marks }
}

pub fn Drawing.blocks(self) -> List<Block> { @finished + [@open_block()] }

pub fn Drawing.add(edit self, take mark: Html) { @marks.push(mark) }

pub fn Drawing.text(edit self, x: Int, baseline: Int, font: Font, words: Str) {
  @add(svg.text(x, baseline, font, words))
}

// Draws text that names dancers. The layout has room for the usual names, but a new one may be much
// wider, so text that has one is narrowed if it could take up more than `room`.
pub fn Drawing.text_with_names(
  edit self,
  x: Int,
  baseline: Int,
  font: Font,
  words: Str,
  room: Int,
) {
  percent = percent_that_fits(font, words, room)
  if percent >= 100 or not @names.has_new_one_in(words) {
    @text(x, baseline, font, words)
    return
  }

  @add(svg.narrowed(svg.text(x, baseline, font, words), x, percent))
}

fn percent_that_fits(font: Font, words: Str, room: Int) -> Int {
  is_bold = font.weight == "bold"
  hundredths = font.size * words.char_list().sum(letter => greatest_width(letter, is_bold))
  room * 100 * 100 / hundredths
}

// A letter is at most this wide in Helvetica, Arial or DejaVu Sans, as a percentage of the font's
// size.
fn greatest_width(letter: Char, is_bold: Bool) -> Int {
  (normal, bold) = match letter {
    'i' | 'j' | 'l' | 'I' | '\'' => (30, 38)
    ' ' | '.' | ',' => (34, 40)
    'f' | 'r' | 't' | '(' | ')' | '-' => (42, 50)
    'c' | 's' | 'z' | 'J' | 'L' => (56, 64)
    'm' | 'W' => (99, 111)
    'w' | 'M' => (87, 100)
    'A'..='Z' | '&' => (79, 88)
    else => (64, 72)
  }

  if is_bold { bold } else { normal }
}

pub fn Drawing.line(edit self, from: (Int, Int), to: (Int, Int), color: Str) {
  @add(svg.line(from, to, color))
}

pub fn Drawing.box(edit self, frame: Frame, fill: Str, outline: Str) {
  @add(svg.box(frame, fill, outline))
}

// A stick figure, in a picture of a couple that's 80 wide and 68 high.
data Figure { head: (Int, Int), limbs: Text }

// A leader and a follower, in each of the poses.
const poses: List<(Figure, Figure)> = [
  (
    Figure {
      head: (23, 14),
      limbs: "M25 23L28 41L22 53L13 62M28 41L33 52L31 64M8 25L16 30L25 25L35 18L40 6",
    },
    Figure {
      head: (57, 14),
      limbs: "M55 23L52 41L49 53L50 64M52 41L61 51L72 48M73 19L65 27L55 25L45 18L40 6",
    },
  ),
  (
    Figure {
      head: (17, 12),
      limbs: "M19 21L25 40L31 52L33 64M25 40L19 52L19 64M4 13L8 24L19 24L29 31L40 29",
    },
    Figure {
      head: (63, 12),
      limbs: "M61 21L55 40L49 52L47 64M55 40L62 52L72 59M76 13L72 24L61 24L51 31L40 29",
    },
  ),
  (
    Figure {
      head: (27, 11),
      limbs: "M27 20L24 39L14 50L5 47M24 39L29 52L26 64M10 17L17 25L27 23L34 31L42 33",
    },
    Figure {
      head: (56, 12),
      limbs: "M56 21L55 40L53 52L55 64M55 40L65 50L73 62M70 5L67 17L56 24L50 32L42 33",
    },
  ),
]

// Draws a dancing couple, centered on `x`. Couples with neighboring numbers get different poses.
pub fn Drawing.dancing_couple(edit self, x: Int, top: Int, number: Size) {
  (leader, follower) = poses[number % poses.size]
  @figure(x - 40, top, leader, color_of(:leaders))
  @figure(x - 40, top, follower, color_of(:followers))
}

fn Drawing.figure(edit self, left: Int, top: Int, figure: Figure, color: Str) {
  @marks.push("""
    <g transform="translate({left} {top})"><circle cx="{figure.head.0}" cy="{figure.head.1}" r="6" fill="{color}"/><path d="{figure.limbs}" fill="none" stroke="{color}" stroke-width="4" stroke-linecap="round" stroke-linejoin="round"/></g>
    """)
}

// Draws a line for the reader's name, beside the title.
pub fn Drawing.name_line(edit self) {
  @text(520, 66, Font { size: 14, anchor: :end }, "Name:")
  @line((526, 68), (margin + content_width, 68), ink)
}

pub fn Drawing.heading(edit self, words: Str) {
  @text(margin, @y + 28, Font { size: 16, weight: "bold" }, words)
  @y += 38
}

pub fn Drawing.paragraph(edit self, words: Str) {
  for line in wording.wrap(words, paragraph_letters) {
    @text(margin, @y + 15, Font { size: 14 }, line)
    @y += 19
  }

  @y += 6
}

// All of the drawing as one picture, which is as tall as it needs to be.
pub fn Drawing.svg(self) -> Text {
  svg.source_of(svg.picture(@y + margin, @blocks().flat_map(block => block.marks)))
}
