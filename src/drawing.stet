// A whole sheet, key or marking list, which is filled with marks from top to bottom. It's as tall
// as it needs to be, and paper.stet can split it into pages.
import markup
import ./letter_widths
import ./naming { Names }
import ./style { content_width, faint, ink, margin, paragraph_letters }
import ./svg { Font, Frame }
import ./wording

// Marks that have to stay on one page, and the heights that they lie between.
pub data Block { top: Int, bottom: Int, marks: List<Html> }

// `marks` has what's been drawn since the last of the `finished` blocks. The next part begins at
// `y`. The dancers in the drawing go by `names`.
pub type Drawing {
  finished: List<Block> = [],
  marks: List<Html>,
  pub y: Int,
  pub readonly names: Names,
}

// Begins a drawing with the title, and a line below it.
pub fn Drawing.new(subtitle: Str, names: Names) -> Drawing {
  var drawing = Drawing { marks: [svg.title(margin, 66, wording.title)], y: 116, names }
  drawing.text(margin, 92, Font { size: 14, color: faint }, subtitle)
  drawing.line((margin, 104), (margin + content_width, 104), ink)
  drawing
}

// On paper, a new page may begin here. All that's been drawn has to lie above `y`.
pub fn Drawing.allow_break(edit self) {
  claim @blocks().flat_map(block => block.marks)
    == (old self).blocks().flat_map(block => block.marks)

  @finished.push(@open_block())
  @marks = []
}

fn Drawing.open_block(self) -> Block {
  Block { top: @finished.last()?.bottom else margin, bottom: @y, marks: @marks }
}

pub fn Drawing.blocks(self) -> List<Block> { @finished + [@open_block()] }

pub fn Drawing.add(edit self, take mark: Html) { @marks.push(mark) }

pub fn Drawing.text(edit self, x: Int, baseline: Int, font: Font, words: Str) {
  @add(svg.text(x, baseline, font, words))
}

// Draws text that names dancers. The layout has room for the usual names, but a new one may be much
// wider, so text that has one is narrowed if it could take up more than `room`.
pub fn Drawing.text_with_names(
  edit self,
  x: Int,
  baseline: Int,
  font: Font,
  words: Str,
  room: Int,
) {
  percent = letter_widths.percent_that_fits(font, words, room)
  if percent >= 100 or not @names.has_new_one_in(words) {
    @text(x, baseline, font, words)
    return
  }

  @add(svg.narrowed(svg.text(x, baseline, font, words), x, percent))
}

pub fn Drawing.line(edit self, from: (Int, Int), to: (Int, Int), color: Str) {
  @add(svg.line(from, to, color))
}

pub fn Drawing.box(edit self, frame: Frame, fill: Str, outline: Str) {
  @add(svg.box(frame, fill, outline))
}

pub fn Drawing.heading(edit self, words: Str) {
  @text(margin, @y + 28, Font { size: 16, weight: "bold" }, words)
  @y += 38
}

pub fn Drawing.paragraph(edit self, words: Str) {
  for line in wording.wrap(words, paragraph_letters) {
    @text(margin, @y + 15, Font { size: 14 }, line)
    @y += 19
  }

  @y += 6
}

// All of the drawing as one picture.
pub fn Drawing.svg(self) -> Text {
  svg.source_of(svg.picture(@y + margin, @blocks().flat_map(block => block.marks)))
}
