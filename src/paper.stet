// Splits a drawing into pages that each print on one side of Letter or A4, and binds them into a
// web page.
import markup
import ./page { Block, Font, Page, content_width, faint, margin }

// At the full width of the paper, Letter has room for a height of 1035, and A4 for 1131.
const height = 1030

// What's drawn ends here, which leaves room for the page's label.
pub const bottom = 970

// Each page is an SVG element, with a label such as "Sheet 3, page 1 of 2".
pub fn pages(drawing: Page, owner: Str) -> List<Html> {
  sides = split(drawing.blocks(), bottom - margin)
  List.filled_by(sides.size, index => {
    font = Font { size: 14, color: faint, anchor: :end }
    words = "{owner}, page {index + 1} of {sides.size}"
    label = page.text_mark(margin + content_width, height - margin, font, words)
    marks = sides[index].flat_map(block => block.marks)
    moved: Html = """
      <g transform="translate(0 {margin - sides[index][0].top})">{marks}</g>
      """
    page.picture(height, [moved, label])
  })
}

// Fills each side of paper with as many whole blocks as it has room for.
fn split(blocks: [Block], room: Int) -> List<List<Block>> {
  require every block in blocks { block.bottom - block.top <= room }

  // No block is lost, repeated or out of order, no side is empty, and no block runs off its side.
  claim result.flat_map(side => side) == blocks
  claim every side in result {
    not side.is_empty() and every block in side { block.bottom - side[0].top <= room }
  }

  var sides = List<List<Block>>(), current = List<Block>()
  for block in blocks {
    if not current.is_empty() and block.bottom - current[0].top > room {
      sides.push(replace(edit current, []))
    }

    current.push(block)
  }

  if not current.is_empty() { sides.push(current) }
  sides
}

const style: Html = embed "paper_style.html"

pub fn web_page(title: Str, sides: [Html]) -> Text {
  page.source_of("""
    <!doctype html>
    <html lang="en">
    <head><meta charset="utf-8"><title>{title}</title>{style}</head>
    <body>{sides}</body>
    </html>
    """)
}
