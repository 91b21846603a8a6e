// Splits a drawing into pages that each fit on Letter or A4, and binds pages into a web page.
import markup
import ./drawing { Block, Drawing }
import ./style { content_width, faint, margin }
import ./svg { Font }

// At the full width of the paper, Letter has room for a height of 1035, and A4 for 1131.
const height = 1030

// What's drawn ends here, which leaves room for the page's label.
pub const bottom = 970

// Each page is a picture, with a label such as "Sheet 3, page 1 of 2".
pub fn pages_of(drawing: Drawing, owner: Str) -> List<Html> {
  pages = split(drawing.blocks(), bottom - margin)
  List.filled_by(pages.size, index => {
    font = Font { size: 14, color: faint, anchor: :end }
    words = "{owner}, page {index + 1} of {pages.size}"
    label = svg.text(margin + content_width, height - margin, font, words)
    marks = pages[index].flat_map(block => block.marks)
    svg.picture(height, [svg.moved_down(marks, margin - pages[index][0].top), label])
  })
}

// Fills each page with as many whole blocks as it has room for.
fn split(blocks: [Block], room: Int) -> List<List<Block>> {
  require every block in blocks { block.bottom - block.top <= room }

  // No block is lost, repeated or out of order, no page is empty, and no block runs off its page.
  claim result.flat_map(page => page) == blocks
  claim every page in result {
    not page.is_empty() and every block in page { block.bottom - page[0].top <= room }
  }

  var pages = List<List<Block>>(), current = List<Block>()
  for block in blocks {
    if not current.is_empty() and block.bottom - current[0].top > room {
      pages.push(replace(edit current, []))
    }

    current.push(block)
  }

  if not current.is_empty() { pages.push(current) }
  pages
}

const css: Html = embed "paper_style.html"

pub fn web_page(title: Str, pages: [Html]) -> Text {
  svg.source_of("""
    <!doctype html>
    <html lang="en">
    <head><meta charset="utf-8"><title>{title}</title>{css}</head>
    <body>{pages}</body>
    </html>
    """)
}
