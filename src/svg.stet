// Writes SVG. A mark is one thing that's drawn, and a picture is a whole image that has marks.
import markup
import ./style { full_width, ink }
import ./wording

pub type Anchor = start | middle | end

pub data Font { size: Int, color: Text = ink, weight: Text = "normal", anchor: Anchor = :start }

pub data Frame { x: Int, y: Int, width: Int, height: Int }

pub fn text(x: Int, baseline: Int, font: Font, words: Str) -> Html {
  """
    <text x="{x}" y="{baseline}" font-size="{font.size}" font-weight="{font.weight}" text-anchor="{font.anchor.name}" fill="{font.color}">{words}</text>
    """
}

pub fn title(x: Int, baseline: Int, words: Str) -> Html {
  """
    <text x="{x}" y="{baseline}" font-family="Georgia, 'Liberation Serif', serif" font-size="34" font-style="italic" fill="{ink}">{words}</text>
    """
}

pub fn line(from: (Int, Int), to: (Int, Int), color: Str) -> Html {
  """
    <line x1="{from.0}" y1="{from.1}" x2="{to.0}" y2="{to.1}" stroke="{color}" stroke-width="1.2"/>
    """
}

pub fn box(frame: Frame, fill: Str, outline: Str) -> Html {
  """
    <rect x="{frame.x}" y="{frame.y}" width="{frame.width}" height="{frame.height}" rx="3" fill="{fill}" stroke="{outline}"/>
    """
}

// Scales the mark's width to a percentage. What's at `x` stays there.
pub fn narrowed(mark: Html, x: Int, percent: Int) -> Html {
  (scale, shift) = (F64(percent) / 100.0, F64(x * (100 - percent)) / 100.0)
  """
    <g transform="matrix({scale} 0 0 1 {shift} 0)">{mark}</g>
    """
}

pub fn moved_down(marks: [Html], distance: Int) -> Html {
  """
    <g transform="translate(0 {distance})">{marks}</g>
    """
}

pub fn picture(height: Int, marks: [Html]) -> Html {
  """
    <svg xmlns="http://www.w3.org/2000/svg" width="{full_width}" height="{height}" viewBox="0 0 {full_width} {height}" font-family="Helvetica, Arial, 'Liberation Sans', sans-serif">
    <title>{wording.title}</title>
    <rect width="{full_width}" height="{height}" fill="white"/>
    {marks}
    </svg>
    """
}

// Puts each element on a line of its own.
pub fn source_of(document: Html) -> Text { document.text().replace("><", ">\n<") + "\n" }
