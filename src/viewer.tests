// Someone who has only a saved picture, and sees what's where on it. It calls none of the code that
// draws, and refuses any element or attribute that it wouldn't know how to see.
import ./reader { between }

pub data Area { left: Int, top: Int, right: Int, bottom: Int }

pub fn Area.contains(self, other: Area) -> Bool {
  @left <= other.left and other.right <= @right and @top <= other.top and other.bottom <= @bottom
}

fn Area.overlaps(self, other: Area) -> Bool {
  @left < other.right and other.left < @right and @top < other.bottom and other.top < @bottom
}

// A rule is a level line, and a strike is a slanting one.
pub type Shape = text | box | rule | strike | figure

// A mark with a higher `layer` is painted later. A box's color is its fill.
pub data Mark {
  shape: Shape,
  area: Area,
  color: Text,
  outline: Text = "none",
  words: Text = "",
  layer: Int = 0,
}

// The marks are in order of their tops.
pub data Picture { width: Int, height: Int, marks: List<Mark> }

pub fn look_at(svg: Str) -> Picture {
  elements = svg.lines()
  (width, height) = (number(elements[0], "width"), number(elements[0], "height"))
  expect attribute(elements[0], "viewBox") == "0 0 {width} {height}"
  expect elements[2] == "<rect width=\"{width}\" height=\"{height}\" fill=\"white\"/>"
  expect elements.last() == "</svg>"

  var marks = List<Mark>(), origin: List<Int>? = none
  for layer, element in elements[3..elements.size - 1] {
    for part in element.split_text("=\"").list().reversed()[1..] {
      expect known_attributes.has(part.words().last() else "")
    }

    if element.starts_with("<g ") {
      origin = numbers_in(between(element, "\"translate(", ")\""))
    } else if element == "</g>" {
      origin = none
    } else {
      mark = if origin is some([x, y]) { read_figure(element, x, y) } else { read_mark(element) }
      marks.push(Mark { ..mark, layer })
    }
  }

  Picture { width, height, marks: marks.sorted_by(mark => mark.area.top) }
}

const known_attributes: List<Text> = [
  "x", "y", "x1", "y1", "x2", "y2", "cx", "cy", "r", "rx", "d", "width", "height", "transform",
  "fill", "stroke", "stroke-width", "stroke-linecap", "stroke-linejoin",
  "font-family", "font-size", "font-style", "font-weight", "text-anchor",
]

fn attribute(element: Str, name: Str) -> Text { between(element, " {name}=\"", "\"") }

fn number(element: Str, name: Str) -> Int { numbers_in(attribute(element, name))[0] }

fn numbers_in(text: Str) -> List<Int> {
  text.words().map(word => word.to_int() else panic("expected numbers in '{text}'"))
}

fn area_around(xs: [Int], ys: [Int], padding: Int) -> Area {
  (across, down) = (xs.sorted(), ys.sorted())
  Area {
    left: across[0] - padding,
    top: down[0] - padding,
    right: across[across.size - 1] + padding,
    bottom: down[down.size - 1] + padding,
  }
}

fn read_mark(element: Str) -> Mark {
  if element.starts_with("<text ") { return read_text(element) }
  if element.starts_with("<rect ") {
    (left, top) = (number(element, "x"), number(element, "y"))
    (right, bottom) = (left + number(element, "width"), top + number(element, "height"))
    return Mark {
      shape: :box,
      area: Area { left, top, right, bottom },
      color: attribute(element, "fill"),
      outline: attribute(element, "stroke"),
    }
  }

  expect element.starts_with("<line ")
    and (attribute(element, "stroke-width").to_float() else 0.0) >= 1.0
  [x1, y1, x2, y2] = ["x1", "y1", "x2", "y2"].map(name => number(element, name)) else panic("four")
  Mark {
    shape: if y1 == y2 { :rule } else { :strike },
    area: area_around([x1, x2], [y1, y2], 1),
    color: attribute(element, "stroke"),
  }
}

// Reads the head or the limbs of a stick figure, in a group that's moved by x and y.
fn read_figure(element: Str, x: Int, y: Int) -> Mark {
  if element.starts_with("<circle ") {
    area =
      area_around([x + number(element, "cx")], [y + number(element, "cy")], number(element, "r"))
    return Mark { shape: :figure, area, color: attribute(element, "fill") }
  }

  points = numbers_in(attribute(element, "d").replace("M", " ").replace("L", " ")).chunks(2).list()
  (xs, ys) = (points.map(point => x + point[0]), points.map(point => y + point[1]))
  area = area_around(xs, ys, number(element, "stroke-width") / 2)
  Mark { shape: :figure, area, color: attribute(element, "stroke") }
}

fn read_text(element: Str) -> Mark {
  words = reader.texts_in(element)[0]
  (x, baseline, size) = (number(element, "x"), number(element, "y"), number(element, "font-size"))
  percent = if element.contains("\"bold\"") { 110 } else { 100 }
  width = words.char_list().sum(width_of) * size * percent / 10_000
  left = if element.contains("\"middle\"") {
    x - width / 2
  } else if element.contains("\"end\"") {
    x - width
  } else {
    x
  }

  tail = if words.bytes.any(letter => "gjpqy,(".has(letter)) { size / 5 } else { 0 }
  area = Area { left, top: baseline - size * 3 / 4, right: left + width, bottom: baseline + tail }
  Mark { shape: :text, area, color: attribute(element, "fill"), words }
}

// About how wide a letter is in Helvetica or Arial, as a percentage of the font's size.
fn width_of(letter: Char) -> Int {
  match letter {
    'i' | 'j' | 'l' | '\'' => 23
    ' ' | '.' | ',' | 'f' | 't' | 'I' => 28
    'r' | '(' | ')' => 34
    'c' | 'k' | 's' | 'v' | 'x' | 'y' | 'z' | 'J' => 50
    'm' | 'M' => 84
    'W' => 95
    'w' | '&' | 'A'..='Z' => 73
    else => 56
  }
}

// Nothing is cut off or too near the edge to print, and no mark hides or runs into another.
pub fn Picture.check_layout(self) {
  expect @width == 800
  printable = Area { left: 30, top: 30, right: @width - 30, bottom: @height - 30 }
  expect @marks.first_where(mark => not printable.contains(mark.area)) == none
  expect @marks.any(mark => mark.area.bottom > @height - 60)
  for index, mark in @marks {
    for other in @marks[index + 1..] {
      if other.area.top >= mark.area.bottom { break }
      if not mark.area.overlaps(other.area) { continue }
      (under, over) = if mark.layer < other.layer { (mark, other) } else { (other, mark) }
      if not may_cover(under, over) { panic("{over} runs into {under}") }
    }
  }
}

fn may_cover(under: Mark, over: Mark) -> Bool {
  match (under.shape, over.shape) {
    (:box, :text | :strike) => under.area.contains(over.area) and under.color != over.color
    (:text, :strike) | (:strike, :text) | (:figure, :figure) => true
    else => false
  }
}
