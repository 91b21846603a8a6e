// Someone who has only a saved picture, and sees what's where on it. It calls none of the code that
// draws, and refuses any element or attribute that it wouldn't know how to see.
import ./dancers { Dancer }
import ./printout { between, in_row_order, named, ordinals }

pub data Area { left: Int, top: Int, right: Int, bottom: Int }

pub fn Area.contains(self, other: Area) -> Bool {
  @left <= other.left and other.right <= @right and @top <= other.top and other.bottom <= @bottom
}

fn Area.overlaps(self, other: Area) -> Bool {
  @left < other.right and other.left < @right and @top < other.bottom and other.top < @bottom
}

fn Area.padded(self, by: Int) -> Area { area_around([@left, @right], [@top, @bottom], by) }

fn Area.moved(self, x: Int, y: Int) -> Area {
  Area { left: @left + x, top: @top + y, right: @right + x, bottom: @bottom + y }
}

// What a group does to its marks: it scales their width to a percentage, and then moves them. The
// move across is in hundredths.
data Transform { percent: Int, across: Int, down: Int }

fn read_transform(element: Str) -> Transform {
  if element.contains("\"translate(") {
    [across, down] = numbers_in(between(element, "\"translate(", ")\"")) else panic("two numbers")
    return Transform { percent: 100, across: 100 * across, down }
  }

  hundredths = between(element, "\"matrix(", ")\"").words().map(word => {
    (100.0 * (word.to_float() else panic("not a number"))).round().to_int() else panic("too large")
  })

  // Text may be narrowed, though not to much less than half its width, and it keeps its height.
  [percent, 0, 0, 100, across, 0] = hundredths else panic("it does more than narrow")
  expect 45 <= percent < 100
  Transform { percent, across, down: 0 }
}

fn Area.transformed(self, transform: Transform) -> Area {
  (left, right) = (
    (@left * transform.percent + transform.across) / 100,
    (@right * transform.percent + transform.across) / 100,
  )
  Area { ..self, left, right }.moved(0, transform.down)
}

// A rule is a level line, and a strike is a slanting one.
pub type Shape = text | box | rule | strike | figure

// A mark with a higher `layer` is painted later. A box's color is its fill.
pub data Mark {
  shape: Shape,
  area: Area,
  color: Text,
  outline: Text = "none",
  words: Text = "",
  layer: Int = 0,
}

// The marks are in order of their tops.
pub data Picture { width: Int, height: Int, marks: List<Mark> }

// A picture doesn't carry its font. It asks for Helvetica or Arial, which are equally wide, and a
// machine that has neither uses its own. DejaVu Sans is the usual one on Linux, and is much wider.
pub table Typeface | bold_percent: Int {
  helvetica        | 110
  dejavu_sans      | 112
}

pub fn look_at(svg: Str, typeface: Typeface) -> Picture {
  elements = svg.lines()
  (width, height) = (number(elements[0], "width"), number(elements[0], "height"))
  expect attribute(elements[0], "viewBox") == "0 0 {width} {height}"
  expect elements[2] == "<rect width=\"{width}\" height=\"{height}\" fill=\"white\"/>"
  expect elements.last() == "</svg>"

  var marks = List<Mark>(), groups = List<Transform>()
  for layer, element in elements[3..elements.size - 1] {
    for part in element.split_text("=\"").list().reversed()[1..] {
      expect known_attributes.has(part.words().last() else "")
    }

    if element.starts_with("<g ") {
      groups.push(read_transform(element))
    } else if element == "</g>" {
      expect groups.pop() is not none
    } else {
      mark = read_mark(element, typeface)
      var area = mark.area
      for group in reverse groups { area = area.transformed(group) }
      marks.push(Mark { ..mark, area, layer })
    }
  }

  Picture { width, height, marks: marks.sorted_by(mark => mark.area.top) }
}

// The pages of a web page, whose body has to be nothing else. Each has to fit on Letter paper,
// which is shorter for its width than A4.
pub fn look_at_pages(html: Str, typeface: Typeface) -> List<Picture> {
  expect ["<script", "<link", "url(", "@import"].all(outside => not html.contains(outside))
  sources = between(html, "<body>\n", "</body>").split_text("</svg>\n").list()
  expect sources.last() == ""
  pages = sources[..sources.size - 1].map(source => look_at("{source}</svg>", typeface))
  for page in pages {
    page.check_layout()
    expect page.height * 85 < page.width * 110 and page.marks.size > 1
  }

  pages
}

// Takes the pages that say they're this owner's off the top of the pile, without their labels.
pub fn take_pages(edit pile: List<Picture>, owner: Str) -> List<Picture> {
  var pages = List<Picture>()
  count = between("{pile[0].words()}.", "{owner}, page 1 of ", ".").to_int() else panic("no count")
  for number in 1..=count {
    var page = pile.remove(0)
    expect page.marks.pop()?.words == "{owner}, page {number} of {count}"
    pages.push(page)
  }

  pages
}

// The pages, taped together one below another.
pub fn taped(pages: [Picture]) -> Picture {
  var whole = Picture { width: pages[0].width, height: 0, marks: [] }
  for page in pages {
    for mark in page.marks {
      whole.marks.push(Mark { ..mark, area: mark.area.moved(0, whole.height) })
    }

    whole.height += page.height
  }

  whole
}

const known_attributes: List<Text> = [
  "x", "y", "x1", "y1", "x2", "y2", "cx", "cy", "r", "rx", "d", "width", "height", "transform",
  "fill", "stroke", "stroke-width", "stroke-linecap", "stroke-linejoin",
  "font-family", "font-size", "font-style", "font-weight", "text-anchor",
]

fn attribute(element: Str, name: Str) -> Text { between(element, " {name}=\"", "\"") }

fn number(element: Str, name: Str) -> Int { numbers_in(attribute(element, name))[0] }

fn numbers_in(text: Str) -> List<Int> {
  text.words().map(word => word.to_int() else panic("expected numbers in '{text}'"))
}

fn area_around(xs: [Int], ys: [Int], padding: Int) -> Area {
  (across, down) = (xs.sorted(), ys.sorted())
  Area {
    left: across[0] - padding,
    top: down[0] - padding,
    right: across[across.size - 1] + padding,
    bottom: down[down.size - 1] + padding,
  }
}

fn read_mark(element: Str, typeface: Typeface) -> Mark {
  if element.starts_with("<text ") { return read_text(element, typeface) }
  if element.starts_with("<circle ") or element.starts_with("<path ") {
    return read_figure(element)
  }

  if element.starts_with("<rect ") {
    (left, top) = (number(element, "x"), number(element, "y"))
    (right, bottom) = (left + number(element, "width"), top + number(element, "height"))
    return Mark {
      shape: :box,
      area: Area { left, top, right, bottom },
      color: attribute(element, "fill"),
      outline: attribute(element, "stroke"),
    }
  }

  expect element.starts_with("<line ")
    and (attribute(element, "stroke-width").to_float() else 0.0) >= 1.0
  [x1, y1, x2, y2] = ["x1", "y1", "x2", "y2"].map(name => number(element, name)) else panic("four")
  Mark {
    shape: if y1 == y2 { :rule } else { :strike },
    area: area_around([x1, x2], [y1, y2], 1),
    color: attribute(element, "stroke"),
  }
}

// Reads the head or the limbs of a stick figure.
fn read_figure(element: Str) -> Mark {
  if element.starts_with("<circle ") {
    area = area_around([number(element, "cx")], [number(element, "cy")], number(element, "r"))
    return Mark { shape: :figure, area, color: attribute(element, "fill") }
  }

  points = numbers_in(attribute(element, "d").replace("M", " ").replace("L", " ")).chunks(2).list()
  (xs, ys) = (points.map(point => point[0]), points.map(point => point[1]))
  area = area_around(xs, ys, number(element, "stroke-width") / 2)
  Mark { shape: :figure, area, color: attribute(element, "stroke") }
}

// What each text element of a picture says, in order.
pub fn texts_in(picture: Str) -> List<Text> {
  elements = picture.lines().filter(line => line.starts_with("<text"))
  elements.map(element => between(element, ">", "<").replace("&#39;", "'").replace("&amp;", "&"))
}

fn read_text(element: Str, typeface: Typeface) -> Mark {
  words = texts_in(element)[0]
  (x, baseline, size) = (number(element, "x"), number(element, "y"), number(element, "font-size"))
  percent = if element.contains("\"bold\"") { typeface.bold_percent } else { 100 }
  width = words.char_list().sum(letter => typeface.width_of(letter)) * size * percent / 10_000
  left = if element.contains("\"middle\"") {
    x - width / 2
  } else if element.contains("\"end\"") {
    x - width
  } else {
    x
  }

  tail = if words.bytes.any(letter => "gjpqy,(".has(letter)) { size / 5 } else { 0 }
  area = Area { left, top: baseline - size * 3 / 4, right: left + width, bottom: baseline + tail }
  Mark { shape: :text, area, color: attribute(element, "fill"), words }
}

// About how wide a letter is, as a percentage of the font's size.
fn Typeface.width_of(self, letter: Char) -> Int {
  match self {
    :helvetica => helvetica_width(letter)
    :dejavu_sans => dejavu_width(letter)
  }
}

fn helvetica_width(letter: Char) -> Int {
  match letter {
    'i' | 'j' | 'l' | '\'' => 23
    ' ' | '.' | ',' | 'f' | 't' | 'I' => 28
    'r' | '(' | ')' => 34
    'c' | 'k' | 's' | 'v' | 'x' | 'y' | 'z' | 'J' => 50
    'm' | 'M' => 84
    'W' => 95
    'w' | '&' | 'A'..='Z' => 73
    else => 56
  }
}

fn dejavu_width(letter: Char) -> Int {
  match letter {
    'i' | 'j' | 'l' | '\'' | 'I' | 'J' => 28
    ' ' | '.' | ',' | '·' => 32
    'f' | 'r' | 't' | '(' | ')' | '-' => 39
    'c' | 's' | 'z' | '–' => 53
    'k' | 'v' | 'x' | 'y' | 'F' | 'L' => 59
    'a' | 'e' | 'o' | 'E' | 'P' | 'S' | 'T' | 'Y' => 62
    'A' | 'B' | 'C' | 'K' | 'R' | 'V' | 'X' | 'Z' => 69
    'H' | 'N' | 'U' => 75
    'D' | 'G' | 'O' | 'Q' | '&' => 79
    'w' | 'M' => 84
    'm' | 'W' => 98
    else => 64
  }
}

// The least space between two texts. Their sizes are only estimated, so any nearer they may touch.
const text_gap = 2

// Nothing is cut off or too near the edge to print, no mark hides or runs into another, and no text
// touches other text.
pub fn Picture.check_layout(self) {
  expect @width == 800
  printable = Area { left: 30, top: 30, right: @width - 30, bottom: @height - 30 }
  expect @marks.first_where(mark => not printable.contains(mark.area)) == none
  expect @marks.any(mark => mark.area.bottom > @height - 60)
  for index, mark in @marks {
    padded = mark.area.padded(text_gap)
    for other in @marks[index + 1..] {
      if other.area.top >= padded.bottom { break }
      are_texts = mark.shape == :text and other.shape == :text
      if not other.area.overlaps(if are_texts { padded } else { mark.area }) { continue }
      (under, over) = if mark.layer < other.layer { (mark, other) } else { (other, mark) }
      if not may_cover(under, over) { panic("{over} runs into {under}") }
    }
  }
}

fn may_cover(under: Mark, over: Mark) -> Bool {
  match (under.shape, over.shape) {
    (:box, :text | :strike) => under.area.contains(over.area) and under.color != over.color
    (:text, :strike) | (:strike, :text) | (:figure, :figure) => true
    else => false
  }
}

// The marks that lie wholly in the area, in order of their tops.
fn Picture.marks_in(self, area: Area) -> List<Mark> {
  first = @marks.partition_point(mark => mark.area.top < area.top)
  end = @marks.partition_point(mark => mark.area.top < area.bottom)
  @marks[first..end].filter(mark => area.contains(mark.area))
}

// What's to the right of the area, level with it, from left to right.
fn Picture.marks_after(self, area: Area) -> List<Mark> {
  @marks_in(Area { ..area, left: area.right, right: @width }).sorted_by(mark => mark.area.left)
}

// All of its text, from top to bottom.
pub fn Picture.words(self) -> Text {
  @marks.filter(mark => mark.shape == :text).map(mark => mark.words).join(" ")
}

// Reads each couple as "Ada & Ned", or as "Ada & ___" if there's a line to write on.
pub fn Picture.couples(self) -> List<Text> {
  leaders = @marks.filter(mark => mark.words.ends_with(" &") and mark.words.count(" ") == 1)
  leaders.map(leader => {
    next = @marks_after(Area { ..leader.area, bottom: leader.area.top + 16 })[0]
    expect next.area.left - leader.area.right < 10
    "{leader.words} {if next.shape == :rule { "___" } else { next.words }}"
  })
}

// How one place in a list looks. A blank has an outline, even after it's filled in.
pub type Style = plain | blank | gold | struck | struck_in_red

pub data Entry { dancer: Dancer?, style: Style, number: Int? = none }

pub data DrawnList { owner: Dancer, entries: List<Entry>, boxes: List<Area> }

const gold = "#ffe08a"
const red = "#c4261d"

// A list is a run of boxes, the first of which has its owner's name in white.
pub fn Picture.lists(self) -> List<DrawnList> {
  @marks.filter(mark => mark.shape == :box).filter_map(first => {
    owner =
      try @marks_in(first.area).first_where(mark => mark.shape == :text and mark.color == "white")
    var list = DrawnList { owner: named(owner.words), entries: [], boxes: [] }
    for box in @marks_after(first.area).filter(mark => mark.shape == :box) {
      if box.area.left > (list.boxes.last() else first.area).right + 5 { break }
      list.entries.push(read_entry(box, @marks_in(box.area)))
      list.boxes.push(box.area)
    }

    some(list)
  })
}

fn read_entry(box: Mark, inside: [Mark]) -> Entry {
  texts = inside.filter(mark => mark.shape == :text)
  numbers = texts.filter_map(text => text.words.to_int())
  names = texts.filter(text => text.words.to_int() is none)
  strikes = inside.filter(mark => mark.shape == :strike)
  expect numbers.size <= 1 and names.size <= 1 and strikes.size <= names.size
  style: Style = if strikes.first() is some(strike) {
    expect box.color != gold and is_crossed_by(names[0].area, strike.area)
    if strike.color == red { :struck_in_red } else { :struck }
  } else if box.color == gold {
    :gold
  } else if box.outline == "none" {
    :plain
  } else {
    :blank
  }

  expect names.all(name => (name.color == red) == (style == :struck_in_red))
  Entry { dancer: names.first().map(name => named(name.words)), style, number: numbers.first() }
}

fn is_crossed_by(name: Area, strike: Area) -> Bool {
  strike.left <= name.left + 2
    and name.right - 2 <= strike.right
    and strike.top < name.bottom
    and name.top < strike.bottom
}

// The entries of the tables, by dancer. The rows have to be in their printed order, under their
// side's title, and each entry has to be in the column that's headed by its place.
pub fn Picture.tables(self, count: Int) -> List<List<Entry>> {
  titles = @marks.filter(mark => mark.words == "Leaders" or mark.words == "Followers")
  expect titles.map(title => title.words) == ["Leaders", "Followers"]
  lists = @lists()[..count].sorted_by(list => list.owner % 2)
  expect lists.map(list => list.owner) == in_row_order(count)
  headings = @marks.filter(mark => ordinals.has(mark.words))
  for list in lists {
    first = list.boxes[0]
    expect titles.find_last_where(
      title => title.area.left < first.left and title.area.top < first.top
    ) == list.owner % 2
    for place, box in list.boxes {
      column = Area { ..box, top: 0 }
      expect headings.last_where(mark => column.contains(mark.area))?.words == ordinals[place]
    }
  }

  lists.sorted_by(list => list.owner).map(list => list.entries)
}

// One step of a key: its heading and reason as one line, and its lists with their owners.
pub data Card { words: Text, lists: List<(Dancer, List<Entry>)> }

// The cards, from left to right and top to bottom. Each begins with a numbered heading, and has its
// half of the page as far as the next one.
pub fn Picture.cards(self) -> List<Card> {
  headings = @marks.filter(
    mark => mark.words.cut_text(". ") is (digits, some(_)) and digits.to_int() is not none
  )
  headings.sorted_by(mark => (mark.area.top, mark.area.left)).map(heading => {
    Area { left, top, .. } = heading.area
    below = headings.first_where(other => other.area.left == left and other.area.top > top)
    area = Area { left, top, right: left + @width / 2 - 35, bottom: below?.area.top else @height }
    card = Picture { width: @width, height: @height, marks: @marks_in(area) }
    lines = card.marks.filter(mark => mark.shape == :text and mark.area.left == left)
    Card {
      words: lines.map(line => line.words).join(" "),
      lists: card.lists().map(list => (list.owner, list.entries)),
    }
  })
}
