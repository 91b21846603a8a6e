// Draws a class's marking list.
import ./classes { Assignment, Class }
import ./drawing { Drawing }
import ./naming { Names }
import ./style { content_width, margin }
import ./svg { Font }
import ./wording

// Names and digits are wider than a paragraph's letters. There's still room for the 30th entry at
// 5 couples on one line, whatever its seed, so that a class of 30 takes one page.
const entry_letters = 92

// How far in an entry's later lines begin.
const indent = 12

pub fn make(class: Class, names: Names) -> Drawing {
  var drawing = Drawing(wording.class_caption(class, names), names)
  drawing.heading("Answers")
  for index, assignment in class {
    if index > 0 { drawing.allow_break() }
    for row, line in entry_lines(assignment, names) {
      inset = if row == 0 { 0 } else { indent }
      drawing.text_with_names(
        margin + inset,
        drawing.y + 15,
        Font { size: 14 },
        line,
        content_width - inset,
      )
      drawing.y += 19
    }

    drawing.y += 6
  }

  drawing
}

fn entry_lines(assignment: Assignment, names: Names) -> List<Text> {
  // New names don't add a second line, or a class of 30 could need a second page.
  if wording.marking_entry(assignment, naming.usual).size <= entry_letters {
    return [wording.marking_entry(assignment, names)]
  }

  wording.wrap_parts(wording.marking_entry_parts(assignment, names), entry_letters)
}
