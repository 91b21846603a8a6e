// A class's marking list, drawn for paper.
import ./class_set { Assignment }
import ./naming { Names }
import ./page { Font, Page, content_width, margin }
import ./puzzle { Recipe }
import ./wording

// Names and digits are wider than a paragraph's letters. There's still room for the 30th entry at
// 5 couples on one line, whatever its seed, so that a class of 30 takes one page.
const entry_letters = 92

// How far in an entry's later lines begin.
const indent = 12

pub fn drawing(first: Recipe, class: [Assignment], names: Names) -> Page {
  var page = Page(wording.class_caption(first, class.size, names), names)
  page.heading("Answers")
  for index, assignment in class {
    if index > 0 { page.allow_break() }
    for row, line in entry_lines(assignment, names) {
      inset = if row == 0 { 0 } else { indent }
      page.text_with_names(
        margin + inset,
        page.y + 15,
        Font { size: 14 },
        line,
        content_width - inset,
      )
      page.y += 19
    }

    page.y += 6
  }

  page
}

// A line ends only after a whole couple, or a whole list's names.
fn entry_lines(assignment: Assignment, names: Names) -> List<Text> {
  entry = assignment.marking_entry(names)

  // New names don't add a second line, or a class of 30 could need a second page.
  if assignment.marking_entry(naming.usual).size <= entry_letters { return [entry] }

  separator = wording.answer_separator(assignment.recipe.kind)
  parts = entry.replace("{separator} ", "{separator}\n")
  wording.wrap_parts(parts.lines(), entry_letters)
}
