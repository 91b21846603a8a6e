// The web pages that a teacher prints for a class.
import ./answers_drawing
import ./classes { Assignment, Class }
import ./drawing { Drawing }
import ./key_drawing
import ./naming { Names }
import ./paper
import ./sheet_drawing
import ./wording

pub fn sheets(class: Class, names: Names) -> Text {
  web_page_for(class, wording.title, assignment => {
    Assignment { number, recipe, made } = assignment
    sheet_drawing.make_numbered(recipe, number, made.sheet(), names)
  })
}

pub fn answers(class: Class, names: Names) -> Text {
  pages = paper.pages_of(answers_drawing.make(class, names), "Answers")
  paper.web_page("Answers · {wording.title}", pages)
}

pub fn keys(class: Class, names: Names) -> Text {
  web_page_for(class, "Keys · {wording.title}", assignment => {
    key_drawing.make(assignment.recipe, assignment.made, names)
  })
}

// A web page in which each assignment's drawing starts a new page, and is labeled with its number.
fn web_page_for(class: Class, title: Str, drawing_for: fn(Assignment) -> Drawing) -> Text {
  pages = class.flat_map(assignment => {
    paper.pages_of(drawing_for(assignment), "Sheet {assignment.number}")
  })

  paper.web_page(title, pages)
}
