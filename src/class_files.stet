// The web pages that a teacher prints for a class.
import ./answers_drawing
import ./classes { Assignment }
import ./key_drawing
import ./naming { Names }
import ./paper
import ./puzzle { Recipe }
import ./sheet_drawing
import ./wording

pub fn sheets(class: [Assignment], names: Names) -> Text {
  pages = class.flat_map(assignment => {
    Assignment { number, recipe, made } = assignment
    paper.pages_of(
      sheet_drawing.make_numbered(recipe, number, made.sheet(), names),
      "Sheet {number}",
    )
  })

  paper.web_page(wording.title, pages)
}

pub fn answers(first: Recipe, class: [Assignment], names: Names) -> Text {
  pages = paper.pages_of(answers_drawing.make(first, class, names), "Answers")
  paper.web_page("Answers · {wording.title}", pages)
}

pub fn keys(class: [Assignment], names: Names) -> Text {
  pages = class.flat_map(assignment => {
    Assignment { number, recipe, made } = assignment
    paper.pages_of(key_drawing.make(recipe, made, names), "Sheet {number}")
  })

  paper.web_page("Keys · {wording.title}", pages)
}
