// The web pages that a teacher prints for a class.
import ./answers_picture
import ./class_set { Assignment }
import ./key_picture
import ./naming { Names }
import ./paper
import ./puzzle { Recipe }
import ./sheet_picture
import ./wording

pub fn sheets(class: [Assignment], names: Names) -> Text {
  pages = class.flat_map(assignment => {
    Assignment { number, recipe, made } = assignment
    paper.pages(sheet_picture.numbered(recipe, number, made.sheet(), names), "Sheet {number}")
  })

  paper.web_page(wording.title, pages)
}

pub fn answers(first: Recipe, class: [Assignment], names: Names) -> Text {
  pages = paper.pages(answers_picture.drawing(first, class, names), "Answers")
  paper.web_page("Answers · {wording.title}", pages)
}

pub fn keys(class: [Assignment], names: Names) -> Text {
  pages = class.flat_map(assignment => {
    Assignment { number, recipe, made } = assignment
    paper.pages(key_picture.drawing(recipe, made, names), "Sheet {number}")
  })

  paper.web_page("Keys · {wording.title}", pages)
}
