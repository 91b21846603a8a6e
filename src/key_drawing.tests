import ./invent { Level }
import ./naming { usual }
import ./puzzle { Kind }
import ./viewer

fn sample(kind: Kind, level: Level) -> (Recipe, Puzzle) {
  recipe = Recipe { kind, level, couples: 6, seed: 11 }
  (recipe, puzzle.make(recipe))
}

test "the picture has every step in order, in the words of the printed key" {
  (recipe, made) = sample(each(Kind.all), each(Level.all))
  var rest = viewer.texts_in(make(recipe, made, usual).svg()).join(" ")
  for couple in wording.couples(made.partners(), usual).split_text(", ") {
    expect rest.contains(couple)
  }

  for index, explanation in wording.explanations(made, usual) {
    names = excerpts(made, index).flat_map(excerpt => {
      [excerpt.owner] + excerpt.cells.filter_map(cell => cell.dancer)
    })

    card = "{index + 1}. {explanation.verdict} {names.map(dancer => usual.of(dancer)).join(" ")} {explanation.reason}"
    (_, some(after)) = rest.cut_text(card) else panic("the picture lacks '{card}'")
    rest = copy after
  }

  expect rest == ""
}

test "each card strikes out one name, and it's the one that its verdict names" {
  (_, made) = sample(each(Kind.all), each(Level.all))
  for index, explanation in wording.explanations(made, usual) {
    [upper, lower] = excerpts(made, index) else panic("a card has two lists")
    expect upper.cells.filter(cell => cell.look == :chosen).map(cell => cell.dancer)
      == [lower.owner]
    expect not upper.cells.any(cell => cell.look == :striking)
    [struck] = lower.cells.filter(cell => cell.look == :striking) else panic("expected one strike")
    expect explanation.verdict.contains(usual.of(lower.owner))
    expect explanation.verdict.contains(usual.of(struck.dancer else panic("expected a name")))
  }
}

test "the answer's lists are whole, and each number leads to a step about that list" {
  (recipe, made) = sample(each(Kind.all), each(Level.all))
  explanations = wording.explanations(made, usual)
  for owner, list in made.wishes().lists {
    cells = final_cells(made, owner)
    expect cells.filter_map(cell => cell.dancer) == list
    for place, cell in cells {
      is_numbered = match recipe.kind {
        :pairs => cell.dancer != made.partners()[owner]
        :rankings => made.sheet().rows[owner][place] is none
      }

      expect (cell.step is not none) == is_numbered
      explanation = explanations[cell.step else continue]
      expect explanation.verdict.contains(usual.of(owner))
      expect explanation.reason.contains(usual.of(list[place]))
    }
  }
}
