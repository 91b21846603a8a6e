// Makes a puzzle from a recipe. Nothing here uses a port, so a recipe always gives the same puzzle.
//
// Sheets that are already printed rely on that. Any change to the random numbers that are drawn,
// or to which lists and blanks are accepted, gives their seeds other puzzles.
import random
import ./blanks
import ./invent { Couples, Level, has_no_sweethearts }
import ./pairs
import ./rankings { Row }
import ./wishes { Arrangement, Wishes }

// What the reader has to find.
pub type Kind = pairs | rankings

pub data Recipe { kind: Kind, level: Level, couples: Couples, seed: Int }

pub type Puzzle = pairs(pairs.Solution) | rankings(rankings.Solution)

// What the reader is given. The code that prints or draws a sheet gets only this, and not the
// answer.
pub data Sheet { rows: List<Row>, partners: Arrangement? }

pub fn make(recipe: Recipe) -> Puzzle uses nothing {
  claim result.wishes().count() == 2 * recipe.couples
  claim (result is :pairs(_)) == (recipe.kind == :pairs)
  claim if recipe.level == :hard { has_no_sweethearts(result.wishes()) }

  var rng = random.new(recipe.seed)
  loop {
    wishes = invent.invent(recipe.couples, recipe.level, edit rng)
    solution = pairs.solve(wishes) else panic("strikes solve any lists that have one answer")
    match recipe.kind {
      :pairs => if recipe.level != :hard or resists(solution) { return :pairs(solution) }
      :rankings => {
        blanked = blanks.choose(wishes, solution.answer, recipe.level, edit rng) else continue
        return :rankings(blanked)
      }
    }
  }
}

// Lists with no sweethearts may still collapse after a strike or two, which wouldn't feel hard.
fn resists(solution: pairs.Solution) -> Bool {
  solution.steps.count(step => step.reason == :outranked) >= solution.wishes.count() * 3 / 4
}

// The whole lists, with nothing blanked out.
pub fn Puzzle.wishes(self) -> Wishes {
  match self {
    :pairs(solution) => solution.wishes
    :rankings(solution) => solution.answer
  }
}

pub fn Puzzle.partners(self) -> Arrangement {
  match self {
    :pairs(solution) => solution.answer
    :rankings(solution) => solution.clues.partners
  }
}

pub fn Puzzle.sheet(self) -> Sheet {
  match self {
    :pairs(solution) => Sheet { rows: rankings.rows_of(solution.wishes), partners: none }
    :rankings(solution) => Sheet { rows: solution.clues.rows, partners: solution.clues.partners }
  }
}

test "a hard key needs the harder reason at least three times for every two couples" {
  couples = Couples(each(4, 6, 8))
  made = make(Recipe { kind: :pairs, level: :hard, couples, seed: each(0..10) })
  :pairs(solution) = made else panic("it's the wrong kind")
  expect 2 * solution.steps.count(step => step.reason == :outranked) >= 3 * couples
}
