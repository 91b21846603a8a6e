// Makes a puzzle from a recipe. Nothing here uses a port, so a recipe always gives the same puzzle.
//
// Sheets that are already printed rely on that. Any change to the random numbers that are drawn,
// or to which lists and blanks are accepted, gives their seeds other puzzles.
import random
import ./blanks
import ./invent { Couples, Level, has_no_sweethearts }
import ./pairs
import ./rankings { Row, shows_all }
import ./wishes { Arrangement, Wishes, stable }

// What the reader has to find.
pub type Kind = pairs | rankings

pub data Recipe { kind: Kind, level: Level, couples: Couples, seed: Int }

pub type Puzzle = pairs(pairs.Solution) | rankings(rankings.Solution)

// What the reader is given. The code that prints or draws a sheet gets only this, and not the
// answer.
pub data Sheet { rows: List<Row>, partners: Arrangement? }

// These lists and couples are an answer to the sheet: they agree with all that it shows, and
// they're stable.
spec fn answers(sheet: Sheet, wishes: Wishes, partners: Arrangement) -> Bool {
  sheet.rows.size == wishes.count()
    and (every dancer in 0..sheet.rows.size {
      rankings.fits(wishes.lists[dancer], sheet.rows[dancer])
    })
    and (sheet.partners is none or sheet.partners == partners)
    and stable(wishes, partners)
}

pub fn make(recipe: Recipe) -> Puzzle uses nothing {
  claim result.wishes().count() == 2 * recipe.couples
  claim (result is :pairs(_)) == (recipe.kind == :pairs)
  claim if recipe.level == :hard { has_no_sweethearts(result.wishes()) }

  // No other couples are stable, even if the sheet gives them.
  claim every other: Arrangement {
    if stable(result.wishes(), other) { other == result.partners() }
  }

  // There's something left to find.
  claim result.sheet().partners is none or result.sheet().rows.any(row => row.has(none))

  var rng = random.new(recipe.seed)
  loop {
    wishes = invent.invent(recipe.couples, recipe.level, edit rng)
    solution = pairs.solve(wishes) else panic("strikes solve any lists that have one answer")
    match recipe.kind {
      :pairs => if recipe.level != :hard or resists(solution) { return :pairs(solution) }
      :rankings => {
        blanked = blanks.choose(wishes, solution.answer, recipe.level, edit rng) else continue
        prove blanked.clues.rows[blanked.steps[0].dancer].has(none)
        return :rankings(blanked)
      }
    }
  }
}

// Lists with no sweethearts may still collapse after a strike or two, which wouldn't feel hard.
fn resists(solution: pairs.Solution) -> Bool {
  solution.steps.count(step => step.reason == :outranked) >= solution.wishes.count() * 3 / 4
}

// The whole lists, with nothing blanked out.
pub fn Puzzle.wishes(self) -> Wishes {
  match self {
    :pairs(solution) => solution.wishes
    :rankings(solution) => solution.answer
  }
}

pub fn Puzzle.partners(self) -> Arrangement {
  claim stable(@wishes(), result)

  match self {
    :pairs(solution) => solution.answer
    :rankings(solution) => solution.clues.partners
  }
}

pub fn Puzzle.sheet(self) -> Sheet {
  // It shows just what the key's reasons start from.
  claim match self {
    :pairs(solution) => shows_all(result.rows, solution.wishes) and result.partners is none
    :rankings(solution) =>
      result.rows == solution.clues.rows and result.partners == solution.clues.partners
  }

  // It has exactly one answer, which is the key's.
  claim answers(result, @wishes(), @partners())
  claim every wishes: Wishes, partners: Arrangement {
    if answers(result, wishes, partners) { wishes == @wishes() and partners == @partners() }
  }

  match self {
    :pairs(solution) => Sheet { rows: rankings.rows_of(solution.wishes), partners: none }
    :rankings(solution) => Sheet { rows: solution.clues.rows, partners: solution.clues.partners }
  }
}

test "a hard key needs the harder reason at least three times for every two couples" {
  couples = Couples(each(4, 6, 8))
  made = make(Recipe { kind: :pairs, level: :hard, couples, seed: each(0..10) })
  :pairs(solution) = made else panic("it's the wrong kind")
  expect 2 * solution.steps.count(step => step.reason == :outranked) >= 3 * couples
}
