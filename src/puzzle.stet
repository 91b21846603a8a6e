// Makes a puzzle from a recipe. Nothing here uses a port, so a recipe always gives the same puzzle.
import random
import ./invent { Couples, Level, has_no_sweethearts }
import ./pairs

pub data Recipe { level: Level, couples: Couples, seed: Int }

pub fn make(recipe: Recipe) -> pairs.Solution uses nothing {
  claim result.wishes.count() == 2 * recipe.couples
  claim if recipe.level == :hard { has_no_sweethearts(result.wishes) }

  var rng = random.new(recipe.seed)
  loop {
    wishes = invent.invent(recipe.couples, recipe.level, edit rng)
    solution =
      pairs.solve(wishes) else panic("striking out pairs solves lists that have one answer")
    if recipe.level != :hard or resists(solution) { return solution }
  }
}

// Lists with no sweethearts may still collapse after a strike or two, which wouldn't feel hard.
fn resists(solution: pairs.Solution) -> Bool {
  solution.steps.count(step => step.reason == :outranked) >= solution.wishes.count() * 3 / 4
}

test "a hard key needs the harder reason at least three times for every two couples" {
  couples = Couples(each(4, 6, 8))
  solution = make(Recipe { level: :hard, couples, seed: each(0..10) })
  expect 2 * solution.steps.count(step => step.reason == :outranked) >= 3 * couples
}
