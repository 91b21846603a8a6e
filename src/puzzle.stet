// Makes a puzzle from a recipe. Nothing here uses a port, so a recipe always gives the same puzzle.
import random
import ./invent { Couples, Level, has_no_sweethearts }
import ./pairs

pub data Recipe { level: Level, couples: Couples, seed: Int }

pub fn make(recipe: Recipe) -> pairs.Solution uses nothing {
  claim result.wishes.count() == 2 * recipe.couples
  claim if recipe.level == :hard { has_no_sweethearts(result.wishes) }

  var rng = random.new(recipe.seed)
  wishes = invent.invent(recipe.couples, recipe.level, edit rng)
  pairs.solve(wishes) else panic("striking out pairs solves any lists that have one answer")
}
