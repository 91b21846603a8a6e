// A single puzzle and its key, as they're printed.
import server/scenarios { run_command }
import ./invent { Couples, Level }
import ./main { with_tool }
import ./reader
import ./teacher { options_for }

fn check_printed(recipe: Recipe) {
  printed = run_command("{options_for(recipe)} --key").stdout
  lists = reader.check_puzzle(printed)
  expect printed.contains("___") == (recipe.kind == :rankings)
  expect lists.size == 2 * recipe.couples
  if recipe.level == :hard { expect reader.sweetheart_pairs(lists) == 0 }
  match recipe.kind {
    :pairs => reader.check_pairs_level(printed, recipe.level)
    :rankings => reader.check_rankings_level(printed, recipe.level)
  }
}

test "a printed puzzle has one answer, and every sentence of its key is true" (recipe: Recipe)
    with scenarios {
  set_time_limit(120s)
  with_tool(() => check_printed(recipe))
}

test "the printed puzzle and key are right for every kind, level and size" with scenarios {
  set_time_limit(120s)
  couples = Couples(each(4..=13))
  recipe = Recipe { kind: each(Kind.all), level: each(Level.all), couples, seed: 5 }
  with_tool(() => check_printed(recipe))
}
