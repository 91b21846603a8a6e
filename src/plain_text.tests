// A single puzzle and its key, as they're printed.
import server/scenarios { CommandResult, run_command }
import ./invent { Couples, Level }
import ./main { with_tool }
import ./reader
import ./teacher { printout_for }

const easy_pairs: Str = embed "samples/easy_pairs.txt"
const hard_rankings: Str = embed "samples/hard_rankings.txt"
const largest_renamed: Str = embed "samples/largest_renamed.txt"

fn check_printed(recipe: Recipe) {
  printed = printout_for(recipe)
  reader.check_puzzle(printed)
  expect printed.has_blanks() == (recipe.kind == :rankings)
  expect printed.lists.size == 2 * recipe.couples
  if recipe.level == :hard { expect reader.sweetheart_pairs(printed.lists) == 0 }
  match recipe.kind {
    :pairs => reader.check_pairs_level(printed, recipe.level)
    :rankings => reader.check_rankings_level(printed, recipe.level)
  }
}

test "a printed puzzle has one answer, and every sentence of its key is true" (recipe: Recipe)
    with scenarios {
  set_time_limit(120s)
  with_tool(() => check_printed(recipe))
}

test "the printed puzzle and key are right for every kind, level and size" with scenarios {
  set_time_limit(120s)
  couples = Couples(each(4..=13))
  recipe = Recipe { kind: each(Kind.all), level: each(Level.all), couples, seed: 5 }
  with_tool(() => check_printed(recipe))
}

test "the samples are printed word for word" with scenarios {
  (options, stdout) = each(
    ("--kind pairs --level easy --couples 4 --seed -1 --key", easy_pairs),
    ("--kind rankings --level hard --couples 6 --seed 2 --key", hard_rankings),
    (
      "--kind rankings --level easy --couples 13 --seed 7 --rename Max=Theo --rename Zoe=Al",
      largest_renamed,
    ),
  )

  with_tool(() => { expect run_command(options) == CommandResult { stdout } })
}
