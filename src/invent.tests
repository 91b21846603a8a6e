import random
import ./helpers { stable_by_trying_all }
import ./pairs
import ./reader

test "one stable arrangement remains" (level: Level, is_larger: Bool, seed: Int) {
  var rng = random.new(seed)
  invented = invent(if is_larger { 5 } else { 4 }, level, edit rng)
  expect stable_by_trying_all(invented.lists).size == 1
}

test "the key of each level needs the reasons that the level promises" {
  var rng = random.new(each(0..3))
  couples = Couples(each(4..=13))
  level = each(Level.all)
  solution = pairs.solve(invent(couples, level, edit rng)) else panic("there's one answer")
  sweethearts = reader.sweetheart_pairs(solution.wishes.lists)
  is_all_mutual = solution.steps.all(step => step.reason == :mutual)
  match level {
    :easy => expect is_all_mutual and 1 <= sweethearts <= couples / 3
    :medium => expect not is_all_mutual and sweethearts == 1
    :hard => expect not is_all_mutual and sweethearts == 0
  }
}
