// Chooses the puzzles for a class, so that no two students have the same answer.
import ./classes { Assignment, Class }
import ./dancers { Dancer }
import ./naming { usual }
import ./puzzle { Puzzle, Recipe }
import ./wishes { stable }
import ./wording

pub type ClassSize = Int where 1 <= it <= 100

// Four couples pair off in only 24 ways. Every other kind and size has more answers than a class
// has sheets.
pub fn has_enough_answers(kind: puzzle.Kind, couples: Int, size: ClassSize) -> Bool {
  kind != :pairs or couples > 4 or size <= 24
}

// Tries each seed in turn from the first recipe's, and skips any whose answer is taken. It compares
// them by the usual names, so that the seeds don't depend on what the dancers are called.
pub fn make(first: Recipe, size: ClassSize) -> Class uses nothing {
  require has_enough_answers(first.kind, first.couples, size)
  claim result.size == size and result[0].recipe == first

  // Each assignment has the class's kind, level and size, and the puzzle that its own seed makes.
  claim every index, assignment in result {
    assignment.number == index + 1
      and assignment.recipe == Recipe { ..first, seed: assignment.recipe.seed }
      and assignment.made == puzzle.make(assignment.recipe)
  }

  // No two assignments have the same answer in the marking list.
  claim every i in 0..result.size, j in 0..i {
    wording.answer(result[i].made, usual) != wording.answer(result[j].made, usual)
  }

  var class = List<Assignment>(), seed = first.seed
  while class.size < size {
    invariant if class.is_empty() { seed == first.seed } else { class[0].recipe == first }

    recipe = Recipe { ..first, seed }
    made = puzzle.make(recipe)
    answer = wording.answer(made, usual)
    if class.all(earlier => wording.answer(earlier.made, usual) != answer) {
      class.push(Assignment { number: class.size + 1, recipe, made })
    }

    seed = next_seed(seed)
  }

  class
}

// However an answer is worded, a student who copies the couples from a pairs sheet with another
// answer never gets a stable arrangement.
pub proof fn copying_never_works(mine: Puzzle, theirs: Puzzle) {
  require mine is :pairs(_), theirs is :pairs(_)
  claim if wording.answer(mine, usual) != wording.answer(theirs, usual) {
    not stable(mine.wishes(), theirs.partners())
  }
}

// Rankings sheets with different answers can still have the same names in their blanks, from the
// top down. For each that repeats an earlier one, this gives the first such sheet's number, and
// its own.
pub fn lookalikes(class: Class) -> List<(Int, Int)> {
  var first_with = Map<List<Dancer>, Int>(), found = List<(Int, Int)>()
  for assignment in class {
    :rankings(solution) = assignment.made else continue
    in_blanks = solution.missing().flat_map(((_, missing)) => missing)
    first = first_with.get_or_insert(in_blanks, assignment.number)
    if first != assignment.number { found.push((first, assignment.number)) }
  }

  found
}

fn next_seed(seed: Int) -> Int {
  if seed == Int.max_value() { 0 } else { seed + 1 }
}
