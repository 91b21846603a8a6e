import random
import ./arrangements
import ./helpers { fillings_by_trying_all, rows_from, shuffled_wishes }

// Ada is with Ned, Ben is with Ola, and Cal is with Pia.
fn clues_from(initials: Str) -> Clues {
  Clues { rows: rows_from(initials), partners: [1, 0, 3, 2, 5, 4] }
}

test "one filled list settles the next" {
  // Ada wants Ola, so Ola wants Cal, so Cal doesn't want Ola.
  solution = solve(clues_from("ONP ABC OPN _B_ _P_ CAB")) else panic("there's one answer")
  expect solution.steps == [
    Step { dancer: 3, place: 0, suitor: 0, cited: none, instead: 4, suitors_place: 2 },
    Step { dancer: 4, place: 0, suitor: 3, cited: 0, instead: 1, suitors_place: 2 },
  ]
  expect solution.answer.lists[3] == [4, 2, 0] and solution.answer.lists[4] == [1, 5, 3]
  expect solution.longest_chain() == 2
}

test "clues that have no answer, or several, aren't solved" {
  nobody_wants_ola = "NOP ABC OPN _B_ PNO CAB"
  both_want_ola = "ONP ABC OPN _B_ OPN CAB"
  three_blanks = "ONP ABC OPN ___ PNO CAB"
  listed_twice = "ONP ABC OPN _B_ PPO CAB"
  expect solve(clues_from(each(nobody_wants_ola, both_want_ola, three_blanks, listed_twice)))
    is none
}

test "an answer is the only one that trying every filling finds" {
  var solved = 0
  for seed in 0..1000 {
    var rng = random.new(seed + 1000)
    sample = shuffled_wishes(4, seed)
    partners = arrangements.all_stable(sample)[0]
    var rows = rows_of(sample)
    for dancer in rng.sample(dancers.everyone(8), 2) {
      for place in rng.sample([0, 1, 2, 3], 2) { rows[dancer][place] = none }
    }

    solution = solve(Clues { rows, partners }) else continue
    expect fillings_by_trying_all(rows, partners) == [solution.answer.lists]
    solved += 1
  }

  expect solved >= 10
}
