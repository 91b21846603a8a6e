// Chooses which rankings to blank out.
//
// A dancer who is wanted by a suitor has to rank that suitor below their own partner. So if we
// blank out the suitor and one name that's no lower than the partner, the reader can tell which
// goes where. If that other name is someone whom the dancer wants in turn, it settles the next
// list, and so on down a chain.
import random { Rng }
import ./dancers { Dancer, everyone }
import ./invent { Level }
import ./rankings { Clues }
import ./wishes { Arrangement, Wishes, place_in }

// How many lists have blanks, and the length of the longest chain of steps.
type Goal { lists: Int, chain: Int }

table goal_for(level: Level, couples: Int) -> Goal {
  :easy   | _ => Goal { lists: couples - 1, chain: 1 }
  :medium | _ => Goal { lists: couples, chain: couples / 2 }
  :hard   | _ => Goal { lists: couples * 3 / 2, chain: couples }
}

// Returns none if it finds no blanks in these lists that suit the level.
pub fn choose(
  wishes: Wishes,
  partners: Arrangement,
  level: Level,
  edit rng: Rng,
) -> rankings.Solution? {
  claim if result is some(solution) {
    solution.answer == wishes and solution.clues.partners == partners
  }

  claim if result is some(solution) and wishes.count() >= 4 { not solution.steps.is_empty() }

  goal = goal_for(level, wishes.count() / 2)
  var starts = everyone(wishes.count())
  rng.shuffle(edit starts)
  for start in starts {
    chain = extended([start], goal.chain, wishes, partners, edit rng) else continue
    solution = build_on(chain, wishes, partners, goal, edit rng) else continue
    if solution.answer != wishes { panic("the lists that were blanked out are an answer") }
    return solution
  }

  none
}

// The dancers whom this one ranks above their partner.
fn wanted_by(wishes: Wishes, partners: Arrangement, dancer: Dancer) -> List<Dancer> {
  list = wishes.lists[dancer]
  copy list[..place_in(list, partners[dancer])]
}

// Adds `links` more dancers to the chain, each wanted by the one before and none of them twice. It
// tries them in a random order, and backs out of dead ends.
fn extended(
  chain: [Dancer],
  links: Int,
  wishes: Wishes,
  partners: Arrangement,
  edit rng: Rng,
) -> List<Dancer>? {
  if links == 0 { return copy chain }
  var unused =
    wanted_by(wishes, partners, chain[chain.size - 1]).filter(other => not chain.has(other))
  rng.shuffle(edit unused)
  for next in unused {
    if extended(chain + [next], links - 1, wishes, partners, edit rng) is some(whole) {
      return whole
    }
  }

  none
}

// Blanks out the lists along the chain, and then any others that keep the puzzle on its goal.
fn build_on(
  chain: [Dancer],
  wishes: Wishes,
  partners: Arrangement,
  goal: Goal,
  edit rng: Rng,
) -> rankings.Solution? {
  var clues = Clues { rows: rankings.rows_of(wishes), partners }
  for link in 1..chain.size {
    upper = chain.get(link + 1) else random_upper(wishes, partners, chain[link], edit rng)
    clues = with_blanks(clues, chain[link], [upper, chain[link - 1]])
  }

  var solution = try solve_on_goal(clues, goal)
  var longings = everyone(wishes.count()).flat_map(suitor => {
    wanted_by(wishes, partners, suitor).map(dancer => (suitor, dancer))
  })

  rng.shuffle(edit longings)
  for (suitor, dancer) in longings {
    if solution.steps.size == goal.lists { break }
    if solution.clues.rows[dancer].has(none) { continue }
    upper = random_upper(wishes, partners, dancer, edit rng)
    solution =
      solve_on_goal(with_blanks(solution.clues, dancer, [upper, suitor]), goal) else continue
  }

  if solution.steps.size == goal.lists { solution } else { none }
}

fn solve_on_goal(clues: Clues, goal: Goal) -> rankings.Solution? {
  solution = try rankings.solve(clues)
  if solution.longest_chain() == goal.chain { solution } else { none }
}

// A name for the upper blank. A blanked-out partner always belongs there, which is too easy to
// guess, so it's only chosen when the dancer wants nobody else.
fn random_upper(wishes: Wishes, partners: Arrangement, dancer: Dancer, edit rng: Rng) -> Dancer {
  rng.choice(wanted_by(wishes, partners, dancer)) else partners[dancer]
}

fn with_blanks(clues: Clues, dancer: Dancer, hidden: [Dancer]) -> Clues {
  var rows = copy clues.rows
  for edit cell in rows[dancer] {
    if cell is some(listed) and hidden.has(listed) { cell = none }
  }

  Clues { rows, partners: clues.partners }
}
