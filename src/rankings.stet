// Solves a puzzle that gives the couples and blanks out some rankings. It's handed only the clues,
// so its reasons can't lean on a hidden ranking.
import ./dancers { Dancer, can_pair, max_dancers }
import ./wishes {
  Arrangement, WishList, Wishes, is_complete, pairs_everyone, ranks_above, stable, would_elope,
}

// A wish list as it's printed. A blank is none.
pub type Row = List<Dancer?>

// The lists with nothing blanked out.
pub fn rows_of(wishes: Wishes) -> List<Row> {
  wishes.lists.map(list => list.map(listed => some(listed)))
}

// All that the reader is given: each dancer's row, and the couples of a stable arrangement.
pub data Clues { rows: List<Row>, partners: Arrangement }
  where rows.size == partners.size <= max_dancers, every partner in partners { partner < rows.size }

// Strikes out `suitor` as the name at this place in the dancer's list. It may rely on one earlier
// step, whose index is `cited`.
pub data Step { dancer: Dancer, place: Size, suitor: Dancer, cited: Size? }

pub type Solution {
  pub readonly clues: Clues,
  pub readonly steps: List<Step>,
  pub readonly answer: Wishes,
}
  // The answer fills in the blanks and makes the couples stable, and no other lists do.
  claim solves(@answer, @clues)
  claim every other: Wishes {
    if solves(other, @clues) { other == @answer }
  }
  // Each reason follows from the visible rankings and the step that it cites.
  claim every index, step in @steps { follows(@clues, @steps[..index], step) }
  // The key never strikes out a name where it belongs.
  claim every step in @steps { obeys(@answer, step) }

spec fn fits(list: [Dancer], row: [Dancer?]) -> Bool {
  list.size == row.size
    and every place in 0..row.size { row[place] is none or row[place] == list[place] }
}

spec fn fills_in(wishes: Wishes, clues: Clues) -> Bool {
  wishes.lists.size == clues.rows.size
    and every dancer in 0..clues.rows.size { fits(wishes.lists[dancer], clues.rows[dancer]) }
}

spec fn solves(wishes: Wishes, clues: Clues) -> Bool {
  fills_in(wishes, clues) and stable(wishes, clues.partners)
}

spec fn obeys(wishes: Wishes, step: Step) -> Bool {
  step.dancer < wishes.lists.size and wishes.lists[step.dancer].get(step.place) != step.suitor
}

// Fill in the blanks in any way at all that the cited step allows. If the name is where this step
// strikes it out, the two dancers whom the reason names would leave their partners.
spec fn follows(clues: Clues, earlier: [Step], step: Step) -> Bool {
  step.dancer < clues.rows.size
    and (step.cited is not some(cited) or cited < earlier.size)
    and every wishes: Wishes {
      if fills_in(wishes, clues)
          and (step.cited is not some(index) or obeys(wishes, earlier[index]))
          and not obeys(wishes, step) {
        would_elope(wishes, clues.partners, step.suitor, step.dancer)
      }
    }
}

// Returns none unless the steps leave just one way to fill in the blanks, and that way is stable.
// The steps that need no other come first, then those that they allow, and so on, so each step has
// the shortest chain behind it that it can.
pub fn solve(clues: Clues) -> Solution? {
  claim if result is some(solution) { solution.clues == clues }

  var fillings = List<List<WishList>>()
  for dancer, row in clues.rows { fillings.push(try fillings_of(row, dancer, clues.rows.size)) }

  var steps = List<Step>()
  add_steps(clues, fillings, none, edit steps)
  var cited = 0
  while cited < steps.size {
    add_steps(clues, fillings, cited, edit steps)
    cited += 1
  }

  var lists = List<WishList>()
  for dancer in 0..clues.rows.size {
    [list] = fillings[dancer].filter(filling => steps.all(step => step.allows(dancer, filling)))
      else return none
    if not is_complete(list, dancer, clues.rows.size) { return none }
    lists.push(list)
  }

  answer = Wishes { lists }
  if not answer.is_stable(clues.partners) { return none }
  Solution { clues, steps, answer }
}

// The ways to put a row's missing names in its blanks. Returns none unless it has two or none.
fn fillings_of(row: Row, owner: Dancer, count: Size) -> List<WishList>? {
  missing = dancers.across_from(owner, count).filter(other => not row.has(other))
  if missing.size != row.count(cell => cell is none) { return none }
  match missing {
    [] => [row.filter_map(cell => cell)]
    [a, b] => [filled(row, a, b), filled(row, b, a)]
    else => none
  }
}

// Puts `upper` in the row's first blank, and `lower` in the other.
fn filled(row: Row, upper: Dancer, lower: Dancer) -> WishList {
  first_blank = row.find_where(cell => cell is none)
  List.filled_by(
    row.size,
    place => row[place] else if first_blank == place { upper } else { lower },
  )
}

fn Step.allows(self, dancer: Dancer, list: WishList) -> Bool {
  @dancer != dancer or list.get(@place) != @suitor
}

// Adds a step for each unsettled list that the visible rankings and the cited step can settle.
fn add_steps(clues: Clues, fillings: [List<WishList>], cited: Size?, edit steps: List<Step>) {
  for dancer in 0..clues.rows.size {
    if steps.any(step => step.dancer == dancer) { continue }
    if find_step(clues, fillings, steps, cited, dancer) is some(step) { steps.push(step) }
  }
}

// Looks for a suitor who is sure to want this dancer, and so can't be in the dancer's upper blank.
fn find_step(
  clues: Clues,
  fillings: [List<WishList>],
  steps: [Step],
  cited: Size?,
  dancer: Dancer,
) -> Step? {
  place = try clues.rows[dancer].find_where(cell => cell is none)
  for guess in fillings[dancer] {
    suitor = guess[place]
    is_tempting = fillings[dancer].all(list => {
      list[place] != suitor or ranks_above(list, suitor, clues.partners[dancer])
    })

    is_tempted = fillings[suitor].all(list => {
      (cited is some(index) and not steps[index].allows(suitor, list))
        or ranks_above(list, dancer, clues.partners[suitor])
    })

    if is_tempting and is_tempted { return Step { dancer, place, suitor, cited } }
  }

  none
}

// The most steps in a row that each rely on the one before.
pub fn Solution.longest_chain(self) -> Int {
  var lengths = List<Int>()
  for step in @steps {
    lengths.push(if step.cited is some(index) { lengths[index] + 1 } else { 1 })
  }

  lengths.max() else 0
}
