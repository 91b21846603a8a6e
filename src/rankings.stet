// Solves a puzzle that gives the couples and blanks out some rankings. It's handed only the clues,
// so its reasons can't lean on a hidden ranking.
import ./dancers { Dancer, Side, max_dancers }
import ./wishes { Arrangement, WishList, Wishes, is_complete, ranks_above, stable, would_elope }

// A wish list as it's printed. A blank is none.
pub type Row = List<Dancer?>

// The rows are the lists, with nothing blanked out.
pub spec fn shows_all(rows: [Row], wishes: Wishes) -> Bool {
  rows.size == wishes.count() and every dancer in 0..rows.size {
    rows[dancer].size == wishes.lists[dancer].size
      and every place in 0..rows[dancer].size { rows[dancer][place] == wishes.lists[dancer][place] }
  }
}

pub fn rows_of(wishes: Wishes) -> List<Row> {
  claim shows_all(result, wishes)

  wishes.lists.map(list => list.map(listed => some(listed)))
}

// All that the reader is given: each dancer's row, and the couples of a stable arrangement.
pub data Clues { rows: List<Row>, partners: Arrangement }
  where rows.size == partners.size <= max_dancers, every partner in partners { partner < rows.size }

// Strikes out `suitor` as the name at this place in the dancer's list. It may rely on one earlier
// step, whose index is `cited`. It concludes that `instead` has that place, and that the suitor has
// `suitors_place`.
pub data Step {
  dancer: Dancer,
  place: Size,
  suitor: Dancer,
  cited: Size?,
  instead: Dancer,
  suitors_place: Size,
}

pub type Solution {
  pub readonly clues: Clues,
  pub readonly steps: List<Step>,
  pub readonly answer: Wishes,
}
  // The answer fills in the blanks and makes the couples stable, and no other lists do.
  claim solves(@answer, @clues)
  claim every other: Wishes {
    if solves(other, @clues) { other == @answer }
  }
  // Each reason follows from the visible rankings and the step that it cites.
  claim all_follow(@clues, @steps)
  // The key never strikes out a name where it belongs.
  claim every step in @steps { obeys(@answer, step) }
  // What each step writes in the blanks is in the answer.
  claim every step in @steps { has_outcome(@answer, step) }

// The owner of each list that has blanks, and the dancers who go in them, from left to right. The
// leaders come first, as on the sheet.
pub fn Solution.missing(self) -> List<(Dancer, List<Dancer>)> {
  rows = @clues.rows
  owners = Side.all.flat_map(side => side.members(rows.size))
  owners
    .filter(owner => rows[owner].has(none))
    .map(owner => (owner, @answer.lists[owner].filter(dancer => not rows[owner].has(dancer))))
}

pub spec fn fits(list: [Dancer], row: [Dancer?]) -> Bool {
  list.size == row.size
    and every place in 0..row.size { row[place] is none or row[place] == list[place] }
}

spec fn fills_in(wishes: Wishes, clues: Clues) -> Bool {
  wishes.lists.size == clues.rows.size
    and every dancer in 0..clues.rows.size { fits(wishes.lists[dancer], clues.rows[dancer]) }
}

spec fn solves(wishes: Wishes, clues: Clues) -> Bool {
  fills_in(wishes, clues) and stable(wishes, clues.partners)
}

spec fn obeys(wishes: Wishes, step: Step) -> Bool {
  step.dancer < wishes.lists.size and wishes.lists[step.dancer].get(step.place) != step.suitor
}

// "So Ola ranks Cal 1st and Ada 3rd."
spec fn has_outcome(wishes: Wishes, step: Step) -> Bool {
  step.dancer < wishes.lists.size
    and wishes.lists[step.dancer].get(step.place) == step.instead
    and wishes.lists[step.dancer].get(step.suitors_place) == step.suitor
}

// The step is about a blank. Fill in the blanks in any way at all that the cited step allows, and
// the suitor ranks the dancer above their own partner. If the name is where this step strikes it
// out, those two would leave their partners. If it isn't, the list is as the step concludes.
spec fn follows(clues: Clues, earlier: [Step], step: Step) -> Bool {
  step.dancer < clues.rows.size
    and step.suitor < clues.rows.size
    and step.place < clues.rows[step.dancer].size
    and clues.rows[step.dancer][step.place] is none
    and (step.cited is not some(cited) or cited < earlier.size)
    and every wishes: Wishes {
      if fills_in(wishes, clues)
          and (step.cited is not some(index) or obeys(wishes, earlier[index])) {
        wishes.prefers(step.suitor, step.dancer, clues.partners[step.suitor])
          and if obeys(wishes, step) {
            has_outcome(wishes, step)
          } else {
            would_elope(wishes, clues.partners, step.suitor, step.dancer)
          }
      }
    }
}

spec fn all_follow(clues: Clues, steps: [Step]) -> Bool {
  every index, step in steps { follows(clues, steps[..index], step) }
}

// No step strikes out a name where any answer has it, since there would be a first one that did.
proof fn answers_survive(clues: Clues, steps: [Step], wishes: Wishes, done: Int) {
  require all_follow(clues, steps), solves(wishes, clues), 0 <= done <= steps.size
  claim every index in 0..done { obeys(wishes, steps[index]) }

  if done > 0 { answers_survive(clues, steps, wishes, done - 1) }
}

// Returns none unless the steps leave just one way to fill in the blanks, and that way is stable.
pub fn solve(clues: Clues) -> Solution? {
  claim if result is some(solution) { solution.clues == clues }

  fillings = try all_fillings(clues)
  steps = all_steps(clues, fillings)
  answer = try last_standing(clues, fillings, steps)
  if not answer.is_stable(clues.partners) { return none }
  proof answers_survive(clues, steps, answer, steps.size)
  prove every other: Wishes {
    if solves(other, clues) { other == answer }
  } by {
    if solves(other, clues) { only_survivor(clues, fillings, steps, answer, other) }
  }

  Solution { clues, steps, answer }
}

// For each dancer, the lists that their row might be.
type Fillings = List<List<WishList>>

// There are at most two of these lists. They all fit the row, and no complete list that fits it is
// left out.
spec fn are_fillings(lists: [WishList], row: [Dancer?], owner: Int, count: Int) -> Bool {
  lists.size <= 2 and (every list in lists { fits(list, row) }) and every list: WishList {
    if is_complete(list, owner, count) and fits(list, row) { lists.has(list) }
  }
}

spec fn is_exhaustive(fillings: Fillings, clues: Clues) -> Bool {
  fillings.size == clues.rows.size and every owner in 0..fillings.size {
    are_fillings(fillings[owner], clues.rows[owner], owner, clues.rows.size)
  }
}

fn all_fillings(clues: Clues) -> Fillings? {
  claim if result is some(fillings) { is_exhaustive(fillings, clues) }

  var fillings = Fillings()
  for dancer, row in clues.rows { fillings.push(try fillings_of(row, dancer, clues.rows.size)) }
  fillings
}

// The ways to put a row's missing names in its blanks. Returns none unless it has two or none.
fn fillings_of(row: Row, owner: Dancer, count: Size) -> List<WishList>? {
  claim if result is some(lists) { are_fillings(lists, row, owner, count) }

  upper = row.find(none) else return [row.map(cell => cell else panic("it has no blanks"))]
  lower = row.find_last_where(cell => cell is none) else panic("it has a blank")
  if upper == lower or row[upper + 1..lower].has(none) { return none }
  missing = dancers.across_from(owner, count).filter(other => not row.has(other))
  [a, b] = missing else return none
  (forward, backward) = (filled(row, upper, a, b), filled(row, upper, b, a))
  prove every list: WishList {
    if is_complete(list, owner, count) and fits(list, row) { list == forward or list == backward }
  } by {
    if is_complete(list, owner, count) and fits(list, row) {
      // No name is listed twice, so those in the blanks are the two missing ones.
      prove not row.has(list[upper]) and not row.has(list[lower])
    }
  }

  [forward, backward]
}

// Puts `first` in the blank at `upper`, and `second` in the other blank.
fn filled(row: Row, upper: Size, first: Dancer, second: Dancer) -> WishList {
  List.filled_by(row.size, place => row[place] else if place == upper { first } else { second })
}

fn Step.allows(self, dancer: Dancer, list: WishList) -> Bool {
  @dancer != dancer or list.get(@place) != @suitor
}

fn survives(steps: [Step], dancer: Dancer, list: WishList) -> Bool {
  steps.all(step => step.allows(dancer, list))
}

spec fn leaves_only(fillings: Fillings, steps: [Step], lists: [WishList]) -> Bool {
  lists.size <= min(fillings.size, max_dancers) and every dancer in 0..lists.size {
    every list in fillings[dancer] { list == lists[dancer] or not survives(steps, dancer, list) }
  }
}

// Each dancer's one filling that isn't struck out. Returns none if anyone has more, or none at all.
fn last_standing(clues: Clues, fillings: Fillings, steps: [Step]) -> Wishes? {
  proved require is_exhaustive(fillings, clues)
  claim if result is some(answer) {
    fills_in(answer, clues) and leaves_only(fillings, steps, answer.lists)
  }

  var lists = List<WishList>()
  for dancer, candidates in fillings {
    list = try candidates.first_where(candidate => survives(steps, dancer, candidate))
    if candidates.any(other => other != list and survives(steps, dancer, other)) { return none }
    if not is_complete(list, dancer, fillings.size) { return none }
    lists.push(list)
  }

  Wishes { lists }
}

proof fn only_survivor(
  clues: Clues,
  fillings: Fillings,
  steps: [Step],
  answer: Wishes,
  other: Wishes,
) {
  require is_exhaustive(fillings, clues), all_follow(clues, steps), solves(other, clues)
  require answer.lists.size == clues.rows.size, leaves_only(fillings, steps, answer.lists)
  claim other == answer

  answers_survive(clues, steps, other, steps.size)
}

// The steps that need no other come first, then those that they allow, and so on. So each step has
// the shortest chain behind it that it can.
fn all_steps(clues: Clues, fillings: Fillings) -> List<Step> {
  proved require is_exhaustive(fillings, clues)
  claim all_follow(clues, result)

  var steps = List<Step>()
  add_steps(clues, fillings, none, edit steps)
  var cited = 0
  while cited < steps.size {
    add_steps(clues, fillings, cited, edit steps)
    cited += 1
  }

  steps
}

// Adds a step for each unsettled list that the visible rankings and the cited step can settle.
fn add_steps(clues: Clues, fillings: Fillings, cited: Size?, edit steps: List<Step>) {
  proved require is_exhaustive(fillings, clues), all_follow(clues, steps)
  require cited is not some(index) or index < steps.size
  claim all_follow(clues, steps)

  for dancer in 0..clues.rows.size {
    if steps.any(step => step.dancer == dancer) { continue }
    step = find_step(clues, fillings, steps, cited, dancer) else continue
    steps.push(step)
  }
}

// Looks for a suitor who is sure to want this dancer, and so can't be in the dancer's upper blank.
fn find_step(
  clues: Clues,
  fillings: Fillings,
  steps: [Step],
  cited: Size?,
  dancer: Dancer,
) -> Step? {
  proved require is_exhaustive(fillings, clues)
  require dancer < clues.rows.size, cited is not some(index) or index < steps.size
  claim if result is some(step) { follows(clues, steps, step) }

  place = try clues.rows[dancer].find(none)
  for guess in fillings[dancer] {
    suitor = guess[place]
    is_tempting = fillings[dancer].all(list => {
      list[place] != suitor or ranks_above(list, suitor, clues.partners[dancer])
    })

    is_tempted = fillings[suitor].all(list => {
      (cited is some(at) and not steps[at].allows(suitor, list))
        or ranks_above(list, dancer, clues.partners[suitor])
    })

    if not (is_tempting and is_tempted) { continue }
    other = fillings[dancer].first_where(list => list[place] != suitor)
      else panic("two names are missing")
    suitors_place = other.find(suitor) else panic("each filling has both missing names")
    step = Step { dancer, place, suitor, cited, instead: other[place], suitors_place }
    prove every wishes: Wishes {
      if fills_in(wishes, clues) {
        fillings[dancer].has(wishes.lists[dancer]) and fillings[suitor].has(wishes.lists[suitor])
      }
    }

    return step
  }

  none
}

// The most steps in a row that each rely on the one before.
pub fn Solution.longest_chain(self) -> Int {
  var lengths = List<Int>()
  for step in @steps {
    lengths.push(if step.cited is some(index) { lengths[index] + 1 } else { 1 })
  }

  lengths.max() else 0
}
