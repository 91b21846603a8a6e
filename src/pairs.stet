// Solves a puzzle whose lists are all visible, by striking out one impossible pair at a time.
//
// One rule is enough whenever there's just one answer: a dancer who is a suitor's best choice left
// won't settle for anyone whom they rank below that suitor. Don't add the shortcut "she's his only
// choice left, so strike out her others". It's sound, but it strikes out pairs that later steps
// need.
import ./dancers { Dancer, can_pair }
import ./wishes { Arrangement, Wishes, pairs_everyone, stable, would_elope }

// Why a pair is impossible. The easier one to see is first.
pub type Reason =
  | mutual     // The suitor and the courted dancer are each other's best choice left.
  | outranked  // The courted dancer is the suitor's best choice left, and ranks the suitor higher.

// Strikes out the pair of `courted` and `rival`, on account of `suitor`. It relies on the earlier
// steps whose indexes are in `cited`.
pub data Step { courted: Dancer, rival: Dancer, suitor: Dancer, reason: Reason, cited: List<Size> }

pub fn Step.strikes(self, a: Dancer, b: Dancer) -> Bool {
  (@courted == a and @rival == b) or (@courted == b and @rival == a)
}

pub type Solution {
  pub readonly wishes: Wishes,
  pub readonly steps: List<Step>,
  pub readonly answer: Arrangement,
}
  // The answer is stable, and no other arrangement is.
  claim stable(@wishes, @answer)
  claim every other: Arrangement {
    if stable(@wishes, other) { other == @answer }
  }
  // Each reason follows from the lists and the steps that it cites.
  claim every index, step in @steps { follows(@wishes, @steps[..index], step) }
  // The key never strikes out a couple of the answer.
  claim every step in @steps { avoids(@answer, step) }

spec fn avoids(partners: [Dancer], step: Step) -> Bool {
  step.courted < partners.size and partners[step.courted] != step.rival
}

// Take any arrangement, stable or not, that has none of the pairs that the cited steps struck out.
// If it has this step's pair, the two dancers whom the reason names would leave their partners.
spec fn follows(wishes: Wishes, earlier: [Step], step: Step) -> Bool {
  step.courted < wishes.count()
    and (every index in step.cited { index < earlier.size })
    and every partners: Arrangement {
      if pairs_everyone(partners, wishes.count())
          and (every index in step.cited { avoids(partners, earlier[index]) })
          and not avoids(partners, step) {
        would_elope(wishes, partners, step.suitor, step.courted)
      }
    }
}

// Returns none if the steps run out early, which happens when several arrangements are stable.
pub fn solve(wishes: Wishes) -> Solution? {
  claim if result is some(solution) { solution.wishes == wishes }

  var steps = List<Step>()
  while next_step(wishes, steps) is some(step) { steps.push(step) }

  var answer = Arrangement()
  for dancer in 0..wishes.count() {
    [partner] = choices_left(wishes, steps, dancer) else return none
    answer.push(partner)
  }

  if not wishes.is_stable(answer) { panic("the steps left an arrangement that isn't stable") }
  Solution { wishes, steps, answer }
}

// The dancer's list, without the names that have been struck out.
fn choices_left(wishes: Wishes, steps: [Step], dancer: Dancer) -> List<Dancer> {
  require dancer < wishes.count()

  wishes.lists[dancer].filter(other => not steps.any(step => step.strikes(dancer, other)))
}

// Returns a step with the easiest reason that there is. It stays with the last step's suitor for as
// long as it can, so that the reader needn't jump about.
fn next_step(wishes: Wishes, steps: [Step]) -> Step? {
  choices = List.filled_by(wishes.count(), dancer => choices_left(wishes, steps, Dancer(dancer)))
  start = steps.last()?.suitor else 0
  for reason in Reason.all {
    for offset in 0..wishes.count() {
      suitor = Dancer((start + offset) % wishes.count())
      courted = choices[suitor].first() else continue
      if reason == :mutual and choices[courted].first() != suitor { continue }
      for rival in choices[courted] {
        if not wishes.prefers(courted, suitor, rival) { continue }
        cited = cite(wishes, steps, reason, suitor, courted)
        return Step { courted, rival, suitor, reason, cited }
      }
    }
  }

  none
}

// The earlier steps that make the courted dancer the suitor's best choice left, and the other way
// round if that's part of the reason.
fn cite(
  wishes: Wishes,
  steps: [Step],
  reason: Reason,
  suitor: Dancer,
  courted: Dancer,
) -> List<Size> {
  var cited = List<Size>()
  for index, step in steps {
    if step.clears_way(wishes, suitor, courted)
        or (reason == :mutual and step.clears_way(wishes, courted, suitor)) {
      cited.push(index)
    }
  }

  cited
}

// Whether this step struck out someone whom the dancer ranks above `choice`.
fn Step.clears_way(self, wishes: Wishes, dancer: Dancer, choice: Dancer) -> Bool {
  (@courted == dancer and wishes.prefers(dancer, @rival, choice))
    or (@rival == dancer and wishes.prefers(dancer, @courted, choice))
}
