// Solves a puzzle whose lists are all visible, by striking out one impossible pair at a time.
//
// One rule is enough whenever there's just one answer: a dancer who is a suitor's best choice left
// won't settle for anyone whom they rank below that suitor. Don't add the shortcut "she's his only
// choice left, so strike out her others". It's sound, but it strikes out pairs that later steps
// need.
import ./dancers { Dancer }
import ./wishes { Arrangement, Wishes, pairs_everyone, partner_is_listed, stable, would_elope }

// Why a pair is impossible. The easier one to see is first.
pub type Reason =
  | mutual     // The suitor and the courted dancer are each other's best choice left.
  | outranked  // The courted dancer is the suitor's best choice left, and ranks the suitor higher.

// Strikes out the pair of `courted` and `rival`, on account of `suitor`. It relies on the earlier
// steps whose indexes are in `cited`.
pub data Step { courted: Dancer, rival: Dancer, suitor: Dancer, reason: Reason, cited: List<Size> }

pub fn Step.strikes(self, a: Dancer, b: Dancer) -> Bool {
  (@courted == a and @rival == b) or (@courted == b and @rival == a)
}

pub type Solution {
  pub readonly wishes: Wishes,
  pub readonly steps: List<Step>,
  pub readonly answer: Arrangement,
}
  // The answer is stable, and no other arrangement is.
  claim stable(@wishes, @answer)
  claim every other: Arrangement {
    if stable(@wishes, other) { other == @answer }
  }
  // Each reason follows from the lists and the steps that it cites.
  claim all_follow(@wishes, @steps)
  // The key never strikes out a couple of the answer.
  claim every step in @steps { avoids(@answer, step) }
  // It strikes out every other pair.
  claim leaves_only(@wishes, @steps, @answer)

spec fn avoids(partners: [Dancer], step: Step) -> Bool {
  step.courted < partners.size and partners[step.courted] != step.rival
}

// No earlier step struck out this choice, and the cited ones struck out all who rank above it. With
// none cited, it's the dancer's first choice.
spec fn is_best_left(
  wishes: Wishes,
  earlier: [Step],
  cited: [Size],
  dancer: Dancer,
  choice: Dancer,
) -> Bool {
  dancer < wishes.count()
    and wishes.lists[dancer].has(choice)
    and not is_struck(earlier, dancer, choice)
    and every other in wishes.lists[dancer] {
      if wishes.prefers(dancer, other, choice) {
        any index in cited {
          index < earlier.size and earlier[index].strikes(dancer, other)
        }
      }
    }
}

// What the reason says of the lists: "Ola is Ada's best choice left, and ranks Ada above Ben", or
// "Ola and Ada are each other's best choice left".
spec fn has_true_premise(wishes: Wishes, earlier: [Step], step: Step) -> Bool {
  step.courted < wishes.count()
    and is_best_left(wishes, earlier, step.cited, step.suitor, step.courted)
    and wishes.prefers(step.courted, step.suitor, step.rival)
    and (step.reason != :mutual
      or is_best_left(wishes, earlier, step.cited, step.courted, step.suitor))
}

// The step strikes out a new pair, and its premise is true. Now take any arrangement, stable or
// not, that has none of the pairs that the cited steps struck out. If it has this step's pair, the
// two dancers whom the reason names would leave their partners.
spec fn follows(wishes: Wishes, earlier: [Step], step: Step) -> Bool {
  step.courted < wishes.count()
    and wishes.lists[step.courted].has(step.rival)
    and not is_struck(earlier, step.courted, step.rival)
    and has_true_premise(wishes, earlier, step)
    and (every index in step.cited { index < earlier.size })
    and every partners: Arrangement {
      if pairs_everyone(partners, wishes.count())
          and (every index in step.cited { avoids(partners, earlier[index]) })
          and not avoids(partners, step) {
        would_elope(wishes, partners, step.suitor, step.courted)
      }
    }
}

spec fn all_follow(wishes: Wishes, steps: [Step]) -> Bool {
  every index, step in steps { follows(wishes, steps[..index], step) }
}

// No step strikes out a couple of any stable arrangement, since there would be a first one that
// did.
proof fn stable_couples_survive(wishes: Wishes, steps: [Step], partners: Arrangement, done: Int) {
  require all_follow(wishes, steps), stable(wishes, partners), 0 <= done <= steps.size
  claim every index in 0..done { avoids(partners, steps[index]) }

  if done > 0 { stable_couples_survive(wishes, steps, partners, done - 1) }
}

// Returns none if the steps run out early, which happens when several arrangements are stable.
pub fn solve(wishes: Wishes) -> Solution? {
  claim if result is some(solution) { solution.wishes == wishes }

  steps = all_steps(wishes)
  answer = try last_standing(wishes, steps)
  if not wishes.is_stable(answer) { panic("the steps left an arrangement that isn't stable") }
  proof stable_couples_survive(wishes, steps, answer, steps.size)
  prove every other: Arrangement {
    if stable(wishes, other) { other == answer }
  } by {
    if stable(wishes, other) { only_survivor(wishes, steps, answer, other) }
  }

  Solution { wishes, steps, answer }
}

fn all_steps(wishes: Wishes) -> List<Step> {
  claim all_follow(wishes, result)

  var steps = List<Step>()
  while next_step(wishes, steps) is some(step) { steps.push(step) }
  steps
}

fn is_struck(steps: [Step], a: Dancer, b: Dancer) -> Bool {
  claim result == any step in steps {
    (step.courted, step.rival) == (a, b) or (step.rival, step.courted) == (a, b)
  }

  steps.any(step => step.strikes(a, b))
}

spec fn leaves_only(wishes: Wishes, steps: [Step], answer: [Dancer]) -> Bool {
  answer.size <= wishes.count() and every dancer in 0..answer.size {
    every other in wishes.lists[dancer] {
      other == answer[dancer] or is_struck(steps, dancer, other)
    }
  }
}

// Each dancer's one choice that isn't struck out. Returns none if anyone has more, or none at all.
fn last_standing(wishes: Wishes, steps: [Step]) -> Arrangement? {
  claim if result is some(answer) {
    answer.size == wishes.count() and leaves_only(wishes, steps, answer)
  }

  var answer = Arrangement()
  for dancer, list in wishes.lists {
    partner = try best_left(wishes, steps, dancer)
    if list.any(other => other != partner and not is_struck(steps, dancer, other)) { return none }
    answer.push(partner)
  }

  answer
}

proof fn only_survivor(wishes: Wishes, steps: [Step], answer: Arrangement, other: Arrangement) {
  require all_follow(wishes, steps), stable(wishes, other)
  require answer.size == wishes.count(), leaves_only(wishes, steps, answer)
  claim other == answer

  stable_couples_survive(wishes, steps, other, steps.size)
}

// The dancer's best choice that hasn't been struck out.
fn best_left(wishes: Wishes, steps: [Step], dancer: Dancer) -> Dancer? {
  require dancer < wishes.count()
  claim if result is some(best) {
    wishes.lists[dancer].has(best)
      and not is_struck(steps, dancer, best)
      and every other in wishes.lists[dancer] {
        if wishes.prefers(dancer, other, best) { is_struck(steps, dancer, other) }
      }
  }

  wishes.lists[dancer].first_where(other => not is_struck(steps, dancer, other))
}

// Returns a step with the easiest reason that there is. It stays with the last step's suitor for as
// long as it can, so that the reader needn't jump about.
fn next_step(wishes: Wishes, steps: [Step]) -> Step? {
  claim if result is some(step) { follows(wishes, steps, step) }

  start = steps.last()?.suitor else 0
  for reason in Reason.all {
    for offset in 0..wishes.count() {
      suitor = Dancer((start + offset) % wishes.count())
      if step_for(wishes, steps, reason, suitor) is some(step) { return step }
    }
  }

  none
}

fn step_for(wishes: Wishes, steps: [Step], reason: Reason, suitor: Dancer) -> Step? {
  require suitor < wishes.count()
  claim if result is some(step) { follows(wishes, steps, step) }

  courted = try best_left(wishes, steps, suitor)
  if reason == :mutual and best_left(wishes, steps, courted) != suitor { return none }
  rival = try wishes.lists[courted].first_where(other => {
    wishes.prefers(courted, suitor, other) and not is_struck(steps, courted, other)
  })

  step = Step {
    courted,
    rival,
    suitor,
    reason,
    cited: cite(wishes, steps, reason, suitor, courted),
  }

  prove every partners: Arrangement {
    if pairs_everyone(partners, wishes.count())
        and (every index in step.cited { avoids(partners, steps[index]) })
        and not avoids(partners, step) {
      would_elope(wishes, partners, suitor, courted)
    }
  } by {
    if pairs_everyone(partners, wishes.count()) {
      partner_is_listed(wishes, partners, suitor)
      prove if (every index in step.cited { avoids(partners, steps[index]) }) {
        not wishes.prefers(suitor, partners[suitor], courted)
      }
    }
  }

  step
}

// The earlier steps that make the courted dancer the suitor's best choice left, and the other way
// round if that's part of the reason.
fn cite(
  wishes: Wishes,
  steps: [Step],
  reason: Reason,
  suitor: Dancer,
  courted: Dancer,
) -> List<Size> {
  require suitor < wishes.count(), courted < wishes.count()
  claim every index in result { index < steps.size }
  claim every index, step in steps {
    if step.clears_way(wishes, suitor, courted) { result.has(index) }
  }

  claim every index, step in steps {
    if reason == :mutual and step.clears_way(wishes, courted, suitor) { result.has(index) }
  }

  var cited = List<Size>()
  for index, step in steps {
    if step.clears_way(wishes, suitor, courted)
        or (reason == :mutual and step.clears_way(wishes, courted, suitor)) {
      cited.push(index)
    }
  }

  cited
}

// Whether this step struck out someone whom the dancer ranks above `choice`.
fn Step.clears_way(self, wishes: Wishes, dancer: Dancer, choice: Dancer) -> Bool {
  require dancer < wishes.count()

  (@courted == dancer and wishes.prefers(dancer, @rival, choice))
    or (@rival == dancer and wishes.prefers(dancer, @courted, choice))
}
