import ./helpers { FewCouples, shuffled_wishes, stable_by_trying_all, wishes_from }

test "solves just the lists that have one stable arrangement" (couples: FewCouples, seed: Int) {
  sample = shuffled_wishes(couples, seed)
  arrangements = stable_by_trying_all(sample.lists)
  if solve(sample) is some(solution) {
    expect arrangements == [solution.answer]
    expect solution.steps.size == couples * (couples - 1)
  } else {
    expect arrangements.size > 1
  }
}

test "two couples who all want different things have two answers" {
  expect solve(wishes_from("NO BA ON AB")) is none
}

test "a key cites the step that cleared the way" {
  // Everyone wants Ada or Ned, who want each other. Ben and Ola are next.
  solution = solve(wishes_from("NOP ABC NOP ABC NOP ABC")) else panic("there's one answer")
  expect solution.answer == [1, 0, 3, 2, 5, 4]
  expect solution.steps[0] == Step { courted: 1, rival: 2, suitor: 0, reason: :mutual, cited: [] }
  expect solution.steps[4]
    == Step { courted: 3, rival: 4, suitor: 2, reason: :mutual, cited: [0, 2] }
}

// Striking out Ada and Rex as soon as Ada is Pia's only choice would hide that those two break up
// Ben and Rex, and leave two arrangements.
test "a pair isn't struck out while it can still break up a couple" {
  solution = solve(wishes_from("RNPQO CEABD RNQOP CBDAE OPNRQ ABDEC NQROP EBDAC NRQPO CDEAB"))
  expect solution?.answer == [5, 8, 7, 4, 3, 0, 9, 2, 1, 6]
}
