import ./helpers { FewCouples, every_arrangement, nobody_leaves, shuffled_wishes, wishes_from }

test "a list names each dancer on the other side once" {
  expect is_complete([3, 1], 0, 4)
  expect not is_complete([3], 0, 4)
  expect not is_complete([3, 1, 3], 0, 4)
  expect not is_complete([3, 1, 2], 0, 4)
  expect not is_complete([3, 1, 5], 0, 4)
}

test "an arrangement that doesn't give everyone one partner isn't stable" {
  sample = wishes_from("NO AB ON BA")
  expect sample.is_stable([1, 0, 3, 2])
  expect not sample.is_stable([1, 0])
  expect not sample.is_stable([1, 0, 1, 2])
  expect not sample.is_stable([2, 3, 0, 1])
  expect not sample.is_stable([1, 0, 5, 2])
}

test "stability matches a plain model" (couples: FewCouples, seed: Int) {
  sample = shuffled_wishes(couples, seed)
  for partners in every_arrangement(sample.count()) {
    expect sample.is_stable(partners) == nobody_leaves(sample.lists, partners)
  }
}
