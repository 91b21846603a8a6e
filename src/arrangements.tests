import ./helpers {
  FewCouples, shuffled_wishes, stable_by_asking, stable_by_trying_all, wishes_from,
}

test "finds what trying every arrangement finds" (couples: FewCouples, seed: Int) {
  sample = shuffled_wishes(couples, seed)
  expect all_stable(sample).sorted() == stable_by_trying_all(sample.lists).sorted()
}

test "the first and last arrangements are those that each side gets by asking" {
  sample = shuffled_wishes(each(1..=13), each(0..20))
  found = all_stable(sample)
  expect found.first() == stable_by_asking(sample.lists, 0)
  expect found.last() == stable_by_asking(sample.lists, 1)
}

test "finds all ten arrangements of Knuth's four couples" {
  expect all_stable(wishes_from("NOPQ DCBA ONQP CDAB PQNO BADC QPON ABCD")).size == 10
}
