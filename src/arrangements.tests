import ./helpers { FewCouples, shuffled_wishes, stable_by_trying_all, wishes_from }

test "finds what trying every arrangement finds" (couples: FewCouples, seed: Int) {
  sample = shuffled_wishes(couples, seed)
  expect all_stable(sample).sorted() == stable_by_trying_all(sample.lists).sorted()
}

test "finds all ten arrangements of Knuth's four couples" {
  expect all_stable(wishes_from("NOPQ DCBA ONQP CDAB PQNO BADC QPON ABCD")).size == 10
}
