import random
import ./arrangements
import ./helpers { fillings_by_trying_all, wishes_from }

test "the blanks suit the level, and can be filled in only one way" {
  var rng = random.new(each(0..3))
  (level, lists, chain) = each((Level.easy, 5, 1), (Level.medium, 6, 3), (Level.hard, 9, 6))
  loop {
    invented = invent.invent(6, level, edit rng)
    partners = arrangements.all_stable(invented)[0]
    solution = choose(invented, partners, level, edit rng) else continue
    expect solution.clues.rows.count(row => row.has(none)) == lists
    expect solution.longest_chain() == chain
    expect fillings_by_trying_all(solution.clues.rows, partners) == [invented.lists]
    return
  }
}

test "nothing can be blanked out when everyone has their first choice" {
  var rng = random.new(1)
  contented = wishes_from("NOPQ ABCD ONPQ BACD PNOQ CABD QNOP DABC")
  expect choose(contented, [1, 0, 3, 2, 5, 4, 7, 6], :easy, edit rng) is none
}
