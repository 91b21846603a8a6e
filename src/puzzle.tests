import ./helpers { rows_from }

// If this fails, mend the code and not the rows. test/pinned_seeds.sh pins every size.
test "a seed still makes the puzzle that it always has" {
  (kind, level, initials) = each(
    (Kind.pairs, Level.easy, "QNOP DABC QOPN DBCA NOQP BCDA NOPQ DABC"),
    (Kind.pairs, Level.medium, "OQNP DBAC POQN ACBD ONQP CBDA PNOQ DACB"),
    (Kind.pairs, Level.hard, "QNOP ADBC QPON ACBD NQOP ADBC QNPO CADB"),
    (Kind.rankings, Level.easy, "QNOP _AB_ QOPN _B_A NOQP BCDA NOPQ _A_C"),
    (Kind.rankings, Level.medium, "OQNP _BA_ POQN __BD _NQ_ CBDA _NO_ DACB"),
    (Kind.rankings, Level.hard, "_O_Q __CA _N_Q _AC_ NQPO DBAC _Q_P B_D_"),
  )

  expect make(Recipe { kind, level, couples: 4, seed: 3 }).sheet().rows == rows_from(initials)
}

test "seeds that are close, or that differ in one bit, make different puzzles" {
  kind = each(Kind.all)
  seeds = List.filled_by(32, at => at - 16) + List.filled_by(59, bit => 16 << bit)
  sheets = seeds.map(seed => make(Recipe { kind, level: :medium, couples: 4, seed }).sheet())
  expect sheets.all(sheet => sheets.count(other => other == sheet) == 1)
}
