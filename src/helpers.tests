// Samples and slow, plain models that several modules' tests share.
import random
import ./dancers { Dancer, across_from, everyone }
import ./wishes { Arrangement, Wishes }

// Few enough couples to try every arrangement.
pub type FewCouples = Int where 1 <= it <= 5

// Reads lists of initials, such as "NO AB ON BA", in the order Ada, Ned, Ben, Ola and so on.
pub fn wishes_from(initials: Str) -> Wishes {
  Wishes { lists: initials.words().map(word => word.bytes.map(dancer_with_initial)) }
}

// The same, with _ for a blank.
pub fn rows_from(initials: Str) -> List<List<Dancer?>> {
  initials.words().map(word => word.bytes.map(cell_from))
}

fn cell_from(initial: u8) -> Dancer? {
  if initial == '_' { none } else { dancer_with_initial(initial) }
}

pub fn dancer_with_initial(initial: u8) -> Dancer {
  if initial < 'N' { 2 * Int(initial - 'A') } else { 2 * Int(initial - 'N') + 1 }
}

pub fn shuffled_wishes(couples: Int, seed: Int) -> Wishes {
  var rng = random.new(seed)
  var lists = everyone(2 * couples).map(owner => across_from(owner, 2 * couples))
  for edit list in lists { rng.shuffle(edit list) }
  Wishes { lists }
}

pub fn permutations(items: [Dancer]) -> List<List<Dancer>> {
  if items.is_empty() { return [[]] }
  items.flat_map(first => {
    permutations(items.filter(item => item != first)).map(rest => [first] + rest)
  })
}

// Every way to pair the dancers, whether it's stable or not.
pub fn every_arrangement(count: Int) -> List<Arrangement> {
  permutations(across_from(0, count)).map(followers => {
    var partners = everyone(count)
    for index, follower in followers {
      partners[2 * index] = follower
      partners[follower] = 2 * index
    }

    partners
  })
}

// Whether the first dancer's list reaches the second before it reaches the first one's partner.
pub fn longs_for(lists: [List<Dancer>], partners: [Dancer], dancer: Dancer, other: Dancer) -> Bool {
  for listed in lists[dancer] {
    if listed == partners[dancer] { return false }
    if listed == other { return true }
  }

  false
}

pub fn nobody_leaves(lists: [List<Dancer>], partners: [Dancer]) -> Bool {
  everyone(lists.size).all(a => {
    lists[a].all(b => not (longs_for(lists, partners, a, b) and longs_for(lists, partners, b, a)))
  })
}

pub fn stable_by_trying_all(lists: [List<Dancer>]) -> List<Arrangement> {
  every_arrangement(lists.size).filter(partners => nobody_leaves(lists, partners))
}

// Gale and Shapley's method: each dancer on this one's side asks down their list, and whoever is
// asked keeps their best offer. That gives the askers their best stable partners and the others
// their worst, so the two sides get the same result only if there's one stable arrangement.
pub fn stable_by_asking(lists: [List<Dancer>], first_asker: Dancer) -> Arrangement {
  var partners = List<Dancer?>.filled(lists.size, none), asked = List.filled(lists.size, 0)
  var waiting = everyone(lists.size).filter(dancer => dancer % 2 == first_asker % 2)
  while waiting.pop() is some(asker) {
    other = lists[asker][asked[asker]]
    asked[asker] += 1
    held = partners[other]
    if lists[other].first_where(listed => listed == asker or listed == held) != asker {
      waiting.push(asker)
      continue
    }

    if held is some(dropped) { waiting.push(dropped) }
    partners[other] = asker
    partners[asker] = other
  }

  partners.map(partner => partner else panic("the sides are the same size"))
}

// Every way to fill in the blanks that leaves the couples stable. It fills in one list at a time,
// and gives up on a guess as soon as two dancers whose lists are done would leave together.
pub fn fillings_by_trying_all(
  rows: [List<Dancer?>],
  partners: [Dancer],
) -> List<List<List<Dancer>>> {
  var guesses: List<List<List<Dancer>>> = [[]]
  for owner, row in rows {
    missing = across_from(owner, rows.size).filter(other => not row.has(other))
    lists = permutations(missing).map(names => with_blanks_filled(row, names))
    guesses = guesses.flat_map(done => lists.map(list => done + [list])).filter(done => {
      everyone(done.size).all(other => {
        not (longs_for(done, partners, owner, other) and longs_for(done, partners, other, owner))
      })
    })
  }

  guesses
}

pub fn with_blanks_filled(row: [Dancer?], names: [Dancer]) -> List<Dancer> {
  var unused = names.reversed(), list = List<Dancer>()
  for cell in row {
    list.push(cell else unused.pop() else panic("too few names"))
  }

  list
}
