// Invents wish lists of a given level that have exactly one stable arrangement.
import random { Rng }
import ./arrangements
import ./dancers { Dancer, across_from, everyone, max_dancers }
import ./wishes { Wishes }

// Two dancers who are each other's first choice are sweethearts, and are an easy way in.
pub type Level =
  | easy    // Pairing off sweethearts, and then the sweethearts among the rest, solves all of it.
  | medium  // There's one pair of sweethearts, but pairing them off in that way doesn't finish it.
  | hard    // There are no sweethearts.

pub type Couples = Int where 4 <= it <= max_dancers / 2

pub spec fn has_no_sweethearts(wishes: Wishes) -> Bool {
  every a in 0..wishes.count(), b in 0..wishes.count() {
    not (wishes.lists[a].first() == b and wishes.lists[b].first() == a)
  }
}

// Shuffles the lists, and then moves one name at a time, keeping each move that doesn't make them
// worse, until they suit the level and one stable arrangement remains.
pub fn invent(couples: Couples, level: Level, edit rng: Rng) -> Wishes {
  claim result.count() == 2 * couples
  claim if level == :hard { has_no_sweethearts(result) }

  var wishes = shuffled(2 * couples, edit rng)
  var flaws = flaws_of(wishes, level)
  while flaws > (0, 0) {
    adjusted = with_one_name_moved(wishes, edit rng)
    adjusted_flaws = flaws_of(adjusted, level)
    if adjusted_flaws <= flaws {
      wishes = adjusted
      flaws = adjusted_flaws
    }
  }

  wishes
}

fn shuffled(count: Size, edit rng: Rng) -> Wishes {
  claim result.count() == count

  var lists = everyone(count).map(owner => across_from(owner, count))
  for edit list in lists { rng.shuffle(edit list) }
  Wishes { lists }
}

fn with_one_name_moved(wishes: Wishes, edit rng: Rng) -> Wishes {
  claim result.count() == wishes.count()

  var lists = copy wishes.lists
  edit list = lists[rng.below(lists.size)]
  moved = list.remove(rng.below(list.size))
  list.insert(rng.below(list.size + 1), moved)

  // allow(slow-guard): There are at most 26 lists of 13 names.
  Wishes { lists }
}

// How far the lists are from the level, and how many stable arrangements they have too many. The
// search for those is the slow part, so it waits until the level is right.
fn flaws_of(wishes: Wishes, level: Level) -> (Size, Size) {
  claim if level == :hard and result.0 == 0 { has_no_sweethearts(wishes) }

  distance = distance_from(level, wishes)
  (distance, if distance > 0 { 0 } else { arrangements.all_stable(wishes).size - 1 })
}

fn distance_from(level: Level, wishes: Wishes) -> Size {
  claim if level == :hard and result == 0 { has_no_sweethearts(wishes) }

  sweethearts = sweetheart_pairs(wishes)
  match level {
    // If most couples were sweethearts from the start, there would be nothing to work out.
    :easy => left_unpaired(wishes) + max(sweethearts - wishes.count() / 6, 0)
    :medium => (sweethearts - 1).abs() + if left_unpaired(wishes) == 0 { 1 } else { 0 }
    :hard => sweethearts
  }
}

fn sweetheart_pairs(wishes: Wishes) -> Size {
  claim if result == 0 { has_no_sweethearts(wishes) }

  var pairs = 0
  for a, list in wishes.lists {
    if list.first() is some(b) and a <= b and wishes.lists[b].first() == a { pairs += 1 }
  }

  pairs
}

// The dancers who would be sweethearts if only these were at the dance.
fn sweethearts_among(wishes: Wishes, present: [Dancer]) -> List<Dancer> {
  present.filter(dancer => {
    favorite(wishes, present, dancer) is some(other) and favorite(wishes, present, other) == dancer
  })
}

fn favorite(wishes: Wishes, present: [Dancer], dancer: Dancer) -> Dancer? {
  wishes.lists[dancer].first_where(other => present.has(other))
}

// How many dancers remain after pairing off sweethearts for as long as there are any.
fn left_unpaired(wishes: Wishes) -> Size {
  var present = everyone(wishes.count())
  loop {
    leaving = sweethearts_among(wishes, present)
    if leaving.is_empty() { return present.size }
    present.retain(dancer => not leaving.has(dancer))
  }
}
