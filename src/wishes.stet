// Wish lists, and what it means for an arrangement to be stable.
import ./dancers { Dancer, can_pair, max_dancers }

// The other side's dancers, best first.
pub type WishList = List<Dancer>

// Each dancer's partner.
pub type Arrangement = List<Dancer>

// Each dancer's wish list.
pub data Wishes { lists: List<WishList> }
  where lists.size <= max_dancers,
    every owner in 0..lists.size { is_complete(lists[owner], owner, lists.size) }

// Whether the list names everyone on the other side once, and nobody else.
pub fn is_complete(list: [Dancer], owner: Int, count: Int) -> Bool {
  list.all(listed => listed < count and can_pair(owner, listed))
    and (every i in 0..list.size {
      every j in 0..i { list[i] != list[j] }
    })
    and (every other in 0..min(count, max_dancers) {
      not can_pair(owner, other) or list.has(other)
    })
}

// A name's place in a list, counted from 0. A name that isn't listed comes after all the others.
pub fn place_in(list: [Dancer], dancer: Dancer) -> Size { list.find(dancer) else list.size }

pub fn ranks_above(list: [Dancer], better: Dancer, worse: Dancer) -> Bool {
  claim result == any i in 0..list.size { list[i] == better and not list[..=i].has(worse) }

  place_in(list, better) < place_in(list, worse)
}

// The number of dancers, on both sides.
pub fn Wishes.count(self) -> Size { @lists.size }

pub fn Wishes.prefers(self, judge: Dancer, better: Dancer, worse: Dancer) -> Bool {
  require judge < @count()

  ranks_above(@lists[judge], better, worse)
}

// Every dancer has exactly one partner, who is from the other side.
pub spec fn pairs_everyone(partners: [Dancer], count: Int) -> Bool {
  partners.size == count and every dancer in 0..count {
    partners[dancer] < count
      and can_pair(dancer, partners[dancer])
      and partners[partners[dancer]] == dancer
  }
}

pub proof fn partner_is_listed(wishes: Wishes, partners: [Dancer], dancer: Int) {
  require pairs_everyone(partners, wishes.count()), 0 <= dancer < wishes.count()
  claim wishes.lists[dancer].has(partners[dancer])
}

// Each of these two ranks the other above the partner that they were given.
pub spec fn would_elope(wishes: Wishes, partners: [Dancer], a: Dancer, b: Dancer) -> Bool {
  partners.size == wishes.count()
    and a < partners.size
    and b < partners.size
    and wishes.prefers(a, b, partners[a])
    and wishes.prefers(b, a, partners[b])
}

pub spec fn stable(wishes: Wishes, partners: [Dancer]) -> Bool {
  pairs_everyone(partners, wishes.count())
    and every a: Dancer, b: Dancer { not would_elope(wishes, partners, a, b) }
}

pub fn Wishes.is_stable(self, partners: [Dancer]) -> Bool {
  claim result == stable(self, partners)

  if partners.size != @count() { return false }
  for dancer, partner in partners {
    invariant every done in 0..dancer {
      partners[done] < partners.size
        and can_pair(done, partners[done])
        and partners[partners[done]] == done
    }

    if partners.get(partner) != dancer or not can_pair(dancer, partner) { return false }
  }

  for a in 0..@count() {
    invariant every done: Dancer, b: Dancer {
      if done < a { not would_elope(self, partners, done, b) }
    }

    for b in 0..@count() {
      invariant every done: Dancer {
        if done < b { not would_elope(self, partners, a, done) }
      }

      if @prefers(a, b, partners[a]) and @prefers(b, a, partners[b]) { return false }
    }
  }

  true
}
