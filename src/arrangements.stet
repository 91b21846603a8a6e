// Finds all the stable arrangements of some wish lists.
import ./dancers { Dancer }
import ./wishes { Arrangement, Wishes, place_in }

// A leader's best partners come first, so the first arrangement is the best for the leaders.
pub fn all_stable(wishes: Wishes) -> List<Arrangement> {
  var found = List<Arrangement>()
  var floor = Floor {
    partners: List.filled(wishes.count(), none),
    reach: wishes.lists.map(list => list.size),
  }

  search(wishes, floor, 0, edit found)
  found
}

// An arrangement in the making. A dancer may only take one of the first `reach` names in their
// list, or they would elope with someone who has been paired already.
type Floor { partners: List<Dancer?>, reach: List<Size> }

fn Floor.accepts(self, wishes: Wishes, dancer: Dancer, other: Dancer) -> Bool {
  place_in(wishes.lists[dancer], other) < @reach[dancer]
}

// Gives the dancer a partner. Everyone whom the dancer would rather have must now do better than
// this dancer. Returns false if one of them already has a worse partner.
fn Floor.settle(edit self, wishes: Wishes, dancer: Dancer, partner: Dancer) -> Bool {
  @partners[dancer] = partner
  list = wishes.lists[dancer]
  for wanted in list[..place_in(list, partner)] {
    @reach[wanted] = min(@reach[wanted], place_in(wishes.lists[wanted], dancer))
    if @reach[wanted] == 0 { return false }
    if @partners[wanted] is some(theirs) and not @accepts(wishes, wanted, theirs) { return false }
  }

  true
}

// Tries each partner for this leader, given the partners of the leaders before.
fn search(wishes: Wishes, floor: Floor, leader: Int, edit found: List<Arrangement>) {
  if leader >= wishes.count() {
    found.push(floor.partners.map(partner => partner else panic("the sides are the same size")))
    return
  }

  for follower in wishes.lists[leader][..floor.reach[leader]] {
    if floor.partners[follower] is not none or not floor.accepts(wishes, follower, leader) {
      continue
    }

    var next = copy floor
    if next.settle(wishes, leader, follower) and next.settle(wishes, follower, leader) {
      search(wishes, next, leader + 2, edit found)
    }
  }
}
