// Who is at the dance. Leaders have even numbers and followers have odd ones, so one piece of code
// serves both sides, and a dancer keeps the same name in a puzzle of any size.

pub const max_dancers = 26

pub type Dancer = Int where 0 <= it < max_dancers

pub table Side | title: Str {
  leaders      | "Leaders"
  followers    | "Followers"
}

pub fn side_of(dancer: Int) -> Side {
  if dancer % 2 == 0 { :leaders } else { :followers }
}

pub fn can_pair(a: Int, b: Int) -> Bool {
  claim result == ((a + b) % 2 != 0)

  side_of(a) != side_of(b)
}

pub fn everyone(count: Int) -> List<Dancer> { List.filled_by(count, dancer => Dancer(dancer)) }

pub fn Side.members(self, count: Int) -> List<Dancer> {
  everyone(count).filter(dancer => side_of(dancer) == self)
}

// The dancers whom this one could be paired with, at a dance of `count` people.
pub fn across_from(dancer: Dancer, count: Int) -> List<Dancer> {
  claim every other: Dancer {
    if other < count and can_pair(dancer, other) { result.has(other) }
  }

  everyone(count).filter(other => can_pair(dancer, other))
}
