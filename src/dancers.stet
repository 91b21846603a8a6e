// Who is at the dance. Leaders have even numbers and followers have odd ones, so one piece of code
// serves both sides, and a dancer keeps the same name in a puzzle of any size.

// Each letter of the alphabet begins one name, so a reader can write just the initials.
const names: List<Text> = [
  "Ada", "Ned", "Ben", "Ola", "Cal", "Pia", "Dot", "Quin", "Eli", "Rex", "Fay", "Sam", "Gus",
  "Tia", "Hal", "Uma", "Ida", "Val", "Jon", "Wes", "Kit", "Xan", "Lou", "Yui", "Max", "Zoe",
]

pub const max_dancers = 26

pub type Dancer = Int where 0 <= it < max_dancers

pub table Side | title: Str {
  leaders      | "Leaders"
  followers    | "Followers"
}

pub fn name(dancer: Dancer) -> Text { names[dancer] }

pub fn side_of(dancer: Int) -> Side {
  if dancer % 2 == 0 { :leaders } else { :followers }
}

pub fn can_pair(a: Int, b: Int) -> Bool {
  claim result == ((a + b) % 2 != 0)

  side_of(a) != side_of(b)
}

pub fn everyone(count: Int) -> List<Dancer> { List.filled_by(count, dancer => Dancer(dancer)) }

pub fn Side.members(self, count: Int) -> List<Dancer> {
  everyone(count).filter(dancer => side_of(dancer) == self)
}

// The dancers whom this one could be paired with, at a dance of `count` people.
pub fn across_from(dancer: Dancer, count: Int) -> List<Dancer> {
  claim every other: Dancer {
    if other < count and can_pair(dancer, other) { result.has(other) }
  }

  everyone(count).filter(other => can_pair(dancer, other))
}

expect Side.leaders.members(6).map(name) == ["Ada", "Ben", "Cal"]
expect across_from(0, 6).map(name) == ["Ned", "Ola", "Pia"]
expect Set.of(names.map(each_name => each_name[0])).size == max_dancers
