// What the dancers are called. Puzzles are made of numbers alone, and names come in only when one
// is put into words or drawn.
import ./dancers { Dancer, Side, across_from, max_dancers }

// Each letter of the alphabet begins one name, so a reader can write just the initials.
const usual_names: List<Text> = [
  "Ada", "Ned", "Ben", "Ola", "Cal", "Pia", "Dot", "Quin", "Eli", "Rex", "Fay", "Sam", "Gus",
  "Tia", "Hal", "Uma", "Ida", "Val", "Jon", "Wes", "Kit", "Xan", "Lou", "Yui", "Max", "Zoe",
]

// A name for each dancer in a puzzle.
pub type Names { by_dancer: List<Text> }

// These serve for a puzzle of any size.
pub const usual = Names { by_dancer: usual_names }

pub fn Names.of(self, dancer: Dancer) -> Text { @by_dancer[dancer] }

expect Side.leaders.members(6).map(dancer => usual.of(dancer)) == ["Ada", "Ben", "Cal"]
expect across_from(0, 6).map(dancer => usual.of(dancer)) == ["Ned", "Ola", "Pia"]
expect Set.of(usual_names.map(name => name[0])).size == max_dancers
