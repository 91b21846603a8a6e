// What the dancers are called. Puzzles are made of numbers alone, and names come in only when one
// is put into words or drawn.
import system
import ./dancers { Dancer, Side, across_from, everyone, max_dancers }

// Each letter of the alphabet begins one name, so a reader can write just the initials.
const usual_names: List<Text> = [
  "Ada", "Ned", "Ben", "Ola", "Cal", "Pia", "Dot", "Quin", "Eli", "Rex", "Fay", "Sam", "Gus",
  "Tia", "Hal", "Uma", "Ida", "Val", "Jon", "Wes", "Kit", "Xan", "Lou", "Yui", "Max", "Zoe",
]

// A name for each dancer in a puzzle.
pub type Names { by_dancer: List<Text> }
  // A name never leaves a reader in doubt about who is meant.
  claim every a in 0..@by_dancer.size, b in 0..a { @by_dancer[a] != @by_dancer[b] }

// These serve for a puzzle of any size.
pub const usual = Names { by_dancer: usual_names }

pub fn Names.of(self, dancer: Dancer) -> Text { @by_dancer[dancer] }

// Whether any dancer has a name other than their usual one.
pub fn Names.has_new_one(self) -> Bool { @by_dancer != usual_names[..@by_dancer.size] }

// Whether the text has the name of a dancer who usually has another.
pub fn Names.has_new_one_in(self, text: Str) -> Bool {
  everyone(@by_dancer.size)
    .any(dancer => @of(dancer) != usual.of(dancer) and text.contains(@of(dancer)))
}

// The new names that a teacher asks for, whether or not their dancers are in the puzzle.
pub type NewNames = Map<Dancer, Text>

// Why the value of `--rename` can't be used.
pub type Refusal =
  | not_an_entry(Text)
  | unknown_dancer(Text)
  | repeated(Text)
  | bad_name(Text)
  | shared_name(name: Text, first: Dancer, second: Dancer)

pub fn Refusal.message(self) -> LogLine {
  match self {
    :not_an_entry(entry) =>
      "--rename needs OLD=NEW in place of {entry}, with commas between entries and no spaces"
    :unknown_dancer(name) => "--rename has {name} before an =, where it needs one of the usual names: {system.unquoted_line(usual_names.sorted().join(", "))}"
    :repeated(name) => "--rename has {name} twice before an =, so remove one of those entries"
    :bad_name(name) => "--rename has {name} as a new name, which needs 2 to 4 letters from A to Z: a capital, and then small ones"
    :shared_name(name, first, second) => "--rename would leave two dancers called {name}, so give {usual.of(first)} or {usual.of(second)} another name"
  }
}

// Reads values such as "Ben=Bo,Ola=Lila" as one list.
pub fn parse(values: [Text]) -> NewNames {
  var new_names = NewNames()
  for entry in values.flat_map(value => value.split(',').list()) {
    [old_name, new_name] = entry.split('=').list() else fail Refusal.not_an_entry(entry)
    if entry.has(' ') { fail Refusal.not_an_entry(entry) }
    dancer = Dancer(usual_names.find(old_name) else fail Refusal.unknown_dancer(old_name))
    if new_names.has(dancer) { fail Refusal.repeated(old_name) }
    if not is_name(new_name) { fail Refusal.bad_name(new_name) }
    new_names[dancer] = new_name
  }

  new_names
}

fn is_name(text: Str) -> Bool {
  2 <= text.size <= 4
    and text[0] is 'A'..='Z'
    and text.bytes[1..].all(letter => letter is 'a'..='z')
}

spec fn wanted_name(new_names: NewNames, dancer: Dancer) -> Text {
  if new_names.has(dancer) { new_names[dancer] } else { usual_names[dancer] }
}

// The names at a dance of `count` people. If two of them had the same one, a reader couldn't tell
// which a list or an answer meant.
pub fn renamed(new_names: NewNames, count: Int) -> Names {
  require 0 <= count <= max_dancers

  // Each dancer has the name that was asked for, or else their usual one.
  claim if succeeds {
    result.by_dancer.size == count
      and every dancer in 0..count { result.of(dancer) == wanted_name(new_names, dancer) }
  }

  // It counts as renamed exactly when a dancer who is at this dance was given another name.
  claim if succeeds {
    result.has_new_one() == any dancer in 0..count {
      new_names.has(dancer) and new_names[dancer] != usual_names[dancer]
    }
  }

  // It's refused only if two dancers who are at this dance would have the same name.
  claim fails
    == any a in 0..count, b in 0..a { wanted_name(new_names, a) == wanted_name(new_names, b) }

  var by_dancer = List<Text>()
  for dancer in everyone(count) {
    name = new_names.get(dancer) else usual.of(dancer)
    if by_dancer.find(name) is some(first) { fail Refusal.shared_name(name, Dancer(first), dancer) }
    by_dancer.push(name)
  }

  Names { by_dancer }
}

expect Side.leaders.members(6).map(dancer => usual.of(dancer)) == ["Ada", "Ben", "Cal"]
expect across_from(0, 6).map(dancer => usual.of(dancer)) == ["Ned", "Ola", "Pia"]
expect Set.of(usual_names.map(name => name[0])).size == max_dancers
