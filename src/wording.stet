// The words of a puzzle and its key, which are the same in text and in pictures.
import ./classes { Assignment, Class }
import ./dancers { Side }
import ./naming { Names }
import ./pairs
import ./puzzle { Kind, Puzzle, Recipe }
import ./rankings
import ./wishes { Arrangement }

pub const title = "Partners Who Will Stay"

pub const stability = "Each dancer ranks possible partners, best first. An arrangement is stable if no two dancers would both rather have each other than the partners they were given."

pub table task(kind: Kind) -> Str {
  :pairs    => "Give every dancer one partner from the other side, so that the arrangement is stable. There is exactly one way."
  :rankings => "The couples shown here are stable. Fill in the blanks, so that each list names everyone on the other side once. There is exactly one way."
}

pub table legend(kind: Kind) -> Str {
  :pairs    => "Partners are in gold. Each small number is the step that strikes out that pair. In the steps below, the two who would leave together are in gold, and the pair that's being struck out is in red."
  :rankings => "Each small number is the step that fills in that blank. In the steps below, the dancer who is wanted is in gold, and the name that can't go in a blank is struck out in red."
}

// One step of a key: what it strikes out, and why.
pub data Explanation { verdict: Text, reason: Text }

// This has all that's needed to make the puzzle again, but for any new names.
pub fn caption(recipe: Recipe, names: Names) -> Text {
  caption_with(recipe, "seed {recipe.seed}", names)
}

// A sheet in a class has no seed, since a student could make the key from it.
pub fn numbered_caption(recipe: Recipe, number: Int, names: Names) -> Text {
  caption_with(recipe, "sheet {number}", names)
}

pub fn class_caption(class: Class, names: Names) -> Text {
  first = classes.first_recipe(class)
  caption_with(first, "seed {first.seed}, class of {class.size}", names)
}

// It says that there are new names, but not which, since that would show the old ones.
fn caption_with(recipe: Recipe, details: Str, names: Names) -> Text {
  ending = if names.has_new_one() { ", renamed" } else { "" }
  "{recipe.kind.name}, {recipe.level.name}, {recipe.couples} couples, {details}{ending}"
}

// A place in a list, counted from 0. No list is long enough to need "21st".
pub table ordinal(place: Int) -> Text {
  0    => "1st"
  1    => "2nd"
  2    => "3rd"
  else => "{place + 1}th"
}

pub fn couples(partners: Arrangement, names: Names) -> Text {
  couple_parts(partners, names).join(" ")
}

// What the reader has to find, on one line: the couples, or the names in each list's blanks.
pub fn answer(made: Puzzle, names: Names) -> Text { answer_parts(made, names).join(" ") }

// A sheet's line in the marking list.
pub fn marking_entry(assignment: Assignment, names: Names) -> Text {
  marking_entry_parts(assignment, names).join(" ")
}

// The same, in parts that each have to stay on one line: a couple, or one list's names.
pub fn marking_entry_parts(assignment: Assignment, names: Names) -> List<Text> {
  var parts = answer_parts(assignment.made, names)
  parts[0] = "Sheet {assignment.number} (seed {assignment.recipe.seed}): {parts[0]}"
  parts
}

fn answer_parts(made: Puzzle, names: Names) -> List<Text> {
  match made {
    :pairs(solution) => couple_parts(solution.answer, names)
    :rankings(solution) => blank_parts(solution, names)
  }
}

// Gives "Ada & Ned," for each couple.
fn couple_parts(partners: Arrangement, names: Names) -> List<Text> {
  leaders = Side.leaders.members(partners.size)
  punctuated(leaders.map(leader => "{names.of(leader)} & {names.of(partners[leader])}"), ",")
}

// Gives "Ben: Quin, Ned;" for each list that has blanks.
fn blank_parts(solution: rankings.Solution, names: Names) -> List<Text> {
  lists = solution.missing().map(((owner, missing)) => {
    "{names.of(owner)}: {missing.map(dancer => names.of(dancer)).join(", ")}"
  })

  punctuated(lists, ";")
}

// Ends each part but the last with the separator.
fn punctuated(take parts: List<Text>, separator: Str) -> List<Text> {
  for index in 1..parts.size { parts[index - 1].add(separator) }
  parts
}

pub fn explanations(made: Puzzle, names: Names) -> List<Explanation> {
  match made {
    :pairs(solution) => solution.steps.map(step => explain_pair(step, names))
    :rankings(solution) =>
      solution.steps.map(step => explain_blank(solution.clues.partners, step, names))
  }
}

fn explain_blank(partners: Arrangement, step: rankings.Step, names: Names) -> Explanation {
  dancer = names.of(step.dancer)
  suitor = names.of(step.suitor)
  partner = names.of(partners[step.dancer])
  suitors_partner = names.of(partners[step.suitor])
  source = if step.cited is some(index) { " ({citation([index])})" } else { "" }
  upper = ordinal(step.place)
  lower = ordinal(step.suitors_place)
  premise = "{suitor} ranks {dancer} above {suitors_partner}{source}."
  danger =
    "If {dancer} ranked {suitor} {upper}, above {partner}, the two would leave their partners."
  outcome = "So {dancer} ranks {names.of(step.instead)} {upper} and {suitor} {lower}."
  Explanation {
    verdict: "{suitor} isn't {dancer}'s {upper} choice.",
    reason: "{premise} {danger} {outcome}",
  }
}

fn explain_pair(step: pairs.Step, names: Names) -> Explanation {
  suitor = names.of(step.suitor)
  courted = names.of(step.courted)
  rival = names.of(step.rival)
  choice = if step.cited.is_empty() {
    "first choice"
  } else {
    "best choice left ({citation(step.cited)})"
  }

  premise = match step.reason {
    :mutual => "{courted} and {suitor} are each other's {choice}"
    :outranked => "{courted} is {suitor}'s {choice} and ranks {suitor} above {rival}"
  }

  (leader, follower) = if dancers.side_of(step.courted) == :leaders {
    (courted, rival)
  } else {
    (rival, courted)
  }

  Explanation {
    verdict: "Not {leader} & {follower}.",
    reason: "{premise}, so {courted} would leave {rival} for {suitor}.",
  }
}

// Names steps by their numbers, given their indexes in order. Three or more in a row become a
// range.
fn citation(indexes: [Size]) -> Text {
  var parts = List<Text>(), start = 0
  for at, index in indexes {
    if indexes.get(at + 1) == index + 1 { continue }
    if at - start >= 2 {
      parts.push("{indexes[start] + 1}–{index + 1}")
    } else {
      for single in indexes[start..=at] { parts.push("{single + 1}") }
    }

    start = at + 1
  }

  "{if indexes.size == 1 { "step" } else { "steps" }} {parts.join(", ")}"
}

expect citation([4]) == "step 5"
expect citation([0, 1, 3, 4, 5, 9]) == "steps 1, 2, 4–6, 10"

// Breaks text at spaces into lines of at most `width` characters.
pub fn wrap(text: Str, width: Int) -> List<Text> { wrap_parts(text.words().list(), width) }

// The same, for parts that each have to stay on one line.
pub fn wrap_parts(parts: [Str], width: Int) -> List<Text> {
  var lines = List<Text>(), line = ""
  for part in parts {
    if line.is_empty() {
      line = part
    } else if line.char_count() + 1 + part.char_count() <= width {
      line.add(" {part}")
    } else {
      lines.push(replace(edit line, part))
    }
  }

  lines + [line]
}

expect wrap("one two three four", 7) == ["one two", "three", "four"]
