// A single puzzle's saved sheet and key, compared with what's printed.
import server/scenarios { run_command }
import ./invent { Couples, Level }
import ./main { with_tool }
import ./printout { Printout }
import ./proofreader
import ./puzzle { Kind, Recipe }
import ./renamer { changed_back, entries_ending, random_entries }
import ./teacher { handout_for, saved }
import ./viewer { Typeface }

fn check_pictures(recipe: Recipe, entries: Str = "") {
  for typeface in Typeface.all {
    handout = changed_back(handout_for(recipe, typeface, entries), entries)
    handout.sheet.check_layout()
    handout.key.check_layout()
    printed = Printout(handout.printed)
    proofreader.check_sheet(handout.sheet, printed)
    proofreader.check_key(handout.key, printed)
  }
}

test "the pictures fit the page, and show what's printed with the right strikes and numbers" (
  recipe: Recipe,
) with scenarios {
  set_time_limit(120s)
  with_tool(() => check_pictures(recipe))
}

// The lowest seed makes the longest caption.
test "the pictures are right for every kind, level and size" with scenarios {
  set_time_limit(120s)
  (couples, seed) = (Couples(each(4..=13)), each(5, Int.min_value()))
  recipe = Recipe { kind: each(Kind.all), level: each(Level.all), couples, seed }
  with_tool(() => check_pictures(recipe))
}

test "the pictures have any new names in place of the usual ones" (recipe: Recipe, seed: Int)
    with scenarios {
  set_time_limit(120s)
  with_tool(() => check_pictures(recipe, random_entries(seed)))
}

test "the widest and the narrowest names fit the pictures, for every kind and size" with scenarios {
  set_time_limit(120s)
  recipe = Recipe { kind: each(Kind.all), level: :hard, couples: Couples(each(4..=13)), seed: 5 }
  with_tool(() => check_pictures(recipe, entries_ending(each("mmm", "j"))))
}

test "the pictures are right if a new name is also one of their words" with scenarios {
  recipe = Recipe { kind: each(Kind.all), level: :easy, couples: 4, seed: 0 }
  with_tool(() => check_pictures(recipe, "Ada=An,Ned=If,Ben=In"))
}

test "an entry that renames nobody in the puzzle leaves its pictures as they were" with scenarios {
  with_tool(() => {
    pictures = ["", "--rename Max=Emma,Zoe=Ada,Quin=Quin"].map(more => {
      _ = run_command("--couples 12 --seed 1 --out class {more}")
      [".svg", "-key.svg"].map(end => saved("class/pairs-medium-12-seed1{end}"))
    })

    expect pictures[0] == pictures[1]
  })
}

test "a step number in Ada's row is clear of the name below it" with scenarios {
  (couples, entries, number, name) =
    each((Couples(13), "", "140", "Ned"), (Couples(6), "Ola=Emma", "20", "Emma"))

  with_tool(() => {
    recipe = Recipe { kind: :pairs, level: :hard, couples, seed: 1 }
    marks = handout_for(recipe, each(Typeface.all), entries).key.marks
    above = marks.find_where(mark => mark.words == number) else panic("no such step")
    below = marks[above..].first_where(mark => mark.words == name) else panic("no such name")
    expect below.area.top - marks[above].area.bottom >= 2
  })
}
