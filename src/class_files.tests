// A class's saved web pages, compared with the pictures that each of its seeds makes alone.
import server/scenarios
import ./invent { Couples }
import ./main { with_tool }
import ./printout { Printout }
import ./proofreader
import ./puzzle { Kind, Recipe }
import ./renamer { changed_back, entries_ending, with_usual_names }
import ./teacher { ClassHandout, class_handout_for, handout_for, one_at_a_time }
import ./viewer { Typeface }

// Returns how many pages the marking list takes.
fn check_marking_list(class: ClassHandout, typeface: Typeface) -> Int {
  var pile = viewer.look_at_pages(class.answers, typeface)
  pages = viewer.take_pages(edit pile, "Answers")
  expect pile.is_empty()
  proofreader.check_marking_pages(pages, class.printed)
  pages.size
}

// Compares each sheet's and key's pages with what its seed makes alone, with the same new names.
fn check_saved_class(first: Recipe, size: Int, typeface: Typeface, entries: Str = "") {
  class = class_handout_for(first, size, entries)
  _ = check_marking_list(class, typeface)
  var sheets = viewer.look_at_pages(class.sheets, typeface)
  var keys = viewer.look_at_pages(class.keys, typeface)
  for index, single in one_at_a_time(first, size) {
    recipe = Recipe { ..first, seed: single.seed }
    alone = changed_back(handout_for(recipe, typeface, entries), entries)

    // Once their names are changed back, the pages have to match a run that had no new names. Only
    // its caption won't do, since theirs still say `renamed`.
    printed = Printout { ..single.printed, caption: Printout(alone.printed).caption }
    sheet = viewer.take_pages(edit sheets, "Sheet {index + 1}")
      .map(page => with_usual_names(page, entries))
    proofreader.check_sheet_pages(sheet, index + 1, alone.sheet, printed)
    key = viewer.take_pages(edit keys, "Sheet {index + 1}")
      .map(page => with_usual_names(page, entries))
    proofreader.check_key_pages(key, alone.key, printed)
  }

  expect sheets.is_empty() and keys.is_empty()
}

test "a class's pages have all that its single pictures have, for every kind and size"
    with scenarios {
  set_time_limit(120s)
  (couples, seed) = (Couples(each(4..=13)), Int.min_value())
  first = Recipe { kind: each(Kind.all), level: :hard, couples, seed }
  with_tool(() => check_saved_class(first, 1, each(Typeface.all)))
}

test "each sheet of a class has its own pages" (first: Recipe) with scenarios {
  set_time_limit(120s)
  with_tool(() => check_saved_class(first, 2, :dejavu_sans))
}

// Seed 4 has the same couples as an earlier one, so from there the seeds and numbers differ.
test "the pages stay with their sheets after a seed is skipped" with scenarios {
  first = Recipe { kind: :pairs, level: :medium, couples: 4, seed: 1 }
  with_tool(() => check_saved_class(first, 5, :helvetica))
}

test "a class's pages have the new names, however wide they are" with scenarios {
  set_time_limit(120s)
  first = Recipe {
    kind: each(Kind.all),
    level: :hard,
    couples: Couples(each(4, 6, 7, 13)),
    seed: 5,
  }

  with_tool(() => check_saved_class(first, 2, :dejavu_sans, entries_ending("mmm")))
}

test "the sheets' file doesn't have a seed" with scenarios {
  with_tool(() => {
    first = Recipe {
      kind: each(Kind.all),
      level: :easy,
      couples: Couples(each(4, 9)),
      seed: 987650,
    }

    sheets = class_handout_for(first, 3).sheets
    expect not sheets.contains("98765") and not sheets.lower_ascii().contains("seed")
  })
}

test "a marking list for 30 pairs sheets at 5 couples takes one page, and a longer one is split"
    with scenarios {
  set_time_limit(120s)
  (kind, couples, size, pages) = each(
    (Kind.pairs, Couples(5), 30, 1),
    (Kind.pairs, Couples(5), 100, 3),
    (Kind.rankings, Couples(8), 30, 2),
  )

  first = Recipe { kind, level: :medium, couples, seed: each(42, Int.min_value()) }
  with_tool(() => {
    class = class_handout_for(first, size)
    for typeface in Typeface.all { expect check_marking_list(class, typeface) == pages }
  })
}

test "a marking list for 30 pairs sheets at 5 couples takes one page with any names"
    with scenarios {
  set_time_limit(120s)
  first = Recipe { kind: :pairs, level: :medium, couples: 5, seed: each(42, Int.min_value()) }
  with_tool(() => {
    class = class_handout_for(first, 30, entries_ending(each("mmm", "ena")))
    for typeface in Typeface.all { expect check_marking_list(class, typeface) == 1 }
  })
}
