// What `--rename` changes in the printed text, the headings and the names of files, and what it
// refuses. pictures.tests and class_files.tests check how the new names are drawn.
import server/scenarios { CommandResult, read_file, run_command }
import ./main { with_tool }
import ./puzzle { Kind, Recipe }
import ./renamer { random_entries, renamed_by_hand }
import ./teacher { options_for, paths_on_disk, saved }
import ./viewer

fn check_renamed_text(options: Str, entries: Str) {
  before = run_command(options)
  expect run_command("{options} --rename {entries}")
    == CommandResult { stdout: renamed_by_hand(before.stdout, entries), stderr: before.stderr }
}

// Swaps two dancers' names. They may be the same dancer, and either may be absent from the puzzle.
// Each heading that's printed or saved, and each file's path, has to say whether a name is new.
fn check_called_renamed(recipe: Recipe, is_class: Bool, one: Dancer, other: Dancer) {
  (ones, others) = (usual.of(one), usual.of(other))
  entries = if one == other { "{ones}={ones}" } else { "{ones}={others},{others}={ones}" }
  is_renamed = one != other and min(one, other) < 2 * recipe.couples
  class = if is_class { "--class 2" } else { "" }
  ran = run_command("{options_for(recipe, entries)} {class} --key --out w")
  paths = paths_on_disk()
  expect ran.exit_code == 0 and paths.size == if is_class { 3 } else { 2 }
  var documents: List<List<Text>> = [ran.stdout.lines().map(line => Text(line.trim_suffix(")")))]
  for path in paths {
    expect path.contains("-renamed") == is_renamed
    documents.push(viewer.texts_in(saved(path)))
  }

  sort = "{recipe.kind.name}, {recipe.level.name}, {recipe.couples} couples"
  for lines in documents {
    headings = lines.filter(line => line.contains(sort))
    expect not headings.is_empty()
    expect headings.filter(heading => heading.ends_with(", renamed") != is_renamed) == []
  }
}

test "a renamed dancer has the new name in the same places, and only the headings also change"
    with scenarios {
  (options, entries, sample) = each(
    (
      "--kind pairs --level medium --couples 4 --seed 1 --key",
      "Ben=Bo,Ola=Lila",
      "  Bo:      Quin Pia  Lila Ned\n",
    ),
    (
      "--kind rankings --level medium --couples 4 --seed 1 --key",
      "Quin=Al,Ada=Zara",
      "Couples: Zara & Pia, Ben & Al, Cal & Ned, Dot & Ola\n",
    ),
    (
      "--kind pairs --level easy --couples 4 --seed 7 --class 2 --key",
      "Ned=Jo,Max=Theo",
      "Sheet 2 (seed 8): Ada & Pia, Ben & Jo, Cal & Ola, Dot & Quin\n",
    ),
    (
      "--kind rankings --couples 4 --seed 42 --class 2 --key",
      "Ola=Lila",
      "Partners Who Will Stay (rankings, medium, 4 couples, sheet 2, renamed)\n",
    ),
    (
      "--seed 42",
      "Max=Theo,Ben=Ben",
      "Partners Who Will Stay (pairs, medium, 5 couples, seed 42)\n",
    ),
    (
      "--kind rankings --level hard --couples 5 --seed 3 --class 1 --key",
      "Eli=Ivy,Ben=Luca,Rex=Ty",
      "Ada: Ned, Quin; Luca: Pia, Ned; Dot: Ned, Ty; Ned: Luca, Dot;",
    ),
  )

  with_tool(() => {
    check_renamed_text(options, entries)
    expect run_command("{options} --rename {entries}").stdout.contains(sample)
  })
}

test "a new name may be another dancer's old one, part of one, or a word of the key"
    with scenarios {
  set_time_limit(120s)
  entries = each(
    "Ben=Ola,Ola=Ben",
    "Ada=Ben,Ben=Cal,Cal=Jo",
    "Ben=Ben",
    "Ada=Be,Ned=Bens,Ola=Zz",
    "Ada=Not,Ned=So,Ben=If,Ola=Key",
    "Ben=Max",
    "Ben=Jo,Max=Jo,Eli=Ada",
  )

  options = "--kind {each(Kind.all).name} --couples 4 --seed 1 --key {each("", "--class 12")}"
  with_tool(() => check_renamed_text(options, entries))
}

test "any list of new names changes only the names and headings" (recipe: Recipe, seed: Int)
    with scenarios {
  set_time_limit(120s)
  with_tool(() => {
    for more in ["", "--class 2"] {
      check_renamed_text("{options_for(recipe)} --key {more}", random_entries(seed))
    }
  })
}

test "no entry is lost if --rename is given twice" with scenarios {
  with_tool(() => {
    expect run_command("--seed 1 --rename Ben=Bo --rename Ola=Lila")
      == run_command("--seed 1 --rename Ben=Bo,Ola=Lila")
  })
}

test "names that can't be used are refused, and nothing is printed or saved" with scenarios {
  (value, hint) = each(
    ("Bob=Jo", "Bob before an =, where it needs one of the usual names: Ada, Ben, Cal,"),
    ("ben=Jo", "usual names"),
    ("=Jo", "usual names"),
    ("Ben=Bo,Bo=Jo", "usual names"),
    ("Ben=Bruno", "Bruno as a new name, which needs 2 to 4 letters"),
    ("Ben=B", "2 to 4 letters"),
    ("Ben=", "2 to 4 letters"),
    ("Ben=bo", "a capital"),
    ("Ben=BO", "small ones"),
    ("Ben=Zoë", "A to Z"),
    ("Ben=B2", "A to Z"),
    ("Max=Bruno", "2 to 4 letters"),
    ("Ben=Bo,Ben=Jo", "Ben twice"),
    ("Max=Bo,Max=Bo", "Max twice"),
    ("Ben=Bo --rename Ben=Jo", "Ben twice"),
    ("''", "OLD=NEW"),
    ("Ben", "OLD=NEW"),
    ("Ben=Bo,", "OLD=NEW"),
    ("Ben=Bo=Jo", "OLD=NEW"),
    ("'Ben=Bo, Ola=Lila'", "no spaces"),
    ("Ben=Bo, Ola=Lila", "no spaces"),
    ("Ben=Ada", "two dancers called Ada, so give Ada or Ben another name"),
    ("Ben=Rex", "two dancers called Rex"),
    ("Ben=Jo,Ola=Jo", "two dancers called Jo, so give Ben or Ola another name"),
    ("Ben=Zoe --couples 13", "two dancers called Zoe"),
  )

  with_tool(() => {
    refusal = run_command("--seed 1 --key --out handouts {each("", "--class 2")} --rename {value}")
    expect refusal.exit_code == 2 and refusal.stdout == ""
    expect refusal.stderr.contains("--rename") and refusal.stderr.contains(hint)
    expect paths_on_disk().is_empty()
  })
}

test "a key that's remade without the new names has another heading, and replaces nothing"
    with scenarios {
  with_tool(() => {
    swapped = run_command("--seed 42 --key --rename Ben=Ada,Ada=Ben --out w")
    expect swapped.stdout.starts_with(
      "Partners Who Will Stay (pairs, medium, 5 couples, seed 42, renamed)\n"
    )
    expect swapped.stdout.ends_with(
      "Answer: Ben & Pia, Ada & Ola, Cal & Ned, Dot & Quin, Eli & Rex\n"
    )
    names = ["pairs-medium-5-seed42-renamed.svg", "pairs-medium-5-seed42-renamed-key.svg"]
    expect swapped.stderr == "Saved {names[0]}\nSaved {names[1]}\n"
    pictures = names.map(name => saved("w/{name}"))

    remade = run_command("--seed 42 --key --out w")
    expect remade.stdout.starts_with("Partners Who Will Stay (pairs, medium, 5 couples, seed 42)\n")
    for index, name in names { expect read_file("w/{name}") == pictures[index] }
  })
}

test "a puzzle is called renamed everywhere, exactly when one of its dancers has a new name" (
  recipe: Recipe,
  is_class: Bool,
  one: Dancer,
  other: Dancer,
) with scenarios {
  set_time_limit(120s)
  with_tool(() => check_called_renamed(recipe, is_class, one, other))
}

// At 4 couples, dancer 7 is the last who is in the puzzle.
test "a puzzle is called renamed for its first and last dancers, and not for an absent one"
    with scenarios {
  recipe = Recipe { kind: each(Kind.all), level: :easy, couples: 4, seed: 1 }
  (one, other) = (Dancer(each(0, 7, 8)), Dancer(each(7, 25)))
  with_tool(() => check_called_renamed(recipe, each(false, true), one, other))
}
