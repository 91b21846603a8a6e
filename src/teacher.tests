// A teacher, who runs the command and picks up what it saves. It spells the names of the files for
// itself, and calls none of the code that names them.
import server/scenarios { read_file, run_command }
import ./printout { Printout }
import ./puzzle { Recipe }
import ./viewer { Picture, Typeface }

// `entries` is the value for `--rename`, if there's any.
pub fn options_for(recipe: Recipe, entries: Str = "") -> Text {
  renaming = if entries.is_empty() { "" } else { " --rename {entries}" }
  "--kind {recipe.kind.name} --level {recipe.level.name} --couples {recipe.couples} --seed {recipe.seed}{renaming}"
}

pub fn printout_for(recipe: Recipe) -> Printout {
  Printout(run_command("{options_for(recipe)} --key").stdout)
}

// The files that a run should save, as it lists them. Without a class's size, they're the sheet and
// the key.
pub fn names_to_save(recipe: Recipe, class_size: Int?, is_renamed: Bool) -> List<Text> {
  start = "{recipe.kind.name}-{recipe.level.name}-{recipe.couples}-seed{recipe.seed}"
  end = if is_renamed { "-renamed" } else { "" }
  size = class_size else return ["{start}{end}.svg", "{start}{end}-key.svg"]
  ["sheets", "answers", "keys"].map(name => "{start}-class{size}{end}/{name}.html")
}

pub fn saved(path: Str) -> Text { read_file(path) else panic("{path} isn't saved") }

pub fn paths_on_disk() -> List<Text> { scenarios.main_host().edit_disk(disk => disk.files.keys()) }

// Returns what the run prints, with its key, and what its files contain. Their names have to say
// `renamed` just if the printed heading does.
fn print_and_save(recipe: Recipe, class_size: Int?, entries: Str) -> (Text, List<Text>) {
  class = if class_size is some(size) { "--class {size}" } else { "" }
  printed = run_command("{options_for(recipe, entries)} {class} --key --out handouts").stdout
  is_renamed = printed.lines()[0].ends_with(", renamed)")
  (printed, names_to_save(recipe, class_size, is_renamed).map(name => saved("handouts/{name}")))
}

// What's printed for one puzzle, and how its saved pictures look in one typeface.
pub data Handout { printed: Text, sheet: Picture, key: Picture }

pub fn handout_for(recipe: Recipe, typeface: Typeface, entries: Str = "") -> Handout {
  (printed, [sheet, key]) = print_and_save(recipe, none, entries) else panic("expected two files")
  Handout { printed, sheet: viewer.look_at(sheet, typeface), key: viewer.look_at(key, typeface) }
}

// What's printed for a class, and the source of its three web pages.
pub data ClassHandout { printed: Text, sheets: Text, answers: Text, keys: Text }

pub fn class_handout_for(first: Recipe, size: Int, entries: Str = "") -> ClassHandout {
  (printed, [sheets, answers, keys]) =
    print_and_save(first, size, entries) else panic("expected three files")
  ClassHandout { printed, sheets, answers, keys }
}

// A sheet of a class, as a run for its seed alone prints it, with its key.
pub data Single { seed: Int, printed: Printout }

// Makes a class the slow way, as a teacher would have to without --class.
pub fn one_at_a_time(first: Recipe, size: Int) -> List<Single> {
  var singles = List<Single>(), answers = Set<Text>(), seed = first.seed
  while singles.size < size {
    printed = printout_for(Recipe { ..first, seed })
    answers.add(printed.answer())
    if answers.size > singles.size { singles.push(Single { seed, printed }) }
    seed = seed.checked_add(1) else 0
  }

  singles
}
