// The command line: reads the options, makes one puzzle or a class set, and prints and saves it.
import cli
import io
import ./class_files
import ./class_set { ClassSize }
import ./classes { Class }
import ./file_names
import ./invent { Couples, Level }
import ./key_drawing
import ./naming { Names }
import ./plain_text
import ./puzzle { Kind, Puzzle, Recipe }
import ./saving { File, save_together }
import ./sheet_drawing

// Saving files one at a time could leave a new sheet beside an old key.
claim never uses files except [save_together]

// Makes a puzzle about stable pairing that has exactly one answer.
data Options {
  kind: Kind = :pairs,     // what the reader has to find
  level: Level = :medium,  // how hard it is
  couples: Couples = 5,    // how many couples are at the dance
  seed: Int?,              // makes the same puzzle again; without it, each run makes a new one
  class: ClassSize?,       // make this many numbered sheets, each with a different answer
  key: Bool,               // print the key after the puzzle, or the marking list after a class
  // give dancers other names, as in Ben=Bo,Ola=Lila
  rename: List<Text>,
  // also save the sheet and its key in this folder, as SVG, or a class as web pages
  out: cli.File?,
}
  where class is not some(size) or class_set.has_enough_answers(kind, couples, size),
    "4 couples pair off in only 24 ways, so --class can be at most 24"

Options is cli.Cli {
  kind as "--kind",
  level as "--level",
  couples as "--couples N",
  seed as "--seed N",
  class as "--class N",
  rename as "--rename OLD=NEW",
  out as "--out FOLDER"
}

// A fresh seed is short enough to copy from a printed sheet.
const fresh_seeds = 1_000_000

fn run(options: Options, names: Names) {
  seed = options.seed else Random.below(fresh_seeds)
  recipe = Recipe { kind: options.kind, level: options.level, couples: options.couples, seed }
  match options.class {
    some(size) => run_class(options, recipe, size, names)
    none => run_single(options, recipe, names)
  }
}

fn run_class(options: Options, first: Recipe, size: ClassSize, names: Names) {
  class = class_set.make(first, size)
  io.print_error("First seed {first.seed}")
  for (earlier, later) in class_set.lookalikes(class) {
    io.print_error("Sheets {earlier} and {later} have the same names in their blanks")
  }

  if options.out is some(folder) { save_class(folder.path(), class, names) }
  io.write_stdout(plain_text.class_sheets(class, names))
  if options.key { io.write_stdout("\n{plain_text.marking_list(class, names)}") }
}

fn run_single(options: Options, recipe: Recipe, names: Names) {
  made = puzzle.make(recipe)
  if options.out is some(folder) { save_pictures(folder.path(), recipe, made, names) }
  io.write_stdout(plain_text.sheet(recipe, made.sheet(), names))
  if options.key { io.write_stdout("\n{plain_text.key(made, names)}") }
}

fn save_class(folder: Path, class: Class, names: Names) {
  subfolder = file_names.class_folder(class, names)
  files = [
    File { name: file_names.sheets, contents: class_files.sheets(class, names) },
    File { name: file_names.answers, contents: class_files.answers(class, names) },
    File { name: file_names.keys, contents: class_files.keys(class, names) },
  ]
  save_together("{folder}/{subfolder}", files, name => io.print_error("Saved {subfolder}/{name}"))
}

fn save_pictures(folder: Path, recipe: Recipe, made: Puzzle, names: Names) {
  sheet = sheet_drawing.make(recipe, made.sheet(), names)
  key = key_drawing.make(recipe, made, names)
  files = [
    File { name: file_names.sheet(recipe, names), contents: sheet.svg() },
    File { name: file_names.key(recipe, names), contents: key.svg() },
  ]
  save_together(folder, files, name => io.print_error("Saved {name}"))
}

// After a space, the rest of `--rename`'s value arrives as an operand.
fn with_hint(error: cli.Error) -> cli.Error {
  is_renaming = Env.args().any(argument => argument.starts_with("--rename"))
  if error.reason != :no_operands or not is_renaming { return error }
  cli.invalid("partners", "it doesn't take any operands, so write --rename's value with no spaces")
}

// Returns the exit code. If the work can't save or print, it says why.
fn reporting_failure(work: fn() fails io.Error) -> u8 {
  work() catch e { return io.report(1, "partners: {e}") }
  0
}

fn main() -> u8 {
  // The help is printed here, since `cli` would end with 101 if it couldn't.
  options = cli.read<Options>("partners", prints_help: false) catch e {
    if e.reason != :help { return cli.report(with_hint(e)) }
    help = e.help.map(line => "{line.unquoted()}\n").join("")
    return reporting_failure(() => io.write_stdout(help))
  }

  names = naming.renamed(naming.parse(options.rename), 2 * options.couples) catch e {
    return cli.report(cli.invalid("partners", e.message()))
  }

  reporting_failure(() => run(options, names))
}
