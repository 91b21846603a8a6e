// What `--out` leaves on the disk, when all goes well and when it doesn't.
import file_details
import system
import tasks
import server/scenarios { CommandResult, read_file, run_command, write_file }
import ./invent { Couples }
import ./main { with_tool }
import ./puzzle { Kind, Recipe }
import ./teacher { options_for, paths_on_disk, saved }

// A puzzle or a class that's saved with one new name after another.
type Saves { options: Text, paths: List<Text> }

fn Saves.new(is_class: Bool) -> Saves {
  recipe = Recipe { kind: :rankings, level: :easy, couples: 4, seed: 1 }
  Saves {
    options: "{options_for(recipe)} --out w {if is_class { "--class 1" } else { "" }}",
    paths: teacher.names_to_save(recipe, if is_class { 1 } else { none }, is_renamed: true),
  }
}

// Each of the files names Cal.
fn Saves.run(self, name: Str) -> CommandResult { run_command("{@options} --rename Cal={name}") }

fn Saves.files(self) -> List<Text?> { @paths.map(path => read_file("w/{path}")) }

// Saves with this name, and returns the files. Nothing else may be left on the disk.
fn Saves.finished(self, name: Str) -> List<Text?> {
  expect @run(name).exit_code == 0 and not @files().has(none)
  expect paths_on_disk().size == @paths.size
  @files()
}

// Says which of the runs wrote each file.
fn Saves.writers(self, runs: [(Text, List<Text?>)]) -> List<Text> {
  files = @files()
  List.filled_by(files.size, index => {
    if files[index] is none { return "missing" }
    runs.first_where(run => run.1[index] == files[index])?.0 else panic("a file is damaged")
  })
}

type Obstacle = folder | link | read_only_file

test "saving replaces both pictures and lists them, and doesn't print the key" with scenarios {
  with_tool(() => {
    (sheet, key) = ("pairs-medium-5-seed8.svg", "pairs-medium-5-seed8-key.svg")
    for name in [sheet, key, "other.svg"] { write_file("class/{name}", "old") }
    saving = run_command("--seed 8 --out class")
    expect saving.exit_code == 0 and saving.stderr == "Saved {sheet}\nSaved {key}\n"
    expect saving.stdout == run_command("--seed 8").stdout
    for name in [sheet, key] { expect saved("class/{name}").starts_with("<svg") }

    expect read_file("class/other.svg") == "old"
  })
}

test "the same pictures are saved without --key, in a folder whose parent is made too"
    with scenarios {
  recipe = Recipe { kind: each(Kind.all), level: :medium, couples: Couples(each(4, 7)), seed: 7 }
  with_tool(() => {
    _ = run_command("{options_for(recipe)} --key --out with_key")
    _ = run_command("{options_for(recipe)} --out class/week1")
    for name in teacher.names_to_save(recipe, none, is_renamed: false) {
      expect saved("class/week1/{name}") == saved("with_key/{name}")
    }
  })
}

test "saving a class replaces its files and lists them, and saves no single pictures"
    with scenarios {
  with_tool(() => {
    names = ["sheets.html", "answers.html", "keys.html"].map(
      name => "pairs-medium-5-seed42-class2/{name}"
    )
    for name in names { write_file("sets/{name}", "old") }
    listing = names.map(name => "Saved {name}\n").join("")
    expect run_command("--seed 42 --class 2 --out sets") == CommandResult {
      stdout: run_command("--seed 42 --class 2").stdout,
      stderr: "First seed 42\n{listing}",
    }

    for name in names { expect saved("sets/{name}").starts_with("<!doctype html>") }

    expect paths_on_disk().size == names.size
  })
}

test "a folder that can't be made is reported" with scenarios {
  with_tool(() => {
    write_file("taken", "")
    failure = run_command(each("--out taken", "--class 2 --out taken"))
    expect failure.exit_code == 1 and failure.stdout == "" and failure.stderr.contains("taken")
  })
}

test "a disk that fills up at a class's keys leaves its sheets as they were" with scenarios {
  with_tool(() => {
    options = "--class 2 --level hard --seed 5 --out c"
    _ = run_command("{options} --rename Ben=Bo")
    sheets = "c/pairs-hard-5-seed5-class2-renamed/sheets.html"
    before = saved(sheets)
    scenarios.main_host().edit_disk(disk => { disk.free_bytes = 2 * before.size })
    failure = run_command("{options} --rename Ben=Jo")
    expect failure.exit_code == 1 and failure.stderr.contains("the disk is full")
    expect not failure.stderr.contains("Saved")
    expect read_file(sheets) == before
  })
}

test "however a save ends, its files come from one run, and those that it lists are in place"
    with scenarios {
  set_time_limit(120s)
  saves = Saves(each(false, true))
  with_tool(() => {
    runs: List<(Text, List<Text?>)> = [("new", saves.finished("Jo")), ("old", saves.finished("Bo"))]
    ended = simulate(() => saves.run("Jo"))
    writers = saves.writers(runs)
    expect not (writers.has("old") and writers.has("new"))
    if ended.exit_code != 0 and scenarios.current_failure() is some(:disk_full) {
      expect ended.exit_code == 1 and writers.all(writer => writer == "old")
    }

    for index, path in saves.paths {
      if ended.exit_code == 0 or ended.stderr.contains("Saved {path}\n") {
        expect writers[index] == "new"
      }
    }

    expect saves.finished("Jo") == runs[0].1
  })
}

test "a save that runs out of room anywhere leaves the disk as it was" with scenarios {
  set_time_limit(120s)
  saves = Saves(each(false, true))
  with_tool(() => {
    before = saves.finished("Bo")
    sizes = before.map(file => file?.size else panic("it isn't saved"))
    for index, size in sizes {
      for part in [0, size / 2, size - 1] {
        room = sizes[..index].sum() + part
        scenarios.main_host().edit_disk(disk => { disk.free_bytes = room })
        failure = saves.run("Jo")
        expect failure.exit_code == 1 and failure.stdout == ""
        expect failure.stderr.contains("{saves.paths[index]}\": the disk is full")
        expect not failure.stderr.contains("Saved")
        expect saves.files() == before and paths_on_disk().size == before.size
      }
    }
  })
}

test "runs that save at the same time all succeed, and leave one run's files" with scenarios {
  set_time_limit(120s)
  saves = Saves(each(false, true))
  with_tool(() => {
    names: List<Text> = ["Bo", "Jo", "Al"]
    runs = names.map(name => (copy name, saves.finished(name)))
    ended = simulate(only: [], () => tasks.map(names, name => saves.run(name)))
    expect ended.all(result => result.exit_code == 0)
    writers = saves.writers(runs)
    expect names.any(name => writers.all(writer => writer == name))
  })
}

test "a file that can't be replaced is reported, and the others stay as they were" with scenarios {
  (saves, obstacle) = (Saves(each(false, true)), each(Obstacle.all))
  with_tool(() => {
    _ = saves.finished("Bo")
    last = "w/{saves.paths[saves.paths.size - 1]}"
    scenarios.main_host()
      .run_function(
        () => {
          path = system.any_path(last)
          if obstacle != :read_only_file { io.remove(path) }
          match obstacle {
            :folder => io.make_folders(path)
            :link => file_details.make_symlink("elsewhere", path)
            :read_only_file => file_details.chmod(path, 0o444)
          }
        } catch e {
          panic("{e}")
        }
      )

    (before, count) = (saves.files(), paths_on_disk().size)
    failure = saves.run("Jo")
    expect failure.exit_code == 1 and failure.stderr.contains(last)
    expect saves.files() == before and paths_on_disk().size == count
  })
}
