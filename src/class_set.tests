// Which puzzles a class gets, what's printed for it, and which of its sheets get a warning.
import server/scenarios { CommandResult, run_command }
import ./invent { Couples, Level }
import ./main { with_tool }
import ./printout { between }
import ./puzzle { Kind }
import ./teacher { Single, one_at_a_time, options_for, paths_on_disk }

// The line for each sheet whose blanks could be copied from an earlier one's, from the top down.
fn copying_warnings(singles: [Single]) -> Text {
  var warnings = "", first_with = Map<List<Text>, Int>()
  for index, single in singles {
    if not single.printed.has_blanks() { continue }
    names = single.printed.names_in_blanks().flat_map(row => row.1)
    first = first_with.get_or_insert(names, index + 1)
    if first <= index {
      warnings.add("Sheets {first} and {index + 1} have the same names in their blanks\n")
    }
  }

  warnings
}

fn check_printed_class(first: Recipe, size: Int) {
  singles = one_at_a_time(first, size)
  var sheets = List<Text>(), entries = ""
  for index, single in singles {
    heading = "sheet {index + 1})\nName: ____________________"
    sheets.push(single.printed.sheet.replace("seed {single.seed})", heading))
    entries.add("Sheet {index + 1} (seed {single.seed}): {single.printed.answer()}\n")
  }

  (stdout, stderr) = (sheets.join("\n"), "First seed {first.seed}\n{copying_warnings(singles)}")
  expect run_command("{options_for(first)} --class {size}") == CommandResult { stdout, stderr }
  expect run_command("{options_for(first)} --class {size} --key")
    == CommandResult { stdout: "{stdout}\nAnswers\n\n{entries}", stderr }
}

type FewSheets = Int where 1 <= it <= 3

const two_sheets = """
  Partners Who Will Stay (pairs, medium, 5 couples, sheet 1)
  Name: ____________________

  Each dancer ranks possible partners, best first. An arrangement is stable if no
  two dancers would both rather have each other than the partners they were given.
  Give every dancer one partner from the other side, so that the arrangement is
  stable. There is exactly one way.

  Leaders    1st  2nd  3rd  4th  5th
    Ada:     Rex  Pia  Quin Ola  Ned
    Ben:     Ola  Ned  Rex  Pia  Quin
    Cal:     Pia  Ned  Ola  Rex  Quin
    Dot:     Ned  Quin Pia  Rex  Ola
    Eli:     Rex  Ola  Ned  Pia  Quin

  Followers  1st  2nd  3rd  4th  5th
    Ned:     Ada  Ben  Cal  Dot  Eli
    Ola:     Eli  Ada  Dot  Ben  Cal
    Pia:     Ada  Ben  Dot  Cal  Eli
    Quin:    Eli  Dot  Ada  Cal  Ben
    Rex:     Eli  Ada  Ben  Dot  Cal

  Partners Who Will Stay (pairs, medium, 5 couples, sheet 2)
  Name: ____________________

  Each dancer ranks possible partners, best first. An arrangement is stable if no
  two dancers would both rather have each other than the partners they were given.
  Give every dancer one partner from the other side, so that the arrangement is
  stable. There is exactly one way.

  Leaders    1st  2nd  3rd  4th  5th
    Ada:     Quin Ola  Rex  Ned  Pia
    Ben:     Pia  Ned  Ola  Quin Rex
    Cal:     Pia  Ned  Rex  Ola  Quin
    Dot:     Quin Pia  Ned  Ola  Rex
    Eli:     Rex  Ola  Quin Ned  Pia

  Followers  1st  2nd  3rd  4th  5th
    Ned:     Ben  Ada  Cal  Eli  Dot
    Ola:     Ben  Eli  Cal  Dot  Ada
    Pia:     Eli  Cal  Dot  Ada  Ben
    Quin:    Dot  Ben  Eli  Ada  Cal
    Rex:     Ben  Dot  Eli  Ada  Cal

  """

test "a class's sheets are printed in order, each with a line for a name" with scenarios {
  with_tool(() => {
    expect run_command("--seed 42 --class 2")
      == CommandResult { stdout: two_sheets, stderr: "First seed 42\n" }
  })
}

test "the marking list has each sheet's seed, and its couples or missing names" with scenarios {
  (first, entries) = each(
    (
      Recipe { kind: :pairs, level: :medium, couples: 4, seed: 1 },
      """
        Sheet 1 (seed 1): Ada & Pia, Ben & Quin, Cal & Ned, Dot & Ola
        Sheet 2 (seed 2): Ada & Quin, Ben & Ola, Cal & Ned, Dot & Pia
        Sheet 3 (seed 3): Ada & Ola, Ben & Pia, Cal & Quin, Dot & Ned
        Sheet 4 (seed 5): Ada & Ned, Ben & Pia, Cal & Ola, Dot & Quin
        """,
    ),
    (
      Recipe { kind: :rankings, level: :medium, couples: 4, seed: 1 },
      """
        Sheet 1 (seed 1): Ben: Quin, Ned; Cal: Ned, Pia; Dot: Ola, Quin; Ned: Ben, Ada
        Sheet 2 (seed 2): Cal: Ola, Quin; Dot: Pia, Quin; Pia: Dot, Ada; Quin: Cal, Ben
        """,
    ),
    (
      Recipe { kind: :pairs, level: :hard, couples: 4, seed: 9223372036854775807 },
      """
        Sheet 1 (seed 9223372036854775807): Ada & Quin, Ben & Ned, Cal & Ola, Dot & Pia
        Sheet 2 (seed 0): Ada & Pia, Ben & Quin, Cal & Ola, Dot & Ned
        """,
    ),
    (
      Recipe { kind: :rankings, level: :hard, couples: 7, seed: 3 },
      """
        Sheet 1 (seed 3): Ada: Ned, Tia; Cal: Pia, Ned; Dot: Tia, Sam; Gus: Tia, Ola; Ned: Cal, Ada; Ola: Gus, Fay; Pia: Ada, Cal; Quin: Fay, Cal; Rex: Gus, Ada; Tia: Ada, Gus
        """,
    ),
  )

  size = entries.lines().size
  with_tool(() => {
    printed = run_command("{options_for(first)} --class {size} --key").stdout
    expect printed.ends_with("\n\nAnswers\n\n{entries}\n")
    check_printed_class(first, size)
  })
}

test "a class has each next seed's sheet and answer, with a number in place of the seed" (
  first: Recipe,
  size: FewSheets,
) with scenarios {
  set_time_limit(120s)
  with_tool(() => check_printed_class(first, size))
}

test "a class skips repeated answers, and goes on from the largest seed to 0" with scenarios {
  set_time_limit(120s)
  seed = each(-3, Int.max_value() - 3)
  first = Recipe { kind: each(Kind.all), level: each(Level.all), couples: 4, seed }
  with_tool(() => check_printed_class(first, 24))
}

test "the first seed on standard error makes the same class again" with scenarios {
  with_tool(() => {
    fresh = run_command("--class 3")
    seed = between(fresh.stderr, "First seed ", "\n")
    expect run_command("--class 3 --seed {seed}") == fresh
  })
}

test "a class that can't be made is refused, and nothing is printed or saved" with scenarios {
  with_tool(() => {
    (options, hint) = each(
      ("--couples 4 --seed 1 --class 25", "24"),
      ("--couples 4 --level hard --class 100", "24"),
      ("--class 0", "--class"),
      ("--kind rankings --class 101", "100"),
    )

    refusal = run_command("{options} --key --out handouts")
    expect refusal.exit_code == 2 and refusal.stdout == "" and refusal.stderr.contains(hint)
    expect paths_on_disk().is_empty()
  })
}

test "two rankings sheets with the same names in their blanks are reported" with scenarios {
  (options, stderr) = each(
    ("--class 30 --seed 29000", "First seed 29000\nSheets 5 and 18"),
    ("--class 18 --seed 29000 --key", "First seed 29000\nSheets 5 and 18"),
    ("--class 2 --seed 27846 --rename Ben=Bo", "First seed 27846\nSheets 1 and 2"),
  )

  with_tool(() => {
    ran = run_command("--kind rankings --level easy --couples 4 {options}")
    expect ran.exit_code == 0 and ran.stderr == "{stderr} have the same names in their blanks\n"
  })
}

// Most classes of this size and level have some.
test "a large class is warned of just the sheets whose blanks could be copied" (seed: Int)
    with scenarios {
  set_time_limit(120s)
  first = Recipe { kind: :rankings, level: :easy, couples: 4, seed }
  with_tool(() => check_printed_class(first, 100))
}

test "a warning names the first such sheet, and comes in the later one's order, before the saves"
    with scenarios {
  (seed, sheets) = each((562535, ["1 and 9", "1 and 10"]), (457730, ["4 and 5", "1 and 6"]))
  warnings = sheets.map(both => "Sheets {both} have the same names in their blanks\n").join("")
  with_tool(() => {
    ran = run_command("--kind rankings --level easy --couples 4 --class 10 --seed {seed} --out w")
    expect ran.exit_code == 0 and ran.stderr.starts_with("First seed {seed}\n{warnings}Saved ")
  })
}
