// The options, the seed and the help.
import server/scenarios { CommandResult, run_command }
import ./printout { Printout, between }

const help: Str = embed "samples/help.txt"

// Runs the scene on a simulated machine that has the real main. The tests that use it, here and in
// other files, trust nothing but what main prints and saves.
pub fn with_tool(scene: fn()) { scenarios.run(main, autostart: false, scene) }

test "the seed on a sheet makes the same puzzle again, with its key" with scenarios {
  with_tool(() => {
    kind = each(Kind.all).name
    sheet = run_command("--kind {kind}").stdout
    expect not sheet.contains("Answer")
    seed = between(sheet, "seed ", ")")
    expect Printout(run_command("--kind {kind} --seed {seed} --key").stdout).sheet == sheet
  })
}

test "without options, each run makes a new medium pairs puzzle for five couples" with scenarios {
  with_tool(() => {
    seeds = List.filled_by(5, _ => {
      between(run_command("").stdout, "(pairs, medium, 5 couples, seed ", ")").to_int()
        else panic("not a seed")
    })

    expect seeds.all(seed => 0 <= seed < 1_000_000) and Set.of(seeds).size == 5
  })
}

test "the help is printed whole, on standard output" with scenarios {
  with_tool(() => {
    expect run_command(each("--help", "-h")) == CommandResult { stdout: help }
  })
}

test "a wrong option is refused" with scenarios {
  (options, hint) = each(
    ("--couples 3", "--couples"),
    ("--couples 14", "--couples"),
    ("--level silly", "--level"),
    ("--seed x", "--seed"),
    ("extra", "operands"),
  )

  with_tool(() => {
    refusal = run_command(options)
    expect refusal.exit_code == 2 and refusal.stdout == "" and refusal.stderr.contains(hint)
  })
}
