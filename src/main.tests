// These tests run the real main on a simulated machine.
import server/scenarios { CommandResult, run_command }

const example: [u8] = embed "../examples/lost-handheld.txt"
const example_output: [u8] = embed "../examples/lost-handheld.out"

fn with_tool(scene: fn()) { scenarios.run(main, autostart: false, scene) }

test "the example prints what's saved beside it" with scenarios {
  with_tool(() => {
    expect run_command("run -", input: example.utf8_lossy())
      == CommandResult { stdout: example_output.utf8_lossy() }
  })
}

test "a bad script prints nothing but its first mistake" with scenarios {
  with_tool(() => {
    expect run_command("run -", input: "rangers anna\nstatus\n\nretire ben\nfly\n")
      == CommandResult { exit_code: 2, stderr: "patrol: line 4: there's no device called ben\n" }
    expect run_command("run x")
      == CommandResult { exit_code: 2, stderr: "patrol: \"x\": no such file or folder\n" }
  })
}

test "a season tells the story of a lost device, and refuses a plan that makes no sense"
    with scenarios {
  with_tool(() => {
    story = run_command("season").stdout
    expect ["goes missing", "is retired", "is found", "rejoins"].all(news => story.contains(news))
    for options in ["--rangers 0", "--breaks 101", "--rangers 2 --lost 3"] {
      expect run_command("season {options}").exit_code == 2
    }
  })
}

test "each of a season's options reaches its plan" with scenarios {
  plan = Plan {
    rangers: 4,
    days: 16,
    seed: 9,
    breaks: 50,
    crashes: 30,
    lost: 2,
    found_after: 7,
    retire_after: 3,
  }

  options = "--rangers 4 --days 16 --seed 9 --breaks 50 --crashes 30 --lost 2 --found-after 7 --retire-after 3"
  with_tool(() => {
    expect run_command("season {options}") == CommandResult { stdout: season.report(plan) }
    expect run_command("season --script {options}")
      == CommandResult { stdout: season.as_script(plan) }
  })
}

test "a fleet that's too large to simulate is refused" with scenarios {
  with_tool(() => {
    for rangers in [501, 2000, Int.max_value()] {
      expect run_command("season --days 1 --rangers {rangers}") == CommandResult {
        exit_code: 2,
        stderr: "patrol: --rangers must be 1 to 500 (see --help)\n",
      }
    }
  })
}
