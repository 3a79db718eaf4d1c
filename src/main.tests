// These tests run the real main on a simulated machine.
import server/scenarios { CommandResult, run_command, write_file }

const room = """
  canvas 80 60 white
  rect 0,0 40,30 red
  opening rect 20,20 60,50
  front rect 50,0 55,60 blue
  """

fn with_tool(steps: fn()) {
  scenarios.run(main, autostart: false, files: [("room", room)], steps)
}

fn refusal(message: Str) -> CommandResult {
  CommandResult { exit_code: 1, stderr: "hotel: {message}\n" }
}

test "measure prints where the copies converge" with scenarios {
  with_tool(() => {
    expect run_command("measure room") == CommandResult {
      stdout: """
        The copies converge at 40,40.
        Each is 50% of the size of the one before.

        """,
    }
  })
}

test "an opening that doesn't shrink the scene is refused" with scenarios {
  with_tool(() => {
    write_file("wide", "canvas 80 60 white\nopening rect 0,20 80,50")
    expect run_command("measure wide") == refusal(
      "wide: the opening doesn't shrink the scene: make it narrower and shorter than the canvas"
    )
  })
}

test "a mistake in the scene is reported with its line" with scenarios {
  with_tool(() => {
    write_file("typo", "canvas 80 60 white\n\ncircle 5,5 2 bleu")
    expect run_command("measure typo")
      == refusal("typo:3: expected a color such as #c0392b or teal, but found 'bleu'")
    write_file("shut", "canvas 80 60 white")
    expect run_command("measure shut") == refusal("shut: the scene has no opening")
  })
}

test "a missing file or a wrong command line exits with 2" with scenarios {
  with_tool(() => {
    expect run_command("measure x")
      == CommandResult { exit_code: 2, stderr: "hotel: \"x\": no such file or folder\n" }
    expect run_command("").exit_code == 2
    expect run_command("--help").stdout.contains("usage")
  })
}
