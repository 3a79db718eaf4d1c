// What `measure` prints.
import server/scenarios { CommandResult, run_command, write_file }
import ./main { hidden_center, porthole, with_tool }
import ./model

fn check_measured(scene: Str, options: Str, lines: [Str]) {
  with_tool(() => {
    write_file("scene", scene)
    expect run_command("measure scene {options}")
      == CommandResult { stdout: lines.join("\n") + "\n" }
  })
}

test "measure prints where the copies converge, and the twist" with scenarios {
  with_tool(() => {
    expect run_command("measure room") == CommandResult {
      stdout: """
        The copies converge at 40,40.
        Each is 50% of the size of the one before.
        A spiral of 1 arm joins up with a twist of 6.2953 degrees, and winds inward clockwise.

        """,
    }

    expect run_command("measure room --arms -2").stdout.ends_with(
      "2 arms joins up with a twist of 12.4421 degrees, and winds inward counterclockwise.\n"
    )
    expect run_command("measure room --arms 0").stdout.ends_with("there's no twist.\n")
  })
}

// These are README.md's figures. Unlike the room's, no two of them are the same.
test "measure prints the lobby's figures" with scenarios {
  with_tool(() => {
    write_file("lobby", model.lobby_text)
    expect run_command("measure lobby").stdout.lines() == [
      "The copies converge at 450,624.2879.",
      "Each is 44.4444% of the size of the one before.",
      "A spiral of 1 arm joins up with a twist of 7.3541 degrees, and winds inward clockwise.",
    ]
  })
}

// These are README.md's figures.
test "measure prints the gallery's figures" with scenarios {
  check_measured(model.gallery_text, "", [
    "The copies converge at 595.5777,402.9957.",
    "Each is 49.0306% of the size of the one before.",
    "Each is turned 11.7683 degrees clockwise.",
    "A spiral of 1 arm joins up with a twist of 6.6884 degrees, and winds inward clockwise.",
  ])
}

test "measure has no line for the tilt of an upright copy" with scenarios {
  scene = """
    canvas 600 800 #17595c
    rect -600,620 1200,1800 #f6ead0
    opening rect 210,430 390,800
    copy 210,470 390,470
    """
  check_measured(scene, "", [
    "The copies converge at 300,671.4286.",
    "Each is 30% of the size of the one before.",
    "A spiral of 1 arm joins up with a twist of 10.8474 degrees, and winds inward clockwise.",
  ])
}

test "measure takes no notice of haze" with scenarios {
  scene = """
    canvas 600 800 #17595c
    rect -600,620 1200,1800 #f6ead0
    opening rect 210,430 390,800
    copy 210,470 390,470
    haze midnightblue 20 // dusk
    """
  check_measured(scene, "", [
    "The copies converge at 300,671.4286.",
    "Each is 30% of the size of the one before.",
    "A spiral of 1 arm joins up with a twist of 10.8474 degrees, and winds inward clockwise.",
  ])
}

test "measure prints a tilt, and allows for it in the twist" with scenarios {
  scene = """
    copy 119,314 331,254
    canvas 600 800 #17595c
    opening polygon 119,314 331,254 416,551 204,611
    """
  check_measured(scene, "--arms -2", [
    "The copies converge at 253.0569,446.4345.",
    "Each is 36.7212% of the size of the one before.",
    "Each is turned 15.8025 degrees counterclockwise.",
    "A spiral of 2 arms joins up with a twist of 19.2685 degrees, and winds inward counterclockwise.",
  ])
}

// The copies converge at about -0.000004,2.
test "measure prints the slightest tilt, and never -0" with scenarios {
  check_measured("canvas 1000000 9 white\nopening circle 4,4 2\ncopy 0,1 500000,2", "", [
    "The copies converge at 0,2.",
    "Each is 50% of the size of the one before.",
    "Each is turned 0.0001 degrees clockwise.",
    "Note: the copies converge on or past the edge of the opening, "
      + "so only a straight poster can be drawn.",
  ])
}

test "measure notes a spiral that the tilt forbids" with scenarios {
  check_measured("{porthole}copy 99,100 0,100", "--arms 2", [
    "The copies converge at 49.7487,50.2513.",
    "Each is 99% of the size of the one before.",
    "Each is turned 180 degrees clockwise.",
    "Note: the copy's tilt allows no such spiral.",
  ])
}

test "measure gives the figures of a scene whose center is hidden, and a note" with scenarios {
  check_measured(hidden_center, "", [
    "The copies converge at 28.5714,50.",
    "Each is 40% of the size of the one before.",
    "Note: a front shape hides the point where the copies converge, "
      + "so only a straight poster can be drawn.",
  ])
}
