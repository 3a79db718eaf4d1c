// What's refused or fails, and what that leaves of the files: first scenes, then spirals and zooms,
// then the files themselves.
import server/scenarios {
  CommandResult, check_all_or_nothing, read_file, read_file_bytes, run_command, write_file,
}
import ./main { hidden_center, porthole, room, with_tool }

fn refusal(message: Str) -> CommandResult {
  CommandResult { exit_code: 1, stderr: "hotel: {message}\n" }
}

test "a mistake in the scene is reported with its line" with scenarios {
  with_tool(() => {
    write_file("typo", "canvas 80 60 white\n\ncircle 5,5 2 bleu")
    expect run_command("measure typo")
      == refusal("typo:3: expected a color such as #c0392b or teal, but found 'bleu'")
    write_file("shut", "canvas 80 60 white")
    expect run_command("measure shut") == refusal("shut: the scene has no opening")
  })
}

test "a mistake is blamed on the word that's wrong" with scenarios {
  (line, blamed) = each(
    ("openning circle 50,50 20", "'openning'"),
    ("front copy 0,0 10,0", "'copy'"),
    ("# comment", "'#'"),
    ("opening rect 30,30 60,60 red", "an opening takes no color"),
  )

  with_tool(() => {
    write_file("typo", "canvas 100 100 white\n{line}\n")
    result = run_command("measure typo")
    expect result.exit_code == 1 and result.stdout == ""
    expect result.stderr.starts_with("hotel: typo:2: ") and result.stderr.contains(blamed)
  })
}

test "a malformed or second haze line is refused, with its line" with scenarios {
  with_tool(() => {
    write_file("thick", "{porthole}haze black 101\n")
    expect run_command("poster thick -o -")
      == refusal("thick:3: expected a whole number from 0 to 100, but found '101'")
    write_file("twice", "haze black 0\n{porthole}haze black 20\n")
    expect run_command("measure twice") == refusal("twice:4: a scene has only one haze")
  })
}

test "an opening that doesn't shrink the scene is refused" with scenarios {
  with_tool(() => {
    write_file("wide", "canvas 80 60 white\nopening rect 0,20 80,50")
    expect run_command("measure wide") == refusal(
      "wide: the opening doesn't shrink the scene: make it narrower and shorter than the canvas"
    )
  })
}

test "every command refuses a copy that doesn't shrink the scene enough" with scenarios {
  command = each("poster bad -o -", "zoom bad -o -", "measure bad")
  corners = each("0,0 99,1", "5,5 5,5")
  with_tool(() => {
    write_file("bad", "{porthole}copy {corners}")
    expect run_command(command) == refusal(
      "bad: the copy has to shrink the scene: its two points must differ, "
        + "and be at most 99% of the canvas's width apart"
    )
  })
}

test "a scene whose center is hidden only makes a straight poster" with scenarios {
  with_tool(() => {
    write_file("hidden", "{room}\nfront circle 40,40 3 blue")
    why = "a front shape hides the point where the copies converge, "
      + "so only a straight poster can be drawn"
    expect run_command("poster hidden -o out --arms 1") == refusal("hidden: {why}")
    expect run_command("zoom hidden -o out") == refusal("hidden: {why}")
    expect read_file_bytes("out") is none
    expect run_command("measure hidden").stdout.ends_with("Note: {why}.\n")
    expect run_command("poster hidden -o out --size 8") == CommandResult {}
  })
}

test "copies that converge off the canvas only make a straight poster" with scenarios {
  with_tool(() => {
    write_file("far", "{porthole}copy 200,0 200,50")
    expect run_command("poster far -o out --size 8") == CommandResult {}
    expect run_command("poster far -o out --arms 4") == refusal(
      "far: the copies converge on or past the edge of the opening, "
        + "so only a straight poster can be drawn"
    )
  })
}

test "a spiral that the tilt forbids is refused" with scenarios {
  command = each("poster", "zoom")
  with_tool(() => {
    write_file("quarter", "{porthole}copy 25,75 25,25")
    expect run_command("{command} quarter --arms -4 -o -")
      == refusal("quarter: the copy's tilt allows no such spiral")
    for arms in [-3, 4] {
      expect run_command("{command} quarter --arms {arms} -o out --size 4") == CommandResult {}
    }
  })
}

test "a missing file or a wrong command line exits with 2" with scenarios {
  with_tool(() => {
    expect run_command("measure x")
      == CommandResult { exit_code: 2, stderr: "hotel: \"x\": no such file or folder\n" }
    expect run_command("").exit_code == 2
    expect run_command("--help").stdout.contains("usage")
  })
}

test "a refused run leaves the old picture, and the scene is never overwritten" with scenarios {
  with_tool(() => {
    write_file("out", "old")
    write_file("wide", "canvas 80 60 white\nopening rect 0,20 80,50")
    expect run_command("poster wide -o out").exit_code == 1
    expect run_command("poster room -o out --size 0").exit_code == 2
    expect read_file("out") == "old"

    expect run_command("poster room -o ./room") == refusal("the output would overwrite the scene")
    expect run_command("zoom room -o room") == refusal("the output would overwrite the scene")
    expect read_file("room") == room
  })
}

test "a scene whose center is hidden isn't overwritten by its poster" with scenarios {
  with_tool(() => {
    write_file("room.scene", hidden_center)
    expect run_command("poster room.scene -o ./room.scene --size 8")
      == refusal("the output would overwrite the scene")
    expect read_file("room.scene") == hidden_center
  })
}

test "a PNG isn't replaced by a PPM" with scenarios {
  with_tool(() => {
    write_file("poster.PNG", "old")
    result = run_command("poster room -o poster.PNG --size 8")
    expect result.exit_code == 2 and result.stdout == "" and result.stderr.contains("PPM")
    expect read_file("poster.PNG") == "old"
  })
}

test "a zoom that's named as a GIF is refused before its scene is read" with scenarios {
  with_tool(() => {
    expect run_command("zoom missing.scene -o loop.Gif") == CommandResult {
      exit_code: 2,
      stderr: "hotel: --out names another format, but pictures are only written as PPM (see --help)\n",
    }
  })
}

// A missing scene would be reported if it were read first.
test "each other format's name is refused, in any case, before anything is read or written" (
  capitals: [Bool; 4],
) with scenarios {
  with_tool(() => {
    for format in "svg png jpg jpeg gif webp tif tiff bmp pdf mp4".words() {
      var ending = "."
      for i, byte in format.bytes {
        ending.push(if capitals[i] { byte.upper_ascii() } else { byte })
      }

      write_file("old{ending}", "old")
      for command in ["poster room", "zoom room", "poster missing"] {
        for name in ["old{ending}", "new.ppm{ending}", ending] {
          result = run_command("{command} -o {name} --size 1")
          expect result.exit_code == 2 and result.stdout == ""
          expect result.stderr.contains("pictures are only written as PPM")
          expect read_file(name) == if name.starts_with("old") { some("old") } else { none }
        }
      }
    }
  })
}

test "a wrong option is reported ahead of another format's name" with scenarios {
  option = each("--size", "--frames", "--only")
  with_tool(() => {
    result = run_command("zoom room -o out.png {option} 2000000")
    expect result.exit_code == 2 and result.stderr.starts_with("hotel: {option} ")
  })
}

test "a name that doesn't end like another format's gets a PPM" with scenarios {
  command = each("poster room", "zoom room --frames 1")
  with_tool(() => {
    for name in ["a.ppm", "a.png.ppm", "png", "a.apng", "a.pngs", "a.png.", "a.txt"] {
      expect run_command("{command} -o {name} --size 4") == CommandResult {}
      pixels = read_file_bytes(name)?.strip_prefix("P6\n4 3\n255\n")
      expect pixels?.size == 3 * 4 * 3
    }
  })
}

test "a picture that can't be saved exits with 3" with scenarios {
  with_tool(() => {
    expect run_command("poster room -o nowhere/out --size 4")
      == CommandResult { exit_code: 3, stderr: "hotel: \"nowhere/out\": no such file or folder\n" }
  })
}

test "whatever fails, the picture is the old one or the new one" with scenarios {
  command = each("poster room", "zoom room --frames 2")
  with_tool(() => {
    write_file("out", "old")
    check_all_or_nothing("{command} -o out --size 4")
  })
}
