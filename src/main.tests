// These tests run the real main on a simulated machine. Those here are about its command line,
// input and output, and command/ has a file for each other subject.
import server/scenarios { CommandResult, run_command, start_command }
import ./command/files { gable, stayed_post }

// The machine starts with one file, named gable.
pub fn with_tool(scene: fn()) {
  scenarios.run(main, autostart: false, files: [("gable", gable)], scene)
}

test "reads a file or standard input" with scenarios {
  with_tool(() => {
    expect run_command("", input: gable) == run_command("gable")
    expect run_command("-", input: gable) == run_command("gable")
  })
}

test "input that can't be used exits with 2" with scenarios {
  with_tool(() => {
    expect run_command("x")
      == CommandResult { exit_code: 2, stderr: "truss: \"x\": no such file or folder\n" }
    expect run_command("", input: gable + "load D 0 1")
      == CommandResult { exit_code: 2, stderr: "truss: line 12: there's no joint named `D`\n" }
    expect run_command("", input: "")
      == CommandResult { exit_code: 2, stderr: "truss: there are no bars or ties\n" }
    expect run_command("gable gable") is CommandResult { exit_code: 2, stdout: "", .. }
  })
}

test "a mistake in a joint is reported ahead of those in earlier loads and bars" with scenarios {
  input = """
    material steel 200 250
    section s steel custom 500 200000
    bar AB A Z s
    load Y 0 -1
    joint A 0 0
    joint B 1,5 0
    """
  stderr = "truss: line 6: `1,5` isn't a number\n"
  with_tool(() => {
    expect run_command("", input: input) == CommandResult { exit_code: 2, stderr }
  })
}

test "a load isn't lost in a comment after a line separator" with scenarios {
  stderr = "truss: line 11: U+2028 (line separator) can pass for the end of a line, so it isn't "
    + "allowed, even in a comment\n"
  with_tool(() => {
    expect run_command("", input: stayed_post + "load B 0.02 -4 # light\u{2028}load B 0 -80\n")
      == CommandResult { exit_code: 2, stderr }
  })
}

test "reads a file with a byte order mark, and a load after a lone carriage return" with scenarios {
  input = "\u{feff}material steel 200 250\r\nsection s steel custom 500 200000\r\n"
    + "joint A -3 4\r\njoint B 4 3\r\njoint C 0 0\r\nsupport A pin\r\nsupport B pin\r\n"
    + "tie a A C s\r\ntie b B C s\r\nload C 0 -20 # the sign\rload C 0 -30\r\n"
  stdout = """
    member  kind  state    force kN  margin  against
    a       tie   pulling    40.000    3.12  yielding
    b       tie   pulling    30.000    4.16  yielding

    joint  right mm   up mm
    A         0.000   0.000
    B         0.000   0.000
    C         0.000  -2.500

    HOLDS: the least margin is 3.12, in a.

    """
  with_tool(() => {
    expect run_command("", input: input) == CommandResult { stdout }
  })
}

test "an option that's given twice exits with 2, even with the same value" with scenarios {
  // This roof folds in the gale.
  input = """
    material pine 11 21
    material steel 210 235
    section timber pine rect 75 150
    section rod steel rod 24
    joint left 0 0
    joint right 5 0
    joint ridge 2.5 1.8
    support left pin
    support right roller
    bar left-rafter left ridge timber
    bar right-rafter ridge right timber
    tie beam left right rod
    weight pine 420 dead
    weight steel 7850 dead
    load ridge 0 -1.5 dead
    load ridge 0 -8 snow
    load ridge 0.4 2.4 wind
    combination winter 1.35 dead 1.5 snow
    combination gale 0.9 dead 1.5 wind
    """
  (arguments, option) = each(
    ("--only gale --only winter", "--only"),
    ("--only=winter --idle-below 1 - --only winter", "--only"),
    ("--idle-below 1 --idle-below 2", "--idle-below"),
    ("--idle-below 1 --only winter --idle-below=1", "--idle-below"),
    ("--idle-below abc --idle-below 1", "--idle-below"),
  )
  with_tool(() => {
    run = run_command(arguments, input: input)
    expect run.exit_code == 2 and run.stdout == ""
    expect run.stderr.contains("{option} was given twice")
  })
}

test "a reader that goes away ends the tool with 141" with scenarios {
  with_tool(() => {
    process = start_command("gable")
    process.close_output()
    expect process.wait_for_exit(1m) == 141
  })
}
