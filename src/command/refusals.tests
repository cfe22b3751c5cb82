// A truss that gets no forces, since it's a mechanism or can't be solved accurately.
import server/scenarios { CommandResult, run_command }
import ../main { with_tool }
import ./files { gable }

test "a mechanism gets its moving joints, and no forces" with scenarios {
  stdout = """
    REFUSED: this is a mechanism. It can move without stretching a member.

    joint  free to move
    B      sideways
    C      sideways and vertically

    """
  with_tool(() => {
    expect run_command("", input: gable.replace("bar base", "# bar base"))
      == CommandResult { exit_code: 3, stdout }
  })
}

test "a refusal names the ties that give way" with scenarios {
  with_tool(() => {
    run = run_command("", input: gable.replace("bar base", "tie base") + "load C 0 20")
    expect run.exit_code == 3 and run.stdout.ends_with("\nTies that go slack as it moves: base.\n")
  })
}

test "a truss that floats can't solve exits with 4, and gets no forces" with scenarios {
  input = gable.replace("base A B tube", "base A B hair") + "section hair steel rod 1e-8"
  stderr = "truss: can't solve this accurately: it's almost a mechanism, or its stiffnesses differ "
    + "too widely\n"
  with_tool(() => {
    expect run_command("", input: input) == CommandResult { exit_code: 4, stderr }
  })
}

test "a truss that floats can't solve is still refused if a joint is plainly free" with scenarios {
  input = """
    material steel 200 250
    section s steel custom 500 200000
    section hair steel rod 1e-9
    joint A 0 0
    joint B 8 0
    joint C 4 3
    support A pin
    support B roller
    bar AC A C s
    bar CB C B s
    bar AB A B hair
    load C 0 -12
    joint E 0 1
    bar AE A E s
    """
  stdout = """
    REFUSED: this is a mechanism. It can move without stretching a member.

    joint  free to move
    E      sideways

    """
  with_tool(() => {
    expect run_command("", input: input) == CommandResult { exit_code: 3, stdout }
  })
}
