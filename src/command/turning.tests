// A truss fails if a member turns too far, where it rests or anywhere in its play.
import server/scenarios { CommandResult, run_command }
import ../main { with_tool }
import ./files { gable }

test "a joint that's only in line to the millimeter isn't passed" with scenarios {
  // D is meant to lie on the left rafter. No member is overloaded, but nothing really holds D.
  input = gable + "joint D 1.333 1\nbar low A D tube\nbar high D C tube"
  with_tool(() => {
    run = run_command("", input: input)
    expect run.exit_code == 1 and not run.stdout.contains("OVERLOADED")
    expect run.stdout.ends_with("almost a mechanism. Members that turn: low, high.\n")
  })
}

test "a truss holds just under a turn of 0.05 radians, and fails just over it" with scenarios {
  // The hanger stretches 10 mm for each kN, so 10 kN turns the 2 m arm by 0.05 radians.
  input = """
    material rubber 1 1000
    section s rubber custom 100 1
    joint A 0 0
    joint B 2 0
    joint C 2 1
    support A pin
    support C pin
    bar arm A B s
    tie hanger B C s

    """
  with_tool(() => {
    under = run_command("", input: input + "load B 0 -9.999")
    expect under.exit_code == 0 and under.stdout.contains("\nB         0.000  -99.990\n")

    over = run_command("", input: input + "load B 0 -10.001")
    expect over.exit_code == 1 and over.stdout.ends_with("Members that turn: arm.\n")
    expect over.stdout.contains("\nhanger  tie   pulling    10.001    9.99  yielding\n")
  })
}

test "a truss that moves too far keeps its figures, and an idle member can be the one that turns"
    with scenarios {
  input = """
    material nylon 2 4000
    section cord nylon custom 100 1
    material steel 200 250
    section s steel custom 500 200000
    joint A 0 0
    joint B 3 0
    joint C 3 1
    support A pin
    support C pin
    bar arm A B s
    tie hanger B C cord
    load B 0 -32
    """
  stdout = """
    member  kind  state    force kN  margin  against
    arm     bar   idle        0.000
    hanger  tie   pulling    32.000   12.50  yielding

    joint  right mm     up mm
    A         0.000     0.000
    B         0.000  -160.000
    C         0.000     0.000

    FAILS: it moves too far for these figures to be trusted, and may be almost a mechanism. Members that turn: arm.

    """
  with_tool(() => {
    expect run_command("", input: input) == CommandResult { exit_code: 1, stdout }
  })
}

test "slack ties and the play that they leave are pointed out" with scenarios {
  input = """
    material steel 200 250
    section s steel custom 500 200000
    joint A 0 0
    joint B 1 0
    joint C 2 0
    joint D 3 0
    support A pin
    support B roller
    support C roller
    support D pin
    tie left A B s
    bar middle B C s
    tie right C D s
    load B -10 0
    load C 10 0
    """
  ending = """
    Slack ties, which drop out: right.
    Joints with play until a slack tie catches them: B, C. They're shown at one end of it.
    HOLDS: the least margin is 12.50, in middle.

    """
  with_tool(() => {
    run = run_command("", input: input)
    expect run.exit_code == 0 and run.stdout.last_bytes(ending.size) == ending
  })
}

const missing_post: [u8] = embed "../../test/missing_post.truss"

test "a truss fails if its play lets a member turn too far, and is shown there" with scenarios {
  with_tool(() => {
    run = run_command("", input: missing_post)
    expect run.exit_code == 1 and run.stdout.ends_with("Members that turn: EF, FG.\n")
    expect run.stdout.contains("\nSlack ties, which drop out: AF.\n")
  })
}
