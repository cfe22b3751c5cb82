// A frame that would snap through or buckle as a whole has to fail.
import server/scenarios { CommandResult, run_command }
import ../main { with_tool }
import ./files { arch, guyed_post, unsteady }

test "a shallow arch fails under a load that it could hang from" with scenarios {
  pushed = """
    member  kind  state    force kN  margin  against
    AC      bar   pushing   125.025    1.32  yielding
    CB      bar   pushing   125.025    1.32  yielding

    joint  right mm    up mm
    A         0.000    0.000
    B         0.000    0.000
    C         0.000  -42.318


    """
    + unsteady
  pulled = """
    member  kind  state    force kN  margin  against
    AC      bar   pulling   125.025    1.32  yielding
    CB      bar   pulling   125.025    1.32  yielding

    joint  right mm   up mm
    A         0.000   0.000
    B         0.000   0.000
    C         0.000  42.318

    HOLDS: the least margin is 1.32, in AC.

    """
  with_tool(() => {
    expect run_command("", input: arch + "load C 0 -5")
      == CommandResult { exit_code: 1, stdout: pushed }
    expect run_command("", input: arch + "load C 0 5") == CommandResult { stdout: pulled }
  })
}

test "a shallow arch holds only while it's steady under ten times its forces" with scenarios {
  under = """
    member  kind  state    force kN  margin  against
    AC      bar   pushing     5.751   28.75  yielding
    CB      bar   pushing     5.751   28.75  yielding

    joint  right mm   up mm
    A         0.000   0.000
    B         0.000   0.000
    C         0.000  -1.947

    HOLDS: the least margin is 28.75, in AC.

    """
  over = """
    member  kind  state    force kN  margin  against
    AC      bar   pushing     6.001   27.55  yielding
    CB      bar   pushing     6.001   27.55  yielding

    joint  right mm   up mm
    A         0.000   0.000
    B         0.000   0.000
    C         0.000  -2.031


    """
    + unsteady
  with_tool(() => {
    expect run_command("", input: arch + "load C 0 -0.23") == CommandResult { stdout: under }
    expect run_command("", input: arch + "load C 0 -0.24")
      == CommandResult { exit_code: 1, stdout: over }
  })
}

const low_roof = """
  material pine 11 21
  material steel 210 355
  section rafter pine rect 150 150
  section rod steel rod 24
  joint A 0 0
  joint B 6 0
  joint C 3 0.2
  support A pin
  support B roller
  bar AC A C rafter
  bar CB C B rafter
  tie AB A B rod

  """

test "a roof that would snap through fails, and an overload is reported ahead of that"
    with scenarios {
  snapping = """
    member  kind  state    force kN  margin  against
    AC      bar   pushing    82.683    5.71  yielding
    CB      bar   pushing    82.683    5.71  yielding
    AB      tie   pulling    82.500    1.94  yielding

    joint  right mm    up mm
    A         0.000    0.000
    B         5.210    0.000
    C         2.605  -54.178


    """
    + unsteady
  overloaded = """
    member  kind  state    force kN  margin  against
    AC      bar   pushing   187.916    2.51  yielding
    CB      bar   pushing   187.916    2.51  yielding
    AB      tie   pulling   187.500    0.85  yielding  OVERLOADED

    joint  right mm     up mm
    A         0.000     0.000
    B        11.842     0.000
    C         5.921  -123.133

    FAILS: overloaded members: AB.

    """
  with_tool(() => {
    expect run_command("", input: low_roof + "load C 0 -11")
      == CommandResult { exit_code: 1, stdout: snapping }
    expect run_command("", input: low_roof + "load C 0 -25")
      == CommandResult { exit_code: 1, stdout: overloaded }
  })
}

test "of two idle guys, only the one that a lean stretches steadies a post" with scenarios {
  under = """
    member  kind  state    force kN  margin  against
    post    bar   pushing     4.500    7.98  buckling
    left    tie   idle        0.000
    right   tie   idle        0.000

    joint  right mm   up mm
    F         0.000   0.000
    T        -0.162  -0.122
    A         0.000   0.000
    B         0.000   0.000

    Slack ties, which drop out: left.
    Joints with play until a slack tie catches them: T. They're shown at one end of it.
    HOLDS: the least margin is 7.98, in post.

    """
  over = """
    member  kind  state    force kN  margin  against
    post    bar   pushing     4.600    7.80  buckling
    left    tie   idle        0.000
    right   tie   idle        0.000

    joint  right mm   up mm
    F         0.000   0.000
    T        -0.166  -0.125
    A         0.000   0.000
    B         0.000   0.000

    Slack ties, which drop out: left.
    Joints with play until a slack tie catches them: T. They're shown at one end of it.

    """
    + unsteady
  with_tool(() => {
    expect run_command("", input: guyed_post + "load T 0 -4.5") == CommandResult { stdout: under }
    expect run_command("", input: guyed_post + "load T 0 -4.6")
      == CommandResult { exit_code: 1, stdout: over }
  })
}

const unevenly_guyed_post = """
  material steel 210 235
  section post steel tube 100 5
  section rod steel rod 24
  section wire steel rod 2
  joint A 0 0
  joint T 0 3
  joint L -1 0
  joint R 1 0
  support A pin
  support L pin
  support R pin
  bar post A T post
  tie stout L T rod
  tie thin R T wire
  load T -0.1 -100

  """

test "a stout guy doesn't steady a post against a lean that slackens it" with scenarios {
  on_wire = """
    member  kind  state    force kN  margin  against
    post    bar   pushing   100.300    3.49  yielding
    stout   tie   idle        0.000
    thin    tie   pulling     0.316    2.33  yielding

    joint  right mm   up mm
    A         0.000   0.000
    T        -7.674  -0.960
    L         0.000   0.000
    R         0.000   0.000

    Slack ties, which drop out: stout.

    """
    + unsteady
  on_rod = """
    member  kind  state    force kN  margin  against
    post    bar   pushing   100.300    3.49  yielding
    stout   tie   idle        0.000
    thin    tie   pulling     0.316   58.36  yielding

    joint  right mm   up mm
    A         0.000   0.000
    T        -3.072  -0.960
    L         0.000   0.000
    R         0.000   0.000

    Slack ties, which drop out: stout.
    HOLDS: the least margin is 3.49, in post.

    """
  with_tool(() => {
    expect run_command("", input: unevenly_guyed_post)
      == CommandResult { exit_code: 1, stdout: on_wire }
    expect run_command("", input: unevenly_guyed_post.replace("rod 2\n", "rod 10\n"))
      == CommandResult { stdout: on_rod }
  })
}

test "a shed fails if it can sway in a way that slackens both of its stout ties" with scenarios {
  input = """
    material steel 210 235
    section post steel tube 100 5
    section rod steel rod 24
    section wire steel rod 2
    joint A 0 0
    joint B 1 0
    joint C 2 0
    joint D 0 3
    joint E 1 3
    joint F 2 3
    support A pin
    support B pin
    support C pin
    bar AD A D post
    bar BE B E post
    bar CF C F post
    bar DE D E post
    bar EF E F post
    tie AE A E rod
    tie BF B F rod
    tie BD B D wire
    tie CE C E wire
    load D -0.2 -60
    load E 0 -60
    load F 0 -60
    """
  stdout = """
    member  kind  state    force kN  margin  against
    AD      bar   pushing    60.300    5.81  yielding
    BE      bar   pushing    60.300    5.81  yielding
    CF      bar   pushing    60.000    5.84  yielding
    DE      bar   pulling     0.100    >999  yielding
    EF      bar   idle        0.000
    AE      tie   idle        0.000
    BF      tie   idle        0.000
    BD      tie   pulling     0.316    2.33  yielding
    CE      tie   pulling     0.316    2.33  yielding

    joint  right mm   up mm
    A         0.000   0.000
    B         0.000   0.000
    C         0.000   0.000
    D        -6.525  -0.577
    E        -6.525  -0.577
    F        -6.525  -0.574

    Slack ties, which drop out: AE, BF.

    """
    + unsteady
  with_tool(() => {
    expect run_command("", input: input) == CommandResult { exit_code: 1, stdout }
  })
}

test "a slender mast fails if it would buckle as a whole" with scenarios {
  // It's 30 m high and 0.3 m wide, so EI is 4,500 kN m², and Euler's load is 12.3 kN.
  var mast = "material steel 200 250\nsection s steel custom 500 200000\n"
    + "joint l0 0 0\njoint r0 0.3 0\nsupport l0 pin\nsupport r0 pin\n"
  for i in 1..=60 {
    mast += "joint l{i} 0 {F64(i) / 2.0}\njoint r{i} 0.3 {F64(i) / 2.0}\n"
      + "bar left{i} l{i - 1} l{i} s\nbar right{i} r{i - 1} r{i} s\n"
      + "bar rung{i} l{i} r{i} s\nbar brace{i} l{i - 1} r{i} s\n"
  }

  (half, holds) = each((0.6, true), (0.63, false), (12.3, false))
  with_tool(() => {
    run = run_command("", input: mast + "load l60 0 -{half}\nload r60 0 -{half}")
    expect (run.exit_code == 0) == holds and run.stdout.ends_with(unsteady) == not holds
  })
}
