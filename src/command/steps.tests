// `skyline steps`, with repeats and with ladders.
import server/scenarios { run_command, write_file }
import ../main { printed, with_tool }

test "sprints are written as three sets of four" with scenarios {
  expected = printed(`
    Tuesday sprints, 36:00
      3:00 ramp from 40% to 70% - warm-up [locked]
      2:00 at 70% - warm-up [locked]
      3:00 at 55% - spin [easy]
      3 sets of:
        4 reps of:
          0:20 at 150% - sprint
          between reps: 1:00 at 40%
        between sets: 3:00 at 40%
      6:00 at 55% - ride home [easy]
      3:00 ramp from 55% to 25% - cool-down [locked]
    `)
  with_tool(() => { expect run_command("steps sprints") == expected })
}

test "a drawing's own hard level decides what can go between rounds" with scenarios {
  surges = "99% |# #\n75% |###\n    +-+\n    0 2m\n"
  with_tool(() => {
    expect run_command("steps -", input: surges).stdout.contains("between reps: 1:00 at 75%")
    expect run_command("steps -", input: "hard: 70%\n{surges}")
      == printed("Workout, 3:00\n  1:00 at 99%\n  1:00 at 75%\n  1:00 at 99%")
  })
}

const pyramid = `
  title: Pyramid

  110% |     #  ##  ###  ####  ###  ##  #
   60% |######  ##  ###  ####  ###  ##  #
   50% |######  ##  ###  ####  ###  ##  #  ###
   40% |######################################
       +---------+---------+---------+---------+
       0         10:00     20:00     30:00     40:00
        wwwww                              ccc

  w = "warm-up" locked
  c = "cool-down" locked
  `

test "a pyramid is written out with --ladders" with scenarios {
  expected = printed(`
    Pyramid, 38:00
      5:00 at 60% - warm-up [locked]
      pyramid of 7 rungs:
        1:00, 2:00, 3:00, 4:00, 3:00, 2:00, 1:00 at 110%
        between rungs: 2:00 at 40%
      2:00 at 40%
      3:00 at 50% - cool-down [locked]
    `)
  with_tool(() => {
    expect run_command("steps - --ladders", input: pyramid) == expected
  })
}

test "a pyramid's rungs are listed one by one without --ladders, or with --flat" with scenarios {
  with_tool(() => {
    plain = run_command("steps -", input: pyramid).stdout
    expect plain.lines().size == 17 and not plain.contains("rungs")
    expect run_command("steps - --flat --ladders", input: pyramid)
      == run_command("steps - --flat", input: pyramid)
  })
}

test "a ladder's rungs and recoveries have their names, and a client's targets" with scenarios {
  skyline = `
    title: Track

    120% |                                  ###
    110% |                         ######   ###
    100% |          ##########     ######   ###
     60% |####################     ######   ###
     50% |###########################################
         +---------+---------+---------+---------+---------+
         0         5:00      10:00     15:00     20:00     25:00
          wwwwwwwwwwddddddddddjjjjjbbbbbbjjjaaacccccc

    w = "warm-up" locked
    d = "1200m"
    j = "jog"
    b = "800m"
    a = "400m"
    c = "cool-down" locked
    `
  expected = printed(`
    Track, 21:30, for Ben (100% is 4:00 /km)
      5:00 at 6:40 /km - warm-up [locked]
      ladder of 3 rungs:
        5:00 at 4:00 /km - 1200m
        3:00 at 3:38 /km - 800m
        1:30 at 3:20 /km - 400m
        between rungs: 2:30, 1:30 at 8:00 /km - jog
      3:00 at 8:00 /km - cool-down [locked]
    `)
  with_tool(() => {
    write_file("skyline", skyline)
    expect run_command("steps skyline --ladders -c -", input: "Ben: 4:00 /km\n") == expected
  })
}

test "a pyramid keeps its doubled top, and its repeat has sets" with scenarios {
  skyline = `
    title: Doubled top

    120% |# ## ### ### ## #      # ## ### ### ## #
     50% |# ## ### ### ## ######## ## ### ### ## #
         +---------+---------+---------+---------+
         0         5:00      10:00     15:00     20:00
    `
  expected = printed(`
    Doubled top, 20:00
      2 sets of:
        pyramid of 6 rungs:
          0:30, 1:00, 1:30, 1:30, 1:00, 0:30 at 120%
          between rungs: 0:30 rest
        between sets: 3:00 at 50%
    `)
  with_tool(() => {
    expect run_command("steps - --ladders", input: skyline) == expected
  })
}

test "a pyramid's top may differ from its ends, at the drawing's own hard level" with scenarios {
  skyline = `
    title: Steady hills
    hard: 70%

     78% |#       #
     72% |#  ###  #
     40% |#########
         +---------+
         0         10:00
    `
  expected = printed(`
    Steady hills, 9:00
      pyramid of 3 rungs:
        1:00 at 78%
        3:00 at 72%
        1:00 at 78%
        between rungs: 2:00 at 40%
    `)
  with_tool(() => {
    expect run_command("steps - --ladders", input: skyline) == expected
  })
}
