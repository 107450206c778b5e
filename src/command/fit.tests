// `skyline fit`, by trimming and by removing rounds.
import server/scenarios { run_command }
import ../drawing
import ../main { printed, refit, refused, tempo, with_tool }
import ../reading
import ../samples { HardLevel, Parts, Percent, recoveries }
import ../workout

test "a shortened skyline says what changed, and can be read as steps" with scenarios {
  changes = `
    // Shortened from 36:00 to 25:00, to fit in 25:00. In the original:
    //   at 5:00, 3:00 spin trimmed to 1:00
    //   at 8:00, 4 reps cut to 3 each time
    //   at 27:00, 6:00 ride home trimmed to 1:00
    title: Tuesday sprints
    `
  expected = printed(`
    Tuesday sprints, 25:00
      3:00 ramp from 40% to 70% - warm-up [locked]
      2:00 at 70% - warm-up [locked]
      1:00 at 55% - spin [easy]
      3 sets of:
        3 reps of:
          0:20 at 150% - sprint
          between reps: 1:00 at 40%
        between sets: 3:00 at 40%
      1:00 at 55% - ride home [easy]
      3:00 ramp from 55% to 25% - cool-down [locked]
    `)
  with_tool(() => {
    short = run_command("fit sprints 25m")
    expect short.exit_code == 0 and short.stdout.starts_with(changes)
    expect run_command("steps -", input: short.stdout) == expected
  })
}

test "reps go from every set, and a ride home is trimmed by the rest" with scenarios {
  skyline = `
    title: Two sets

    120% |   # # # #   # # # #
     60% |#### # # #   # # # #####
     50% |#### # # ##### # # #####
     40% |########################
         +---------+---------+---------+
         0         10:00     20:00     30:00
          www                 hhhh

    w = "warm-up" locked
    h = "ride home" easy min 2m
    `
  expected = printed(`
    // Shortened from 24:00 to 19:00, to fit in 19:00. In the original:
    //   at 3:00, 4 reps cut to 3 each time
    //   at 20:00, 4:00 ride home trimmed to 3:00
    title: Two sets

    120% |   # # #   # # #
     60% |#### # #   # # ####
     50% |#### # ##### # ####
     40% |###################
         +---------+---------+
         0         10:00     20:00
          www             hhh

    w = "warm-up" locked
    h = "ride home" easy min 2:00
    `)
  with_tool(() => { expect run_command("fit - 19m", input: skyline) == expected })
}

test "a slot that's long enough, too short or not a time" with scenarios {
  with_tool(() => {
    same = run_command("fit sprints 1h").stdout
    expect same.starts_with("// At 36:00, this already fits in 1:00:00.\n")
    expect run_command("steps -", input: same) == run_command("steps sprints")
    expect run_command("fit sprints 9:19")
      == refused(1, "this can't fit in 9:19: the shortest safe version found is 9:20")
    for slot in ["0", "30"] {
      expect run_command("fit sprints {slot}")
        == refused(2, "expected a slot such as 30m, 1h15m or 22:30, not '{slot}'")
    }
  })
}

test "easy stretches share a cut in proportion, wherever they're drawn" with scenarios {
  skyline = `
    110% |      #####
     60% |# # # #####
     50% |# # # ###################################
     40% |#########################################
         +---------+---------+---------+---------+
         0         10:00     20:00     30:00     40:00
          dddddd     hhhhhhhhhhhhhhhhhhhhhhhhhhhhhh

    d = "drills" easy
    h = "ride home" easy
    `
  expected = printed(`
    // Shortened from 41:00 to 35:00, to fit in 35:00. In the original:
    //   at 0:00, 1:00 drills left out
    //   at 11:00, 30:00 ride home trimmed to 25:00
    title: Workout

    110% |     #####
     60% | # # #####
     50% | # # ##############################
     40% |###################################
         +---------+---------+---------+---------+
         0         10:00     20:00     30:00     40:00
          ddddd     hhhhhhhhhhhhhhhhhhhhhhhhh

    d = "drills" easy
    h = "ride home" easy
    `)
  with_tool(() => { expect run_command("fit - 35m", input: skyline) == expected })
}

const openers = `
  title: Openers
  120% |    #  #  #
  100% |    #  #  #    ####  ####
   50% |###########################
       +---------+---------+---------+
       0         5:00
        wwwwwwwwwwwwwww

  w = "warm-up" locked
  `

test "a locked warm-up keeps all of its openers" with scenarios {
  with_tool(() => {
    expect run_command("fit - 10m", input: openers)
      == refused(1, "this can't fit in 10:00: the shortest safe version found is 10:30")
    expect reading.read_workout(run_command("fit - 10:30", input: openers).stdout).intervals[..7]
      == reading.read_workout(openers).intervals[..7]
  })
}

test "a rep stays if the only ramped recovery would go with it" with scenarios {
  skyline = `
    150% |#          #
    110% |#  ##  ##  #
     70% |#####\ #####
     45% |######\#####
     20% |############
         +---------+
         0         10:00
    `
  expected = refused(1, "this can't fit in 8:00: the shortest safe version found is 12:00")
  with_tool(() => { expect run_command("fit - 8m", input: skyline) == expected })
}

test "a drawing's own hard level protects its recoveries, in a second fit too" with scenarios {
  expected = printed(`
    Workout, 10:00
       0:00  2:00 at 75%
       2:00  4:00 at 50% - float [easy]
       6:00  3:00 at 75%
       9:00  1:00 at 50% - spin [easy]
    `)
  too_short = refused(1, "this can't fit in 8:59: the shortest safe version found is 9:00")
  with_tool(() => {
    short = run_command("fit - 10m", input: tempo).stdout
    expect run_command("steps - --flat", input: short) == expected
    expect run_command("fit - 8:59", input: tempo) == too_short
    expect run_command("fit - 8:59", input: short) == too_short
    expect run_command("fit - 8:59", input: tempo.replace("70%", "76%")).exit_code == 0
  })
}

test "fitting a skyline twice does no harm, at any hard level" (
  parts: Parts,
  level: HardLevel,
  percents: [Percent; 2],
) with scenarios {
  session = samples.session("e{samples.spell(parts)}f")
  (drawn, hard_from) = (session.intervals, level.hard_from)
  with_tool(() => {
    var skyline = "hard: {hard_from}%\n{drawing.draw(session)}"
    for percent in percents {
      (short, slot) = refit(skyline, percent)
      found = reading.read_workout(short)
      expect found.hard_from == hard_from and workout.total_seconds(found.intervals) <= slot
      expect found.intervals.filter(it => it.role is :locked)
        == drawn.filter(it => it.role is :locked)
      expect drawn.all(interval => interval.peak() < hard_from or found.intervals.has(interval))
      for recovery in recoveries(found.intervals, hard_from) {
        expect recoveries(drawn, hard_from).has(recovery)
      }

      skyline = short
    }
  })
}
