// The letters under a skyline that `skyline fit` has redrawn.
import server/scenarios { run_command }
import ../fitting
import ../main { printed, refit, with_tool }
import ../reading
import ../samples { Percent }
import ./models/patches { Meaning, Patches, lettered_skyline, letters_under }

test "a block keeps its own letter when another's is no longer needed" with scenarios {
  skyline = `
    150% |   #
    110% |## # #
     40% |######
         +---------+
         0         10:00
          tt s s

    t = 2:00
    s = 20s
    `
  expected = printed(`
    // At 4:40, this already fits in 1:00:00.
    title: Workout

    150% |   #
    110% |## # #
     40% |######
         +---------+
         0         10:00
             s s

    s = 0:20
    `)
  with_tool(() => { expect run_command("fit - 1h", input: skyline) == expected })
}

test "two letters that mean the same stay with their own blocks" with scenarios {
  skyline = `
    110% |   ##  ##  ##
     50% |#####  ##  #####
     40% |################
         +---------+---------+
         0         10:00     20:00
          www          ccc

    w = locked
    c = locked
    `
  expected = printed(`
    // Shortened from 16:00 to 12:00, to fit in 12:00. In the original:
    //   at 3:00, 3 reps cut to 2
    title: Workout

    110% |   ##  ##
     50% |#####  #####
     40% |############
         +---------+---------+
         0         10:00     20:00
          www      ccc

    w = locked
    c = locked
    `)
  with_tool(() => { expect run_command("fit - 12m", input: skyline) == expected })
}

test "of two stretches that are trimmed to need different labels, the first keeps the letter"
    with scenarios {
  skyline = `
    110% |    ###
     50% |###########
         +---------+---------+
         0         10:00     20:00
          eeee   eeee

    e = "spin" easy
    `
  expected = printed(`
    // Shortened from 11:00 to 9:30, to fit in 9:30. In the original:
    //   at 0:00, 4:00 spin trimmed to 3:00
    //   at 7:00, 4:00 spin trimmed to 3:30
    title: Workout

    110% |   ###
     50% |#########
         +---------+
         0         10:00
          eee   sss

    e = "spin" easy
    s = "spin" 3:30 easy
    `)
  with_tool(() => { expect run_command("fit - 9:30", input: skyline) == expected })
}

test "equal ramps that meet once others are skipped take turns with two new letters"
    with scenarios {
  skyline = `
    110% |       ###
     70% |/ / /  ###
     55% |/ / /  ###
     40% |##########
         +---------+
         0         10:00
           a a

    a = "walk"
    `
  expected = printed(`
    // Shortened from 10:00 to 8:00, to fit in 1:00:00. In the original:
    //   at 1:00, 1:00 walk skipped
    //   at 3:00, 1:00 walk skipped
    title: Workout

    110% |     ###
     70% |///  ###
     55% |///  ###
     40% |########
         +---------+
         0         10:00
          bcb

    b = 1:00
    c = 1:00
    `)
  with_tool(() => {
    expect run_command("fit - 1h --skip walk", input: skyline) == expected
  })
}

test "a block that's drawn with a letter has its own, or else one that the coach didn't use" (
  patches: Patches,
  rounds: samples.Sets,
  meanings: [Meaning; 3],
  percent: Percent?,
) with scenarios {
  skyline = lettered_skyline(patches, rounds, meanings)
  session = reading.read_workout(skyline) catch _ { return }
  given = letters_under(skyline)
  with_tool(() => {
    (short, slot) = refit(skyline, percent else 100)
    kept = fitting.fit(session, slot).kept
    own = List.filled_by(given.size, at => at).filter(at => kept[at] > 0).map(at => given[at])
    var seen = Set<Text>()
    for at, letter in letters_under(short) {
      if letter.is_empty() { continue }

      // Only shortening can make blocks that shared a letter need different ones.
      if not own[at].is_empty() and (seen.add(own[at]) or percent is none) {
        expect letter == own[at]
      } else {
        expect letter == own[at] or not given.has(letter)
      }
    }
  })
}
