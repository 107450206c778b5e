// `skyline fit --skip`
import server/scenarios { run_command, write_file }
import ../drawing
import ../main { printed, refused, tempo, with_tool }
import ../samples

const track_night = `
  title: Track night

  110% |                   ###  ###  ###  ###
   60% |##########     #######  ###  ###  #########
   50% |######################  ###  ###  #############
   40% |###############################################
       +---------+---------+---------+---------+---------+
       0         10:00     20:00     30:00     40:00     50:00
        wwwwwwwwwwdddddeeeerrr  rrr  rrr  rrrhhhhhhcccc

  w = "warm-up" locked
  d = "drills"
  e = "spin" easy min 1:00
  r = "effort"
  h = "jog home" easy min 3:00
  c = "cool-down" locked
  `

test "a stretch is skipped even if the session already fits" with scenarios {
  expected = printed(`
    // Shortened from 47:00 to 42:00, to fit in 50:00. In the original:
    //   at 10:00, 5:00 drills skipped
    title: Track night

    110% |              ###  ###  ###  ###
     60% |#################  ###  ###  #########
     50% |#################  ###  ###  #############
     40% |##########################################
         +---------+---------+---------+---------+---------+
         0         10:00     20:00     30:00     40:00     50:00
          wwwwwwwwwweeeerrr  rrr  rrr  rrrhhhhhhcccc

    w = "warm-up" locked
    e = "spin" easy min 1:00
    r = "effort"
    h = "jog home" easy min 3:00
    c = "cool-down" locked
    `)
  with_tool(() => {
    expect run_command("fit - 50m --skip drills", input: track_night) == expected
  })
}

test "several names can be skipped, and trimming makes up the rest" with scenarios {
  expected = printed(`
    // Shortened from 47:00 to 34:00, to fit in 34:00. In the original:
    //   at 10:00, 5:00 drills skipped
    //   at 15:00, 4:00 spin trimmed to 2:00
    //   at 37:00, 6:00 jog home skipped
    title: Track night

    110% |            ###  ###  ###  ###
     60% |###############  ###  ###  ###
     50% |###############  ###  ###  #######
     40% |##################################
         +---------+---------+---------+---------+
         0         10:00     20:00     30:00     40:00
          wwwwwwwwwweerrr  rrr  rrr  rrrcccc

    w = "warm-up" locked
    e = "spin" easy min 1:00
    r = "effort"
    c = "cool-down" locked
    `)
  with_tool(() => {
    expect run_command(
      "fit - 34m --skip 'Jog Home' --skip drills --skip DRILLS",
      input: track_night,
    ) == expected
  })
}

test "every stretch with the name is skipped, and rounds make up the rest" with scenarios {
  skyline = `
    title: Track night

    110% |                 ###  ###  ###  ###
     60% |##########   #######  ###  ###  ###
     50% |##########   #######  ###  ###  #######
     40% |##########################################
         +---------+---------+---------+---------+---------+
         0         10:00     20:00     30:00     40:00     50:00
          wwwwwwwwwwssseeeerrr  rrr  rrr  rrrccccsss

    w = "warm-up" locked
    s = "stretching"
    e = "spin" easy min 1:00
    r = "effort"
    c = "cool-down" locked
    `
  expected = printed(`
    // Shortened from 42:00 to 31:00, to fit in 32:00. In the original:
    //   at 10:00, 3:00 stretching skipped
    //   at 17:00, 4 reps cut to 3
    //   at 39:00, 3:00 stretching skipped
    title: Track night

    110% |              ###  ###  ###
     60% |#################  ###  ###
     50% |#################  ###  #######
     40% |###############################
         +---------+---------+---------+---------+
         0         10:00     20:00     30:00     40:00
          wwwwwwwwwweeeerrr  rrr  rrrcccc

    w = "warm-up" locked
    e = "spin" easy min 1:00
    r = "effort"
    c = "cool-down" locked
    `)
  with_tool(() => {
    expect run_command("fit - 32m --skip stretching", input: skyline) == expected
  })
}

test "a stretch can be skipped from a session with ladders" with scenarios {
  skyline = `
    title: Track night

    110% |               #  ##  ###  ##  #
     60% |##########     #  ##  ###  ##  #
     50% |################  ##  ###  ##  #####
     40% |####################################
         +---------+---------+---------+---------+
         0         10:00     20:00     30:00     40:00
          wwwwwwwwwwddddd                 cccc

    w = "warm-up" locked
    d = "drills"
    c = "cool-down" locked
    `
  expected = printed(`
    // Shortened from 36:00 to 26:00, to fit in 27:00. In the original:
    //   at 10:00, 5:00 drills skipped
    //   at 15:00, 5 rungs cut to 4
    title: Track night

    110% |          #  ##  ##  #
     60% |###########  ##  ##  #
     50% |###########  ##  ##  #####
     40% |##########################
         +---------+---------+---------+
         0         10:00     20:00     30:00
          wwwwwwwwww            cccc

    w = "warm-up" locked
    c = "cool-down" locked
    `)
  with_tool(() => {
    expect run_command("fit - 27m --ladders --skip drills", input: skyline) == expected
  })
}

test "a refusal's time allows for what's skipped" with scenarios {
  with_tool(() => {
    expect run_command("fit - 20m --skip drills", input: track_night)
      == refused(1, "this can't fit in 20:00: the shortest safe version found is 21:00")
    expect run_command("fit - 21m --skip drills", input: track_night).exit_code == 0
  })
}

test "a name that can't be skipped is a mistake, whatever the slot" with scenarios {
  fit_night = "fit - {each("5m", "50m")}"
  with_tool(() => {
    expect run_command("{fit_night} --skip drills --skip jog", input: track_night)
      == refused(2, "can't skip 'jog': no interval has that name")
    expect run_command("{fit_night} --skip effort", input: track_night)
      == refused(2, "can't skip 'effort': a hard interval has that name")
    expect run_command("{fit_night} --skip ''", input: track_night)
      == refused(2, "can't skip '': the name is empty")
    expect run_command("{fit_night} --skip Warm-up", input: track_night)
      == refused(2, "can't skip 'Warm-up': a locked interval has that name, and has to stay whole")
  })
}

test "a name is refused if one stretch that has it is a recovery, though another could go"
    with scenarios {
  skyline = `
    110% |###  ###
     50% |############
         +---------+---------+
         0         10:00     20:00
             jj   jjjj

    j = "jog" easy
    `
  expected = refused(
    2,
    "can't skip 'jog': a recovery between hard intervals has that name, and has to stay whole",
  )
  with_tool(() => {
    expect run_command("fit - 1h --skip jog", input: skyline) == expected
  })
}

test "a drawing's own hard level keeps a recovery from being skipped" with scenarios {
  message =
    "can't skip 'float': a recovery between hard intervals has that name, and has to stay whole"
  with_tool(() => {
    expect run_command("fit - 1h --skip float", input: tempo) == refused(2, message)
    expect run_command("fit - 1h --skip float", input: tempo.replace("70%", "76%")).exit_code == 0
  })
}

test "names that would leave no session are a mistake" with scenarios {
  with_tool(() => {
    write_file("easy", drawing.draw(samples.session("dj")))
    expect run_command("fit easy 1h --skip drills --skip 'jog home'")
      == refused(2, "can't skip 'drills' and 'jog home': that would leave no session at all")
  })
}
