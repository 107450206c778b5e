// Drawings that could be misread are refused, and those that are merely like them aren't.
import server/scenarios { run_command }
import ../main { printed, refused, with_tool }

const track = `
  title: Track
  110% |          ###    ###    ###    ###
   60% |#####################################
       +---------+---------+---------+---------+
       0         5:00
        wwwwwwwwwwrrr    rrr    rrr    rrreee

  w = "warm-up" locked
  r = 400m
  e = easy
  `

test "a label's minutes that look like meters are refused, with advice" with scenarios {
  message = "-:9: m means minutes, and 400m is over ten times the 1:30 that's drawn. "
    + `Write 6:40:00 if you meant that, or put a distance in the name, as in "400m"`
  with_tool(() => {
    for command in ["steps -", "fit - 30h"] {
      expect run_command(command, input: track) == refused(2, message)
    }
  })
}

const ride = `
  title: Ride
  95% |    ###
  60% |#########
      +---------+
      0         5:00
       wwwwrrrcc

  w = "warm-up" 20m
  r = "400m" 15m
  c = "ride home" 1h30m
  `

test "a label's minutes may be ten times its block's width, and no more" with scenarios {
  expected = printed(`
    Ride, 2:05:00
      20:00 at 60% - warm-up
      15:00 at 95% - 400m
      1:30:00 at 60% - ride home
    `)
  with_tool(() => {
    expect run_command("steps -", input: ride) == expected
    expect run_command("steps -", input: run_command("fit - 3h", input: ride).stdout) == expected

    found = run_command("fit - 3h", input: ride.replace("15m", "16m"))
    expect found.exit_code == 2 and found.stdout == "" and found.stderr.starts_with("skyline: -:9:")
  })
}

test "a ramp that bends is refused at the column of its bend" with scenarios {
  kick = `
    title: Kick
    150% |              /
    100% |              /
     55% |    //////////#
     40% |###############
         +---------+---------+
         0         10:00
    `
  with_tool(() => {
    expect run_command("steps -", input: kick)
      == refused(2, "-:6:21: this ramp bends, so straighten it, or give each part its own letter")
  })
}

test "a ramp that bends is reported before an earlier label's minutes" with scenarios {
  skyline = `
    150% |              /
    100% |##            /
     55% |##  //////////#
     40% |###############
         +---------+---------+
         0         10:00     20:00
          rr

    r = 400m
    `
  expected =
    refused(2, "-:5:21: this ramp bends, so straighten it, or give each part its own letter")
  with_tool(() => { expect run_command("steps -", input: skyline) == expected })
}

test "a ramp that's filled in with slashes is refused" with scenarios {
  skyline = `
     80% |    /###
     60% |   //###
     50% |  ///###
     40% |########
         +---------+
         0         10:00
    `
  expected = refused(
    2,
    "-:3:10: these slashes would be read as several ramps, "
      + "so fill in under a ramp with #, or give each ramp its own letter",
  )
  with_tool(() => { expect run_command("steps -", input: skyline) == expected })
}

test "a double-width letter is refused at the line that defines it" with scenarios {
  skyline = `
    110% |                    ##  ##  ##
     60% |##########          ##  ##  ##
     40% |##############################
         +---------+---------+---------+
         0         10:00     20:00     30:00
          热热热热热松松松松松

    热 = "warm-up" locked
    松 = "spin" easy
    `
  expected = refused(2, "-:8: 热 isn't one column wide, so use another letter")
  with_tool(() => { expect run_command("fit - 25m", input: skyline) == expected })
}

test "gentle ramps, ramps with their own letters, and wide names and titles are read"
    with scenarios {
  skyline = `
    title: 热身

     80% |       /    /  /
     60% |  //  //   /# /#
     50% |//## ///  /##/##
     40% |################
         +---------+---------+
         0         10:00     20:00
          éééé abж

    é = "热身" locked
    a = "first"
    b = "second"
    ж = "third"
    `
  expected = printed(`
    热身, 16:00
      4:00 ramp from 40% to 60% - 热身 [locked]
      1:00 at 40%
      1:00 ramp from 40% to 50% - first
      1:00 ramp from 40% to 60% - second
      1:00 ramp from 40% to 80% - third
      2:00 at 40%
      2 reps of:
        3:00 ramp from 40% to 80%
    `)
  with_tool(() => { expect run_command("steps -", input: skyline) == expected })
}
