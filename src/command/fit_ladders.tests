// `skyline fit --ladders`
import server/scenarios { run_command }
import ../main { printed, refused, with_tool }

test "a pyramid loses its top, and the time that's freed goes back to the spin" with scenarios {
  skyline = `
    title: Pyramid

    110% |         # ##  ###   ####    ###   ##  #
     60% |#####    # ##  ###   ####    ###   ##  #
     50% |########## ##  ###   ####    ###   ##  ####
     40% |###########################################
         +---------+---------+---------+---------+---------+
         0         10:00     20:00     30:00     40:00     50:00
          wwwwweeee                               ccc

    w = "warm-up" locked
    e = "spin" easy min 1:00
    c = "cool-down" locked
    `
  expected = printed(`
    // Shortened from 43:00 to 35:00, to fit in 35:00. In the original:
    //   at 5:00, 4:00 spin trimmed to 3:00
    //   at 9:00, 7 rungs cut to 6
    title: Pyramid

    110% |        # ##  ###    ###   ##  #
     60% |#####   # ##  ###    ###   ##  #
     50% |######### ##  ###    ###   ##  ####
     40% |###################################
         +---------+---------+---------+---------+
         0         10:00     20:00     30:00     40:00
          wwwwweee                        ccc

    w = "warm-up" locked
    e = "spin" easy min 1:00
    c = "cool-down" locked
    `)
  with_tool(() => {
    expect run_command("fit - 35m --ladders", input: skyline) == expected
  })
}

test "rungs that are as long as each other go by their effort" with scenarios {
  skyline = `
    title: Progression

    115% |                         ###
    110% |                    ###  ###
    105% |               ###  ###  ###
    100% |          ###  ###  ###  ###
     95% |     ###  ###  ###  ###  ###
     60% |########  ###  ###  ###  ###
     50% |########  ###  ###  ###  ######
     40% |###############################
         +---------+---------+---------+---------+
         0         10:00     20:00     30:00     40:00
          wwwww                       ccc

    w = "warm-up" locked
    c = "cool-down" locked
    `
  expected = printed(`
    // Shortened from 31:00 to 21:00, to fit in 25:00. In the original:
    //   at 5:00, 5 rungs cut to 3
    title: Progression

    115% |
    110% |
    105% |               ###
    100% |          ###  ###
     95% |     ###  ###  ###
     60% |########  ###  ###
     50% |########  ###  ######
     40% |#####################
         +---------+---------+---------+
         0         10:00     20:00     30:00
          wwwww             ccc

    w = "warm-up" locked
    c = "cool-down" locked
    `)
  with_tool(() => {
    expect run_command("fit - 25m --ladders", input: skyline) == expected
  })
}

test "a ladder loses the same rungs in each set" with scenarios {
  skyline = `
    title: Two ladders

    110% |     # ## ###    # ## ###
     60% |###### ## ###    # ## ###
     50% |###### ## ###    # ## ######
     40% |############################
         +---------+---------+---------+
         0         10:00     20:00     30:00
          wwwww                    ccc

    w = "warm-up" locked
    c = "cool-down" locked
    `
  expected = printed(`
    // Shortened from 28:00 to 20:00, to fit in 22:00. In the original:
    //   at 5:00, 3 rungs cut to 2 each time
    title: Two ladders

    110% |     # ##    # ##
     60% |###### ##    # ##
     50% |###### ##    # #####
     40% |####################
         +---------+---------+
         0         10:00     20:00
          wwwww            ccc

    w = "warm-up" locked
    c = "cool-down" locked
    `)
  with_tool(() => {
    expect run_command("fit - 22m --ladders", input: skyline) == expected
  })
}

test "a ladder keeps a recovery after an opener" with scenarios {
  skyline = `
    title: After an opener

    120% |     #
    110% |     #   #####  ####  ###  ##
     60% |##############  ####  ###  ##
     50% |##############  ####  ###  #####
     40% |################################
         +---------+---------+---------+---------+
         0         10:00     20:00     30:00     40:00
          wwwwwo                       ccc

    w = "warm-up" locked
    o = "opener" locked
    c = "cool-down" locked
    `
  expected = printed(`
    // Shortened from 32:00 to 27:00, to fit in 27:00. In the original:
    //   at 9:00, 4 rungs cut to 3
    title: After an opener

    120% |     #
    110% |     #     ####  ###  ##
     60% |#########  ####  ###  ##
     50% |#########  ####  ###  #####
     40% |###########################
         +---------+---------+---------+
         0         10:00     20:00     30:00
          wwwwwo                  ccc

    w = "warm-up" locked
    o = "opener" locked
    c = "cool-down" locked
    `)
  with_tool(() => {
    expect run_command("fit - 27m --ladders", input: skyline) == expected
  })
}

test "a level recovery doesn't take the place of a ramp that goes lower" with scenarios {
  skyline = `
    110% |#  ###  ##  #
     70% |######\ ##\ #
     45% |#######\###\#
     20% |#############
         +---------+
         0         10:00
    `
  expected = printed(`
    // Shortened from 13:00 to 10:00, to fit in 10:00. In the original:
    //   at 3:00, 3 rungs cut to 2
    title: Workout

    110% |#    ##  #
     70% |###\ ##\ #
     45% |####\###\#
     20% |##########
         +---------+
         0         10:00
    `)
  with_tool(() => {
    expect run_command("fit - 10m --ladders", input: skyline) == expected
  })
}

test "a ramped recovery goes with its rung if what's left is as long and as easy" with scenarios {
  skyline = `
    150% |            #
    110% |#  ##  ###  #
     70% |#\ ##\ ###  #
     45% |##\###\###  #
     20% |#############
         +---------+
         0         10:00
    `
  expected = printed(`
    // Shortened from 13:00 to 8:00, to fit in 10:00. In the original:
    //   at 0:00, 3 rungs cut to 2
    title: Workout

    150% |       #
    110% |#  ##  #
     70% |#\ ##  #
     45% |##\##  #
     20% |########
         +---------+
         0         10:00
    `)
  with_tool(() => {
    expect run_command("fit - 10m --ladders", input: skyline) == expected
  })
}

test "a pyramid with a lock loses half of its top if nothing else meets the slot" with scenarios {
  skyline = `
    110% |# ### ### ##
     40% |############
         +---------+---------+
         0         10:00     20:00
          o

    o = "opener" locked
    `
  expected = printed(`
    // Shortened from 12:00 to 8:00, to fit in 8:00. In the original:
    //   at 2:00, 2 reps cut to 1
    title: Workout

    110% |# ### ##
     40% |########
         +---------+
         0         10:00
          o

    o = "opener" locked
    `)
  with_tool(() => {
    expect run_command("fit - 8m --ladders", input: skyline) == expected
  })
}

test "a refusal's time allows for rungs, but not those of a locked ladder" with scenarios {
  skyline = `
    title: Test, then a pyramid

    110% |                ##  ####  ##
    100% |     # ## ###   ##  ####  ##
     60% |###### ## ########  ####  ##
     50% |###### ## #####################
     40% |###############################
         +---------+---------+---------+---------+
         0         10:00     20:00     30:00     40:00
          wwwwws ss sss               ccc

    w = "warm-up" locked
    s = "step" locked
    c = "cool-down" locked
    `
  with_tool(() => {
    expect run_command("fit - 20m --ladders", input: skyline)
      == refused(1, "this can't fit in 20:00: the shortest safe version found is 21:00")
    expect run_command("fit - 21m --ladders", input: skyline).exit_code == 0
    expect run_command("fit - 21m", input: skyline)
      == refused(1, "this can't fit in 21:00: the shortest safe version found is 31:00")
  })
}
