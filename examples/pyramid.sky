title: Pyramid

110% |         # ##  ###   ####    ###   ##  #
 60% |#####    # ##  ###   ####    ###   ##  #
 50% |########## ##  ###   ####    ###   ##  ####
 40% |###########################################
     +---------+---------+---------+---------+---------+
     0         10:00     20:00     30:00     40:00     50:00
      wwwwweeee                               ccc

w = "warm-up" locked
e = "spin" easy min 1:00
c = "cool-down" locked
