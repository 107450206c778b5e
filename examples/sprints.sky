title: Tuesday sprints

150% |                #  #  #  #      #  #  #  #      #  #  #  #
130% |                #  #  #  #      #  #  #  #      #  #  #  #
110% |                #  #  #  #      #  #  #  #      #  #  #  #
 90% |                #  #  #  #      #  #  #  #      #  #  #  #
 70% |   ///####      #  #  #  #      #  #  #  #      #  #  #  #
 55% |///##############  #  #  #      #  #  #  #      #  #  #  #############\\\
 40% |#########################################################################\\\
 25% |############################################################################
     +---------+---------+---------+---------+---------+---------+---------+---------+
     0         5:00      10:00     15:00     20:00     25:00     30:00     35:00     40:00
      wwwwwwwwwweeeeees  s  s  s      s  s  s  s      s  s  s  shhhhhhhhhhhhcccccc

w = "warm-up" locked
e = "spin" easy min 1m
s = "sprint" 20s
h = "ride home" easy
c = "cool-down" locked
