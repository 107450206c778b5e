#!/bin/sh
# Runs the built program on 2,000 intervals that all repeat, which is the slowest kind to fold.
set -e

awk 'BEGIN {
  for (set = 0; set < 100; set++) {
    for (rep = 0; rep < 10; rep++) { top = top "# "; bottom = bottom "##" }
    top = top "  "; bottom = bottom "##"
  }
  print "150% |" top; print " 40% |" bottom; print "     +---------+"; print "     0         5:00"
}' > large.sky
awk 'BEGIN { for (n = 1; n <= 1000; n++) print "Client " n ": " n " W" }' > clients.txt

cat > expected <<'END'
Workout, 18:20:00
  100 sets of:
    10 reps of:
      0:30 at 150%
      between reps: 0:30 at 40%
    1:30 at 40%
END
"$PROGRAM" steps large.sky > out
diff expected out

[ "$("$PROGRAM" steps large.sky --flat | wc -l)" -eq 2001 ]
[ "$("$PROGRAM" steps large.sky --clients clients.txt | grep -c '100 sets of')" -eq 1000 ]

cat > expected <<'END'
Workout, 5:57:00
  51 sets of:
    6 reps of:
      0:30 at 150%
      between reps: 0:30 at 40%
    1:30 at 40%
END
"$PROGRAM" fit large.sky 6h > short.sky
"$PROGRAM" steps short.sky > out
diff expected out

# 100 sets of a pyramid of ten rungs are 2,000 intervals too.
awk 'BEGIN {
  split("1 2 3 4 5 5 4 3 2 1", widths)
  for (set = 0; set < 100; set++) {
    for (rung = 1; rung <= 10; rung++) {
      top = top substr("#####", 1, widths[rung]) " "
      bottom = bottom substr("######", 1, widths[rung] + 1)
    }
    top = top "  "; bottom = bottom "##"
  }
  print "150% |" top; print " 40% |" bottom; print "     +---------+"; print "     0         5:00"
}' > pyramids.sky

cat > expected <<'END'
Workout, 6:00:00
  45 sets of:
    pyramid of 5 rungs:
      0:30, 1:00, 1:30, 1:00, 0:30 at 150%
      between rungs: 0:30 at 40%
    1:30 at 40%
END
"$PROGRAM" steps pyramids.sky --ladders | grep -q 'pyramid of 10 rungs'
"$PROGRAM" fit pyramids.sky 6h --ladders > short.sky
"$PROGRAM" steps short.sky --ladders > out
diff expected out

# 500 drills with a walk after each, and then 500 sprints, are 2,000 intervals again.
awk 'BEGIN {
  for (rep = 0; rep < 500; rep++) { top = top "  "; middle = middle "# "; letters = letters "d " }
  for (rep = 0; rep < 500; rep++) { top = top "# "; middle = middle "# "; bottom = bottom "####" }
  print "150% |" top; print " 60% |" middle; print " 40% |" bottom
  print "     +---------+"; print "     0         5:00"; print "      " letters
  print "d = \"drills\""
}' > drills.sky

cat > expected <<'END'
Workout, 6:00:00
  240 reps of:
    0:30 at 40%
  240 reps of:
    0:30 at 150%
    0:30 at 40%
END
"$PROGRAM" fit drills.sky 6h --skip drills > short.sky
[ "$(grep -c '0:30 drills skipped$' short.sky)" -eq 500 ]
"$PROGRAM" steps short.sky > out
diff expected out

# 2,000 easy stretches share a cut. Half can spare one column and half two, so only the longer lose.
awk 'BEGIN {
  for (rep = 0; rep < 1000; rep++) {
    top = top " ##"; bottom = bottom "###"; letters = letters "eee"
  }
  print " 60% |" top; print " 40% |" bottom; print "     +---------+"; print "     0         5:00"
  print "      " letters; print "e = easy"
}' > easy.sky

cat > expected <<'END'
Workout, 16:40:00
  1000 reps of:
    0:30 at 40% [easy]
    0:30 at 60% [easy]
END
"$PROGRAM" fit easy.sky 16h40m > short.sky
"$PROGRAM" steps short.sky > out
diff expected out
