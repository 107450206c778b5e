#!/bin/sh
# Tests the output and exit codes of the built program, $PROGRAM. It runs in an empty folder.
set -e

# Runs a command, saves what it prints in the files out and err, and checks its exit code.
expect_exit() {
  expected_code=$1
  shift
  code=0
  "$@" > out 2> err || code=$?
  if [ "$code" != "$expected_code" ]; then
    echo "$*: expected exit code $expected_code, but got $code: $(cat err)"
    exit 1
  fi
}

expect_text() {
  grep -qF -- "$2" "$1" || { echo "expected '$2' in $1, but got: $(cat "$1")"; exit 1; }
}

cat > hill.sky <<'END'
title: Hill
120% |    # # #
 50% |#############
     +---------+
     0         5:00
      wwww     eeee

w = "warm-up" locked
e = easy
END
echo 'Ana: 200 W' > clients.txt

cat > expected <<'END'
Hill, 3:45, for Ana (100% is 200 W)
  2:00 at 100 W - warm-up [locked]
  2 reps of:
    0:30 at 240 W
    between reps: 0:30 at 100 W
  0:15 at 100 W [easy]
END
"$PROGRAM" fit hill.sky 3:45 | expect_exit 0 "$PROGRAM" steps - --clients clients.txt
diff expected out

expect_exit 1 "$PROGRAM" fit hill.sky 2m
expect_text err 'the shortest safe version found is 2:30'

expect_exit 2 "$PROGRAM" steps missing
expect_text err 'no such file or folder'

expect_exit 2 "$PROGRAM" steps - --clients - < hill.sky

if [ -w /dev/full ]; then
  expect_exit 3 sh -c '"$PROGRAM" fit hill.sky 3:45 > /dev/full'
  expect_text err 'the output is incomplete'
fi

expect_exit 0 "$PROGRAM" --help
expect_text out usage
