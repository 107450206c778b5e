# skyline

Reads a workout that's drawn as a skyline, and writes it out as timed intervals with its repeats
folded up. It gives each client their own targets, and can refit the session to a shorter slot.

Build it with `stet release -o out/skyline`, and put out/ on your PATH.

## Draw a workout

This is examples/sprints.sky:

```
title: Tuesday sprints

150% |                #  #  #  #      #  #  #  #      #  #  #  #
130% |                #  #  #  #      #  #  #  #      #  #  #  #
110% |                #  #  #  #      #  #  #  #      #  #  #  #
 90% |                #  #  #  #      #  #  #  #      #  #  #  #
 70% |   ///####      #  #  #  #      #  #  #  #      #  #  #  #
 55% |///##############  #  #  #      #  #  #  #      #  #  #  #############\\\
 40% |#########################################################################\\\
 25% |############################################################################
     +---------+---------+---------+---------+---------+---------+---------+---------+
     0         5:00      10:00     15:00     20:00     25:00     30:00     35:00     40:00
      wwwwwwwwwweeeeees  s  s  s      s  s  s  s      s  s  s  shhhhhhhhhhhhcccccc

w = "warm-up" locked
e = "spin" easy min 1m
s = "sprint" 20s
h = "ride home" easy
c = "cool-down" locked
```

- **Rows** are efforts, in percent of a client's baseline. Rows without a label are spaced evenly.
- **The time axis** needs at least one time under a `+`, which sets the seconds in a column. Write
  times as `45s`, `5m`, `1h30m` or `2:30`.
- **`#`** fills a block from the floor up. An empty column is a rest.
- **`/` and `\`** are ramps. A slash spans from the row below to its own. Put several side by side
  for a gentle ramp, or stack them for a steep one.
- **Letters** under the times label the blocks above them, and go under every column of a block.
  Each letter's line may have a `"name"`, an exact time (`20s`), an exact effort (`105%`, or
  `55%-75%` for a ramp), and either `locked` or `easy`. `easy min 1m` stops trimming at a minute.
- **`hard: 90%`** sets the effort that counts as hard, which is otherwise 80%. `//` starts a comment
  line.

## Write it out

```
$ skyline steps examples/sprints.sky
Tuesday sprints, 36:00
  3:00 ramp from 40% to 70% - warm-up [locked]
  2:00 at 70% - warm-up [locked]
  3:00 at 55% - spin [easy]
  3 sets of:
    4 reps of:
      0:20 at 150% - sprint
      between reps: 1:00 at 40%
    between sets: 3:00 at 40%
  6:00 at 55% - ride home [easy]
  3:00 ramp from 55% to 25% - cool-down [locked]
```

A `between` line isn't done after the last round. `--flat` lists every interval with its start time.

`--clients FILE` writes a copy for each client, and `--only NAME` picks one. The file has lines such
as `Ana: 250 W`, `Ben: 4:30 /km` and `Chloé: 168 bpm, max 188`.

## Fit a shorter slot

`fit` trims the easy stretches, and removes rounds if that isn't enough.

```
$ skyline fit examples/sprints.sky 25m
// Shortened from 36:00 to 25:00, to fit in 25:00. In the original:
//   at 5:00, 3:00 spin trimmed to 1:00
//   at 8:00, 4 reps cut to 3 each time
//   at 27:00, 6:00 ride home trimmed to 1:00
title: Tuesday sprints

150% |            #  #  #      #  #  #      #  #  #
130% |            #  #  #      #  #  #      #  #  #
110% |            #  #  #      #  #  #      #  #  #
 90% |            #  #  #      #  #  #      #  #  #
 70% |   ///####  #  #  #      #  #  #      #  #  #
 55% |///##########  #  #      #  #  #      #  #  ###\\\
 40% |##################################################\\\
 25% |#####################################################
     +---------+---------+---------+---------+---------+---------+
     0         5:00      10:00     15:00     20:00     25:00     30:00
      wwwwwwwwwwees  s  s      s  s  s      s  s  shhcccccc

w = "warm-up" locked
e = "spin" easy min 1:00
s = "sprint" 0:20
h = "ride home" easy
c = "cool-down" locked
```

That's a skyline file too, so you can save it or pass it on:

```
skyline fit examples/sprints.sky 25m | skyline steps - --clients examples/clients.txt --only Ben
```

The exit code is 1 if the session can't be fitted, 2 for a mistake in the input, and 3 if output was
lost. Folding 1,000 intervals takes a fraction of a second. At worst, 7,000 take about a minute and
over 1 GB.

## What's proved

- Unfolding the repeats gives exactly the intervals that were read, to the second.
- A shortened session fits its slot. It's made of the original intervals, in order, with none longer
  and no effort changed. Only those marked easy are trimmed.
- Every locked interval stays whole.
- If two hard intervals remain and none was drawn between them, everything between them stays whole.
  If those between them have gone, what's left is a whole recovery that was drawn there between two
  such intervals. It's at least as long and as easy as the ones drawn next to each of them. (Each
  removal of rounds is tried against a check that's proved to match this rule.)
- The number for a target is the nearest to that share of the baseline, or the client's max if it
  would pass that. More effort never gives an easier one.

## What's only tested

- Reading skylines, labels and baselines, and giving each client the right copy.
- That the printed instructions say what was folded, and that the folding is the shortest.
- That the new skyline reads back as exactly the shortened session.
- That `fit` finds a way when there is one, thins repeats evenly and keeps a round of each. With
  several blocks of repeats it doesn't try every combination of cuts, so it could refuse a slot that
  one of them would meet.
