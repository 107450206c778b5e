# skyline

`skyline` is a command for fitness coaches. You draw a workout in a text file as a skyline, where
width is time and height is effort. The command writes it out as timed instructions with the repeats
folded up, and can give each client targets from their own baseline. If there's less time than you
planned for, it shortens the session safely and draws the new skyline.

## Try it

Build it from the top of the project, and put out/ on your PATH:

```
stet release -o out/skyline
export PATH="$PWD/out:$PATH"
```

`skyline steps` turns a drawing into instructions. The next section shows the drawing that's used
here.

```
$ skyline steps examples/sprints.sky
Tuesday sprints, 36:00
  3:00 ramp from 40% to 70% - warm-up [locked]
  2:00 at 70% - warm-up [locked]
  3:00 at 55% - spin [easy]
  3 sets of:
    4 reps of:
      0:20 at 150% - sprint
      between reps: 1:00 at 40%
    between sets: 3:00 at 40%
  6:00 at 55% - ride home [easy]
  3:00 ramp from 55% to 25% - cool-down [locked]
```

The other command is `skyline fit`, which [fits a session to a shorter slot](#fit-a-shorter-slot).
Both read standard input if the file is `-`.

## Draw a workout

This is examples/sprints.sky:

```
title: Tuesday sprints

150% |                #  #  #  #      #  #  #  #      #  #  #  #
130% |                #  #  #  #      #  #  #  #      #  #  #  #
110% |                #  #  #  #      #  #  #  #      #  #  #  #
 90% |                #  #  #  #      #  #  #  #      #  #  #  #
 70% |   ///####      #  #  #  #      #  #  #  #      #  #  #  #
 55% |///##############  #  #  #      #  #  #  #      #  #  #  #############\\\
 40% |#########################################################################\\\
 25% |############################################################################
     +---------+---------+---------+---------+---------+---------+---------+---------+
     0         5:00      10:00     15:00     20:00     25:00     30:00     35:00     40:00
      wwwwwwwwwweeeeees  s  s  s      s  s  s  s      s  s  s  shhhhhhhhhhhhcccccc

w = "warm-up" locked
e = "spin" easy min 1m
s = "sprint" 20s
h = "ride home" easy
c = "cool-down" locked
```

- **Rows** are efforts, in percent of a client's baseline. Rows without a label are spaced evenly.
- **The time axis** needs at least one time under a `+`, which sets the seconds in a column. Write
  times as `45s`, `5m`, `1h30m` or `2:30`.
- **`#`** fills a block from the floor up. An empty column is a rest.
- **`/` and `\`** are ramps. A slash spans from the row below to its own. Put several side by side
  for a gentle ramp, or stack them for a steep one. A ramp is straight, so for a bend, give each
  part its own letter.
- **Fill in under a ramp with `#`,** and not with more slashes. Neighboring columns that have the
  same slash in the same row are refused if either has more than one slash, unless the letter under
  them changes there. So if they really are separate ramps, give each its own letter.
- **Letters** under the times label the blocks above them, and go under every column of a block.
  Each letter's line may have a `"name"`, an exact time (`20s`), an exact effort (`105%`, or
  `55%-75%` for a ramp), and either `locked` or `easy`. `easy min 1m` stops trimming at a minute.
  A letter has to be exactly one terminal column wide, so `é` and `ж` will do, but `热` is refused.
  Names and titles may have any letters.
- **`m` means minutes.** A distance belongs in the quoted name, as in `r = "400m" 1:30`. A label's
  time that's only a number and `m` is refused if it's more than ten times the width of a block or
  rest that it labels, but a distance within ten times that width is still taken as minutes. Other
  forms, such as `6:40:00`, can be any length, and so can a `min`.
- **`hard: 90%`** sets the effort that counts as hard, which is otherwise 80%. `//` starts a comment
  line.

## Write it out

In what `steps` writes, a `between` line isn't done after the last round. `--flat` lists every
interval with its start time, in place of the repeats.

`--clients FILE` writes a copy for each client, and `--only NAME` picks one. The file has lines such
as `Ana: 250 W`, `Ben: 4:30 /km` and `Chloé: 168 bpm, max 188`. Write a pace as m:ss,
so 95 seconds for 100 m is `1:35 /100m`.

A plain number needs a rate, such as `km/h`, `m/s` or `W/kg`, or one of these units, in any letter
case: `W`, `watt`, `watts`, `hp`, `bpm`, `rpm`, `spm`, `kph`, `kmh`, `mph`, `kg`, `lb`, `lbs`,
`reps`, `steps`, `cal`, `kcal`, `METs`, `RPE`, `level`, `%`, `°`. A pace can have any unit but those.
So `7:30 mile` is accepted, and `7.30 mile` and `4:30 W` are refused.

## Fit a shorter slot

`fit` trims the easy stretches, and removes rounds if that isn't enough. The easy stretches share
the cut in proportion to what each can spare.

```
$ skyline fit examples/sprints.sky 25m
// Shortened from 36:00 to 25:00, to fit in 25:00. In the original:
//   at 5:00, 3:00 spin trimmed to 1:00
//   at 8:00, 4 reps cut to 3 each time
//   at 27:00, 6:00 ride home trimmed to 1:00
title: Tuesday sprints

150% |            #  #  #      #  #  #      #  #  #
130% |            #  #  #      #  #  #      #  #  #
110% |            #  #  #      #  #  #      #  #  #
 90% |            #  #  #      #  #  #      #  #  #
 70% |   ///####  #  #  #      #  #  #      #  #  #
 55% |///##########  #  #      #  #  #      #  #  ###\\\
 40% |##################################################\\\
 25% |#####################################################
     +---------+---------+---------+---------+---------+---------+
     0         5:00      10:00     15:00     20:00     25:00     30:00
      wwwwwwwwwwees  s  s      s  s  s      s  s  shhcccccc

w = "warm-up" locked
e = "spin" easy min 1:00
s = "sprint" 0:20
h = "ride home" easy
c = "cool-down" locked
```

A block that still needs a letter keeps yours. One that needs a new letter gets one that you didn't
use. The result is a skyline file too, so you can save it or pass it on:

```
skyline fit examples/sprints.sky 25m | skyline steps - --clients examples/clients.txt --only Ben
```

## Skip a stretch

`--skip NAME` leaves out every stretch with that name, even if the session already fits. They
needn't be marked easy, and a `min` doesn't hold them back. Trimming, rounds and rungs then only
make up what's still over.

```
$ skyline fit examples/sprints.sky 28m --skip "ride home"
// Shortened from 36:00 to 28:00, to fit in 28:00. In the original:
//   at 5:00, 3:00 spin trimmed to 1:00
//   at 27:00, 6:00 ride home skipped
title: Tuesday sprints

150% |            #  #  #  #      #  #  #  #      #  #  #  #
130% |            #  #  #  #      #  #  #  #      #  #  #  #
110% |            #  #  #  #      #  #  #  #      #  #  #  #
 90% |            #  #  #  #      #  #  #  #      #  #  #  #
 70% |   ///####  #  #  #  #      #  #  #  #      #  #  #  #
 55% |///##########  #  #  #      #  #  #  #      #  #  #  #\\\
 40% |#########################################################\\\
 25% |############################################################
     +---------+---------+---------+---------+---------+---------+
     0         5:00      10:00     15:00     20:00     25:00     30:00
      wwwwwwwwwwees  s  s  s      s  s  s  s      s  s  s  scccccc

w = "warm-up" locked
e = "spin" easy min 1:00
s = "sprint" 0:20
c = "cool-down" locked
```

Give it once for each name. The whole name has to match, in any letter case. A name is a mistake in
the input if it's empty, if no interval has it, or if even one that has it is hard, locked or
between two hard intervals. So are names that would leave no session at all.

## Ladders and pyramids

With `--ladders`, `steps` writes out ladders and `fit` shortens them. `--flat` ignores it. This is
examples/pyramid.sky:

```
title: Pyramid

110% |         # ##  ###   ####    ###   ##  #
 60% |#####    # ##  ###   ####    ###   ##  #
 50% |########## ##  ###   ####    ###   ##  ####
 40% |###########################################
     +---------+---------+---------+---------+---------+
     0         10:00     20:00     30:00     40:00     50:00
      wwwwweeee                               ccc

w = "warm-up" locked
e = "spin" easy min 1:00
c = "cool-down" locked
```

```
$ skyline steps examples/pyramid.sky --ladders
Pyramid, 43:00
  5:00 at 60% - warm-up [locked]
  4:00 at 50% - spin [easy]
  pyramid of 7 rungs:
    1:00, 2:00, 3:00, 4:00, 3:00, 2:00, 1:00 at 110%
    between rungs: 1:00, 2:00, 3:00, 4:00, 3:00, 2:00 at 40%
  3:00 at 50% - cool-down [locked]
```

A ladder is three or more level, hard rungs, with one recovery between each two. The recoveries
aren't hard, and differ only in time. A rung is bigger if it's longer, or as long and harder. The
rungs keep getting bigger, or smaller, or in a pyramid, bigger and then smaller. Only a pyramid's
top may be two equal rungs.

An unrelated effort, such as an opener, can happen to fit that shape. Naming the recovery beside it
keeps it out of the ladder.

Once trimming isn't enough, `fit` removes rungs as it does rounds, starting with the biggest:

```
$ skyline fit examples/pyramid.sky 35m --ladders
// Shortened from 43:00 to 35:00, to fit in 35:00. In the original:
//   at 5:00, 4:00 spin trimmed to 3:00
//   at 9:00, 7 rungs cut to 6
title: Pyramid

110% |        # ##  ###    ###   ##  #
 60% |#####   # ##  ###    ###   ##  #
 50% |######### ##  ###    ###   ##  ####
 40% |###################################
     +---------+---------+---------+---------+
     0         10:00     20:00     30:00     40:00
      wwwwweee                        ccc

w = "warm-up" locked
e = "spin" easy min 1:00
c = "cool-down" locked
```

One rung always stays. A ladder with a locked rung or recovery loses nothing, with one exception: a
slot that's met without `--ladders` is never refused with it, and without it a pyramid's doubled top
is a repeat that can lose a round.

## Exit codes

| Code | Meaning |
|-|-|
| 0 | The command did its job. |
| 1 | The session can't be fitted to the slot. The message offers a longer time. |
| 2 | There's a mistake in the command line or in a file, or a file can't be read. |
| 3 | The output couldn't all be written. |
| 141 | The program that was reading the output closed its pipe. |

## Limits

- Folding 1,000 intervals takes a fraction of a second, but the time grows steeply after that, and
  most where they repeat. `steps` on 7,000 equal intervals takes about two minutes and 1.6 GB.
- `fit` doesn't try every combination of cuts. So it can refuse a slot that one of them would meet,
  or drop a round or a rung that one would keep. Such refusals have been seen with `--ladders`,
  where a ladder is close to several repeats.
- In a session with nothing hard in it, `--skip` can cost a slot that's met without it.
- A baseline that's written as m:ss is always a pace, so more effort gives less time. That's
  backward for a hold such as `1:30 plank`, and there's no warning.
- Without a `max`, a target can be impossible. At 150%, `168 bpm` gives 252 bpm.
- A `max` is the hardest target, even if it's easier than the baseline. So `4:30 /km, max 6:00`
  doesn't mean "no slower than 6:00", and puts the sprints at 6:00 /km.
- A `max` can't have a unit, or more decimal places than its targets. `250 W, max 300 W` and
  `4 W/kg, max 5.25` each get the whole file refused, by a message that doesn't say why.
- A second `--only` silently replaces the first.

## What's proved

The proofs cover runs that end without a crash. Except for those under "Reading", they start from
the intervals and baselines that were read. Reading them, and printing instructions and refusals,
are only tested.

### Instructions and targets

- Unfolding the ladders and repeats gives exactly the intervals that were read, to the second.
  Nothing hard is put between rounds.
- The number for a target is the nearest to that share of the baseline, or the client's max if it
  would pass that. More effort never gives an easier one, given that the baseline was rightly read
  as a pace or not.

### What a shortened session keeps

- It fits its slot. It's made of the original intervals, in order, with none longer and no effort
  changed.
- Every locked interval stays whole. At least one of each kind of hard interval remains, unless it's
  in a ladder and `--ladders` is given.
- When `fit` prints a skyline, it was made from the session that was read, with that drawing's own
  hard level, the slot that was asked for and the names that were given.

### Recoveries

- If two hard intervals remain and none was drawn between them, everything between them stays whole.
- If the hard intervals between two others have gone, the recovery that's left is at least as long
  as the one drawn after the first, and the one drawn before the second. It's a whole recovery that
  was drawn there between two such intervals or, where rungs went, is made of whole intervals.
- That recovery is also as easy as those two: it has at least as much time at or below every effort,
  with a ramp's time spread evenly between its ends.

### What shortening removes

Shortening removes only these four things:

- It removes whole rounds of a repeat, with what's between them. Every repeat keeps a round, less
  what's skipped from it, and all of its sets keep the same number of reps.
- It trims stretches that are marked easy, down to their `min`. Each one's cut is less than one of
  the original's columns away from its exact share. Which way that's rounded is only tested.
- It leaves out the stretches named by `--skip`, and none with such a name remains.
- With `--ladders`, it removes rungs and the recoveries beside them. A ladder keeps a rung, and
  loses the same rungs in every set. Those that remain are whole, none is bigger than one that went,
  and of two equals the later goes first. That doesn't apply if `fit` has to ignore the ladders and
  remove only rounds, to meet a slot that's met without `--ladders`.

### When a slot is met or refused

- If what's left after skipping fits the slot, that's exactly the result. So without `--skip`, a
  session that already fits keeps every second.
- If it's enough to skip, and to trim the easy stretches before and after the hard work, the slot is
  never refused and no round or rung goes. Trimming never takes a session below its slot.
- A slot that's met without `--ladders` is met with it.
- When a slot is refused, the longer time that's offered is the length of some safe version, with
  the named stretches skipped.
- Names are refused in just the cases that are listed under "Skip a stretch", whatever the slot.

### Reading

- No spelling of a unit is read as a pace for one client, and as rising with the effort for another.
- A `locked` or `easy` label marks every interval that it's put on, however many there are. Reading
  that word, and finding the intervals above its letter, are only tested.

## What's checked on every run

- `fit` reads its new skyline back before it prints it. If that doesn't give exactly the shortened
  intervals and the same hard level, it crashes and prints no skyline. That this never happens is
  only tested.
- `fit` would crash sooner than take a rung from a written ladder that has a lock. That its search
  never asks for one is only tested.

## What's only tested

The tests check these, but no proof does.

- Skylines, labels, slots and baselines are read rightly. That includes which units go with a pace
  and which with a plain number, and refusing wide letters and ramps that are filled in with
  slashes.
- `steps` folds the session that it read, the folding is the shortest, and the printed instructions
  say what was folded.
- Each client's copy has their own targets, flat or folded, and the numbers are written rightly.
- The right intervals make up a ladder, and the right recoveries stay beside a lost rung.
- Names match in any letter case.
- `fit` passes on a refused slot or name with the right message and exit code, and refuses nothing
  else that it can read.
- Removing rounds after skipping always leaves some session. A slot that's met without `--skip` is
  met with it, apart from the limits above.
- The comments above a new skyline say what changed, and it keeps the coach's title, scale, rows and
  letters.
- `fit` finds a way when rounds or rungs have to go, removes no more of them than it has to, thins
  repeats and ladders evenly, and meets the time that a refusal named. It's compared with an
  exhaustive search on one and two blocks of repeats, and on ladders among other work. Elsewhere it
  can fall short, as the limits above say.
