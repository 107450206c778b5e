# Reviews

Each review describes the program as it was then. Bugs 1 to 4 have since been fixed, and a ramp
that's filled in with slashes is now refused. The other points for the owner still stand.

## 2027-01-09, at 140e63c, after `--skip` was added

One bug was found.

### Bug 1: `fit` swaps a ramped recovery for a harder one

```
110% |#  ###  ##  #
 70% |######\ ##\ #
 45% |#######\###\#
 20% |#############
     +---------+
     0         10:00
```

This is an opener, 2:00 at 70%, and a ladder of 3:00, 2:00 and 1:00 whose recoveries ramp from 70%
down to 20%. Run `skyline fit FILE 10m --ladders`.

- **Right answer:** 10:00, in which the 3:00 rung goes and the ramp before the 2:00 rung stays. By
  rule 3 of NOTES.md, what's left between two hard intervals is as long and as easy as the recovery
  drawn before the second. A level 70% isn't as easy as a ramp from 70% down to 20%. With a level
  45% in place of each ramp, which is the same on average, `fit` does keep that recovery.
- **What it did:** exit code 0 and an 8:00 session. That ramp is gone, although the slot had room
  for it, so the 2:00 rung follows the opener with only 2:00 at 70% between them. The only comment
  is `3 rungs cut to 2`.

It also happens without `--ladders`:

```
150% |#          #
110% |#  ##  ##  #
 70% |#####\ #####
 45% |######\#####
 20% |############
     +---------+
     0         10:00
```

- **Right answer** to `skyline fit FILE 8m`: a refusal that names 12:00, as there is with a level
  45% in place of the ramp. Whichever rep stays would lose the ramp that was drawn beside it.
- **What it did:** exit code 0 and `2 reps cut to 1`. The rep has 2:00 at 70% on both sides, and the
  session never drops below 70%.

### For the owner to decide

README.md or NOTES.md already allows each of these. All were seen, and each could hurt a user.

- **A time where longer is harder is taken as a pace.** `Ana: 1:30 plank` gets 1:00 at 150% and 2:09
  at 70%, with no warning. `95 Sekunden/kg` runs backward too.
- **A short distance can be read as minutes.** `s = 50m` under a 5:00 block gives 50:00 at 110%.
- **A ramp over uneven rows can be far harder than it looks.** One slash in each of the rows 40%,
  50%, 60% and 150% is an even ramp to 150%, so it's at 113% where the drawing shows 60%.
- **Work just under the hard level can lose all of its recovery.** Four 5:00 efforts at 75%, with
  2:00 marked easy between them, become 20:00 without a break in a slot of `20m`.
- **Skipping can cost a slot.** 2:00 drills, a 3:00 easier walk and 2:00 drills fit in `2m`, but are
  refused with `--skip drills`. This was only seen in sessions with nothing hard in them.
- **With `--ladders`, `fit` can refuse a slot that a safe cut would meet.** That happened in 21 of
  about 38,000 generated sessions. In those that I read, a ladder and two or more repeats were close
  together, and the time named was from 1:00 to 6:00 too long.
- **The two open questions in NOTES.md** behave as they say. `--skip jog` is refused if one jog is
  between sprints, even if another is the jog home. A 5:00 jog at 60%, 2:00 drills at 70%, the same
  jog and a 1:00 sprint are refused `6m` with `--skip drills`, but fit it if redrawn without them.

### What was tried, and held

- About 10,000 generated sessions at several slots, with and without `--skip` and `--ladders`. None
  crashed, came out empty or ran over. The time that a refusal named was always met, and no shorter
  slot that was tried was.
- An exhaustive search, written apart from the program, on tens of thousands of sessions with
  repeats, ladders and skipped names. Without `--ladders` it found no needless refusal. Either way
  it found no round or rung that could be put back, and no wrong count in a comment.
- 30,000 random pictures with ramps, exact labels and odd names, of which about 18,000 were accepted
  and fitted. Every new skyline read back.
- Names to skip with commas, a leading dash, spaces, `ß`, a decomposed accent and invalid UTF-8.
- Files with a byte order mark, CRLF, the same drawing twice, or their end cut off. A full disk on
  output, and `fit` piped into itself and into `steps`.
- Ten shapes of session of about 1,000 intervals. No command took over 0.2 s.

## 2027-01-09, at d668700, a second look

This review looked at what the one above didn't: how a cut is shared, letters, printed instructions,
clients and the command line. It found three more bugs. Bug 1 is still open.

### Bug 2: with double-width letters, `fit` cuts a locked warm-up

```
110% |                    ##  ##  ##
 60% |##########          ##  ##  ##
 40% |##############################
     +---------+---------+---------+
     0         10:00     20:00     30:00
      热热热热热松松松松松

热 = "warm-up" locked
松 = "spin" easy
```

A terminal or a monospaced editor gives each of these letters two columns. So 热 is under all of the
10:00 at 60%, and 松 is under all of the 10:00 at 40%. Run `skyline fit FILE 25m`.

- **Right answer:** the warm-up stays whole and the spin is trimmed to 5:00, as happens with ten `w`
  and ten `e` in their place. Refusing the drawing would be right too. Letters "label the blocks
  above them" (README.md), a locked warm-up always stays whole (SPEC.md), and a drawing that could
  be misread is refused (NOTES.md).
- **What it did:** exit code 0 and `at 5:00, 5:00 spin left out`. That's the second half of the
  warm-up, and the real spin is untouched. `steps` misreads it in the same way, as a 5:00 warm-up, a
  5:00 spin at 60% and an unnamed 10:00 at 40%.

### Bug 3: short easy stretches take the whole cut, if they come before a long one

```
110% |      #####
 60% |# # # #####
 50% |# # # ###################################
 40% |#########################################
     +---------+---------+---------+---------+
     0         10:00     20:00     30:00     40:00
      dddddd     hhhhhhhhhhhhhhhhhhhhhhhhhhhhhh

d = "drills" easy
h = "ride home" easy
```

Run `skyline fit FILE 35m`, which has to cut 6:00.

- **Right answer:** the drills lose 1:00 between them, and the ride home loses 5:00. NOTES.md says
  that easy stretches "share a cut in proportion to what each can spare, in whole columns". They can
  spare 6:00 and 30:00, and the ride's share is exactly five columns. With the ride drawn first and
  the drills last, that's what `fit` gives.
- **What it did:** exit code 0, with all six drills `left out` and the ride home still 30:00. The
  session now starts at 110%, with nothing before it.

### Bug 4: a redrawn skyline can give one block's letter to another

```
150% |   #
110% |## # #
 40% |######
     +---------+
     0         10:00
      tt s s

t = 2:00
s = 20s
```

Run `skyline fit FILE 1h`. This one is minor, since the intervals are right.

- **Right answer:** the sprints are still `s`. NOTES.md says that a redrawn skyline keeps the
  coach's letters, and that a session that already fits is redrawn unchanged.
- **What it did:** both sprints have `t` under them, with `t = 0:20`, and there's no `s`. In another
  drawing, with `w = locked` under the warm-up and `c = locked` under the cool-down, both came back
  as `w`.

### For the owner to decide

README.md or NOTES.md allows each of these, or says nothing. All were seen.

- **A ramp that's filled in with slashes becomes several ramps.** A triangle of `/`, `//` and `///`
  over rows of 80%, 60% and 40% is three ramps that each start from 0%, with no warning.
- **A `max` that's easier than the baseline is accepted.** A runner who means "no slower than" by
  `4:30 /km, max 6:00` gets sprints at 6:00 /km. With `250 W, max 90`, every target is 90 W.
- **Without a `max`, a target can be impossible.** At 150%, `168 bpm` gives 252 bpm, and `7 RPE`
  gives 10.5 RPE.
- **A `max` can't have more decimal places than its targets, or a unit.** `4 W/kg, max 5.25` and
  `250 W, max 300 W` each get the whole file refused, by a message that doesn't say why.
- **A second `--only` silently replaces the first,** although `--skip` adds up. `--only Ana --only
  Ben` writes just Ben's copy.
- **README.md's worst case, "about a minute" for 7,000 intervals, is low.** Here 7,000 equal
  intervals took two minutes and 1.5 GB, and alternating ones about a minute. No real session is
  that long.

### What was tried, and held

- About 6,400 generated sessions of up to 300 intervals, with nested repeats, ladders, ramps, rests,
  names and marks. Each was printed folded, with `--ladders` and with `--flat`, for the coach, a
  pace and a W/kg with a max. A separate program unfolded the printed text, and always got the
  intervals that were drawn, with the right targets.
- For about 5,100 of those, a separate search found no folding with fewer intervals written out.
- Files given by a link, a pipe or `/dev/stdin`, a folder, a missing file, and `-` for both files.
- A list of clients with a byte order mark and CRLF, titles with emoji or Persian, and 13 odd slots.
- Six shapes of session at 1,000 intervals, none of which took over 0.3 s, and again at 7,000.
