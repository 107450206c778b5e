# Reviews

## 2027-01-09, at 140e63c, after `--skip` was added

One bug was found.

### Bug 1: `fit` swaps a ramped recovery for a harder one

```
110% |#  ###  ##  #
 70% |######\ ##\ #
 45% |#######\###\#
 20% |#############
     +---------+
     0         10:00
```

This is an opener, 2:00 at 70%, and a ladder of 3:00, 2:00 and 1:00 whose recoveries ramp from 70%
down to 20%. Run `skyline fit FILE 10m --ladders`.

- **Right answer:** 10:00, in which the 3:00 rung goes and the ramp before the 2:00 rung stays. By
  rule 3 of NOTES.md, what's left between two hard intervals is as long and as easy as the recovery
  drawn before the second. A level 70% isn't as easy as a ramp from 70% down to 20%. With a level
  45% in place of each ramp, which is the same on average, `fit` does keep that recovery.
- **What it did:** exit code 0 and an 8:00 session. That ramp is gone, although the slot had room
  for it, so the 2:00 rung follows the opener with only 2:00 at 70% between them. The only comment
  is `3 rungs cut to 2`.

It also happens without `--ladders`:

```
150% |#          #
110% |#  ##  ##  #
 70% |#####\ #####
 45% |######\#####
 20% |############
     +---------+
     0         10:00
```

- **Right answer** to `skyline fit FILE 8m`: a refusal that names 12:00, as there is with a level
  45% in place of the ramp. Whichever rep stays would lose the ramp that was drawn beside it.
- **What it did:** exit code 0 and `2 reps cut to 1`. The rep has 2:00 at 70% on both sides, and the
  session never drops below 70%.

### For the owner to decide

README.md or NOTES.md already allows each of these. All were seen, and each could hurt a user.

- **A time where longer is harder is taken as a pace.** `Ana: 1:30 plank` gets 1:00 at 150% and 2:09
  at 70%, with no warning. `95 Sekunden/kg` runs backward too.
- **A short distance can be read as minutes.** `s = 50m` under a 5:00 block gives 50:00 at 110%.
- **A ramp over uneven rows can be far harder than it looks.** One slash in each of the rows 40%,
  50%, 60% and 150% is an even ramp to 150%, so it's at 113% where the drawing shows 60%.
- **Work just under the hard level can lose all of its recovery.** Four 5:00 efforts at 75%, with
  2:00 marked easy between them, become 20:00 without a break in a slot of `20m`.
- **Skipping can cost a slot.** 2:00 drills, a 3:00 easier walk and 2:00 drills fit in `2m`, but are
  refused with `--skip drills`. This was only seen in sessions with nothing hard in them.
- **With `--ladders`, `fit` can refuse a slot that a safe cut would meet.** That happened in 21 of
  about 38,000 generated sessions. In those that I read, a ladder and two or more repeats were close
  together, and the time named was from 1:00 to 6:00 too long.
- **The two open questions in NOTES.md** behave as they say. `--skip jog` is refused if one jog is
  between sprints, even if another is the jog home. A 5:00 jog at 60%, 2:00 drills at 70%, the same
  jog and a 1:00 sprint are refused `6m` with `--skip drills`, but fit it if redrawn without them.

### What was tried, and held

- About 10,000 generated sessions at several slots, with and without `--skip` and `--ladders`. None
  crashed, came out empty or ran over. The time that a refusal named was always met, and no shorter
  slot that was tried was.
- An exhaustive search, written apart from the program, on tens of thousands of sessions with
  repeats, ladders and skipped names. Without `--ladders` it found no needless refusal. Either way
  it found no round or rung that could be put back, and no wrong count in a comment.
- 30,000 random pictures with ramps, exact labels and odd names, of which about 18,000 were accepted
  and fitted. Every new skyline read back.
- Names to skip with commas, a leading dash, spaces, `ß`, a decomposed accent and invalid UTF-8.
- Files with a byte order mark, CRLF, the same drawing twice, or their end cut off. A full disk on
  output, and `fit` piped into itself and into `steps`.
- Ten shapes of session of about 1,000 intervals. No command took over 0.2 s.
