# Notes

## Rules that must always hold

1. Unfolding the written ladders and repeats gives exactly the intervals that I drew, to the second.
2. Shortening never raises an effort, and never adds, lengthens or reorders anything. That covers
   each interval and each recovery, and not the session's average, which any trimming can raise.
   Rule 3 has the one exception, for a recovery where rungs go.
3. Shortening never cuts the recovery between two hard intervals that remain.
   - An interval is hard if it reaches 80% of baseline, unless the drawing sets another level. Below
     that nothing is protected: four efforts at 75% can lose all of the easy time between them.
   - Once the hard intervals between two others are gone, their recovery is one that was drawn there
     between two intervals just like them, and it's whole. It's as long and as easy as both the one
     drawn after the first and the one drawn before the second. A round that can't go without
     breaking that stays.
   - Only where rungs go, it needn't be a single one that was drawn between two such intervals, so
     it can be longer than any that was drawn. It's still as long and as easy as both of those.
   - "As easy" means at least as much time at or below every effort, with a ramp's time spread
     evenly between its ends. So the same ramp, as long or longer, always counts.
   - A stretch between two hard intervals isn't trimmed or skipped, even if it's marked easy.
4. A locked warm-up or cool-down always stays whole.
5. A shortened session fits its slot, with stretches skipped or not, or I'm told that it can't.
6. The new skyline reads back as exactly the shortened session, with the same hard level.
7. A client's targets come from their own baseline, and more effort never gives an easier target. A
   baseline that doesn't say which way it runs is refused.
8. Shortening removes only whole rounds, time from easy stretches, the stretches that I named with
   `--skip` and, with `--ladders`, rungs and their recoveries. Every repeat keeps a round, less
   what's skipped from it, and no kind of hard interval disappears but a rung.
9. A slot that skipping and trimming alone can meet is never refused, and costs no round or rung.
10. A ladder loses only its biggest rungs, and the same ones in every set. Those that remain are
    whole and in order, and none is bigger than one that went. One always stays.
11. A slot that's met without `--ladders` is never refused with it. A ladder with a locked rung or
    recovery loses nothing, except that a pyramid loses half of its doubled top if the slot would
    otherwise be refused. `fit` then gives just what it gives without `--ladders`.
12. A stretch that I named is left out whole, even if the session already fits, and freed time never
    brings it back. If what's left fits the slot, nothing else goes or changes.
13. Each easy stretch's cut is less than a column away from its exact share, wherever it's drawn.
    That share is in proportion to what it can spare. Each first loses its share rounded down to
    whole columns. They're then taken in order of how much that rounding dropped, most first, and
    the earlier of equals first. Each loses one more column, or less if that's all that it can spare
    or all that's still over. So those in the rounds of a repeat can end up with different lengths.

## Other rules that a user would notice

### Reading a skyline

- The time axis is a scale. A label's exact time replaces its block's width, and what follows moves
  earlier or later, so the axis can drift from the clock.
- Slashes that join up are one even ramp. It's refused if it bends away from a straight line by more
  than both a column and half a row, unless each part has its own letter.
- A ramp that's straight on the page rises evenly from end to end, even across uneven rows. So over
  rows of 40%, 50%, 60% and 150%, it's at 113% where it crosses the 60% line.
- A change of letter starts a new interval, and a letter beside a column that has none counts as a
  change. Partway along a row of slashes, it's refused unless both letters give an exact effort.
- A drawing that could be misread is refused, with its line: a floating mark, a tab, axis times that
  disagree, a letter under only part of a block, or a label that's unused or has an unknown word.
- A letter that isn't one column wide is reported at the line that defines it, or else under the
  skyline. One whose width depends on the terminal counts as one column.
- Letters that run past the last mark add a rest, with that label.
- Only `locked` locks. The name "warm-up" doesn't, and any interval may be locked.
- A stretch can't be both easy and hard. A ramp is hard if either of its ends is.
- Times are whole seconds and efforts are whole percents. So that nothing overflows, a time is at
  most a billion seconds, an effort a million percent, and a baseline a billion of its last place.

### Repeats and ladders

- Intervals only fold together if their names and marks match too, whatever their letters.
- Up to three intervals can go between rounds. None may be hard, and each is easier than the round's
  peak.
- Repeats are found before ladders, except that a pyramid keeps its doubled top. Ladders are found
  in what's left, inside a round too: from the left, each as long as it can be.
- Two rungs are equal if their times and efforts are, whatever their names. Recoveries whose `min`s
  differ don't differ only in time.

### Shortening

- Time that's freed by removing a round goes back to the easy stretches.
- A trimmed ramp keeps the efforts at both of its ends.
- An easy stretch can go along with a round that it's part of, whatever its `min`.
- A repeat with nothing hard in it loses no rounds if it's drawn between hard intervals.
- Where rungs go from between two that remain, the longer of the recoveries next to those two stays.
- Rungs that go from an end take their recoveries along. If hard work remains on that side, the
  recovery next to the nearest remaining rung stays, unless what's left between is already as long
  and as easy. That's decided in each set, so the last set can differ from the others.
- When two ladders lose the ends that face each other, and either recovery would make the other
  needless, the longer stays, or the earlier of equals.

### Skipping

- A name for `--skip` is matched as a client's is, so spaces at its ends don't count, and one that's
  only spaces is empty. Of several bad names, the first is reported.
- Rounds and rungs go only from the repeats and ladders of the original. So skipping makes no new
  repeats, as when two equal jogs meet once the drills between them are gone, and `fit` can refuse a
  slot that it would meet if the skyline were redrawn without the drills. What's between skipped
  rounds stays if there's room, and can otherwise go along with them, unless that would leave no
  session at all.
- Each skipped interval gets its own comment, even if its round goes too, or one letter covers
  several.

### Redrawing

- A redrawn skyline keeps the coach's scale and rows, but not their comments. Its scale is made
  coarser if its time would need more columns than both 120 and the original.
- Where blocks that shared a letter now need different ones, the first keeps it, as do any that can
  share its label, and the others get ones that I didn't use. A letter that's no longer needed may
  go.

### Clients

- A pace is scaled by speed, so 200% takes half the time.
- A unit is a rate if it's divided only by times, `kg`, `lb` or `l`, and doesn't start with what may
  be a time (`secs/kg`). The `m` of `m/s` is meters. The word before the `/` needn't be listed, so a
  time that the program doesn't know, as in `95 Sekunden/kg`, is taken to rise with the effort.
- A colon that could be part of a time doesn't end a client's name, so `Lane 4:30 W` needs a space.
- A unit is one word. A number in it has to start it or follow a `/`, as in `5k` or `/100m`.
- Targets in W, watts, bpm, rpm or spm have the baseline's decimal places. Other units, even `watt`,
  get at least one.
