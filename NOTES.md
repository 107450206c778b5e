# Notes

## Open questions about the spec

- **What is hard?** The spec doesn't say. Here it's an interval that reaches 80% of baseline,
  unless the drawing sets another level. The default is low on purpose, as it protects more.
- **What is the recovery between two hard intervals once those between them are gone?** Here it's one
  that was drawn there between two intervals just like them, and it's whole. It also has to be as
  long and as easy as both the one drawn after the first and the one drawn before the second. A
  round that can't go without breaking that stays.
- **May a stretch that's marked easy be trimmed between two hard intervals?** Here it may not, since
  it's their recovery. So only easy stretches before the first and after the last are trimmed.
- **Does "never raises the effort" cover the session's average?** Here it doesn't, since trimming
  any easy stretch raises that. It covers each interval and each recovery.

## Rules that must always hold

1. Unfolding the written repeats gives exactly the intervals that I drew, to the second.
2. Shortening never raises an effort, and never adds, lengthens or reorders anything.
3. Shortening never cuts the recovery between two hard intervals that remain.
4. A locked warm-up or cool-down always stays whole.
5. A shortened session fits its slot, or I'm told that it can't.
6. The new skyline reads back as exactly the shortened session.
7. A client's targets come from their own baseline, and more effort never gives an easier target.
