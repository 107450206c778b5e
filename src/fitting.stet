// Refits a session to a shorter slot.
import ./cut_sites { Site }
import ./remains { all_seconds, is_cut_from, locked_ones, shorten, shortened }
import ./repeats { Step, in_ladders, unfolded }
import ./rungs { RungCut, is_cut_by_rungs, loses_no_rung }
import ./safety { is_safe }
import ./skipping { CannotSkip, after_skipping, can_skip, is_named, skip }
import ./thinning { Search, Thinned, is_safe_cut }
import ./trimming { fully_trimmed, is_trimmed_evenly, is_trimmed_from }
import ./units { Effort, Length, clock }
import ./workout { Interval, Workout, total_seconds }

pub data Fitted {
  intervals: List<Interval>,
  kept: List<Int>,     // The seconds that remain of each drawn interval.
  untrimmed: RungCut,  // The same, with rounds and rungs removed but nothing skipped or trimmed.
  changes: List<Text>,
}

// The workout to draw in place of `original`. Each interval that remains still has its own letter.
pub fn Fitted.to_workout(self, original: Workout) -> Workout {
  Workout { ..original, intervals: @intervals, letters: original.letters_left(@kept) }
}

pub data DoesNotFit { shortest: Int }

// The hard work is the point of a session, so rounds and rungs only go if skipping and trimming
// aren't enough. They go from the session as it was drawn, so that skipping makes no new repeats.
pub fn fit(
  session: Workout,
  slot: Length,
  with_ladders: Bool = false,
  names_to_skip: [Text] = [],
) -> Fitted {
  spec drawn = session.intervals
  spec hard_from = session.hard_from
  spec skips = drawn.map(interval => is_named(interval, names_to_skip))
  spec plain = repeats.fold(drawn, hard_from)
  spec written = if with_ladders { repeats.find_ladders(plain, hard_from) } else { plain }

  // The result fits, is safe, and does no harm.
  claim if succeeds {
    total_seconds(result.intervals) <= slot
      and result.intervals == shortened(drawn, result.kept)
      and is_safe(drawn, result.kept, result.untrimmed.lost_rungs, hard_from)
      and does_no_harm(drawn, result.intervals, names_to_skip)
      and keeps_each_kind(drawn, result.intervals, hard_from, with_ladders, written)
  }

  // First whole rounds of the written repeats go, and the biggest rungs of the written ladders.
  // Ladders are only set aside if they don't meet the slot.
  claim if succeeds {
    (with_ladders or loses_no_rung(result.untrimmed))
      and (is_cut_by_rungs(written, result.untrimmed)
        or (plan(drawn, written, hard_from, skips, slot).shortest > slot
          and is_cut_by_rungs(plain, result.untrimmed)
          and loses_no_rung(result.untrimmed)))
  }

  // After that nothing goes but the named stretches, and time from those marked easy.
  claim if succeeds {
    is_trimmed_to_slot(session, after_skipping(skips, result.untrimmed.kept), result.kept, slot)
  }

  // A bad name is refused whatever the slot, and a good one never is.
  spec are_names_good = can_skip(drawn, hard_from, names_to_skip)
  claim (fails CannotSkip) == not are_names_good

  // If what's left after skipping fits, nothing else goes or changes.
  spec left = drawn.filter(interval => not is_named(interval, names_to_skip))
  claim if are_names_good and left.sum(interval => Int(interval.seconds)) <= slot {
    succeeds and result.intervals == left
  }

  // If skipping and trimming are enough, the slot is met and no round or rung goes.
  spec whole = all_seconds(drawn)
  claim if are_names_good
      and fully_trimmed(drawn, after_skipping(skips, whole), hard_from) <= slot {
    succeeds and result.untrimmed.kept == whole
  }

  // A slot that's met without ladders is met with them.
  spec is_met_without_ladders =
    are_names_good and plan(drawn, plain, hard_from, skips, slot).shortest <= slot
  claim if with_ladders {
    succeeds or not is_met_without_ladders
  } else {
    succeeds == is_met_without_ladders
  }

  // A refusal offers a longer time, which a safe version really takes.
  claim if fails DoesNotFit { shortest: offer } {
    offer > slot and any cut: RungCut {
      (is_safe_cut(drawn, written, hard_from, cut) or is_safe_cut(drawn, plain, hard_from, cut))
        and (with_ladders or loses_no_rung(cut))
        and fully_trimmed(drawn, after_skipping(skips, cut.kept), hard_from) == offer
    }
  }

  intervals = session.intervals
  skipped = skipping.choose(intervals, session.hard_from, names_to_skip)
  folded = repeats.fold(intervals, session.hard_from)
  Plan { steps, sites, thinned, shortest } = if with_ladders {
    plan_with_ladders(intervals, folded, session.hard_from, skipped, slot)
  } else {
    plan(intervals, folded, session.hard_from, skipped, slot)
  }

  proof skipping.what_is_left(drawn, names_to_skip)
  prove fully_trimmed(drawn, after_skipping(skips, whole), hard_from)
    <= after_skipping(skips, whole).sum()
  if shortest > slot { fail DoesNotFit { shortest } }

  unskipped = skip(skipped, thinned.cut.kept)
  proof skipping.stays_safe(drawn, skipped, thinned.cut.kept, thinned.cut.lost_rungs, hard_from)
  kept = trimming.trim(intervals, unskipped, session.hard_from, slot, session.scale)
  proof rungs.no_ladder_no_loss(steps, thinned.cut)
  prove every work in drawn {
    if work.is_hard(hard_from) and not in_ladders(steps).has(work) {
      shortened(drawn, kept).has(work)
    }
  } by {
    rungs.other_work_stays(steps, thinned.cut, hard_from, work)
    remains.still_there(drawn, thinned.cut.kept, kept, work, hard_from)
  }

  proof remains.all_left(drawn)
  proof skipping.none_is_named(drawn, kept, names_to_skip)
  changes = describe_changes(intervals, sites, thinned, skipped, kept)
  Fitted { intervals: shorten(intervals, kept), kept, untrimmed: thinned.cut, changes }
}

// Every locked interval is whole, nothing is longer or harder than it was drawn, and nothing has a
// name to skip. This says what mustn't happen to a client, so it doesn't rely on `kept`.
spec fn does_no_harm(drawn: [Interval], remaining: [Interval], names_to_skip: [Text]) -> Bool {
  locked_ones(remaining) == locked_ones(drawn) and every interval in remaining {
    is_cut_from(drawn, interval) and not is_named(interval, names_to_skip)
  }
}

// No kind of hard interval disappears, unless it's a rung. This doesn't rely on `kept` either.
spec fn keeps_each_kind(
  drawn: [Interval],
  remaining: [Interval],
  hard_from: Effort,
  with_ladders: Bool,
  written: [Step],
) -> Bool {
  every work in drawn {
    if work.is_hard(hard_from) and not (with_ladders and in_ladders(written).has(work)) {
      remaining.has(work)
    }
  }
}

// Only easy stretches have lost time, each by its share to within a column, and just enough to fit.
spec fn is_trimmed_to_slot(session: Workout, before: [Int], after: [Int], slot: Int) -> Bool {
  is_trimmed_from(session.intervals, before, after)
    and is_trimmed_evenly(session.intervals, before, after, session.hard_from, session.scale)
    and after.sum() == min(before.sum(), slot)
}

// The cuts to make in `steps`, and the least time that skipping and trimming can then leave.
type Plan { steps: List<Step>, sites: List<Site>, thinned: Thinned, shortest: Int }

fn plan(
  drawn: [Interval],
  steps: [Step],
  hard_from: Effort,
  skipped: [Bool],
  slot: Length,
) -> Plan {
  proved require unfolded(steps) == drawn

  search = Search(drawn, steps, hard_from)
  thinned = search.thin(skipped, slot)
  Plan {
    steps,
    sites: search.sites.list,
    thinned,
    shortest: search.shortest(thinned.cut.kept, skipped),
  }
}

// Ladders never cost a slot. A lock keeps a pyramid whole, for one, but not its top as a repeat.
fn plan_with_ladders(
  drawn: [Interval],
  folded: [Step],
  hard_from: Effort,
  skipped: [Bool],
  slot: Length,
) -> Plan {
  proved require unfolded(folded) == drawn

  laddered = plan(drawn, repeats.find_ladders(folded, hard_from), hard_from, skipped, slot)
  if laddered.shortest <= slot { return laddered }

  plain = plan(drawn, folded, hard_from, skipped, slot)
  if plain.shortest < laddered.shortest { plain } else { laddered }
}

// Says what was cut, in the order of the drawing and by its times.
fn describe_changes(
  drawn: [Interval],
  sites: [Site],
  thinned: Thinned,
  skipped: [Bool],
  kept: [Int],
) -> List<Text> {
  var changes = List<(Int, Text)>()
  for at, site in sites {
    (before, after) = (site.whole.count(), thinned.choices[at].count())
    if after < before {
      scope = if site.starts.size > 1 { " each time" } else { "" }
      changes.push((site.starts[0], "{before} {site.noun}s cut to {after}{scope}"))
    }
  }

  for at, interval in drawn {
    if kept[at] == thinned.cut.kept[at] and not skipped[at] { continue }

    name = if interval.name.is_empty() { "easy stretch" } else { interval.name }
    outcome = if skipped[at] {
      "skipped"
    } else if kept[at] == 0 {
      "left out"
    } else {
      "trimmed to {clock(kept[at])}"
    }

    changes.push((at, "{clock(interval.seconds)} {name} {outcome}"))
  }

  changes.sort_by(change => change.0)
  changes.map(((at, change)) => "at {clock(total_seconds(drawn[..at]))}, {change}")
}
