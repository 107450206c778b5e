// Refits a session to a shorter slot.
import ./cut_sites { Site }
import ./remains { all_seconds, is_cut_from, locked_ones, shorten, shortened }
import ./repeats { Step, in_ladders, unfolded }
import ./rungs { RungCut, is_cut_by_rungs, loses_no_rung }
import ./safety { is_safe }
import ./skipping { CannotSkip, after_skipping, can_skip, is_named, skip }
import ./thinning { Search, Thinned, is_safe_cut }
import ./trimming { fully_trimmed, is_trimmed_evenly, is_trimmed_from }
import ./units { Effort, Length, clock }
import ./workout { Interval, Workout, total_seconds }

pub data Fitted {
  intervals: List<Interval>,
  kept: List<Int>,     // The seconds that remain of each drawn interval.
  untrimmed: RungCut,  // The same, with rounds and rungs removed but nothing skipped or trimmed.
  changes: List<Text>,
}

// The workout to draw in place of `original`. Each interval that remains still has its own letter.
pub fn Fitted.to_workout(self, original: Workout) -> Workout {
  Workout { ..original, intervals: @intervals, letters: original.letters_left(@kept) }
}

pub data DoesNotFit { shortest: Int }

// The hard work is the point of a session, so rounds and rungs only go if skipping and trimming
// aren't enough. They go from the session as it was drawn, so that skipping makes no new repeats.
pub fn fit(
  session: Workout,
  slot: Length,
  with_ladders: Bool = false,
  names_to_skip: [Text] = [],
) -> Fitted {
  spec drawn = session.intervals
  claim if succeeds {
    is_safe(drawn, result.kept, result.untrimmed.lost_rungs, session.hard_from)
      and result.intervals == shortened(drawn, result.kept)
      and total_seconds(result.intervals) <= slot
  }

  // A bad name is refused whatever the slot, and a good one never is.
  spec are_names_good = can_skip(drawn, session.hard_from, names_to_skip)
  claim (fails CannotSkip) == not are_names_good

  // Nothing goes but whole rounds of the written repeats, the biggest rungs of the written ladders,
  // the named stretches, and time from those marked easy. Ladders are only set aside if they don't
  // meet the slot.
  spec skips = drawn.map(interval => is_named(interval, names_to_skip))
  spec plain = repeats.fold(drawn, session.hard_from)
  spec written = if with_ladders { repeats.find_ladders(plain, session.hard_from) } else { plain }
  claim if succeeds {
    is_trimmed_from(drawn, after_skipping(skips, result.untrimmed.kept), result.kept)
  }

  claim if succeeds {
    is_trimmed_evenly(
      drawn,
      after_skipping(skips, result.untrimmed.kept),
      result.kept,
      session.hard_from,
      session.scale,
    )
  }

  claim if succeeds {
    is_cut_by_rungs(written, result.untrimmed)
      or (plan(drawn, written, session.hard_from, skips, slot).shortest > slot
        and is_cut_by_rungs(plain, result.untrimmed)
        and loses_no_rung(result.untrimmed))
  }

  claim if succeeds and not with_ladders { loses_no_rung(result.untrimmed) }

  // A slot that's met without ladders is met with them.
  spec is_met_without_ladders =
    are_names_good and plan(drawn, plain, session.hard_from, skips, slot).shortest <= slot
  claim if with_ladders {
    succeeds or not is_met_without_ladders
  } else {
    succeeds == is_met_without_ladders
  }

  // It's never refused if skipping and trimming are enough, and then no round or rung goes.
  // Trimming stops at the slot.
  spec whole = all_seconds(drawn)
  claim if are_names_good
      and fully_trimmed(drawn, after_skipping(skips, whole), session.hard_from) <= slot {
    succeeds and result.untrimmed.kept == whole
  }

  claim if succeeds {
    result.kept.sum() == min(after_skipping(skips, result.untrimmed.kept).sum(), slot)
  }

  claim if names_to_skip.is_empty() and whole.sum() <= slot {
    succeeds and result.intervals == drawn
  }

  // If what's left after skipping fits, nothing else goes or changes.
  spec left = drawn.filter(interval => not is_named(interval, names_to_skip))
  claim if are_names_good and left.sum(interval => Int(interval.seconds)) <= slot {
    succeeds and result.intervals == left
  }

  // A refusal offers a longer time, which a safe version really takes.
  claim if fails DoesNotFit { shortest: offer } {
    offer > slot and any cut: RungCut {
      (is_safe_cut(drawn, written, session.hard_from, cut)
          or is_safe_cut(drawn, plain, session.hard_from, cut))
        and (with_ladders or loses_no_rung(cut))
        and fully_trimmed(drawn, after_skipping(skips, cut.kept), session.hard_from) == offer
    }
  }

  // These say what mustn't happen to a client, without relying on `kept`.
  claim if succeeds { locked_ones(result.intervals) == locked_ones(drawn) }
  claim if succeeds {
    every interval in result.intervals { is_cut_from(drawn, interval) }
  }

  claim if succeeds {
    every interval in result.intervals { not is_named(interval, names_to_skip) }
  }

  claim if succeeds {
    every work in drawn {
      if work.is_hard(session.hard_from) and not (with_ladders and in_ladders(written).has(work)) {
        result.intervals.has(work)
      }
    }
  }

  (intervals, hard_from) = (session.intervals, session.hard_from)
  skipped = skipping.choose(intervals, hard_from, names_to_skip)
  folded = repeats.fold(intervals, hard_from)
  Plan { steps, sites, thinned, shortest } = if with_ladders {
    plan_with_ladders(intervals, folded, hard_from, skipped, slot)
  } else {
    plan(intervals, folded, hard_from, skipped, slot)
  }

  proof skipping.what_is_left(drawn, names_to_skip)
  prove fully_trimmed(drawn, after_skipping(skips, whole), hard_from)
    <= after_skipping(skips, whole).sum()
  if shortest > slot { fail DoesNotFit { shortest } }

  unskipped = skip(skipped, thinned.cut.kept)
  proof skipping.stays_safe(drawn, skipped, thinned.cut.kept, thinned.cut.lost_rungs, hard_from)
  kept = trimming.trim(intervals, unskipped, hard_from, slot, session.scale)
  proof rungs.no_ladder_no_loss(steps, thinned.cut)
  prove every work in drawn {
    if work.is_hard(hard_from) and not in_ladders(steps).has(work) {
      shortened(drawn, kept).has(work)
    }
  } by {
    rungs.other_work_stays(steps, thinned.cut, hard_from, work)
    remains.still_there(drawn, thinned.cut.kept, kept, work, hard_from)
  }

  proof remains.all_left(drawn)
  proof skipping.none_is_named(drawn, kept, names_to_skip)
  changes = describe_changes(intervals, sites, thinned, skipped, kept)
  Fitted { intervals: shorten(intervals, kept), kept, untrimmed: thinned.cut, changes }
}

// The cuts to make in `steps`, and the least time that skipping and trimming can then leave.
type Plan { steps: List<Step>, sites: List<Site>, thinned: Thinned, shortest: Int }

fn plan(
  drawn: [Interval],
  steps: [Step],
  hard_from: Effort,
  skipped: [Bool],
  slot: Length,
) -> Plan {
  proved require unfolded(steps) == drawn

  search = Search(drawn, steps, hard_from)
  thinned = search.thin(skipped, slot)
  Plan {
    steps,
    sites: search.sites.list,
    thinned,
    shortest: search.shortest(thinned.cut.kept, skipped),
  }
}

// Ladders never cost a slot. A lock keeps a pyramid whole, for one, but not its top as a repeat.
fn plan_with_ladders(
  drawn: [Interval],
  folded: [Step],
  hard_from: Effort,
  skipped: [Bool],
  slot: Length,
) -> Plan {
  proved require unfolded(folded) == drawn

  laddered = plan(drawn, repeats.find_ladders(folded, hard_from), hard_from, skipped, slot)
  if laddered.shortest <= slot { return laddered }

  plain = plan(drawn, folded, hard_from, skipped, slot)
  if plain.shortest < laddered.shortest { plain } else { laddered }
}

// Says what was cut, in the order of the drawing and by its times.
fn describe_changes(
  drawn: [Interval],
  sites: [Site],
  thinned: Thinned,
  skipped: [Bool],
  kept: [Int],
) -> List<Text> {
  var changes = List<(Int, Text)>()
  for at, site in sites {
    (before, after) = (site.whole.count(), thinned.choices[at].count())
    if after < before {
      scope = if site.starts.size > 1 { " each time" } else { "" }
      changes.push((site.starts[0], "{before} {site.noun}s cut to {after}{scope}"))
    }
  }

  for at, interval in drawn {
    if kept[at] == thinned.cut.kept[at] and not skipped[at] { continue }

    name = if interval.name.is_empty() { "easy stretch" } else { interval.name }
    outcome = if skipped[at] {
      "skipped"
    } else if kept[at] == 0 {
      "left out"
    } else {
      "trimmed to {clock(kept[at])}"
    }

    changes.push((at, "{clock(interval.seconds)} {name} {outcome}"))
  }

  changes.sort_by(change => change.0)
  changes.map(((at, change)) => "at {clock(total_seconds(drawn[..at]))}, {change}")
}
