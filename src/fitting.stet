// Refits a session to a shorter slot.
import ./remains { all_seconds, is_cut_from, locked_ones, shorten, shortened }
import ./repeats { Step, unfolded }
import ./rounds
import ./rungs { RungCut, is_cut_by_rungs }
import ./safety { is_safe }
import ./thinning { Site, Thinned }
import ./trimming { fully_trimmed, is_trimmed_from }
import ./units { Effort, Length, clock }
import ./workout { Interval, Workout, total_seconds }

pub data Fitted {
  intervals: List<Interval>,
  kept: List<Int>,     // The seconds that remain of each drawn interval.
  untrimmed: RungCut,  // The same, with rounds and rungs removed but nothing trimmed yet.
  changes: List<Text>,
}

pub data DoesNotFit { shortest: Int }

// The hard work is the point of a session, so rounds and rungs only go if trimming isn't enough.
pub fn fit(session: Workout, slot: Length, with_ladders: Bool = false) -> Fitted {
  spec drawn = session.intervals
  claim if succeeds {
    is_safe(drawn, result.kept, result.untrimmed.lost_rungs, session.hard_from)
      and result.intervals == shortened(drawn, result.kept)
      and total_seconds(result.intervals) <= slot
  }

  // Nothing goes but whole rounds of the written repeats, and time from stretches marked easy.
  spec written = repeats.fold(drawn, session.hard_from)
  claim if succeeds {
    is_cut_by_rungs(written, result.untrimmed)
      and is_trimmed_from(drawn, result.untrimmed.kept, result.kept)
  }

  // It's never refused if trimming is enough, and then no round goes. Trimming stops at the slot.
  spec whole = all_seconds(drawn)
  claim if fully_trimmed(drawn, whole, session.hard_from) <= slot {
    succeeds and result.untrimmed.kept == whole
  }

  claim if succeeds { result.kept.sum() == min(result.untrimmed.kept.sum(), slot) }

  claim if whole.sum() <= slot { succeeds and result.intervals == drawn }

  // A refusal offers a longer time, which a safe version really takes.
  claim if fails DoesNotFit { shortest: offer } {
    offer > slot and any cut: RungCut {
      thinning.is_safe_cut(drawn, written, session.hard_from, cut)
        and fully_trimmed(drawn, cut.kept, session.hard_from) == offer
    }
  }

  // These say what mustn't happen to a client, without relying on `kept`.
  claim if succeeds { locked_ones(result.intervals) == locked_ones(drawn) }
  claim if succeeds {
    every interval in result.intervals { is_cut_from(drawn, interval) }
  }

  claim if succeeds {
    every work in drawn {
      if work.is_hard(session.hard_from) { result.intervals.has(work) }
    }
  }

  (intervals, hard_from) = (session.intervals, session.hard_from)
  folded = repeats.fold(intervals, hard_from)
  Plan { steps, sites, thinned, shortest } = if with_ladders {
    plan_with_ladders(intervals, folded, hard_from, slot)
  } else {
    plan(intervals, folded, hard_from, slot)
  }

  if shortest > slot { fail DoesNotFit { shortest } }

  kept = trimming.trim(intervals, thinned.cut.kept, hard_from, slot, session.scale)
  prove every work in drawn {
    if work.is_hard(hard_from) { shortened(drawn, kept).has(work) }
  } by {
    rounds.hard_work_stays(steps, thinned.cut.by_rounds.steps, hard_from, work)
    remains.still_there(drawn, thinned.cut.kept, kept, work, hard_from)
  }

  proof remains.all_left(drawn)
  prove if whole.sum() <= slot { fully_trimmed(drawn, whole, hard_from) <= slot }
  changes = describe_changes(intervals, sites, thinned, kept)
  Fitted { intervals: shorten(intervals, kept), kept, untrimmed: thinned.cut, changes }
}

// The cuts to make in `steps`, and the least time that trimming can then leave.
type Plan { steps: List<Step>, sites: List<Site>, thinned: Thinned, shortest: Int }

fn plan(drawn: [Interval], steps: [Step], hard_from: Effort, slot: Length) -> Plan {
  proved require unfolded(steps) == drawn

  sites = thinning.find_sites(drawn, steps, hard_from)
  thinned = thinning.thin(drawn, steps, hard_from, sites, slot)
  Plan { steps, sites, thinned, shortest: trimming.shortest(drawn, thinned.cut.kept, hard_from) }
}

// Ladders never cost a slot. A lock keeps a pyramid whole, for one, but not its top as a repeat.
fn plan_with_ladders(drawn: [Interval], folded: [Step], hard_from: Effort, slot: Length) -> Plan {
  proved require unfolded(folded) == drawn

  laddered = plan(drawn, repeats.find_ladders(folded, hard_from), hard_from, slot)
  if laddered.shortest <= slot { return laddered }

  plain = plan(drawn, folded, hard_from, slot)
  if plain.shortest < laddered.shortest { plain } else { laddered }
}

// Says what was cut, in the order of the drawing and by its times.
fn describe_changes(drawn: [Interval], sites: [Site], thinned: Thinned, kept: [Int]) -> List<Text> {
  var changes = List<(Int, Text)>()
  for at, site in sites {
    rounds = thinned.choices[at].rounds
    if rounds < site.rounds {
      scope = if site.starts.size > 1 { " each time" } else { "" }
      changes.push((site.starts[0], "{site.rounds} {site.noun}s cut to {rounds}{scope}"))
    }
  }

  for at, interval in drawn {
    if kept[at] == thinned.cut.kept[at] { continue }

    name = if interval.name.is_empty() { "easy stretch" } else { interval.name }
    outcome = if kept[at] == 0 { "left out" } else { "trimmed to {clock(kept[at])}" }
    changes.push((at, "{clock(interval.seconds)} {name} {outcome}"))
  }

  changes.sort_by(change => change.0)
  changes.map(((at, change)) => "at {clock(total_seconds(drawn[..at]))}, {change}")
}
