// Refits a session to a shorter slot.
import ./repeats
import ./safety { is_allowed, is_safe }
import ./thinning { Site, Thinned }
import ./trimming
import ./units { Length, clock }
import ./workout { Interval, Workout, total_seconds }

pub data Fitted {
  intervals: List<Interval>,
  kept: List<Int>,  // The seconds that remain of each drawn interval.
  changes: List<Text>,
}

pub data DoesNotFit { shortest: Int }

// The hard work is the point of a session, so rounds only go if trimming isn't enough.
pub fn fit(session: Workout, slot: Length) -> Fitted {
  spec drawn = session.intervals
  claim if succeeds {
    is_safe(drawn, result.kept, session.hard_from)
      and result.intervals == shortened(drawn, result.kept)
      and total_seconds(result.intervals) <= slot
  }

  // These say what mustn't happen to a client, without relying on `kept`.
  claim if succeeds { locked_ones(result.intervals) == locked_ones(drawn) }
  claim if succeeds {
    every interval in result.intervals { is_cut_from(drawn, interval) }
  }

  (intervals, hard_from) = (session.intervals, session.hard_from)
  sites = thinning.find_sites(repeats.fold(intervals, hard_from))
  thinned = thinning.thin(intervals, hard_from, sites, slot)
  shortest = trimming.shortest(intervals, thinned.kept, hard_from)
  if shortest > slot { fail DoesNotFit { shortest } }

  kept = trimming.trim(intervals, thinned.kept, hard_from, slot, session.scale)
  changes = describe_changes(intervals, sites, thinned, kept)
  Fitted { intervals: shorten(intervals, kept), kept, changes }
}

// The drawn intervals that remain, in order, with nothing changed but their times.
spec fn shortened(drawn: [Interval], kept: [Int]) -> [Interval] {
  last = drawn.last() else return []
  before = shortened(drawn[..drawn.size - 1], kept)
  seconds = Length.of(kept.get(drawn.size - 1) else 0) else return before
  before + [Interval { ..last, seconds }]
}

spec fn locked_ones(intervals: [Interval]) -> [Interval] {
  intervals.filter(interval => interval.role is :locked)
}

spec fn is_cut_from(drawn: [Interval], interval: Interval) -> Bool {
  any original in drawn {
    interval.from == original.from
      and interval.to == original.to
      and interval.seconds <= original.seconds
  }
}

fn shorten(drawn: [Interval], kept: [Int]) -> List<Interval> {
  proved require kept.size == drawn.size
    and every at in 0..drawn.size { is_allowed(drawn[at], kept[at]) }
  claim result == shortened(drawn, kept) and total_seconds(result) == kept.sum()
  claim locked_ones(result) == locked_ones(drawn)
  claim every interval in result { is_cut_from(drawn, interval) }

  var remaining = List<Interval>()
  for at, interval in drawn {
    invariant remaining == shortened(drawn[..at], kept)
    invariant remaining.sum(done => Int(done.seconds)) == kept[..at].sum()
    invariant locked_ones(remaining) == locked_ones(drawn[..at])
    invariant every done in remaining { is_cut_from(drawn, done) }

    if kept[at] > 0 { remaining.push(Interval { ..interval, seconds: kept[at] }) }
  }

  remaining
}

// Says what was cut, in the order of the drawing and by its times.
fn describe_changes(drawn: [Interval], sites: [Site], thinned: Thinned, kept: [Int]) -> List<Text> {
  var changes = List<(Int, Text)>()
  for at, site in sites {
    rounds = thinned.choices[at].rounds
    if rounds < site.rounds {
      scope = if site.starts.size > 1 { " each time" } else { "" }
      changes.push((site.starts[0], "{site.rounds} {site.noun}s cut to {rounds}{scope}"))
    }
  }

  for at, interval in drawn {
    if kept[at] == thinned.kept[at] { continue }

    name = if interval.name.is_empty() { "easy stretch" } else { interval.name }
    outcome = if kept[at] == 0 { "left out" } else { "trimmed to {clock(kept[at])}" }
    changes.push((at, "{clock(interval.seconds)} {name} {outcome}"))
  }

  changes.sort_by(change => change.0)
  changes.map(((at, change)) => "at {clock(total_seconds(drawn[..at]))}, {change}")
}
