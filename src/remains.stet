// What remains of a session, given the seconds that are kept of each drawn interval.
part proofs/remains

import ./units { Effort, Length }
import ./workout { Interval, total_seconds }

// A locked interval stays whole, and only an easy one can be trimmed.
pub spec fn is_allowed(interval: Interval, kept: Int) -> Bool {
  kept == interval.seconds or match interval.role {
    :locked => false
    :ordinary => kept == 0
    :easy(minimum) => kept == 0 or minimum <= kept < interval.seconds
  }
}

// The drawn intervals that remain, in order, with nothing changed but their times.
pub spec fn shortened(drawn: [Interval], kept: [Int]) -> [Interval] {
  last = drawn.last() else return []
  before = shortened(drawn[..drawn.size - 1], kept)
  seconds = Length.of(kept.get(drawn.size - 1) else 0) else return before
  before + [Interval { ..last, seconds }]
}

// Keeping `kept` of `drawn` leaves just `remaining`, with nothing trimmed.
pub spec fn leaves(drawn: [Interval], kept: [Int], remaining: [Interval]) -> Bool {
  kept.size == drawn.size
    and shortened(drawn, kept) == remaining
    and every at in 0..drawn.size { kept[at] == 0 or kept[at] == drawn[at].seconds }
}

pub spec fn all_seconds(drawn: [Interval]) -> [Int] { drawn.map(interval => Int(interval.seconds)) }

pub fn whole(drawn: [Interval]) -> List<Int> {
  claim result == all_seconds(drawn) and leaves(drawn, result, drawn)

  drawn.map(interval => Int(interval.seconds))
}

pub spec fn locked_ones(intervals: [Interval]) -> [Interval] {
  intervals.filter(interval => interval.role is :locked)
}

pub spec fn is_cut_from(drawn: [Interval], interval: Interval) -> Bool {
  any original in drawn {
    interval.from == original.from
      and interval.to == original.to
      and interval.seconds <= original.seconds
  }
}

pub fn shorten(drawn: [Interval], kept: [Int]) -> List<Interval> {
  proved require kept.size == drawn.size
    and every at in 0..drawn.size { is_allowed(drawn[at], kept[at]) }
  claim result == shortened(drawn, kept) and total_seconds(result) == kept.sum()
  claim locked_ones(result) == locked_ones(drawn)
  claim every interval in result { is_cut_from(drawn, interval) }

  var remaining = List<Interval>()
  for at, interval in drawn {
    invariant remaining.sum(done => Int(done.seconds)) == kept[..at].sum()

    if kept[at] > 0 { remaining.push(Interval { ..interval, seconds: kept[at] }) }
  }

  remaining
}
