// Trims the stretches that are marked easy. As in the safety module, `kept` has the seconds that
// remain of each drawn interval.
part proofs/trimming

import ./axes { Scale }
import ./hard_work
import ./safety { are_hard_neighbors, is_safe, remains_hard }
import ./units { Effort }
import ./workout { Interval }

// It's one of the hard intervals that remain, or comes between two of them.
spec fn is_in_work(drawn: [Interval], kept: [Int], hard_from: Effort, at: Int) -> Bool {
  (any first in 0..at + 1 { remains_hard(drawn, kept, hard_from, first) })
    and any last in at..drawn.size { remains_hard(drawn, kept, hard_from, last) }
}

// The session's length with every easy stretch outside the work at its minimum.
pub spec fn fully_trimmed(drawn: [Interval], kept: [Int], hard_from: Effort) -> Int {
  kept.sum() - range_list(0, drawn.size).sum(at => can_spare(drawn, kept, hard_from, at))
}

spec fn can_spare(drawn: [Interval], kept: [Int], hard_from: Effort, at: Int) -> Int {
  if drawn.get(at)?.role is some(:easy(minimum)) and not is_in_work(drawn, kept, hard_from, at) {
    max((kept.get(at) else 0) - minimum, 0)
  } else {
    0
  }
}

// Returns the seconds that could be trimmed from each interval. The hard work has none to spare.
fn spare_seconds(drawn: [Interval], kept: [Int], hard_from: Effort) -> List<Int> {
  require kept.size == drawn.size
  claim result.size == drawn.size
  claim every at in 0..drawn.size { result[at] == can_spare(drawn, kept, hard_from, at) }
  claim every at in 0..drawn.size {
    result[at] == 0 or (drawn[at].role is :easy(minimum) and 0 < result[at] == kept[at] - minimum)
  }

  claim every first in 0..drawn.size {
    every second in first..drawn.size {
      if remains_hard(drawn, kept, hard_from, first)
          and remains_hard(drawn, kept, hard_from, second) {
        every at in first..=second { result[at] == 0 }
      }
    }
  }

  work = hard_work.find(drawn, kept, hard_from)
  List.filled_by(drawn.size, at => match drawn[at].role {
    :easy(minimum) if kept[at] > minimum and not work.has(at) => kept[at] - minimum
    else => 0
  })
}

// Returns the session's length if every easy stretch were trimmed as far as it can be.
pub fn shortest(drawn: [Interval], kept: [Int], hard_from: Effort) -> Int {
  require kept.size == drawn.size
  claim result == fully_trimmed(drawn, kept, hard_from)

  kept.sum() - spare_seconds(drawn, kept, hard_from).sum()
}

// Only a stretch that's marked easy has lost time, and it's no shorter than its minimum.
pub spec fn is_trimmed_from(drawn: [Interval], kept: [Int], trimmed: [Int]) -> Bool {
  kept.size == drawn.size and trimmed.size == drawn.size and every at in 0..drawn.size {
    trimmed[at] == kept[at]
      or (drawn[at].role is :easy(minimum) and minimum <= trimmed[at] < kept[at])
  }
}

// Each stretch's cut is less than a column from its exact share, which is in proportion to what it
// can spare.
pub spec fn is_trimmed_evenly(
  drawn: [Interval],
  kept: [Int],
  trimmed: [Int],
  hard_from: Effort,
  scale: Scale,
) -> Bool {
  excess = kept.sum() - trimmed.sum()
  total = kept.sum() - fully_trimmed(drawn, kept, hard_from)
  kept.size == drawn.size and trimmed.size == drawn.size and every at in 0..drawn.size {
    is_near_share(
      kept[at] - trimmed[at],
      excess,
      can_spare(drawn, kept, hard_from, at),
      total,
      scale,
    )
  }
}

// The exact share is `excess * spare / total`.
spec fn is_near_share(cut: Int, excess: Int, spare: Int, total: Int, scale: Int) -> Bool {
  if total == 0 { cut == 0 } else { (cut * total - excess * spare).abs() < scale * total }
}

// Trims just enough to fit the slot.
pub fn trim(
  drawn: [Interval],
  kept: [Int],
  hard_from: Effort,
  slot: Int,
  scale: Scale,
) -> List<Int> {
  require kept.size == drawn.size, shortest(drawn, kept, hard_from) <= slot
  claim result.sum() == min(kept.sum(), slot)
  claim is_trimmed_from(drawn, kept, result)
  claim is_trimmed_evenly(drawn, kept, result, hard_from, scale)
  claim every at in 0..drawn.size {
    if drawn[at].is_hard(hard_from) { result[at] == kept[at] }
  }

  claim if kept.sum() <= slot { result == kept }
  claim every lost_rungs: List<Bool> {
    if is_safe(drawn, kept, lost_rungs, hard_from) { is_safe(drawn, result, lost_rungs, hard_from) }
  }

  cuts = share_out(max(kept.sum() - slot, 0), spare_seconds(drawn, kept, hard_from), scale)
  trimmed = List.filled_by(kept.size, at => kept[at] - cuts[at])
  prove every second in 0..drawn.size {
    every first in 0..second {
      if are_hard_neighbors(drawn, trimmed, hard_from, first, second) {
        are_hard_neighbors(drawn, kept, hard_from, first, second)
          and identical(trimmed[first + 1..second], kept[first + 1..second])
      }
    }
  }

  trimmed
}

// Splits `excess` in proportion to what each stretch can spare. The shares are rounded down to
// whole columns, which gives round times, and what's still over goes to those that were rounded
// most.
fn share_out(excess: Int, spares: [Int], scale: Scale) -> List<Int> {
  require 0 <= excess <= spares.sum(), spares.all(spare => spare >= 0)
  claim result.sum() == excess and result.size == spares.size
  claim every at in 0..spares.size { 0 <= result[at] <= spares[at] }
  claim every at in 0..spares.size {
    is_near_share(result[at], excess, spares[at], spares.sum(), scale)
  }

  if excess == 0 { return List.filled(spares.size, 0) }

  total = spares.sum()
  rounded = spares.map(spare => round_share(excess, spare, total, scale))
  var order = List.filled_by(spares.size, at => at).filter(at => rounded[at].dropped > 0)
  order.sort_by(at => -rounded[at].dropped)
  var shares = rounded.map(share => share.seconds), left = excess - shares.sum()

  // What's still over is just what the rounding dropped, so one pass is enough.
  proof rounding_adds_up(rounded, spares, excess, total)
  prove order.sum(at => rounded[at].dropped) == left * total

  for index, at in order {
    invariant shares.size == spares.size and shares.sum() + left == excess
    invariant 0 <= left and left * total <= order[index..].sum(later => rounded[later].dropped)
    invariant every later in order[index..] { shares[later] == rounded[later].seconds }
    invariant every other in 0..spares.size {
      0 <= shares[other] <= spares[other]
        and is_near_share(shares[other], excess, spares[other], total, scale)
    }

    more = min(scale, min(spares[at] - shares[at], left))

    // This covers what was dropped here, or is all that's left, and it's at most a column.
    prove shares[at] == rounded[at].seconds and rounded[at].dropped > 0
    prove every later in order[index + 1..] { rounded[later].dropped > 0 }
    prove order[index + 1..].sum(later => rounded[later].dropped) >= 0
    prove 0 <= more * total <= scale * total

    shares[at] += more
    left -= more
  }

  shares
}

// `dropped` is what rounding took from the exact share, times the total, which makes it whole.
type Share { seconds: Int, dropped: i128 }

fn round_share(excess: Int, spare: Int, total: Int, scale: Scale) -> Share {
  require 0 < excess <= total, 0 <= spare <= total
  claim result.seconds * total + result.dropped == excess * spare
  claim 0 <= result.seconds <= spare and 0 <= result.dropped < scale * total
  claim result.dropped <= (spare - result.seconds) * total

  (exact, column) = (i128(excess) * spare, i128(scale) * total)
  Share { seconds: Int(exact / column) * scale, dropped: exact % column }
}
