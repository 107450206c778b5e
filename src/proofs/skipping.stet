// Lemmas about skipping.
part of skipping

// What may go is outside the hard work, so every recovery is as it was.
pub proof fn stays_safe(
  drawn: [Interval],
  skipped: [Bool],
  kept: [Int],
  lost_rungs: [Bool],
  hard_from: Effort,
) {
  require skipped.size == drawn.size, is_safe(drawn, kept, lost_rungs, hard_from)
  require every at in 0..drawn.size {
    if skipped[at] { may_go(drawn, hard_from, at) }
  }

  claim is_safe(drawn, after_skipping(skipped, kept), lost_rungs, hard_from)

  left = after_skipping(skipped, kept)
  prove every second in 0..drawn.size {
    every first in 0..second {
      if are_hard_neighbors(drawn, left, hard_from, first, second) {
        are_hard_neighbors(drawn, kept, hard_from, first, second)
          and identical(left[first + 1..second], kept[first + 1..second])
      }
    }
  }
}

pub proof fn what_is_left(drawn: [Interval], names: [Text]) {
  spec kept = after_skipping(drawn.map(interval => is_named(interval, names)), all_seconds(drawn))
  spec left = drawn.filter(interval => not is_named(interval, names))
  claim shortened(drawn, kept) == left and kept.sum() == left.sum(interval => Int(interval.seconds))

  filtered(drawn, kept, names)
}

proof fn filtered(drawn: [Interval], kept: [Int], names: [Text]) {
  require drawn.size <= kept.size
  require every at in 0..drawn.size {
    kept[at] == if is_named(drawn[at], names) { 0 } else { drawn[at].seconds }
  }

  spec left = drawn.filter(interval => not is_named(interval, names))
  claim shortened(drawn, kept) == left
  claim kept[..drawn.size].sum() == left.sum(interval => Int(interval.seconds))

  if drawn.size > 0 { filtered(drawn[..drawn.size - 1], kept, names) }
}

pub proof fn none_is_named(drawn: [Interval], kept: [Int], names: [Text]) {
  require drawn.size <= kept.size
  require every at in 0..drawn.size {
    if is_named(drawn[at], names) { kept[at] == 0 }
  }

  claim every interval in shortened(drawn, kept) { not is_named(interval, names) }

  if drawn.size > 0 { none_is_named(drawn[..drawn.size - 1], kept, names) }
}
