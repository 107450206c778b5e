// Where a session's hard work lies. Everything in it is a hard interval or a recovery, so none of
// it is skipped or trimmed. As in the safety module, `kept` has the seconds that remain of each
// drawn interval.
import ./safety { remains_hard }
import ./units { Effort }
import ./workout { Interval }

// The drawn intervals in `start..end`.
pub data HardWork { start: Size, end: Size }

pub fn HardWork.has(self, at: Int) -> Bool { @start <= at < @end }

// It runs from the first hard interval that remains through the last, and is empty if none does.
pub fn find(drawn: [Interval], kept: [Int], hard_from: Effort) -> HardWork {
  require kept.size == drawn.size
  claim every at in 0..drawn.size {
    if remains_hard(drawn, kept, hard_from, at) { result.has(at) }
  }

  claim result.end == 0
    or (remains_hard(drawn, kept, hard_from, result.start)
      and remains_hard(drawn, kept, hard_from, result.end - 1))

  var work = HardWork { start: drawn.size, end: 0 }
  for at, interval in drawn {
    invariant if work.end == 0 { work.start == drawn.size }

    if kept[at] > 0 and interval.is_hard(hard_from) {
      work = HardWork { start: min(work.start, at), end: at + 1 }
    }
  }

  work
}
