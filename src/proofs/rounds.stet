// Lemmas about removing rounds.
part of rounds

// A hard interval is in the body of a repeat and not between its rounds, so one round is enough.
pub proof fn hard_work_stays(steps: [Step], fewer: [Step], hard_from: Effort, work: Interval) {
  require has_fewer_rounds(steps, fewer), rests_between_rounds(steps, hard_from)
  require work.is_hard(hard_from)
  claim if unfolded(steps).has(work) { unfolded(fewer).has(work) }

  if steps.size == 0 { return }

  last = steps.size - 1
  hard_work_stays(steps[..last], fewer[..last], hard_from, work)
  if steps[last] is :repeat(repeat) and fewer[last] is :repeat(shorter) {
    hard_work_stays(repeat.body, shorter.body, hard_from, work)
    in_each_round(unfolded(repeat.body), repeat.between, repeat.rounds, work)
  }
}

proof fn in_each_round(body: [Interval], between: [Interval], rounds: Int, work: Interval) {
  require rounds >= 1, not between.has(work)
  claim repeated(body, between, rounds).has(work) == body.has(work)
}

proof fn same_rounds(steps: [Step]) {
  claim has_fewer_rounds(steps, steps)

  prove every step in steps {
    if step is :repeat(repeat) { has_fewer_rounds(repeat.body, repeat.body) }
  } by {
    if step is :repeat(inner) { same_rounds(inner.body) }
  }
}

// What remains after `add`, where `kept` is for `done` and `part` is for `next`.
proof fn adding(done: [Interval], kept: [Int], next: [Interval], part: [Int], stays: Bool) {
  require kept.size == done.size, part.size == next.size
  claim shortened(done + next, kept + kept_if(stays, part))
    == shortened(done, kept) + if stays { shortened(next, part) } else { [] }

  remains.joined(done, kept, next, kept_if(stays, part))
  if not stays { remains.nothing_left(next, kept_if(stays, part)) }
}
