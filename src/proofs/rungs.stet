// Lemmas about removing rungs.
part of rungs

pub proof fn no_ladder_no_loss(steps: [Step], cut: RungCut) {
  require is_cut_by_rungs(steps, cut)
  claim if in_ladders(steps) == [] { loses_no_rung(cut) }

  only_ladders_lose(steps, cut.fates)
}

// A hard interval that's in no ladder is left by removing rounds, and then by removing rungs.
pub proof fn other_work_stays(steps: [Step], cut: RungCut, hard_from: Effort, work: Interval) {
  require is_cut_by_rungs(steps, cut), rests_between_rounds(steps, hard_from)
  require work.is_hard(hard_from), unfolded(steps).has(work), not in_ladders(steps).has(work)
  claim shortened(unfolded(steps), cut.kept).has(work)

  rounds.hard_work_stays(steps, cut.by_rounds.steps, hard_from, work)
  only_ladders_lose(steps, cut.fates)
  still_whole(unfolded(steps), cut.by_rounds.kept, cut.kept, work)
}

proof fn still_whole(drawn: [Interval], before: [Int], after: [Int], work: Interval) {
  require drawn.size <= before.size == after.size
  require every at in 0..drawn.size {
    (before[at] == 0 or before[at] == drawn[at].seconds)
      and if drawn[at] == work { after[at] == before[at] }
  }

  claim if shortened(drawn, before).has(work) { shortened(drawn, after).has(work) }
}

// Whatever may go is one of `allowed`.
spec fn loses_only(drawn: [Interval], fates: [Fate], allowed: [Interval]) -> Bool {
  drawn.size == fates.size
    and every at in 0..drawn.size { fates[at] is :stays or allowed.has(drawn[at]) }
}

proof fn only_ladders_lose(steps: [Step], fates: [Fate]) {
  require are_fates_of(steps, fates)
  claim loses_only(unfolded(steps), fates, in_ladders(steps))

  if steps.size == 0 { return }

  earlier = steps[..steps.size - 1]
  start = unfolded(earlier).size
  only_ladders_lose(earlier, fates[..start])
  if steps[steps.size - 1] is :repeat(repeat) {
    body = fates[start..][..unfolded(repeat.body).size]
    only_ladders_lose(repeat.body, body)
    in_each_round(
      unfolded(repeat.body),
      body,
      repeat.between,
      repeat.rounds,
      in_ladders(repeat.body),
    )
  }
}

proof fn in_each_round(
  body: [Interval],
  fates: [Fate],
  between: [Interval],
  count: Int,
  allowed: [Interval],
) {
  require loses_only(body, fates, allowed)
  claim loses_only(
    repeated(body, between, count),
    repeated(fates, staying(between), count),
    allowed,
  )
}

proof fn all_may_stay(steps: [Step]) {
  claim are_fates_of(steps, staying(unfolded(steps)))

  if steps.size == 0 { return }

  all_may_stay(steps[..steps.size - 1])
  if steps[steps.size - 1] is :repeat(repeat) {
    all_may_stay(repeat.body)
    staying_repeats(unfolded(repeat.body), repeat.between, repeat.rounds)
  }
}

proof fn staying_repeats(body: [Interval], between: [Interval], count: Int) {
  claim staying(repeated(body, between, count)) == repeated(staying(body), staying(between), count)
}

proof fn repeated_fates(body: [Interval], fates: [Fate], between: [Interval], count: Int) {
  require fates.size == body.size, count >= 1
  claim repeated(fates, staying(between), count).size == repeated(body, between, count).size
  claim fates.is_prefix_of(repeated(fates, staying(between), count))
}
