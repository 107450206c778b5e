// What it is to remove rungs from ladders, once rounds have been removed from repeats. As in the
// safety module, `kept` has the seconds that remain of each drawn interval.
part proofs/rungs

import ./cut_sites { Chosen }
import ./ease
import ./ladders { Ladder }
import ./remains { shortened }
import ./repeats { Step, in_ladders, repeated, rests_between_rounds, unfolded }
import ./rounds { Cut, is_cut_by_rounds }
import ./units { Effort }
import ./workout { Interval }

// What removing rungs does to an interval. A recovery between a rung that stays and one that goes
// may be needed in one set and not in another.
pub type Fate = stays | goes | stays_if_needed

pub data RungCut {
  by_rounds: Cut,  // What was left before any rung went.
  fates: ProofOnly<List<Fate>>,
  kept: List<Int>,
  lost_rungs: List<Bool>,  // Where rungs went, apart from those that went along with a round.
}

// Nothing has gone from `steps` but whole rounds, and what the fates say.
pub spec fn is_cut_by_rungs(steps: [Step], cut: RungCut) -> Bool {
  before = cut.by_rounds.kept
  is_cut_by_rounds(steps, cut.by_rounds)
    and are_fates_of(steps, cut.fates)
    and before.size == cut.fates.size == cut.kept.size == cut.lost_rungs.size
    and every at in 0..before.size {
      follows(cut.fates[at], before[at], cut.kept[at])
        and cut.lost_rungs[at] == (cut.fates[at] is :goes and before[at] > 0)
    }
}

pub spec fn loses_no_rung(cut: RungCut) -> Bool {
  cut.kept == cut.by_rounds.kept and not cut.lost_rungs.has(true)
}

spec fn follows(fate: Fate, before: Int, after: Int) -> Bool {
  match fate {
    :stays => after == before
    :goes => after == 0
    :stays_if_needed => after == before or after == 0
  }
}

// Only ladders lose anything, and one in a repeat has the same fates in every round.
pub spec fn are_fates_of(steps: [Step], fates: [Fate]) -> Bool {
  last = steps.last() else return fates.size == 0
  earlier = steps[..steps.size - 1]
  start = unfolded(earlier).size
  if start > fates.size or not are_fates_of(earlier, fates[..start]) { return false }

  own = fates[start..]
  match last {
    :single(_) => own == [Fate.stays]
    :ladder(ladder) => loses_only_biggest(ladder.intervals, own)
    :repeat(repeat) => {
      size = unfolded(repeat.body).size
      size <= own.size
        and are_fates_of(repeat.body, own[..size])
        and own == repeated(own[..size], staying(repeat.between), repeat.rounds)
    }
  }
}

spec fn staying(intervals: [Interval]) -> [Fate] { intervals.map(_ => Fate.stays) }

// A rung stays, and each that stays is smaller than each that goes, or is equal and earlier. A
// recovery shares the fate of the rungs beside it. With a lock anywhere, everything stays.
pub spec fn loses_only_biggest(ladder: [Interval], fates: [Fate]) -> Bool {
  fates.size == ladder.size
    and (any rung in 0..ladder.size { rung % 2 == 0 and fates[rung] is :stays })
    and (every rung in 0..ladder.size {
      if rung % 2 == 0 and fates[rung] is not :stays {
        fates[rung] is :goes and every other in 0..ladder.size {
          if other % 2 == 0 and fates[other] is :stays {
            (ladder[other].seconds, ladder[other].from, other)
              < (ladder[rung].seconds, ladder[rung].from, rung)
          }
        }
      }
    })
    and (every at in 1..ladder.size - 1 {
      if at % 2 == 1 {
        fates[at] == if fates[at - 1] == fates[at + 1] { fates[at - 1] } else { :stays_if_needed }
      }
    })
    and if ladder.any(interval => interval.role is :locked) { fates.all(fate => fate is :stays) }
}

pub fn keep_all(drawn: [Interval], steps: [Step]) -> RungCut {
  proved require unfolded(steps) == drawn
  claim is_cut_by_rungs(steps, result) by { all_may_stay(steps) }
  claim result.kept == remains.all_seconds(drawn)

  RungCut {
    by_rounds: rounds.keep_all(drawn, steps),
    fates: proof_only(staying(drawn)),
    kept: remains.whole(drawn),
    lost_rungs: List.filled(drawn.size, false),
  }
}

// Removes the rounds that weren't chosen, and then the rungs.
pub fn remove(drawn: [Interval], steps: [Step], hard_from: Effort, chosen: Chosen) -> RungCut {
  proved require unfolded(steps) == drawn
  claim is_cut_by_rungs(steps, result)

  by_rounds = rounds.remove_rounds(steps, chosen)
  fates = fates_of(steps, chosen)
  var kept = copy by_rounds.kept, lost_rungs = List.filled(kept.size, false)
  var undecided = List<Size>()
  for at, fate in fates {
    invariant every index in 0..fates.size {
      is_lost = index < at and fates[index] is :goes and by_rounds.kept[index] > 0
      lost_rungs[index] == is_lost
        and kept[index] == if is_lost { 0 } else { by_rounds.kept[index] }
    }

    invariant every index in undecided { index < at and fates[index] is :stays_if_needed }

    if kept[at] <= 0 { continue }

    match fate {
      :stays => {}
      :goes => {
        kept[at] = 0
        lost_rungs[at] = true
      }
      :stays_if_needed => undecided.push(at)
    }
  }

  // Of two that make up for each other, as inside a pyramid, the shorter or else the later goes.
  undecided.sort_by(at => (drawn[at].seconds, -at))
  for at in undecided {
    if not is_needed(drawn, kept, hard_from, at) { kept[at] = 0 }
  }

  RungCut { by_rounds, fates: proof_only(fates), kept, lost_rungs }
}

// A recovery is needed between hard intervals, unless the rest of what's there is as long and easy.
fn is_needed(drawn: [Interval], kept: [Int], hard_from: Effort, recovery: Size) -> Bool {
  var start = recovery, end = recovery
  while start > 0 and not is_work(drawn[start - 1], kept[start - 1], hard_from) { start -= 1 }
  while end < drawn.size and not is_work(drawn[end], kept[end], hard_from) { end += 1 }
  if start == 0 or end == drawn.size { return false }

  var others = List<Interval>()
  for at in start..end {
    if at != recovery and kept[at] > 0 { others.push(drawn[at]) }
  }

  not ease.check_as_easy(others, drawn[recovery..recovery + 1])
}

fn is_work(interval: Interval, kept: Int, hard_from: Effort) -> Bool {
  kept > 0 and interval.is_hard(hard_from)
}

fn fates_of(steps: [Step], chosen: Chosen) -> List<Fate> {
  claim are_fates_of(steps, result) and result.size == unfolded(steps).size

  var fates = List<Fate>()
  for at, step in steps {
    invariant are_fates_of(steps[..at], fates) and fates.size == unfolded(steps[..at]).size

    match step {
      :single(_) => fates.push(:stays)
      :repeat(repeat) => {
        body = fates_of(repeat.body, chosen.inside(at))
        between = repeat.between.map(_ => Fate.stays)
        proof repeated_fates(unfolded(repeat.body), body, repeat.between, repeat.rounds)
        fates.append(repeats.repeat_items(body, between, repeat.rounds))
      }
      :ladder(ladder) => fates.append(ladder_fates(ladder, chosen.rungs(at)))
    }
  }

  fates
}

fn ladder_fates(ladder: Ladder, remaining: Int) -> List<Fate> {
  require remaining >= ladder.fewest_to_keep()
  claim loses_only_biggest(ladder.intervals, result)

  intervals = ladder.intervals
  if remaining == ladder.rung_count() { return List.filled(intervals.size, :stays) }

  by_size =
    List.filled_by(ladder.rung_count(), rung => rung * 2).sorted_by(at => rank(intervals, at))
  biggest_left = by_size[remaining - 1]
  limit = rank(intervals, biggest_left)
  fates = List.filled_by(intervals.size, at => {
    // For a rung, both of these are about the rung itself.
    before_stays = rank(intervals, at - at % 2) <= limit
    after_stays = rank(intervals, at + at % 2) <= limit
    if before_stays != after_stays {
      Fate.stays_if_needed
    } else if before_stays {
      :stays
    } else {
      :goes
    }
  })

  prove biggest_left % 2 == 0 and fates[biggest_left] is :stays
  fates
}

// Rungs go from the highest rank down: the biggest first, and of two equals, the later.
fn rank(ladder: [Interval], at: Size) -> ((Int, Int), Int) { (ladders.rung_size(ladder[at]), at) }
