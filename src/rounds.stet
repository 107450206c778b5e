// What it is to remove rounds from repeats. As in the safety module, `kept` has the seconds that
// remain of each drawn interval.
part proofs/rounds

import ./cut_sites { Chosen }
import ./remains { leaves, shortened }
import ./repeats { Repeat, Rounds, Step, repeated, rests_between_rounds, unfolded }
import ./units { Effort }
import ./workout { Interval }

// `steps` is how what remains would be written.
pub data Cut { kept: List<Int>, steps: ProofOnly<List<Step>> }

// These are the same instructions, except that a repeat may have fewer rounds. It still has one.
pub spec fn has_fewer_rounds(steps: [Step], fewer: [Step]) -> Bool {
  steps.size == fewer.size and every at in 0..steps.size {
    match (steps[at], fewer[at]) {
      (:single(interval), :single(same)) => interval == same
      (:repeat(repeat), :repeat(shorter)) => 1 <= shorter.rounds <= repeat.rounds
        and shorter.between == repeat.between
        and has_fewer_rounds(repeat.body, shorter.body)
      (:ladder(ladder), :ladder(same)) => ladder == same
      else => false
    }
  }
}

// Nothing has gone from `steps` but whole rounds, each with what's between it and another.
pub spec fn is_cut_by_rounds(steps: [Step], cut: Cut) -> Bool {
  has_fewer_rounds(steps, cut.steps) and leaves(unfolded(steps), cut.kept, unfolded(cut.steps))
}

pub fn keep_all(drawn: [Interval], steps: [Step]) -> Cut {
  proved require unfolded(steps) == drawn
  claim is_cut_by_rounds(steps, result) by { same_rounds(steps) }
  claim result.kept == remains.all_seconds(drawn)

  Cut { kept: remains.whole(drawn), steps: proof_only(steps) }
}

// Ladders are left to the rungs module.
pub fn remove_rounds(steps: [Step], chosen: Chosen) -> Cut {
  claim is_cut_by_rounds(steps, result)

  var kept = List<Int>()
  spec var fewer: [Step] = []
  for at, step in steps {
    // The claim holds of the steps so far, with `fewer` as what remains of them.
    invariant has_fewer_rounds(steps[..at], fewer)
      and leaves(unfolded(steps[..at]), kept, unfolded(fewer))

    match step {
      :single(interval) => {
        proof remains.joined(unfolded(steps[..at]), kept, [interval], [Int(interval.seconds)])
        kept.push(interval.seconds)
        spec fewer = fewer + [step]
      }
      :repeat(repeat) => {
        (count, keeps_first) = chosen.rounds(at)
        body = remove_rounds(repeat.body, chosen.inside(at))
        part = cut_repeat(repeat, body, count, keeps_first)
        proof remains.joined(
          unfolded(steps[..at]),
          kept,
          repeated(unfolded(repeat.body), repeat.between, repeat.rounds),
          part,
        )
        kept.append(part)
        spec fewer =
          fewer + [:repeat(Repeat { rounds: count, body: body.steps, between: repeat.between })]
      }
      :ladder(ladder) => {
        part = remains.whole(ladder.intervals)
        proof remains.joined(unfolded(steps[..at]), kept, ladder.intervals, part)
        kept.append(part)
        spec fewer = fewer + [step]
      }
    }
  }

  Cut { kept, steps: proof_only(fewer) }
}

// Keeps `count` rounds, and `body` of each.
fn cut_repeat(repeat: Repeat, body: Cut, count: Rounds, keeps_first: Bool) -> List<Int> {
  require count <= repeat.rounds
  proved require is_cut_by_rounds(repeat.body, body)
  spec drawn = unfolded(repeat.body)
  spec remaining = unfolded(body.steps)
  claim leaves(
    repeated(drawn, repeat.between, repeat.rounds),
    result,
    repeated(remaining, repeat.between, count),
  )

  between = remains.whole(repeat.between)
  removed = repeat.rounds - count
  first_kept = if keeps_first { 0 } else { removed }
  var kept = List<Int>()
  for round in 0..repeat.rounds {
    spec so_far = if round <= first_kept { 0 } else { max(round - removed, 1) }

    invariant leaves(
      repeated(drawn, repeat.between, round),
      kept,
      repeated(remaining, repeat.between, so_far),
    )

    spec done = repeated(drawn, repeat.between, round)
    if round > 0 {
      proof adding(done, kept, repeat.between, between, round > removed)
      add(edit kept, between, round > removed)
    }

    stays = round > removed or round == first_kept
    proof adding(
      if round > 0 { done + repeat.between } else { done },
      kept,
      drawn,
      body.kept,
      stays,
    )
    add(edit kept, body.kept, stays)
  }

  kept
}

fn add(edit kept: List<Int>, part: [Int], stays: Bool) {
  claim identical(kept, old kept + kept_if(stays, part))

  if stays { kept.extend(part) } else { kept.grow_by(part.size, 0) }
}

spec fn kept_if(stays: Bool, part: [Int]) -> [Int] {
  if stays { part } else { part.map(_ => 0) }
}
