// Removes rounds from repeats. As in the safety module, `kept` has the seconds that remain of each
// drawn interval.
import ./repeats { Step }
import ./safety { is_safe }
import ./trimming
import ./units { Effort }
import ./workout { Interval }

// One repeat, by where it lies among the drawn intervals. A nested repeat has a start in each round
// of those around it, and is cut the same way in all of them, so that the sets stay alike.
pub data Site {
  noun: Text,
  rounds: Int,
  starts: List<Int>,
  body: Int,    // The intervals in one round.
  period: Int,  // The same, along with those between two rounds.
}

// How many rounds of a repeat remain. The rounds that go are the first ones, or else those just
// after the first. Either looks the same, but one may be safe where the other isn't.
pub data Choice { rounds: Int, keeps_first: Bool }

pub data Thinned { choices: List<Choice>, kept: List<Int> }

// Lists the repeats that may lose rounds, each before those inside it. One with nothing hard in it
// is a recovery if it comes between hard intervals, so it's left out.
pub fn find_sites(drawn: [Interval], hard_from: Effort) -> List<Site> {
  is_hard = drawn.map(interval => interval.is_hard(hard_from))
  all_sites(repeats.fold(drawn, hard_from), [0]).filter(site => {
    is_hard[site.starts[0]..site.starts[0] + site.body].has(true)
      or site.starts.all(start => not (is_hard[..start].has(true) and is_hard[start..].has(true)))
  })
}

fn all_sites(steps: [Step], starts: [Int]) -> List<Site> {
  var sites = List<Site>(), offset = 0
  for step in steps {
    if step is :repeat(repeat) {
      body = repeat.body.sum(inner => size(inner))
      period = body + repeat.between.size
      own = starts.map(start => start + offset)
      rounds = own.flat_map(start => List.filled_by(repeat.rounds, round => start + round * period))
      sites.push(Site { noun: repeat.noun(), rounds: repeat.rounds, starts: own, body, period })
      sites.append(all_sites(repeat.body, rounds))
    }

    offset += size(step)
  }

  sites
}

// Counts the intervals that a step unfolds into.
fn size(step: Step) -> Int {
  :repeat(repeat) = step else return 1
  repeat.body.sum(inner => size(inner)) * repeat.rounds + repeat.between.size * (repeat.rounds - 1)
}

// Removes rounds until trimming can do the rest, or until no more can safely go. Every repeat keeps
// at least one.
pub fn thin(drawn: [Interval], hard_from: Effort, sites: [Site], slot: Int) -> Thinned {
  claim is_safe(drawn, result.kept, hard_from)

  var plan = Thinned {
    choices: sites.map(site => Choice { rounds: site.rounds, keeps_first: true }),
    kept: drawn.map(interval => Int(interval.seconds)),
  }

  while trimming.shortest(drawn, plan.kept, hard_from) > slot {
    plan = adjust(drawn, hard_from, sites, plan.choices, -1, _ => true)
      else collapse(drawn, hard_from, sites, plan.choices)
      else return plan
  }

  // The last cut may have been a large one, which leaves room to undo some smaller ones.
  loop {
    plan = adjust(
      drawn,
      hard_from,
      sites,
      plan.choices,
      1,
      kept => trimming.shortest(drawn, kept, hard_from) <= slot,
    ) else return plan
  }
}

// Removes or restores one round, if that's safe and `accepts` the result. To thin the repeats
// evenly, it removes from the one that would be left fullest, and restores to the emptiest.
fn adjust(
  drawn: [Interval],
  hard_from: Effort,
  sites: [Site],
  choices: [Choice],
  change: Int,
  accepts: fn([Int]) -> Bool,
) -> Thinned? {
  claim if result is some(plan) { is_safe(drawn, plan.kept, hard_from) }

  order = List
    .filled_by(sites.size, at => at)
    .filter(at => 1 <= choices[at].rounds + change <= sites[at].rounds)
    .sorted_by(at => F64(change * (choices[at].rounds + change)) / F64(sites[at].rounds))
  for at in order {
    for keeps_first in [true, false] {
      var changed = copy choices
      changed[at] = Choice { rounds: choices[at].rounds + change, keeps_first }
      kept = remove_rounds(drawn, sites, changed)
      if safety.check(drawn, kept, hard_from) and accepts(kept) {
        return Thinned { choices: changed, kept }
      }
    }
  }

  none
}

// Cuts a repeat and all those inside it to one round. That can be safe when no single cut is, as
// when the rests between reps and between sets can't make up for each other.
fn collapse(drawn: [Interval], hard_from: Effort, sites: [Site], choices: [Choice]) -> Thinned? {
  claim if result is some(plan) { is_safe(drawn, plan.kept, hard_from) }

  for at, outer in sites {
    if choices[at].rounds == 1 { continue }

    // The repeats that are nested in one come straight after it in the list.
    inner_count = sites[at + 1..].count(site => site.starts[0] < outer.starts[0] + outer.body)
    for keeps_first in [true, false] {
      var changed = copy choices
      for edit choice in changed[at..at + 1 + inner_count] {
        choice = Choice { rounds: 1, keeps_first }
      }

      kept = remove_rounds(drawn, sites, changed)
      if safety.check(drawn, kept, hard_from) { return Thinned { choices: changed, kept } }
    }
  }

  none
}

fn remove_rounds(drawn: [Interval], sites: [Site], choices: [Choice]) -> List<Int> {
  var kept = drawn.map(interval => Int(interval.seconds))
  for at, site in sites {
    skipped = if choices[at].keeps_first { site.body } else { 0 }
    removed = (site.rounds - choices[at].rounds) * site.period
    for start in site.starts {
      for position in start + skipped..start + skipped + removed { kept[position] = 0 }
    }
  }

  kept
}
