// Chooses which rounds to remove from repeats, and how many rungs from ladders. As in the safety
// module, `kept` has the seconds that remain of each drawn interval.
import ./hard_work
import ./remains
import ./repeats { Rounds, Step, unfolded }
import ./rounds { Choice }
import ./rungs { RungCut, is_cut_by_rungs }
import ./safety { is_safe }
import ./skipping { after_skipping, leave_out }
import ./trimming
import ./units { Effort }
import ./workout { Interval }

// One repeat, by where it lies among the drawn intervals. A nested repeat has a start in each round
// of those around it, and is cut the same way in all of them, so that the sets stay alike. A
// ladder is a site too, whose rounds are its rungs.
pub data Site {
  noun: Text,
  rounds: Rounds,
  fewest: Rounds = 1,  // How many of them have to stay.
  starts: List<Int>,
  body: Int,  // The intervals in one round, or in the whole ladder.
  is_ladder: Bool = false,
}

// Returns whether the other repeat starts within this one's first round.
fn Site.holds(self, other: Site) -> Bool { @starts[0] <= other.starts[0] < @starts[0] + @body }

pub data Thinned { choices: List<Choice>, cut: RungCut }

pub spec fn is_safe_cut(drawn: [Interval], steps: [Step], hard_from: Effort, cut: RungCut) -> Bool {
  is_safe(drawn, cut.kept, cut.lost_rungs, hard_from) and is_cut_by_rungs(steps, cut)
}

// Lists the repeats and ladders, each before those inside it. A repeat with nothing hard in it is a
// recovery if it comes between hard intervals, so it keeps all of its rounds.
fn find_sites(drawn: [Interval], steps: [Step], hard_from: Effort) -> List<Site> {
  work = hard_work.find(drawn, remains.whole(drawn), hard_from)
  var sites = all_sites(steps, [0])
  for edit site in sites {
    body = drawn[site.starts[0]..site.starts[0] + site.body]
    is_recovery = not body.any(interval => interval.is_hard(hard_from))
      and site.starts.any(start => work.has(start))
    if is_recovery { site.fewest = site.rounds }
  }

  sites
}

fn all_sites(steps: [Step], starts: [Int]) -> List<Site> {
  var sites = List<Site>(), offset = 0
  for step in steps {
    own = starts.map(start => start + offset)
    match step {
      :single(_) => {}
      :repeat(repeat) => {
        body = repeat.body.sum(inner => size(inner))
        period = body + repeat.between.size
        bodies =
          own.flat_map(start => List.filled_by(repeat.rounds, round => start + round * period))
        sites.push(Site { noun: repeat.noun(), rounds: repeat.rounds, starts: own, body })
        sites.append(all_sites(repeat.body, bodies))
      }
      :ladder(ladder) => sites.push(Site {
        noun: "rung",
        rounds: ladder.rung_count(),
        fewest: ladder.fewest_to_keep(),
        starts: own,
        body: size(step),
        is_ladder: true,
      })
    }

    offset += size(step)
  }

  sites
}

// Counts the intervals that a step unfolds into.
fn size(step: Step) -> Int {
  match step {
    :single(_) => 1
    :repeat(repeat) => repeat.body.sum(inner => size(inner)) * repeat.rounds
      + repeat.between.size * (repeat.rounds - 1)
    :ladder(ladder) => ladder.intervals.size
  }
}

// A session to thin, both as it was drawn and as it's written.
pub type Search {
  pub readonly drawn: [Interval],
  pub readonly steps: [Step],
  pub readonly hard_from: Effort,
  pub readonly sites: List<Site>,
}
  claim unfolded(@steps) == @drawn

pub fn Search.new(drawn: [Interval], steps: [Step], hard_from: Effort) -> Search {
  proved require unfolded(steps) == drawn

  Search { drawn, steps, hard_from, sites: find_sites(drawn, steps, hard_from) }
}

// Removes rounds and rungs until skipping and trimming can do the rest, or until no more can safely
// go. Every repeat and ladder keeps at least one. The cut still has the skipped stretches in it.
pub fn Search.thin(self, skipped: [Bool], slot: Int) -> Thinned {
  claim is_safe_cut(@drawn, @steps, @hard_from, result.cut)
  spec whole = remains.all_seconds(@drawn)
  spec is_trimming_enough =
    trimming.fully_trimmed(@drawn, after_skipping(skipped, whole), @hard_from) <= slot
  claim if is_trimming_enough { result.cut.kept == whole }

  var plan = Thinned {
    choices: @sites.map(site => Choice { rounds: site.rounds, keeps_first: true }),
    cut: rungs.keep_all(@drawn, @steps),
  }

  while @shortest(plan.cut.kept, skipped) > slot {
    plan = @adjust(plan.choices, -1, kept => has_time(kept, skipped))
      else @collapse(plan.choices, kept => has_time(kept, skipped))
      else return plan
  }

  // The last cut may have been a large one, which leaves room to undo some smaller ones.
  loop {
    invariant if is_trimming_enough { plan.cut.kept == whole and is_full(@sites, plan.choices) }

    plan = @adjust(plan.choices, 1, kept => @shortest(kept, skipped) <= slot) else return plan
  }
}

// Returns the session's length once it's had its stretches skipped, and been trimmed all it can be.
pub fn Search.shortest(self, kept: [Int], skipped: [Bool]) -> Int {
  trimming.shortest(@drawn, leave_out(skipped, kept), @hard_from)
}

// If a repeat's rounds are skipped, what's between them may be all that's left of the session.
fn has_time(kept: [Int], skipped: [Bool]) -> Bool { leave_out(skipped, kept).sum() > 0 }

spec fn is_full(sites: [Site], choices: [Choice]) -> Bool {
  choices.size == sites.size
    and every at in 0..sites.size { choices[at].rounds == sites[at].rounds }
}

// Removes or restores one round, if that's safe and `accepts` the result. To thin the repeats
// evenly, it removes from the one that would be left fullest, and restores to the emptiest.
fn Search.adjust(self, choices: [Choice], change: Int, accepts: fn([Int]) -> Bool) -> Thinned? {
  claim if result is some(plan) { is_safe_cut(@drawn, @steps, @hard_from, plan.cut) }
  claim if change > 0 and is_full(@sites, choices) { result is none }

  order = List
    .filled_by(@sites.size, at => at)
    .filter(at => @sites[at].fewest <= choices[at].rounds + change <= @sites[at].rounds)
    .sorted_by(at => F64(change * (choices[at].rounds + change)) / F64(@sites[at].rounds))
  for at in order {
    for way in ways_to_change(@sites, choices, at, change) {
      if @attempt(way, accepts) is some(plan) { return plan }
    }
  }

  none
}

// Lists the ways to remove or restore a round of one repeat. One that's restored may only be safe
// if the repeats around it and inside it keep the same end, so that's tried too.
fn ways_to_change(sites: [Site], choices: [Choice], at: Size, change: Int) -> List<List<Choice>> {
  if sites[at].is_ladder { return ways_to_change_ladder(sites, choices, at, change) }

  var ways = List<List<Choice>>()
  for others_follow in [false, change > 0] {
    for keeps_first in [true, false] {
      var changed = copy choices
      changed[at] = Choice { rounds: choices[at].rounds + change, keeps_first }
      for other, site in sites {
        if others_follow and (site.holds(sites[at]) or sites[at].holds(site)) {
          changed[other].keeps_first = keeps_first
        }
      }

      ways.push_unique(changed)
    }
  }

  ways
}

// A ladder's end recovery may be making up for rounds that went beside it. Then a rung can only go
// or come back if that repeat, with those around it and inside it, keeps its other end.
fn ways_to_change_ladder(
  sites: [Site],
  choices: [Choice],
  at: Size,
  change: Int,
) -> List<List<Choice>> {
  var changed = copy choices
  changed[at].rounds += change
  var ways: List<List<Choice>> = [changed]
  previous = sites[..at].find_last_where(site => not site.holds(sites[at])) else at
  next = min(at + 1, sites.size - 1)
  for near in [at, previous, next] {
    for keeps_first in [true, false] {
      var turned = copy changed
      for other, site in sites {
        if not site.is_ladder and (site.holds(sites[near]) or sites[near].holds(site)) {
          turned[other].keeps_first = keeps_first
        }
      }

      ways.push_unique(turned)
    }
  }

  ways
}

// Cuts a repeat and all those inside it to one round. That can be safe when no single cut is, as
// when the rests between reps and between sets can't make up for each other. If it isn't, the
// last of those inside are left as they are.
fn Search.collapse(self, choices: [Choice], accepts: fn([Int]) -> Bool) -> Thinned? {
  claim if result is some(plan) { is_safe_cut(@drawn, @steps, @hard_from, plan.cut) }

  for at, outer in @sites {
    if choices[at].rounds == outer.fewest { continue }

    // The repeats that are nested in one come straight after it in the list.
    inner_count = @sites[at + 1..].count(site => outer.holds(site))
    for last in reverse at..=at + inner_count {
      for keeps_first in [true, false] {
        var way = copy choices
        for index in at..=last {
          way[index] = Choice { rounds: @sites[index].fewest, keeps_first }
        }

        if @attempt(way, accepts) is some(plan) { return plan }
      }
    }
  }

  none
}

// Makes the cut that the choices ask for, and returns it if it's safe and `accepts` what it keeps.
fn Search.attempt(self, choices: [Choice], accepts: fn([Int]) -> Bool) -> Thinned? {
  claim if result is some(plan) { is_safe_cut(@drawn, @steps, @hard_from, plan.cut) }

  cut = rungs.remove(@drawn, @steps, @hard_from, choices)
  if not (safety.check(@drawn, cut.kept, cut.lost_rungs, @hard_from) and accepts(cut.kept)) {
    return none
  }

  Thinned { choices: copy choices, cut }
}
