// Chooses which rounds to remove from repeats, and how many rungs from ladders. As in the safety
// module, `kept` has the seconds that remain of each drawn interval.
import ./cut_sites { Choice, Site, Sites }
import ./remains
import ./repeats { Step, unfolded }
import ./rungs { RungCut, is_cut_by_rungs }
import ./safety { is_safe }
import ./skipping { after_skipping, skip }
import ./trimming
import ./units { Effort }
import ./workout { Interval }

pub data Thinned { choices: List<Choice>, cut: RungCut }

pub spec fn is_safe_cut(drawn: [Interval], steps: [Step], hard_from: Effort, cut: RungCut) -> Bool {
  is_safe(drawn, cut.kept, cut.lost_rungs, hard_from) and is_cut_by_rungs(steps, cut)
}

// A session to thin, both as it was drawn and as it's written.
pub type Search {
  pub readonly drawn: [Interval],
  pub readonly steps: [Step],
  pub readonly hard_from: Effort,
  pub readonly sites: Sites,
}
  claim unfolded(@steps) == @drawn

pub fn Search.new(drawn: [Interval], steps: [Step], hard_from: Effort) -> Search {
  proved require unfolded(steps) == drawn

  Search { drawn, steps, hard_from, sites: cut_sites.find(drawn, steps, hard_from) }
}

// Removes rounds and rungs until skipping and trimming can do the rest, or until no more can safely
// go. Every repeat and ladder keeps at least one. The cut still has the skipped stretches in it.
pub fn Search.thin(self, skipped: [Bool], slot: Int) -> Thinned {
  claim is_safe_cut(@drawn, @steps, @hard_from, result.cut)
  spec whole = remains.all_seconds(@drawn)
  spec is_trimming_enough =
    trimming.fully_trimmed(@drawn, after_skipping(skipped, whole), @hard_from) <= slot
  claim if is_trimming_enough { result.cut.kept == whole }

  var plan = Thinned {
    choices: @sites.list.map(site => site.whole),
    cut: rungs.keep_all(@drawn, @steps),
  }

  while @shortest(plan.cut.kept, skipped) > slot {
    plan = @adjust(plan.choices, :remove, kept => has_time(kept, skipped))
      else @collapse(plan.choices, kept => has_time(kept, skipped))
      else return plan
  }

  // The last cut may have been a large one, which leaves room to undo some smaller ones.
  loop {
    invariant if is_trimming_enough {
      plan.cut.kept == whole and is_full(@sites.list, plan.choices)
    }

    plan =
      @adjust(plan.choices, :restore, kept => @shortest(kept, skipped) <= slot) else return plan
  }
}

// Returns the session's length once it's had its stretches skipped, and been trimmed all it can be.
pub fn Search.shortest(self, kept: [Int], skipped: [Bool]) -> Int {
  trimming.shortest(@drawn, skip(skipped, kept), @hard_from)
}

// If a repeat's rounds are skipped, what's between them may be all that's left of the session.
fn has_time(kept: [Int], skipped: [Bool]) -> Bool { skip(skipped, kept).sum() > 0 }

spec fn is_full(sites: [Site], choices: [Choice]) -> Bool {
  choices.size == sites.size
    and every at in 0..sites.size { choices[at].count() == sites[at].whole.count() }
}

table Change | step: Int {
  remove     | -1
  restore    | 1
}

// Removes or restores one round or rung, if that's safe and `accepts` the result. To thin evenly,
// it removes from the site that would be left fullest, and restores to the emptiest.
fn Search.adjust(self, choices: [Choice], change: Change, accepts: fn([Int]) -> Bool) -> Thinned? {
  claim if result is some(plan) { is_safe_cut(@drawn, @steps, @hard_from, plan.cut) }
  claim if change is :restore and is_full(@sites.list, choices) { result is none }

  sites = @sites.list
  counts = choices.map(choice => choice.count() + change.step)
  order = List
    .filled_by(sites.size, at => at)
    .filter(at => sites[at].fewest <= counts[at] <= sites[at].whole.count())
    .sorted_by(at => F64(change.step * counts[at]) / F64(sites[at].whole.count()))
  for at in order {
    for way in @ways_to_change(choices, at, change) {
      if @attempt(way, accepts) is some(plan) { return plan }
    }
  }

  none
}

// Lists the ways to make the change at one site. They differ in which ends the repeats keep.
fn Search.ways_to_change(self, choices: [Choice], at: Size, change: Change) -> List<List<Choice>> {
  changed = choices[at].with_count(choices[at].count() + change.step)
  var ways = List<List<Choice>>()
  for group in @groups_to_turn(at, change) {
    for keeps_first in [true, false] {
      var way = copy choices
      way[at] = changed
      for member in group { way[member] = way[member].turned(keeps_first) }
      ways.push_unique(way)
    }
  }

  ways
}

// Lists the groups of sites that may all have to keep the same end, for a change at one to be safe.
// The first group is always that site alone.
fn Search.groups_to_turn(self, at: Size, change: Change) -> List<List<Int>> {
  match (@sites.list[at].whole, change) {
    (:rounds(_, _), :remove) => [[at]]

    // A round that's restored may only be safe if the repeats around it and inside it follow suit.
    (:rounds(_, _), :restore) => [[at], @sites.family(at)]

    // A ladder's end recovery may be making up for rounds that went beside it. Then a rung can only
    // go or come back if that repeat, with those around it and inside it, keeps its other end.
    (:rungs(_), _) => {
      previous = @sites.before(at) else at
      next = min(at + 1, @sites.list.size - 1)
      [[at], @sites.family(at), @sites.family(previous), @sites.family(next)]
    }
  }
}

// Cuts a site and all those inside it as far as they can go. That can be safe when no single cut
// is, as when the rests between reps and between sets can't make up for each other. If it isn't,
// the last of those inside are left as they are.
fn Search.collapse(self, choices: [Choice], accepts: fn([Int]) -> Bool) -> Thinned? {
  claim if result is some(plan) { is_safe_cut(@drawn, @steps, @hard_from, plan.cut) }

  for at, outer in @sites.list {
    if choices[at].count() == outer.fewest { continue }

    for last in reverse at..=at + outer.inner_count {
      for keeps_first in [true, false] {
        var way = copy choices
        for member in at..=last {
          way[member] = way[member].with_count(@sites.list[member].fewest).turned(keeps_first)
        }

        if @attempt(way, accepts) is some(plan) { return plan }
      }
    }
  }

  none
}

// Makes the cut that the choices ask for, and returns it if it's safe and `accepts` what it keeps.
fn Search.attempt(self, choices: [Choice], accepts: fn([Int]) -> Bool) -> Thinned? {
  claim if result is some(plan) { is_safe_cut(@drawn, @steps, @hard_from, plan.cut) }

  cut = rungs.remove(@drawn, @steps, @hard_from, @sites.choose(choices))
  if not (safety.check(@drawn, cut.kept, cut.lost_rungs, @hard_from) and accepts(cut.kept)) {
    return none
  }

  Thinned { choices: copy choices, cut }
}
