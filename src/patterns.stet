// Searches for the shortest way to write some intervals with nested repeats. This module only makes
// proposals. The repeats module tests each round as it folds, so a slip here can't change a
// workout.
import ./units { Effort }
import ./workout { Interval }

// A repeat, by how many intervals are in its body and between its rounds.
pub data Pattern { rounds: Size, body: Size, between: Size }

// A way of writing costs this much for each of its parts. So fewer lines win, then fewer repeats,
// and then rounds that put the work before the recovery.
const interval_cost = 100
const repeat_cost = 10
const recovery_first_cost = 1

// There's room for a ramp down, a rest and a ramp back up.
const most_between = 3

type Option { pattern: Pattern, size: Size, cost: Int }

pub type Patterns {
  costs: List<List<Int>>,       // costs[start][size] is the least cost of that run of intervals.
  options: List<List<Option>>,  // The repeats that are worth starting at each interval.
}

// For n intervals this takes n² memory, and from n² to n³ time, the more they repeat.
pub fn Patterns.new(intervals: [Interval], hard_from: Effort) -> Patterns {
  count = intervals.size
  var found = Patterns { costs: List.filled(count + 1, [0]), options: List.filled(count, []) }

  // matches[period] is how many intervals in a row, from `start`, recur that much later.
  var matches = List.filled(count, 0)
  for start in reverse 0..count {
    for period in 1..count - start {
      matches[period] = if intervals[start] == intervals[start + period] {
        matches[period] + 1
      } else {
        0
      }
    }

    found.add_start(start, intervals[start..], matches, hard_from)
  }

  found
}

// Fills in the tables for `start`, given those for every later start. `rest` begins there.
fn Patterns.add_start(edit self, start: Size, rest: [Interval], matches: [Int], hard_from: Effort) {
  var costs = [0] + @costs[start + 1].map(cost => cost + interval_cost)

  // Short periods go first, so that a body's own cost is settled before it's used.
  for period in 1..rest.size {
    for between in 0..=min(most_between, period - 1) {
      body = period - between
      if matches[period] < body { continue }
      if not is_recovery(rest[body..period], rest[..body], hard_from) { continue }

      var cost = repeat_cost + costs[body] + between * interval_cost
      if rest[0].peak() < rest[body - 1].peak() { cost += recovery_first_cost }

      for rounds in 2..=(matches[period] - body) / period + 2 {
        size = rounds * period - between
        if cost >= costs[size] { continue }

        @options[start].push(Option { pattern: Pattern { rounds, body, between }, size, cost })
        for further, further_cost in @costs[start + size] {
          costs[size + further] = min(costs[size + further], cost + further_cost)
        }
      }
    }
  }

  @costs[start] = costs
}

// Only a recovery goes between rounds. Otherwise two equal rests would fold around a sprint.
fn is_recovery(between: [Interval], body: [Interval], hard_from: Effort) -> Bool {
  between.all(rest => not rest.is_hard(hard_from) and body.any(work => work.peak() > rest.peak()))
}

// Returns the repeat that best begins the intervals in `start..end`, or none if the first of them
// is best written by itself.
pub fn Patterns.best(self, start: Size, end: Size) -> Pattern? {
  size = end - start
  best = @options[start].first_where(option => {
    option.size <= size
      and option.cost + @costs[start + option.size][size - option.size] == @costs[start][size]
  })

  best?.pattern
}
