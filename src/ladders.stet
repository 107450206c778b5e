// What a ladder is: three or more hard rungs that keep getting bigger, or smaller, or bigger and
// then smaller.
import ./units { Effort }
import ./workout { Interval }

// The rungs are at the even positions, with one recovery between each two.
pub data Ladder { intervals: List<Interval> } where intervals.size % 2 == 1

const fewest_rungs = 3

pub fn Ladder.rung_count(self) -> Int { @intervals.size / 2 + 1 }

// A ladder with a locked rung or recovery loses nothing.
pub fn Ladder.fewest_to_keep(self) -> Int {
  if @intervals.any(interval => interval.role is :locked) { @rung_count() } else { 1 }
}

pub fn Ladder.rungs(self) -> List<Interval> { @intervals.chunks(2).map(pair => pair[0]) }

pub fn Ladder.recoveries(self) -> List<Interval> { @intervals[1..].chunks(2).map(pair => pair[0]) }

pub fn Ladder.is_pyramid(self) -> Bool {
  last = @intervals.size - 1
  is_bigger(@intervals[2], @intervals[0]) and is_bigger(@intervals[last - 2], @intervals[last])
}

// A rung is bigger if it's longer, or as long and harder.
pub fn rung_size(rung: Interval) -> (Int, Int) { (rung.seconds, rung.from) }

fn is_bigger(rung: Interval, other: Interval) -> Bool { rung_size(rung) > rung_size(other) }

// Whether some intervals are a ladder, could become one with more after them, or never could.
pub type Verdict = complete | unfinished | ruled_out

pub fn judge(run: [Interval], hard_from: Effort) -> Verdict {
  var trend = Trend.one_rung
  for at, interval in run {
    if at % 2 == 1 {
      if interval.is_hard(hard_from) or not interval.differs_only_in_time(run[1]) {
        return :ruled_out
      }
    } else if interval.from != interval.to or not interval.is_hard(hard_from) {
      return :ruled_out
    } else if at > 0 {
      previous = run[at - 2]
      trend = next_trend(trend, is_bigger(interval, previous), is_bigger(previous, interval))
        else return :ruled_out
    }
  }

  ends_with_rung = run.size % 2 == 1
  if ends_with_rung and run.size.ceil_div(2) >= fewest_rungs and trend != :doubled_top {
    :complete
  } else {
    :unfinished
  }
}

type Trend = one_rung | rising | doubled_top | falling

// The trend after another rung, or none if that rung can't come next.
table next_trend(trend: Trend, goes_up: Bool, goes_down: Bool) -> Trend? {
  _                    | _     | true  => :falling
  :one_rung or :rising | true  | _     => :rising
  :rising              | false | false => :doubled_top
  else                                 => none
}
