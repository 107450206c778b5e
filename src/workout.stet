// A workout as timed intervals.
import ./axes { Scale }
import ./units { Effort, Seconds }

// A ramp goes evenly from one effort to another. A level interval has the same effort for both.
pub data Interval { seconds: Seconds, from: Effort, to: Effort }

pub data Workout {
  title: Text,
  intervals: List<Interval>,
  scale: Scale,
  levels: List<Effort>,  // The efforts on the axis, going upward from 0%.
}

pub fn total_seconds(intervals: [Interval]) -> Int {
  intervals.sum(interval => Int(interval.seconds))
}
