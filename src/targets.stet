// Turns an effort into a target, from one client's baseline.
import unicode
import ./directions
import ./units { Effort }

// In seconds for a pace, and otherwise in units of the last decimal place. As with times, the bound
// is only there so that nothing can overflow.
pub type Amount = Int where 1 <= it <= 1_000_000_000

pub type Measure =
  | output(places: Places)  // Power, speed or heart rate, where more is harder.
  | pace                    // The time for a distance, where less is harder.

pub type Places = Int where 0 <= it <= 9

// `amount` is what the client does at 100%. `limit` is the hardest target that they may be given.
pub data Baseline { measure: Measure, amount: Amount, limit: Amount? = none, unit: Text }

// Any other unit gets at least one decimal place, since 55% of 12 km/h isn't well put as 7.
const whole_units = ["w", "watts", "bpm", "rpm", "spm"]

// Reads a baseline such as "250 W", "4:30 /km" or "168 bpm, max 188".
pub fn parse_baseline(text: Str) -> Baseline? {
  (value, rest) = text.cut(',')
  number_size = value.trim().skip(0, number_bytes)
  (number, unit) = (value.trim()[..number_size], value.trim()[number_size..].trim())
  if not is_unit(unit) { return none }

  measure: Measure = if number.has(':') {
    :pace
  } else {
    least_places = if whole_units.any(whole => unit.equals_no_case_ascii(whole)) { 0 } else { 1 }
    :output(try Places.of(max((number.cut('.').1 else "").size, least_places)))
  }

  // The targets for "7.30 mile" or "4:30 km/h" would go backward.
  if (measure is :output(_)) != directions.is_rising(unit) { return none }

  var baseline = Baseline { measure, amount: try measure.parse(number), unit }
  if rest is some(clause) {
    ["max", limit] = clause.words().list() else return none
    baseline.limit = try measure.parse(limit)
  }

  baseline
}

// A unit that could be read both ways would send one of these two clients backward.
pub proof fn a_unit_runs_one_way(text: Str, other_text: Str) {
  claim if (parse_baseline(text), parse_baseline(other_text)) is (some(one), some(other)) {
    if one.unit == other.unit { (one.measure is :pace) == (other.measure is :pace) }
  }
}

const number_bytes = ascii_set("0123456789.:")

// A number in a unit can only be a distance, as in 5k or /100m. Any other, as in bpm(max188), would
// be printed but not obeyed.
fn is_unit(text: Str) -> Bool {
  text.words().count() == 1 and text.split('/').all(part => {
    after_distance = part[part.skip(0, distance_bytes)..]
    not after_distance.char_list().any(c => unicode.is_digit(c))
  })
}

const distance_bytes = ascii_set("0123456789.")

fn Measure.parse(self, number: Str) -> Amount? {
  :output(places) = self else return Amount.of(try units.parse_time(number))
  (whole, fraction) = number.cut('.')
  digits = "{whole}{(fraction else "").pad_end(places, '0')}"
  if whole.is_empty() or digits.size != whole.size + places { return none }
  Amount.of(try digits.parse_digits(10))
}

// Returns the target that's nearest to this share of the baseline. For a pace, it's a share of the
// speed, so 200% takes half the time.
pub fn Baseline.scaled(self, effort: Effort) -> Int {
  require effort > 0
  claim if @measure is :output(_) { (result * 100 - @amount * effort).abs() <= 50 }
  claim if @measure is :pace { (result * effort - @amount * 100).abs() * 2 <= effort }

  match @measure {
    :output(_) => (@amount * effort + 50) / 100
    :pace => (@amount * 200 + effort) / (effort * 2)
  }
}

pub fn Baseline.target(self, effort: Effort) -> Int {
  require effort > 0
  claim match @limit {
    some(limit) if is_harder(@measure, @scaled(effort), limit) => result == limit
    else => result == @scaled(effort)
  }

  scaled = @scaled(effort)
  limit = @limit else return scaled
  if @measure is :pace { max(scaled, limit) } else { min(scaled, limit) }
}

spec fn is_harder(measure: Measure, target: Int, other: Int) -> Bool {
  if measure is :pace { target < other } else { target > other }
}

pub proof fn more_effort_is_never_easier(baseline: Baseline, less: Effort, more: Effort) {
  require 0 < less <= more
  claim not is_harder(baseline.measure, baseline.target(less), baseline.target(more))
}

// Writes the target for an effort, as in "375 W".
pub fn Baseline.describe_target(self, effort: Effort) -> Text {
  if effort == 0 { return "rest" }

  target = @target(effort)
  if target == @scaled(effort) { @describe(target) } else { "{@describe(target)} max" }
}

pub fn Baseline.describe(self, amount: Int) -> Text {
  number = match @measure {
    :pace => units.clock(amount)
    :output(0) => "{amount}"
    :output(places) => "{amount / 10.pow(places)}.{(amount % 10.pow(places)).zero_pad(places)}"
  }

  "{number} {@unit}"
}
