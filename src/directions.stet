// Tells from a baseline's unit whether a larger number is harder. A time that was scaled like a
// speed would get easier as the effort rose.
import unicode

// More of each of these is harder. Any other word could run either way, so it needs a pace as m:ss.
pub const rising_units = [
  "W", "watt", "watts", "hp", "bpm", "rpm", "spm", "kph", "kmh", "mph", "kg", "lb", "lbs", "reps",
  "steps", "cal", "kcal", "METs", "RPE", "level", "%", "°",
]

// Returns whether this is a listed unit, or a rate such as km/h.
pub fn is_rising(unit: Str) -> Bool {
  lower = unit.lower_ascii()
  (quantity, some(divisors)) =
    lower.cut('/') else return rising_units.any(listed => unit.equals_no_case_ascii(listed))

  // Distances have too many spellings to list, so it's the safe divisors that are listed.
  is_rate = divisors.split('/').all(divisor => is_time(divisor) or divisor is "kg" | "lb" | "l")
  is_rate and (quantity == "m" or not may_be_time(quantity))
}

fn is_time(word: Str) -> Bool {
  word.trim_suffix(".") is "s" | "sec" | "secs" | "second" | "seconds" | "min" | "mins" | "minute"
    | "minutes" | "h" | "hr" | "hrs" | "hour" | "hours"
}

const letters = ascii_set_where(c => c is 'a'..='z')

// This goes by how the unit starts, which covers what's left of 4m30s or 4'30" after the 4.
fn may_be_time(unit: Str) -> Bool {
  first = unit.char_list().first() else return true
  if not (unicode.is_letter(first) or first is '%' | '°') { return true }

  word = unit[..unit.skip(0, letters)]
  is_time(word)
    or word is "m" | "ms" | "mpk" | "mpm" | "pace" | "split"
    or word.starts_with("min")
    or word.starts_with("sec")
}
