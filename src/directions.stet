// Tells from a baseline's unit whether a larger number is harder. A time that was scaled like a
// speed would get easier as the effort rose.
import unicode

pub type Direction =
  | rising   // A power, a speed or a rate, such as W or km/h.
  | unclear  // It may be a pace, such as secs/100m, so a plain number can't be trusted with it.
  | unknown  // A word such as "level". The way that its number is written decides.

pub fn of_unit(unit: Str) -> Direction {
  lower = unit.lower_ascii()
  (quantity, some(divisors)) = lower.cut('/') else {
    if rising_units.has(lower) { return :rising }
    return if may_be_time(lower) { :unclear } else { :unknown }
  }

  // Distances have too many spellings to list, so it's the safe divisors that are listed.
  is_rate = divisors.split('/').all(divisor => is_time(divisor) or divisor is "kg" | "lb" | "l")
  if is_rate and (quantity == "m" or not may_be_time(quantity)) { :rising } else { :unclear }
}

const rising_units = ["w", "watts", "bpm", "rpm", "spm", "kph", "mph"]

fn is_time(word: Str) -> Bool {
  word.trim_suffix(".") is "s" | "sec" | "secs" | "second" | "seconds" | "min" | "mins" | "minute"
    | "minutes" | "h" | "hr" | "hrs" | "hour" | "hours"
}

const letters = ascii_set_where(c => c is 'a'..='z')

// This goes by how the unit starts, which covers what's left of 4m30s or 4'30" after the 4.
fn may_be_time(unit: Str) -> Bool {
  first = unit.char_list().first() else return true
  if not (unicode.is_letter(first) or first is '%' | '°') { return true }

  word = unit[..unit.skip(0, letters)]
  is_time(word)
    or word is "m" | "ms" | "mpk" | "mpm" | "pace" | "split"
    or word.starts_with("min")
    or word.starts_with("sec")
}
