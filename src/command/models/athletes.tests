// Generates clients, and works out the copy that each should get. It uses nothing from the program.

pub type Amount = Int where 60 <= it <= 600
pub type Sport = bike | treadmill | run
pub data Athlete { sport: Sport, amount: Amount, max: Amount? }
pub type Squad = List<Athlete> where 1 <= it.size <= 3

pub fn Athlete.number(self, amount: Int) -> Text {
  match @sport {
    :bike => "{amount}"
    :treadmill => "{amount / 10}.{amount % 10}"
    :run => "{amount / 60}:{amount % 60 / 10}{amount % 10}"
  }
}

fn Athlete.unit(self) -> Str {
  match @sport {
    :bike => "W"
    :treadmill => "km/h"
    :run => "/km"
  }
}

pub fn Athlete.baseline(self) -> Text { "{@number(@amount)} {@unit()}" }

fn Athlete.target(self, percent: Int) -> Text {
  exact = if @sport is :run {
    F64(@amount * 100) / F64(percent)
  } else {
    F64(@amount * percent) / 100.0
  }

  nearest = exact.round().to_int() else panic("a target is small")
  if @max is some(most) and if @sport is :run { nearest < most } else { nearest > most } {
    return "{@number(most)} {@unit()} max"
  }

  "{@number(nearest)} {@unit()}"
}

// Turns the coach's copy into this client's.
pub fn Athlete.own_copy(self, name: Str, coach_copy: Str) -> Text {
  (heading, some(body)) = coach_copy.cut('\n') else panic("a copy has a heading")
  words = body.replace("\n", " \n").split(' ').map(word => {
    if word.strip_suffix("%")?.to_int() is some(percent) { @target(percent) } else { "{word}" }
  })

  "{heading}, for {name} (100% is {@baseline()})\n{words.join(" ").replace(" \n", "\n")}"
}
