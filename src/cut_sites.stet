// A session's repeats and ladders, and the choices of how much to keep of each. A list of choices
// has one for each site. Only this module knows which step each of those is for.
import ./hard_work { HardWork }
import ./ladders { Ladder }
import ./remains
import ./repeats { Repeat, Step }
import ./units { Effort }
import ./workout { Interval }

// A number of rounds or rungs.
pub type Count = Int where it >= 1

// The rounds that go from a repeat are the first ones, or else those just after the first. Either
// looks the same, but one may be safe where the other isn't. A ladder's rungs go by their size.
pub type Choice = rounds(count: Count, keeps_first: Bool) | rungs(count: Count)

pub fn Choice.count(self) -> Count {
  match self {
    :rounds(count, _) | :rungs(count) => count
  }
}

pub fn Choice.with_count(self, count: Count) -> Choice {
  match self {
    :rounds(_, keeps_first) => :rounds(count, keeps_first)
    :rungs(_) => :rungs(count)
  }
}

// Has a repeat keep its first round, or its last. A ladder has no such choice.
pub fn Choice.turned(self, keeps_first: Bool) -> Choice {
  match self {
    :rounds(count, _) => :rounds(count, keeps_first)
    :rungs(_) => self
  }
}

// One repeat or ladder. A nested one is cut the same way in each round of the repeats around it, so
// that the sets stay alike.
pub data Site {
  noun: Text,
  whole: Choice,          // The choice that keeps all of it.
  fewest: Count,          // How many of its rounds or rungs have to stay.
  starts: List<Int>,      // Its first drawn interval, in each round of the repeats around it.
  inner_count: Size = 0,  // How many sites are nested in it. They come straight after it.
}

// `list` has each site before those inside it, and `places` has one for each step.
pub type Sites { pub readonly list: List<Site>, places: List<Place> }

// Where a step's site is in the list.
type Place = single | repeat(site: Size, body: List<Place>) | ladder(site: Size)

// Returns whether `inner` is nested in `outer`, or is the same site.
fn Sites.holds(self, outer: Size, inner: Size) -> Bool {
  outer <= inner <= outer + @list[outer].inner_count
}

// Lists a site with those around it and inside it.
pub fn Sites.family(self, at: Size) -> List<Int> {
  List.filled_by(@list.size, other => other).filter(other => @holds(other, at) or @holds(at, other))
}

// Returns the last site before this one that isn't around it.
pub fn Sites.before(self, at: Size) -> Size? {
  for other in reverse 0..at {
    if not @holds(other, at) { return other }
  }

  none
}

// The choices for a list of steps, which are looked up by a step's position in it.
pub type Chosen { places: [Place], choices: [Choice] }

pub fn Sites.choose(self, choices: [Choice]) -> Chosen {
  require choices.size == @list.size

  Chosen { places: @places, choices }
}

// Returns how many rounds a repeat keeps, and whether the first is one of them.
pub fn Chosen.rounds(self, step: Size) -> (Count, Bool) {
  :repeat(site, _) = @places[step] else panic("the step is a repeat")
  :rounds(count, keeps_first) = @choices[site] else panic("a repeat's choice is of rounds")
  (count, keeps_first)
}

// Returns the choices for the steps in a repeat's body.
pub fn Chosen.inside(self, step: Size) -> Chosen {
  :repeat(_, body) = @places[step] else panic("the step is a repeat")
  Chosen { places: body, choices: @choices }
}

pub fn Chosen.rungs(self, step: Size) -> Count {
  :ladder(site) = @places[step] else panic("the step is a ladder")
  @choices[site].count()
}

pub fn find(drawn: [Interval], steps: [Step], hard_from: Effort) -> Sites {
  work = hard_work.find(drawn, remains.whole(drawn), hard_from)
  var finder = Finder { drawn, hard_from, work, sites: [] }
  places = finder.add(steps, [0])
  Sites { list: finder.sites, places }
}

type Finder { drawn: [Interval], hard_from: Effort, work: HardWork, sites: List<Site> }

// Adds the sites in `steps`, which are drawn once at each of `starts`.
fn Finder.add(edit self, steps: [Step], starts: [Int]) -> List<Place> {
  var places = List<Place>(), offset = 0
  for step in steps {
    own = starts.map(start => start + offset)
    places.push(match step {
      :single(_) => :single
      :repeat(repeat) => @add_repeat(repeat, own)
      :ladder(ladder) => @add_ladder(ladder, own)
    })

    offset += size(step)
  }

  places
}

fn Finder.add_repeat(edit self, repeat: Repeat, take starts: List<Int>) -> Place {
  body_size = repeat.body.sum(inner => size(inner))
  period = body_size + repeat.between.size
  bodies = starts.flat_map(start => List.filled_by(repeat.rounds, round => start + round * period))

  // A repeat with nothing hard in it is a recovery if it comes between hard intervals.
  has_hard = @drawn[starts[0]..starts[0] + body_size].any(interval => interval.is_hard(@hard_from))
  is_recovery = not has_hard and starts.any(start => @work.has(start))

  site = @sites.size
  @sites.push(Site {
    noun: repeat.noun(),
    whole: :rounds(repeat.rounds, true),
    fewest: if is_recovery { repeat.rounds } else { 1 },
    starts,
  })

  body = @add(repeat.body, bodies)
  @sites[site].inner_count = @sites.size - site - 1
  :repeat(site, body)
}

fn Finder.add_ladder(edit self, ladder: Ladder, take starts: List<Int>) -> Place {
  whole = Choice.rungs(ladder.rung_count())
  @sites.push(Site { noun: "rung", whole, fewest: ladder.fewest_to_keep(), starts })
  :ladder(@sites.size - 1)
}

// Counts the intervals that a step unfolds into.
fn size(step: Step) -> Int {
  match step {
    :single(_) => 1
    :repeat(repeat) => repeat.body.sum(inner => size(inner)) * repeat.rounds
      + repeat.between.size * (repeat.rounds - 1)
    :ladder(ladder) => ladder.intervals.size
  }
}
