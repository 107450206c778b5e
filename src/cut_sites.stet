// A session's repeats and ladders, and the choices of how much to keep of each. A list of choices
// has one for each site, in the order of the sites.
import ./hard_work
import ./remains
import ./repeats { Repeat, Step }
import ./units { Effort }
import ./workout { Interval }

// A number of rounds or rungs.
pub type Count = Int where it >= 1

// The rounds that go from a repeat are the first ones, or else those just after the first. Either
// looks the same, but one may be safe where the other isn't. A ladder's rungs go by their size.
pub type Choice = rounds(count: Count, keeps_first: Bool) | rungs(count: Count)

pub fn Choice.count(self) -> Count {
  match self {
    :rounds(count, _) | :rungs(count) => count
  }
}

pub fn Choice.with_count(self, count: Count) -> Choice {
  match self {
    :rounds(_, keeps_first) => :rounds(count, keeps_first)
    :rungs(_) => :rungs(count)
  }
}

// Has a repeat keep its first round, or its last. A ladder has no such choice.
pub fn Choice.turned(self, keeps_first: Bool) -> Choice {
  match self {
    :rounds(count, _) => :rounds(count, keeps_first)
    :rungs(_) => self
  }
}

// One repeat or ladder. A nested one is cut the same way in each round of the repeats around it, so
// that the sets stay alike.
pub data Site {
  noun: Text,
  whole: Choice,      // The choice that keeps all of it.
  fewest: Count,      // How many of its rounds or rungs have to stay.
  starts: List<Int>,  // Its first drawn interval, in each round of the repeats around it.
  inner_count: Size,  // How many sites are nested in it. They come straight after it in the list.
}

// Lists the repeats and ladders, each before those inside it.
pub fn find(drawn: [Interval], steps: [Step], hard_from: Effort) -> List<Site> {
  work = hard_work.find(drawn, remains.whole(drawn), hard_from)
  var finder = Finder { drawn, hard_from, work, sites: [] }
  finder.add(steps, [0])
  finder.sites
}

type Finder { drawn: [Interval], hard_from: Effort, work: hard_work.HardWork, sites: List<Site> }

// Adds the sites in `steps`, which are drawn once at each of `starts`.
fn Finder.add(edit self, steps: [Step], starts: [Int]) {
  var offset = 0
  for step in steps {
    own = starts.map(start => start + offset)
    match step {
      :single(_) => {}
      :repeat(repeat) => @add_repeat(repeat, own)
      :ladder(ladder) => @sites.push(Site {
        noun: "rung",
        whole: :rungs(ladder.rung_count()),
        fewest: ladder.fewest_to_keep(),
        starts: own,
        inner_count: 0,
      })
    }

    offset += size(step)
  }
}

fn Finder.add_repeat(edit self, repeat: Repeat, starts: [Int]) {
  body_size = repeat.body.sum(inner => size(inner))
  body = @drawn[starts[0]..starts[0] + body_size]

  // A repeat with nothing hard in it is a recovery if it comes between hard intervals.
  is_recovery =
    not body.any(interval => interval.is_hard(@hard_from)) and starts.any(start => @work.has(start))
  at = @sites.size
  @sites.push(Site {
    noun: repeat.noun(),
    whole: :rounds(repeat.rounds, true),
    fewest: if is_recovery { repeat.rounds } else { 1 },
    starts: copy starts,
    inner_count: 0,
  })

  period = body_size + repeat.between.size
  bodies = starts.flat_map(start => List.filled_by(repeat.rounds, round => start + round * period))
  @add(repeat.body, bodies)
  @sites[at].inner_count = @sites.size - at - 1
}

// Counts the intervals that a step unfolds into.
fn size(step: Step) -> Int {
  match step {
    :single(_) => 1
    :repeat(repeat) => repeat.body.sum(inner => size(inner)) * repeat.rounds
      + repeat.between.size * (repeat.rounds - 1)
    :ladder(ladder) => ladder.intervals.size
  }
}
