// A slow and obvious model, written from SPEC.md. It plays out every possible night on a small
// route, one person at a time, and calls none of the program's code.

type Few = Int where 0 <= it <= 3
type Odds = Int where 1 <= it <= 3
type People = Int where 0 <= it <= 6

// Each rider gets off with a chance of `thirds_off` in 3. The two queues are `(people, odds)`.
pub data SmallStop { thirds_off: Few, queues: [(People, Odds); 2] }

pub data SmallRoute { capacity: Few, relief: Few, stops: List<SmallStop> }
  where relief < capacity and 1 <= stops.size <= 3

pub fn SmallRoute.file(self) -> Text {
  var text = "capacity {@capacity}\nrelief {@relief}\n"
  for at, stop in @stops {
    waiting = stop.queues.map(((people, odds)) => "{people}:{odds}").join(" ")
    text.add("stop S{at + 1} | off {stop.thirds_off}/3 | waiting {waiting}\n")
  }

  text
}

pub data Ratio { above: Int = 0, below: Int = 1 }

fn ratio(above: Int, below: Int) -> Ratio {
  common = above.gcd(below)
  Ratio { above: above / common, below: below / common }
}

fn Ratio.times(self, above: Int, below: Int) -> Ratio { ratio(@above * above, @below * below) }

fn Ratio.plus(self, other: Ratio) -> Ratio {
  below = @below / @below.gcd(other.below) * other.below
  ratio(@above * (below / @below) + other.above * (below / other.below), below)
}

pub fn Ratio.is_below(self, other: Ratio) -> Bool {
  i128(@above) * other.below < i128(other.above) * @below
}

pub fn Ratio.exact(self) -> Text {
  if @below == 1 { "{@above}" } else { "{@above}/{@below}" }
}

// One way that the night could have gone so far, and what happened at its latest stop.
data Night {
  chance: Ratio = Ratio { above: 1 },
  loads: [Int; 2] = [0, 0],
  waiting: Int = 0,
  boarded: Int = 0,
  left: Int = 0,
}

fn ways_to_get_off(night: Night, stop: SmallStop) -> List<Night> {
  var nights: List<Night> = [night]
  for bus in 0..2 {
    for _ in 0..night.loads[bus] { nights = nights.flat_map(way => one_decides(way, bus, stop)) }
  }

  nights
}

fn one_decides(night: Night, bus: Int, stop: SmallStop) -> List<Night> {
  var gets_off = Night { ..night, chance: night.chance.times(stop.thirds_off, 3) }
  gets_off.loads[bus] -= 1
  [gets_off, Night { ..night, chance: night.chance.times(3 - stop.thirds_off, 3) }]
}

fn ways_to_board(night: Night, stop: SmallStop, capacities: [Int; 2]) -> List<Night> {
  all_odds = stop.queues[0].1 + stop.queues[1].1
  stop.queues.map(((waiting, odds)) => {
    var next = Night { chance: night.chance.times(odds, all_odds), loads: night.loads, waiting }
    for _ in 0..waiting {
      if [0, 1].first_where(bus => next.loads[bus] < capacities[bus]) is some(with_room) {
        next.loads[with_room] += 1
        next.boarded += 1
      } else {
        next.left += 1
      }
    }

    next
  })
}

fn average(nights: [Night], count: fn(Night) -> Int) -> Ratio {
  var total = Ratio {}
  for night in nights { total = total.plus(night.chance.times(count(night), 1)) }
  total
}

pub data Figures {
  risk: Ratio,
  waiting: Ratio,
  boarded: Ratio,
  left: Ratio,
  main_load: Ratio,
  relief_load: Ratio,
}

pub fn Figures.exact(self) -> List<Text> {
  [@risk, @waiting, @boarded, @left, @main_load, @relief_load].map(figure => figure.exact())
}

pub fn SmallRoute.play(self, relief_start: Size?) -> List<Figures> {
  var nights: List<Night> = [Night {}], capacities: [Int; 2] = [@capacity, 0]
  var figures = List<Figures>()
  for at, stop in @stops {
    if relief_start == at { capacities[1] = @relief }
    nights = nights.flat_map(night => ways_to_get_off(night, stop))
    nights = nights.flat_map(night => ways_to_board(night, stop, capacities))
    figures.push(Figures {
      risk: average(nights, night => min(night.left, 1)),
      waiting: average(nights, night => night.waiting),
      boarded: average(nights, night => night.boarded),
      left: average(nights, night => night.left),
      main_load: average(nights, night => night.loads[0]),
      relief_load: average(nights, night => night.loads[1]),
    })
  }

  figures
}

pub fn SmallRoute.stranded(self, relief_start: Size?) -> Ratio {
  var total = Ratio {}
  for figures in @play(relief_start) { total = total.plus(figures.left) }
  total
}
