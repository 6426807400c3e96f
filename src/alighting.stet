// Riders getting off at a stop. Each one decides alone, with the same odds on either bus.
part proofs/alighting

import big { Nat }
import parallel
import ./boarding { Load }
import ./fraction { nat }
import ./grid { Grid, row_total, rows_total, value_at }
import ./meaning { Question }
import ./route { RiderOdds, queue_odds_total, ways }

// Nothing here divides. Instead, a grid's numbers all grow by this factor, which is the number of
// equally likely ways that the riders of the fullest buses could decide.
pub fn scale(fullest: Load, rider: RiderOdds) -> Nat {
  claim result.value() == ways(rider, fullest.relief) * ways(rider, fullest.main)

  rider.total().pow(fullest.relief).mul(rider.total().pow(fullest.main))
}

// Turns the odds of each load on arrival into its odds once riders have got off.
pub fn odds_after(arriving: Grid, rider: RiderOdds) -> Grid {
  claim result.fullest == arriving.fullest

  // No chance is lost or made up.
  claim result.total()
    == ways(rider, arriving.fullest.relief) * ways(rider, arriving.fullest.main) * arriving.total()

  // They're the odds from letting each rider decide in turn, whatever the rest of the night is
  // like.
  claim every question: Question {
    every at in 0..question.route.stops.size {
      keeps_the_answer(question, at, rider, arriving, result)
    }
  }

  main_done = rows_after(arriving, rider)
  swapped = main_done.transposed()
  both_done = rows_after(swapped, rider)
  staying = both_done.transposed()
  prove every question: Question {
    every at in 0..question.route.stops.size {
      keeps_the_answer(question, at, rider, arriving, staying)
    }
  } by {
    both_buses_keep_the_answer(
      question, at, rider, arriving, main_done, swapped, both_done, staying,
    )
  }

  staying
}

pub spec fn keeps_the_answer(
  question: Question,
  at: Int,
  rider: RiderOdds,
  arriving: Grid,
  staying: Grid,
) -> Bool {
  opaque

  require 0 <= at < question.route.stops.size

  capacity = question.route.capacity
  if question.route.stops[at].rider != rider or not arriving.fullest.fits(capacity) { return true }

  arriving.weigh((main, relief) => question.on_arrival(at, main, relief))
    == spare_ways(rider, arriving.fullest, capacity)
      * staying.weigh((main, relief) => question.getting_on(at, main, relief))
}

// The lots of the places beyond a grid, which its numbers leave out.
pub spec fn spare_ways(rider: RiderOdds, fullest: Load, capacity: Load) -> Int {
  ways(rider, capacity.main - fullest.main) * ways(rider, capacity.relief - fullest.relief)
}

fn rows_after(arriving: Grid, rider: RiderOdds) -> Grid {
  claim result.fullest == arriving.fullest
  claim result.total() == ways(rider, arriving.fullest.main) * arriving.total()
  claim are_rows_after(result, arriving, rider)

  rows = parallel.map(arriving.rows, row => row_after(row, rider))
  proof rows_scale_together(arriving.rows, rows, ways(rider, arriving.fullest.main))
  Grid { rows, fullest: arriving.fullest }
}

proof fn rows_scale_together(rows: [List<Nat>], scaled: [List<Nat>], factor: Int) {
  require scaled.size == rows.size
  require every at, row in rows { row_total(scaled[at]) == factor * row_total(row) }
  claim rows_total(scaled) == factor * rows_total(rows)

  if rows.size > 0 {
    rows_scale_together(rows[..rows.size - 1], scaled[..rows.size - 1], factor)
  }
}

// Read the row as a polynomial in x, with the odds of n riders beside x^n. Letting riders off puts
// (gets_off + stays_on * x) in place of x, which this does by Horner's rule. Unlike a table of
// binomial terms, that mostly multiplies the long numbers by short ones.
fn row_after(arriving: [Nat], rider: RiderOdds) -> List<Nat> {
  require arriving.size > 0
  claim row_total(result) == ways(rider, arriving.size - 1) * row_total(arriving)
  claim is_row_after(result, arriving, rider, 0)

  fullest = arriving.size - 1
  var staying: List<Nat> = [arriving[fullest]], empty_places = nat(1)
  for load in reverse 0..fullest {
    invariant empty_places.value() == ways(rider, fullest - load)
    invariant row_total(staying) == empty_places.value() * row_total(arriving[load..])
    invariant is_row_after(staying, arriving, rider, load)

    // An empty place is scaled as a rider is, to keep every load over the same denominator.
    empty_places = empty_places.mul(rider.total())
    staying = with_one_more(staying, rider)
    staying[0] = staying[0].add(arriving[load].mul(empty_places))
  }

  staying
}

// Given the odds of each number staying on, returns them with one more rider deciding.
fn with_one_more(staying: [Nat], rider: RiderOdds) -> List<Nat> {
  claim row_total(result) == (rider.gets_off.value() + rider.stays_on.value()) * row_total(staying)
  claim result.size == staying.size + 1
  claim every at, odds in result {
    odds.value() == rider.weigh(value_at(staying, at), value_at(staying, at - 1))
  }

  var next = List<Nat>(), carried = Nat.zero()
  for at, odds in staying {
    invariant row_total(next) + carried.value()
      == (rider.gets_off.value() + rider.stays_on.value()) * row_total(staying[..at])
    invariant next.size == at
      and carried.value() == rider.stays_on.value() * value_at(staying, at - 1)
    invariant every done in 0..at {
      next[done].value() == rider.weigh(value_at(staying, done), value_at(staying, done - 1))
    }

    next.push(odds.mul(rider.gets_off).add(carried))
    carried = odds.mul(rider.stays_on)
  }

  next.push(carried)
  next
}

// The same step, seen from before it. Given what each load would cost once riders have got off,
// returns the average cost of each load on arrival, multiplied by `scale`.
pub fn costs_before(costs: Grid, rider: RiderOdds) -> Grid {
  claim result.fullest == costs.fullest
  claim every question: Question {
    every at in 0..question.route.stops.size {
      every nights: Nat {
        carries_back(question, at, nights.value(), rider, costs, result)
      }
    }
  }

  main_done = rows_before(costs, rider)
  swapped = main_done.transposed()
  both_done = rows_before(swapped, rider)
  arriving = both_done.transposed()
  prove every question: Question {
    every at in 0..question.route.stops.size {
      every nights: Nat {
        carries_back(question, at, nights.value(), rider, costs, arriving)
      }
    }
  } by {
    both_buses_carry_back(
      question,
      at,
      nights.value(),
      rider,
      costs,
      main_done,
      swapped,
      both_done,
      arriving,
    )
  }

  arriving
}

// If the costs are the question's figure over so many nights, then so are those on arrival.
pub spec fn carries_back(
  question: Question,
  at: Int,
  nights: Int,
  rider: RiderOdds,
  costs: Grid,
  arriving: Grid,
) -> Bool {
  opaque

  require 0 <= at < question.route.stops.size

  stop = question.route.stops[at]
  if stop.rider != rider or not costs.fullest.fits(question.route.capacity) { return true }
  if not are_costs_on_boarding(costs, nights, question, at) { return true }

  lots = ways(rider, costs.fullest.relief) * ways(rider, costs.fullest.main)
  are_costs_on_arrival(arriving, nights * queue_odds_total(stop.queues) * lots, question, at)
}

pub spec fn are_costs_on_boarding(costs: Grid, nights: Int, question: Question, at: Int) -> Bool {
  every relief in 0..=costs.fullest.relief {
    every main in 0..=costs.fullest.main {
      question.nights_from(at + 1) * costs.cell(main, relief)
        == nights * question.getting_on(at, main, relief)
    }
  }
}

pub spec fn are_costs_on_arrival(costs: Grid, nights: Int, question: Question, at: Int) -> Bool {
  every relief in 0..=costs.fullest.relief {
    every main in 0..=costs.fullest.main {
      question.nights_from(at) * costs.cell(main, relief)
        == nights * question.on_arrival(at, main, relief)
    }
  }
}

fn rows_before(costs: Grid, rider: RiderOdds) -> Grid {
  claim are_rows_before(result, costs, rider)

  Grid { rows: parallel.map(costs.rows, row => row_before(row, rider)), fullest: costs.fullest }
}

// In each round, `costs[n]` is the cost if n riders are staying on and `load` others have yet to
// decide. This is de Casteljau's algorithm.
pub fn row_before(take costs: List<Nat>, rider: RiderOdds) -> List<Nat> {
  claim is_row_before(result, costs, rider)

  fullest = costs.size - 1
  var arriving = List<Nat>()
  for load in 0..costs.size {
    invariant costs.size == fullest + 1 and arriving.size == load

    // Each cost that's still in use has been averaged over the choices of `load` riders.
    invariant every n in 0..=fullest - load {
      costs[n].value() == casteljau(old costs, rider, n, load)
    }

    empty_places = fullest - load
    arriving.push(costs[0].mul(rider.total().pow(empty_places)))
    for staying in 0..empty_places {
      invariant every n in 0..=empty_places {
        costs[n].value()
          == casteljau(old costs, rider, n, if n < staying { load + 1 } else { load })
      }

      costs[staying] =
        costs[staying].mul(rider.gets_off).add(costs[staying + 1].mul(rider.stays_on))
    }
  }

  arriving
}
