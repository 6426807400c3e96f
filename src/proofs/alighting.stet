// Why Horner's rule and de Casteljau's algorithm come to the same as letting each rider decide in
// turn.
part of alighting

// The odds of this many staying on, once Horner's rule has taken in the loads from `lightest` up.
spec fn horner(arriving: [Nat], rider: RiderOdds, lightest: Int, staying: Int) -> Int {
  decreases arriving.size - lightest

  if not 0 <= staying < arriving.size - lightest { return 0 }
  heavier = rider.weigh(
    horner(arriving, rider, lightest + 1, staying),
    horner(arriving, rider, lightest + 1, staying - 1),
  )
  heavier
    + if staying == 0 {
      value_at(arriving, lightest) * ways(rider, arriving.size - 1 - lightest)
    } else {
      0
    }
}

spec fn is_row_after(row: [Nat], arriving: [Nat], rider: RiderOdds, lightest: Int) -> Bool {
  row.size == arriving.size - lightest
    and every staying, odds in row { odds.value() == horner(arriving, rider, lightest, staying) }
}

spec fn are_rows_after(grid: Grid, arriving: Grid, rider: RiderOdds) -> Bool {
  grid.fullest == arriving.fullest
    and every at, row in grid.rows { is_row_after(row, arriving.rows[at], rider, 0) }
}

// `total(staying, deciding)` comes from letting each of those who are deciding do so in turn.
spec fn goes_rider_by_rider(rider: RiderOdds, fullest: Int, total: fn(Int, Int) -> Int) -> Bool {
  every deciding in 0..fullest {
    every staying in 0..fullest - deciding {
      total(staying, deciding + 1)
        == rider.weigh(total(staying, deciding), total(staying + 1, deciding))
    }
  }
}

proof fn horner_step(
  arriving: [Nat],
  rider: RiderOdds,
  lightest: Int,
  count: Int,
  total: fn(Int, Int) -> Int,
) {
  require 0 <= lightest, 0 <= count < arriving.size - lightest
  require goes_rider_by_rider(rider, arriving.size - 1, total)
  decreases count
  claim range_list(0, count + 1)
      .sum(staying => horner(arriving, rider, lightest, staying) * total(staying, lightest))
    == range_list(0, count).sum(
      staying => horner(arriving, rider, lightest + 1, staying) * total(staying, lightest + 1)
    )
      + rider.gets_off.value() * horner(arriving, rider, lightest + 1, count)
        * total(count, lightest)
      + value_at(arriving, lightest) * ways(rider, arriving.size - 1 - lightest)
        * total(0, lightest)

  if count > 0 {
    horner_step(arriving, rider, lightest, count - 1, total)
    prove total(count - 1, lightest + 1)
      == rider.weigh(total(count - 1, lightest), total(count, lightest))
    prove horner(arriving, rider, lightest, count) == rider.weigh(
      horner(arriving, rider, lightest + 1, count),
      horner(arriving, rider, lightest + 1, count - 1),
    )
  }
}

proof fn horner_keeps_the_total(
  arriving: [Nat],
  rider: RiderOdds,
  lightest: Int,
  total: fn(Int, Int) -> Int,
) {
  require 0 <= lightest <= arriving.size
  require goes_rider_by_rider(rider, arriving.size - 1, total)
  decreases arriving.size - lightest
  claim range_list(0, arriving.size - lightest)
      .sum(staying => horner(arriving, rider, lightest, staying) * total(staying, lightest))
    == range_list(lightest, arriving.size).sum(
      load => value_at(arriving, load) * (ways(rider, arriving.size - 1 - load) * total(0, load))
    )

  if lightest < arriving.size {
    horner_keeps_the_total(arriving, rider, lightest + 1, total)
    horner_step(arriving, rider, lightest, arriving.size - 1 - lightest, total)
  }
}

proof fn rows_keep_the_total(
  after: Grid,
  arriving: Grid,
  rider: RiderOdds,
  total: fn(Int, Int, Int) -> Int,
  on_arrival: fn(Int, Int) -> Int,
) {
  spec fullest = arriving.fullest.main

  require are_rows_after(after, arriving, rider)
  require every row in 0..=arriving.fullest.relief {
    goes_rider_by_rider(rider, fullest, (staying, deciding) => total(row, staying, deciding))
      and every load in 0..=fullest {
        on_arrival(load, row) == ways(rider, fullest - load) * total(row, 0, load)
      }
  }

  claim after.weigh((load, row) => total(row, load, 0)) == arriving.weigh(on_arrival)

  prove every at in 0..=arriving.fullest.relief {
    after.weigh_row(at, (load, row) => total(row, load, 0)) == arriving.weigh_row(at, on_arrival)
  } by {
    cells = arriving.rows[at]
    horner_keeps_the_total(cells, rider, 0, (staying, deciding) => total(at, staying, deciding))
    grid.sums_agree(
      fullest + 1,
      load => after.cell(load, at) * total(at, load, 0),
      load => horner(cells, rider, 0, load) * total(at, load, 0),
    )
    grid.sums_agree(
      fullest + 1,
      load => arriving.cell(load, at) * on_arrival(load, at),
      load => value_at(cells, load) * (ways(rider, cells.size - 1 - load) * total(at, 0, load)),
    )
  }

  grid.weigh_by_rows(1, after, (load, row) => total(row, load, 0), 1, arriving, on_arrival)
}

proof fn both_buses_keep_the_answer(
  question: Question,
  at: Int,
  rider: RiderOdds,
  arriving: Grid,
  main_done: Grid,
  swapped: Grid,
  both_done: Grid,
  staying: Grid,
) {
  require 0 <= at < question.route.stops.size
  require are_rows_after(main_done, arriving, rider), swapped.is_transpose_of(main_done)
  require are_rows_after(both_done, swapped, rider), staying.is_transpose_of(both_done)
  claim keeps_the_answer(question, at, rider, arriving, staying)

  fullest = arriving.fullest
  capacity = question.route.capacity
  if question.route.stops[at].rider != rider or not fullest.fits(capacity) { return }

  // This undoes the four steps of `odds_after`, from the last to the first.
  grid.weigh_transposed(
    staying,
    (main, relief) => question.getting_on(at, main, relief),
    both_done,
    (relief, main) => question.getting_off(at, main, 0, relief, 0),
  )
  rows_keep_the_total(
    both_done,
    swapped,
    rider,
    (main, stay, decide) => question.getting_off(at, main, 0, stay, decide),
    (relief, main) => with_relief_lots(question, at, fullest, main, 0, relief),
  )
  grid.weigh_transposed(
    swapped,
    (relief, main) => with_relief_lots(question, at, fullest, main, 0, relief),
    main_done,
    (main, relief) => with_relief_lots(question, at, fullest, main, 0, relief),
  )
  rows_keep_the_total(
    main_done,
    arriving,
    rider,
    (relief, stay, decide) => with_relief_lots(question, at, fullest, stay, decide, relief),
    (main, relief) => with_all_lots(question, at, fullest, main, relief),
  )
  grid.weigh_scaled(
    arriving,
    spare_ways(rider, fullest, capacity),
    (main, relief) => with_all_lots(question, at, fullest, main, relief),
    (main, relief) => question.on_arrival(at, main, relief),
  )
}

// `getting_off` before anyone on the relief bus has decided, with the lots of its empty places in
// the grid.
spec fn with_relief_lots(
  question: Question,
  at: Int,
  fullest: Load,
  staying: Int,
  deciding: Int,
  relief: Int,
) -> Int {
  stop = question.route.stops.get(at) else return 0
  ways(stop.rider, fullest.relief - relief) * question.getting_off(at, staying, deciding, 0, relief)
}

// The same before anyone has decided, with the lots of every empty place in the grid.
spec fn with_all_lots(question: Question, at: Int, fullest: Load, main: Int, relief: Int) -> Int {
  spec capacity = question.route.capacity
  claim if question.route.stops.get(at) is some(stop)
      and fullest.fits(capacity)
      and main <= fullest.main
      and relief <= fullest.relief {
    question.on_arrival(at, main, relief) == spare_ways(stop.rider, fullest, capacity) * result
  } by {
    rider = question.route.stops[at].rider
    route.ways_multiply(rider, capacity.main - fullest.main, fullest.main - main)
    route.ways_multiply(rider, capacity.relief - fullest.relief, fullest.relief - relief)
  }

  stop = question.route.stops.get(at) else return 0
  ways(stop.rider, fullest.main - main) * with_relief_lots(question, at, fullest, 0, main, relief)
}

pub proof fn nights_in_grid(question: Question, at: Int, fullest: Load) {
  require 0 <= at < question.route.stops.size, fullest.fits(question.route.capacity)

  spec stop = question.route.stops[at]
  spec capacity = question.route.capacity
  claim question.nights_from(at)
    == spare_ways(stop.rider, fullest, capacity)
      * (ways(stop.rider, fullest.relief) * ways(stop.rider, fullest.main))
      * route.queue_odds_total(stop.queues) * question.nights_from(at + 1)

  route.ways_multiply(stop.rider, capacity.main - fullest.main, fullest.main)
  route.ways_multiply(stop.rider, capacity.relief - fullest.relief, fullest.relief)
}

pub spec fn casteljau(costs: [Nat], rider: RiderOdds, staying: Int, deciding: Int) -> Int {
  decreases deciding

  if deciding <= 0 { return value_at(costs, staying) }
  rider.weigh(
    casteljau(costs, rider, staying, deciding - 1),
    casteljau(costs, rider, staying + 1, deciding - 1),
  )
}

pub spec fn is_row_before(row: [Nat], costs: [Nat], rider: RiderOdds) -> Bool {
  row.size == costs.size and every load, cost in row {
    cost.value() == ways(rider, costs.size - 1 - load) * casteljau(costs, rider, 0, load)
  }
}

spec fn are_rows_before(grid: Grid, costs: Grid, rider: RiderOdds) -> Bool {
  grid.fullest == costs.fullest
    and every at, row in grid.rows { is_row_before(row, costs.rows[at], rider) }
}

proof fn casteljau_is_the_total(
  costs: [Nat],
  rider: RiderOdds,
  factor: Int,
  staying: Int,
  deciding: Int,
  total: fn(Int, Int) -> Int,
) {
  require staying >= 0, deciding >= 0, staying + deciding < costs.size
  require goes_rider_by_rider(rider, costs.size - 1, total)
  require every load in 0..costs.size { factor * value_at(costs, load) == total(load, 0) }
  decreases deciding
  claim factor * casteljau(costs, rider, staying, deciding) == total(staying, deciding)

  if deciding > 0 {
    casteljau_is_the_total(costs, rider, factor, staying, deciding - 1, total)
    casteljau_is_the_total(costs, rider, factor, staying + 1, deciding - 1, total)
    prove total(staying, deciding)
      == rider.weigh(total(staying, deciding - 1), total(staying + 1, deciding - 1))
  }
}

proof fn main_bus_carries_back(
  question: Question,
  at: Int,
  nights: Int,
  rider: RiderOdds,
  costs: Grid,
  main_done: Grid,
  main: Int,
  relief: Int,
) {
  require 0 <= at < question.route.stops.size, question.route.stops[at].rider == rider
  require 0 <= main <= costs.fullest.main, 0 <= relief <= costs.fullest.relief
  require are_costs_on_boarding(costs, nights, question, at),
    are_rows_before(main_done, costs, rider)
  claim question.nights_from(at + 1) * main_done.cell(main, relief)
    == nights * ways(rider, costs.fullest.main - main)
      * question.getting_off(at, 0, main, relief, 0)

  row = costs.rows[relief]

  casteljau_is_the_total(
    row,
    rider,
    question.nights_from(at + 1),
    0,
    main,
    (stay, decide) => nights * question.getting_off(at, stay, decide, relief, 0),
  )
  prove main_done.cell(main, relief)
    == ways(rider, costs.fullest.main - main) * casteljau(row, rider, 0, main)
}

proof fn relief_bus_carries_back(
  question: Question,
  at: Int,
  factor: Int,
  rider: RiderOdds,
  row: [Nat],
  main: Int,
  relief: Int,
) {
  require 0 <= at < question.route.stops.size, question.route.stops[at].rider == rider
  require 0 <= relief < row.size
  require every load in 0..row.size {
    question.nights_from(at + 1) * value_at(row, load)
      == factor * question.getting_off(at, 0, main, load, 0)
  }

  claim question.nights_from(at + 1) * casteljau(row, rider, 0, relief)
    == factor * question.getting_off(at, 0, main, 0, relief)

  prove every decide in 0..row.size - 1 {
    every stay in 0..row.size - 1 - decide {
      factor * question.getting_off(at, 0, main, stay, decide + 1) == rider.weigh(
        factor * question.getting_off(at, 0, main, stay, decide),
        factor * question.getting_off(at, 0, main, stay + 1, decide),
      )
    }
  } by {
    question.either_bus_first(at, 0, main, stay, decide)
  }

  casteljau_is_the_total(
    row,
    rider,
    question.nights_from(at + 1),
    0,
    relief,
    (stay, decide) => factor * question.getting_off(at, 0, main, stay, decide),
  )
}

proof fn both_buses_carry_back(
  question: Question,
  at: Int,
  nights: Int,
  rider: RiderOdds,
  costs: Grid,
  main_done: Grid,
  swapped: Grid,
  both_done: Grid,
  arriving: Grid,
) {
  require 0 <= at < question.route.stops.size
  require are_rows_before(main_done, costs, rider), swapped.is_transpose_of(main_done)
  require are_rows_before(both_done, swapped, rider), arriving.is_transpose_of(both_done)
  claim carries_back(question, at, nights, rider, costs, arriving)

  stop = question.route.stops[at]
  fullest = costs.fullest
  if stop.rider != rider or not fullest.fits(question.route.capacity) { return }
  if not are_costs_on_boarding(costs, nights, question, at) { return }

  nights_in_grid(question, at, fullest)
  all_nights = nights * queue_odds_total(stop.queues)
    * (ways(rider, fullest.relief) * ways(rider, fullest.main))
  prove every relief in 0..=fullest.relief {
    every main in 0..=fullest.main {
      question.nights_from(at) * arriving.cell(main, relief)
        == all_nights * question.on_arrival(at, main, relief)
    }
  } by {
    row = swapped.rows[main]
    factor = nights * ways(rider, fullest.main - main)
    prove every load in 0..row.size {
      question.nights_from(at + 1) * value_at(row, load)
        == factor * question.getting_off(at, 0, main, load, 0)
    } by {
      main_bus_carries_back(question, at, nights, rider, costs, main_done, main, load)
      prove value_at(row, load) == swapped.cell(load, main)
    }

    relief_bus_carries_back(question, at, factor, rider, row, main, relief)
    prove arriving.cell(main, relief) == both_done.cell(relief, main)
    prove arriving.cell(main, relief)
      == ways(rider, fullest.relief - relief) * casteljau(row, rider, 0, relief)
    prove question.nights_from(at + 1) * arriving.cell(main, relief)
      == nights * with_all_lots(question, at, fullest, main, relief)
  }
}
