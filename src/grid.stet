// A whole number for each load that the two buses could have between them.
part proofs/grid

import big { Nat }
import ./boarding { Load }

// There's a row for each load of the relief bus, and in it a cell for each load of the night bus.
pub data Grid { rows: List<List<Nat>>, fullest: Load }
  where rows.size == fullest.relief + 1 and every row in rows { row.size == fullest.main + 1 }

pub spec fn row_total(row: [Nat]) -> Int { row.sum(cell => cell.value()) }

pub spec fn rows_total(rows: [List<Nat>]) -> Int { rows.sum(row => row_total(row)) }

pub spec fn Grid.total(self) -> Int { rows_total(@rows) }

pub spec fn value_at(row: [Nat], at: Int) -> Int {
  if 0 <= at < row.size { row[at].value() } else { 0 }
}

pub spec fn Grid.cell(self, main: Int, relief: Int) -> Int {
  if 0 <= relief < @rows.size { value_at(@rows[relief], main) } else { 0 }
}

// Adds up each cell times the weight of its load.
pub spec fn Grid.weigh(self, weight: fn(Int, Int) -> Int) -> Int {
  opaque
  range_list(0, @fullest.relief + 1).sum(relief => @weigh_row(relief, weight))
}

pub spec fn Grid.weigh_row(self, relief: Int, weight: fn(Int, Int) -> Int) -> Int {
  opaque
  range_list(0, @fullest.main + 1).sum(main => @cell(main, relief) * weight(main, relief))
}

pub spec fn Grid.is_transpose_of(self, other: Grid) -> Bool {
  @fullest == Load { main: other.fullest.relief, relief: other.fullest.main }
    and every relief in 0..=other.fullest.relief {
      every main in 0..=other.fullest.main { @cell(relief, main) == other.cell(main, relief) }
    }
}

pub fn Grid.zeros(fullest: Load) -> Grid {
  claim result.fullest == fullest and result.total() == 0
  claim every relief in 0..=fullest.relief {
    every main in 0..=fullest.main { result.cell(main, relief) == 0 }
  }

  row = List.filled(fullest.main + 1, Nat.zero())
  Grid { rows: List.filled(fullest.relief + 1, row), fullest }
}

pub fn Grid.filled_by(fullest: Load, cell: fn(Load) -> Nat) -> Grid {
  claim result.fullest == fullest
  claim every relief in 0..=fullest.relief {
    every main in 0..=fullest.main {
      result.cell(main, relief) == cell(Load { main, relief }).value()
    }
  }

  rows = List.filled_by(fullest.relief + 1, relief => {
    List.filled_by(fullest.main + 1, main => cell(Load { main, relief }))
  })

  Grid { rows, fullest }
}

pub fn Grid.at(self, load: Load) -> read Nat { @rows[load.relief][load.main] }

pub fn Grid.add(edit self, load: Load, amount: Nat) {
  require load.fits(@fullest)
  claim @fullest == old @fullest and @total() == (old self).total() + amount.value()
  claim @is_raised_from(old self, load, amount.value())

  @rows[load.relief][load.main] = @at(load).add(amount)
}

pub spec fn Grid.is_raised_from(self, before: Grid, load: Load, amount: Int) -> Bool {
  @fullest == before.fullest and every relief in 0..=@fullest.relief {
    every main in 0..=@fullest.main {
      @cell(main, relief)
        == before.cell(main, relief)
          + if main == load.main and relief == load.relief { amount } else { 0 }
    }
  }
}

// Swaps the two buses, so that what's done to each row is done to the relief bus.
pub fn Grid.transposed(self) -> Grid {
  claim result.is_transpose_of(self)
  claim result.total() == @total()

  var swapped = Grid.zeros(Load { main: @fullest.relief, relief: @fullest.main })
  for relief, row in @rows {
    invariant swapped.total() == rows_total(@rows[..relief])

    for main, cell in row {
      invariant swapped.total() == rows_total(@rows[..relief]) + row_total(row[..main])
      invariant swapped.is_transpose_up_to(self, main, relief)

      swapped.add(Load { main: relief, relief: main }, cell)
    }
  }

  swapped
}

// Just the loads in which the relief bus is empty.
pub fn Grid.without_relief(self) -> Grid {
  claim result.fullest == Load { main: @fullest.main, relief: 0 }
  claim every main in 0..=@fullest.main { result.cell(main, 0) == @cell(main, 0) }

  Grid { rows: [@rows[0]], fullest: Load { main: @fullest.main, relief: 0 } }
}

pub fn Grid.weighted_sum(self, weights: Grid) -> Nat {
  require weights.fullest == @fullest
  claim result.value() == weights.weigh((main, relief) => @cell(main, relief))

  var sum = Nat.zero()
  for relief, row in @rows {
    invariant sum.value() == weights.weigh_up_to(0, relief, (m, r) => @cell(m, r))

    for main, cell in row {
      invariant sum.value() == weights.weigh_up_to(main, relief, (m, r) => @cell(m, r))

      sum = sum.add(cell.mul(weights.at(Load { main, relief })))
    }
  }

  sum
}
