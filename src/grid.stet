// A whole number for each load that the two buses could have between them.
import big { Nat }
import ./boarding { Load }

// There's a row for each load of the relief bus, and in it a cell for each load of the main bus.
pub data Grid { rows: List<List<Nat>>, fullest: Load }
  where rows.size == fullest.relief + 1 and every row in rows { row.size == fullest.main + 1 }

pub spec fn row_total(row: [Nat]) -> Int { row.sum(cell => cell.value()) }

pub spec fn rows_total(rows: [List<Nat>]) -> Int { rows.sum(row => row_total(row)) }

pub spec fn Grid.total(self) -> Int { rows_total(@rows) }

pub fn Grid.zeros(fullest: Load) -> Grid {
  claim result.fullest == fullest and result.total() == 0

  row = List.filled(fullest.main + 1, Nat.zero())
  Grid { rows: List.filled(fullest.relief + 1, row), fullest }
}

pub fn Grid.filled_by(fullest: Load, cell: fn(Load) -> Nat) -> Grid {
  rows = List.filled_by(fullest.relief + 1, relief => {
    List.filled_by(fullest.main + 1, main => cell(Load { main, relief }))
  })

  Grid { rows, fullest }
}

pub fn Grid.at(self, load: Load) -> read Nat { @rows[load.relief][load.main] }

pub fn Grid.add(edit self, load: Load, amount: Nat) {
  require load.fits(@fullest)
  claim @fullest == old @fullest and @total() == (old self).total() + amount.value()

  @rows[load.relief][load.main] = @at(load).add(amount)
}

// Swaps the two buses, so that what's done to each row is done to the relief bus.
pub fn Grid.transposed(self) -> Grid {
  claim result.fullest == Load { main: @fullest.relief, relief: @fullest.main }
  claim result.total() == @total()

  var swapped = Grid.zeros(Load { main: @fullest.relief, relief: @fullest.main })
  for relief, row in @rows {
    invariant swapped.total() == rows_total(@rows[..relief])

    for main, cell in row {
      invariant swapped.total() == rows_total(@rows[..relief]) + row_total(row[..main])

      swapped.add(Load { main: relief, relief: main }, cell)
    }
  }

  swapped
}

// Just the loads in which the relief bus is empty.
pub fn Grid.without_relief(self) -> Grid {
  Grid { rows: [@rows[0]], fullest: Load { main: @fullest.main, relief: 0 } }
}

pub fn Grid.weighted_sum(self, weights: Grid) -> Nat {
  require weights.fullest == @fullest

  var sum = Nat.zero()
  for relief, row in @rows {
    for main, cell in row { sum = sum.add(cell.mul(weights.at(Load { main, relief }))) }
  }

  sum
}
