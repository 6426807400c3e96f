// Lemmas about weighing a grid.
part of grid

// The cells before this one have been copied, and the rest are still 0.
spec fn Grid.is_transpose_up_to(self, other: Grid, next_main: Int, next_relief: Int) -> Bool {
  every relief in 0..=other.fullest.relief {
    every main in 0..=other.fullest.main {
      is_done = relief < next_relief or relief == next_relief and main < next_main
      @cell(relief, main) == if is_done { other.cell(main, relief) } else { 0 }
    }
  }
}

pub proof fn weigh_transposed(
  swapped: Grid,
  swapped_weight: fn(Int, Int) -> Int,
  grid: Grid,
  weight: fn(Int, Int) -> Int,
) {
  require swapped.is_transpose_of(grid)
  require every relief in 0..=grid.fullest.relief {
    every main in 0..=grid.fullest.main { swapped_weight(relief, main) == weight(main, relief) }
  }

  claim swapped.weigh(swapped_weight) == grid.weigh(weight)

  reliefs = range_list(0, grid.fullest.relief + 1)
  mains = range_list(0, grid.fullest.main + 1)
  prove every main in mains {
    swapped.weigh_row(main, swapped_weight)
      == reliefs.sum(relief => grid.cell(main, relief) * weight(main, relief))
  } by {
    sums_agree(
      reliefs.size,
      relief => swapped.cell(relief, main) * swapped_weight(relief, main),
      relief => grid.cell(main, relief) * weight(main, relief),
    )
  }

  sum_by_rows_or_columns(
    reliefs,
    mains,
    (relief, main) => grid.cell(main, relief) * weight(main, relief),
    relief => grid.weigh_row(relief, weight),
    main => swapped.weigh_row(main, swapped_weight),
  )
}

pub proof fn sums_agree(count: Int, f: fn(Int) -> Int, g: fn(Int) -> Int) {
  require every at in 0..count { f(at) == g(at) }
  claim range_list(0, count).sum(f) == range_list(0, count).sum(g)

  sums_in_proportion(count, 1, f, 1, g)
}

pub proof fn sums_in_proportion(count: Int, j: Int, f: fn(Int) -> Int, k: Int, g: fn(Int) -> Int) {
  require every at in 0..count { j * f(at) == k * g(at) }
  decreases count
  claim j * range_list(0, count).sum(f) == k * range_list(0, count).sum(g)

  if count > 0 { sums_in_proportion(count - 1, j, f, k, g) }
}

pub proof fn weigh_by_rows(
  j: Int,
  a: Grid,
  f: fn(Int, Int) -> Int,
  k: Int,
  b: Grid,
  g: fn(Int, Int) -> Int,
) {
  require a.fullest == b.fullest
  require every relief in 0..=a.fullest.relief {
    j * a.weigh_row(relief, f) == k * b.weigh_row(relief, g)
  }

  claim j * a.weigh(f) == k * b.weigh(g)

  sums_in_proportion(
    a.fullest.relief + 1,
    j,
    relief => a.weigh_row(relief, f),
    k,
    relief => b.weigh_row(relief, g),
  )
}

pub proof fn weigh_by_cells(
  j: Int,
  a: Grid,
  f: fn(Int, Int) -> Int,
  k: Int,
  b: Grid,
  g: fn(Int, Int) -> Int,
) {
  require a.fullest == b.fullest
  require every relief in 0..=a.fullest.relief {
    every main in 0..=a.fullest.main {
      j * (a.cell(main, relief) * f(main, relief)) == k * (b.cell(main, relief) * g(main, relief))
    }
  }

  claim j * a.weigh(f) == k * b.weigh(g)

  prove every relief in 0..=a.fullest.relief {
    j * a.weigh_row(relief, f) == k * b.weigh_row(relief, g)
  } by {
    sums_in_proportion(
      a.fullest.main + 1,
      j,
      main => a.cell(main, relief) * f(main, relief),
      k,
      main => b.cell(main, relief) * g(main, relief),
    )
  }

  weigh_by_rows(j, a, f, k, b, g)
}

pub proof fn weigh_scaled(
  grid: Grid,
  factor: Int,
  weight: fn(Int, Int) -> Int,
  scaled: fn(Int, Int) -> Int,
) {
  require every relief in 0..=grid.fullest.relief {
    every main in 0..=grid.fullest.main { scaled(main, relief) == factor * weight(main, relief) }
  }

  claim grid.weigh(scaled) == factor * grid.weigh(weight)

  weigh_by_cells(1, grid, scaled, factor, grid, weight)
}
