// Lemmas about weighing a grid.
part of grid

// The cells before this one have been copied, and the rest are still 0.
spec fn Grid.is_transpose_up_to(self, other: Grid, next_main: Int, next_relief: Int) -> Bool {
  every relief in 0..=other.fullest.relief {
    every main in 0..=other.fullest.main {
      is_done = relief < next_relief or relief == next_relief and main < next_main
      @cell(relief, main) == if is_done { other.cell(main, relief) } else { 0 }
    }
  }
}

pub proof fn weigh_transposed(
  swapped: Grid,
  swapped_weight: fn(Int, Int) -> Int,
  grid: Grid,
  weight: fn(Int, Int) -> Int,
) {
  require swapped.is_transpose_of(grid)
  require every relief in 0..=grid.fullest.relief {
    every main in 0..=grid.fullest.main { swapped_weight(relief, main) == weight(main, relief) }
  }

  claim swapped.weigh(swapped_weight) == grid.weigh(weight)

  reliefs = range_list(0, grid.fullest.relief + 1)
  mains = range_list(0, grid.fullest.main + 1)
  prove every main in mains {
    swapped.weigh_row(main, swapped_weight)
      == reliefs.sum(relief => grid.cell(main, relief) * weight(main, relief))
  } by {
    sums_agree(
      reliefs.size,
      relief => swapped.cell(relief, main) * swapped_weight(relief, main),
      relief => grid.cell(main, relief) * weight(main, relief),
    )
  }

  sum_by_rows_or_columns(
    reliefs,
    mains,
    (relief, main) => grid.cell(main, relief) * weight(main, relief),
    relief => grid.weigh_row(relief, weight),
    main => swapped.weigh_row(main, swapped_weight),
  )
}

pub proof fn sums_agree(count: Int, f: fn(Int) -> Int, g: fn(Int) -> Int) {
  require every at in 0..count { f(at) == g(at) }
  claim range_list(0, count).sum(f) == range_list(0, count).sum(g)
}

pub proof fn sums_in_proportion(count: Int, j: Int, f: fn(Int) -> Int, k: Int, g: fn(Int) -> Int) {
  require every at in 0..count { j * f(at) == k * g(at) }
  decreases count
  claim j * range_list(0, count).sum(f) == k * range_list(0, count).sum(g)

  if count > 0 { sums_in_proportion(count - 1, j, f, k, g) }
}

pub proof fn weigh_by_rows(
  j: Int,
  a: Grid,
  f: fn(Int, Int) -> Int,
  k: Int,
  b: Grid,
  g: fn(Int, Int) -> Int,
) {
  require a.fullest == b.fullest
  require every relief in 0..=a.fullest.relief {
    j * a.weigh_row(relief, f) == k * b.weigh_row(relief, g)
  }

  claim j * a.weigh(f) == k * b.weigh(g)

  sums_in_proportion(
    a.fullest.relief + 1,
    j,
    relief => a.weigh_row(relief, f),
    k,
    relief => b.weigh_row(relief, g),
  )
}

pub proof fn weigh_by_cells(
  j: Int,
  a: Grid,
  f: fn(Int, Int) -> Int,
  k: Int,
  b: Grid,
  g: fn(Int, Int) -> Int,
) {
  require a.fullest == b.fullest
  require every relief in 0..=a.fullest.relief {
    every main in 0..=a.fullest.main {
      j * (a.cell(main, relief) * f(main, relief)) == k * (b.cell(main, relief) * g(main, relief))
    }
  }

  claim j * a.weigh(f) == k * b.weigh(g)

  prove every relief in 0..=a.fullest.relief {
    j * a.weigh_row(relief, f) == k * b.weigh_row(relief, g)
  } by {
    sums_in_proportion(
      a.fullest.main + 1,
      j,
      main => a.cell(main, relief) * f(main, relief),
      k,
      main => b.cell(main, relief) * g(main, relief),
    )
  }

  weigh_by_rows(j, a, f, k, b, g)
}

pub proof fn weigh_scaled(
  grid: Grid,
  factor: Int,
  weight: fn(Int, Int) -> Int,
  scaled: fn(Int, Int) -> Int,
) {
  require every relief in 0..=grid.fullest.relief {
    every main in 0..=grid.fullest.main { scaled(main, relief) == factor * weight(main, relief) }
  }

  claim grid.weigh(scaled) == factor * grid.weigh(weight)

  weigh_by_cells(1, grid, scaled, factor, grid, weight)
}

// The part of `weigh` from the cells before this one.
pub spec fn Grid.weigh_up_to(
  self,
  next_main: Int,
  next_relief: Int,
  weight: fn(Int, Int) -> Int,
) -> Int {
  range_list(0, next_relief).sum(relief => @weigh_row(relief, weight))
    + range_list(0, next_main).sum(main => @cell(main, next_relief) * weight(main, next_relief))
}

pub proof fn weigh_zeros(grid: Grid, weight: fn(Int, Int) -> Int) {
  require every relief in 0..=grid.fullest.relief {
    every main in 0..=grid.fullest.main { grid.cell(main, relief) == 0 }
  }

  claim grid.weigh(weight) == 0
}

pub proof fn weigh_raised(
  grid: Grid,
  before: Grid,
  load: Load,
  amount: Int,
  weight: fn(Int, Int) -> Int,
) {
  require grid.is_raised_from(before, load, amount), load.fits(grid.fullest)
  claim grid.weigh(weight) == before.weigh(weight) + amount * weight(load.main, load.relief)

  prove every relief in 0..=grid.fullest.relief {
    grid.weigh_row(relief, weight)
      == before.weigh_row(relief, weight)
        + if relief == load.relief { amount * weight(load.main, load.relief) } else { 0 }
  } by {
    sum_differs_at(
      range_list(0, grid.fullest.main + 1),
      load.main,
      main => grid.cell(main, relief) * weight(main, relief),
      main => before.cell(main, relief) * weight(main, relief),
    )
  }

  sum_differs_at(
    range_list(0, grid.fullest.relief + 1),
    load.relief,
    relief => grid.weigh_row(relief, weight),
    relief => before.weigh_row(relief, weight),
  )
}

pub proof fn weigh_in_parts(
  grid: Grid,
  whole: fn(Int, Int) -> Int,
  factor: Int,
  f: fn(Int, Int) -> Int,
  g: fn(Int, Int) -> Int,
) {
  require every relief in 0..=grid.fullest.relief {
    every main in 0..=grid.fullest.main {
      whole(main, relief) == factor * f(main, relief) + g(main, relief)
    }
  }

  claim grid.weigh(whole) == factor * grid.weigh(f) + grid.weigh(g)

  prove every relief in 0..=grid.fullest.relief {
    grid.weigh_row(relief, whole) == factor * grid.weigh_row(relief, f) + grid.weigh_row(relief, g)
  } by {
    sum_in_parts(
      grid.fullest.main + 1,
      main => grid.cell(main, relief) * whole(main, relief),
      factor,
      main => grid.cell(main, relief) * f(main, relief),
      main => grid.cell(main, relief) * g(main, relief),
    )
  }

  sum_in_parts(
    grid.fullest.relief + 1,
    relief => grid.weigh_row(relief, whole),
    factor,
    relief => grid.weigh_row(relief, f),
    relief => grid.weigh_row(relief, g),
  )
}

proof fn sum_in_parts(
  count: Int,
  whole: fn(Int) -> Int,
  factor: Int,
  f: fn(Int) -> Int,
  g: fn(Int) -> Int,
) {
  require every at in 0..count { whole(at) == factor * f(at) + g(at) }
  decreases count
  claim range_list(0, count).sum(whole)
    == factor * range_list(0, count).sum(f) + range_list(0, count).sum(g)

  if count > 0 { sum_in_parts(count - 1, whole, factor, f, g) }
}
