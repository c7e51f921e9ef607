// The ground as a grid of square patches, each with one height.

// Heights and depths are whole micrometres, so that no sum of water is ever rounded.
pub type Height = Int
pub const centimetre: Height = 10_000

// A quantity of water, given as the depth that it would have on a single patch.
pub type Volume = Int

// A patch is its position in the grid, counted row by row from the north-west.
pub type Patch = Int

// The outermost ring of patches lies just off the plot. No rain is counted there, and water that
// reaches it has run off.
pub data Surface { columns: Int, heights: List<Height> } where columns >= 3

pub fn Surface.column(self, patch: Patch) -> Int { patch % @columns }

pub fn Surface.row(self, patch: Patch) -> Int { patch / @columns }

pub fn Surface.is_on_plot(self, patch: Patch) -> Bool {
  @columns < patch < @heights.size - @columns - 1 and 0 < @column(patch) < @columns - 1
}

pub fn Surface.plot_patches(self) -> List<Patch> {
  // Each patch of the plot is listed once, and no other.
  claim every patch: Patch { result.has(patch) == @is_on_plot(patch) }
  claim every i in 1..result.size { result[i - 1] < result[i] }
  claim result.size == @plot_size()

  List.filled_by(@heights.size, patch => patch).filter(patch => @is_on_plot(patch))
}

pub spec fn Surface.plot_size(self) -> Int { @count_before(@heights.size) }

spec fn Surface.count_before(self, end: Int) -> Int {
  require 0 <= end <= @heights.size

  range_list(0, end).count(patch => @is_on_plot(patch))
}

// The eight patches round one that's on the plot: first the four at its sides, then the corners.
pub fn Surface.neighbours(self, patch: Patch) -> [Patch; 8] {
  (above, below) = (patch - @columns, patch + @columns)
  [above, below, patch - 1, patch + 1, above - 1, above + 1, below - 1, below + 1]
}

// Whether two patches share a side or a corner.
pub spec fn Surface.touches(self, a: Patch, b: Patch) -> Bool {
  gap = (a - b).abs()
  gap == 1 or @columns - 1 <= gap <= @columns + 1
}

// Of two patches at the same height, the earlier counts as lower. So water crosses level ground
// without going round in circles.
pub fn Surface.is_below(self, a: Patch, b: Patch) -> Bool {
  @heights[a] < @heights[b] or (@heights[a] == @heights[b] and a < b)
}

// The other claims are worded with the functions above, so the three below say what those mean on
// a map, in rows and columns.
pub proof fn plot_is_all_but_the_ring(surface: Surface, rows: Int, row: Int, column: Int) {
  require surface.heights.size == rows * surface.columns
  require 0 <= row < rows, 0 <= column < surface.columns
  claim surface.is_on_plot(row * surface.columns + column)
    == (1 <= row <= rows - 2 and 1 <= column <= surface.columns - 2)
}

pub proof fn plot_size_is_its_area(surface: Surface, rows: Int) {
  require rows >= 2, surface.heights.size == rows * surface.columns
  claim surface.plot_size() == (rows - 2) * (surface.columns - 2)

  plot_size_before(surface, rows, rows - 1, surface.columns)
}

pub proof fn neighbours_share_a_side_or_corner(surface: Surface, patch: Patch, other: Patch) {
  require surface.is_on_plot(patch), 0 <= other < surface.heights.size

  spec rows_apart = (patch / surface.columns - other / surface.columns).abs()
  spec columns_apart = (patch % surface.columns - other % surface.columns).abs()
  claim surface.neighbours(patch).has(other) == (max(rows_apart, columns_apart) == 1)
  claim surface.neighbours(patch)[..4].has(other) == (rows_apart + columns_apart == 1)
  claim surface.touches(patch, other) == (max(rows_apart, columns_apart) == 1)
}

proof fn plot_size_before(surface: Surface, rows: Int, row: Int, column: Int) {
  require surface.heights.size == rows * surface.columns
  require 0 <= row < rows, 0 <= column <= surface.columns, rows >= 2
  decreases (row, column)

  spec width = surface.columns - 2
  claim surface.count_before(row * surface.columns + column)
    == max(0, row - 1) * width
      + if 1 <= row <= rows - 2 { min(max(0, column - 1), width) } else { 0 }

  if column > 0 {
    plot_size_before(surface, rows, row, column - 1)
    plot_is_all_but_the_ring(surface, rows, row, column - 1)
  } else if row > 0 {
    plot_size_before(surface, rows, row - 1, surface.columns)
  }
}
