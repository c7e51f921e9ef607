// The ground as a grid of square patches, each with one height.

// Heights and depths are whole micrometres, so that no sum of water is ever rounded.
pub type Height = Int

// A quantity of water, given as the depth that it would have on a single patch.
pub type Volume = Int

// A patch is its position in the grid, counted row by row from the north-west.
pub type Patch = Int

// The outermost ring of patches lies just off the plot. No rain is counted there, and water that
// reaches it has run off.
pub data Surface { columns: Int, heights: List<Height> } where columns >= 3

pub fn Surface.column(self, patch: Patch) -> Int { patch % @columns }

pub fn Surface.row(self, patch: Patch) -> Int { patch / @columns }

pub fn Surface.is_on_plot(self, patch: Patch) -> Bool {
  @columns < patch < @heights.size - @columns - 1 and 0 < @column(patch) < @columns - 1
}

pub fn Surface.plot_patches(self) -> List<Patch> {
  List.filled_by(@heights.size, patch => patch).filter(patch => @is_on_plot(patch))
}

// The eight patches round one that's on the plot: first the four at its sides, then the corners.
pub fn Surface.neighbours(self, patch: Patch) -> [Patch; 8] {
  (above, below) = (patch - @columns, patch + @columns)
  [above, below, patch - 1, patch + 1, above - 1, above + 1, below - 1, below + 1]
}

// Whether two patches share a side or a corner.
pub spec fn Surface.touches(self, a: Patch, b: Patch) -> Bool {
  gap = (a - b).abs()
  gap == 1 or @columns - 1 <= gap <= @columns + 1
}

// Of two patches at the same height, the earlier counts as lower. So water crosses level ground
// without going round in circles.
pub fn Surface.is_below(self, a: Patch, b: Patch) -> Bool {
  @heights[a] < @heights[b] or (@heights[a] == @heights[b] and a < b)
}
