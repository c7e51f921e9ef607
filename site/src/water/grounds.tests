// Small pieces of ground for the tests of how water moves.
import ./surface { Surface }

// There are so few heights that ties, level ground and nested hollows are common.
pub type Bump = Int where 0 <= it <= 9

// A plot of 5 by 4 patches, whose heights repeat the given ones.
pub fn bumpy(bumps: [Bump]) -> Surface {
  heights = List.filled_by(42, i => if bumps.is_empty() { 0 } else { 10 * bumps[i % bumps.size] })
  Surface { columns: 7, heights }
}

// One row of patches between two high walls. Its first and last heights are off the plot.
pub fn gully(profile: [Int]) -> Surface {
  wall = List.filled(profile.size, 1000)
  Surface { columns: profile.size, heights: wall + profile + wall }
}
