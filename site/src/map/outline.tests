import ../grove/plot { Plot }
import ./shapes { encloses, rings_of }

const square = Grid(Plot { width: 10, length: 10 })

test "an outline goes round an island, and round a hole" {
  hole = square.patches_round(vec2(3.0, 3.0), 0.9)
  patches = square.patches_round(vec2(3.0, 3.0), 1.9).filter(it => not hole.has(it))
  path = round_patches(square, patches + square.patches_round(vec2(8.0, 8.0), 0.9))
  expect rings_of(path).size == 3
  expect [0.9, 1.1, 1.9, 2.1, 4.9, 5.1].map(x => encloses(path, x, 3.0))
    == [false, true, true, false, true, false]
  expect encloses(path, 8.0, 8.0)
}

test "the contour of a cone is a circle" {
  top = vec2(5.0, 4.0)
  heights = List.filled_by(
    square.size(),
    it => (-1000.0 * (square.middle_of(it) - top).length()).to_int_clamped(),
  )
  rings = rings_of(contour(square, heights, -3000))
  expect rings.size == 1 and rings[0].all(point => (point - top).length().is_near(3.0, 0.02))
}

test "a line keeps its ends" {
  line = rings_of(along_patches(square, [43, 85, 128, 170]))[0]
  expect line[0] == vec2(0.13, 0.13) and line[3] == vec2(0.38, 0.88)
}
