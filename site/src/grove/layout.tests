import ./plan { Reading }
import ./plot { Spot }
import ./slopes { slope_needing_300, small_at, terrain_of }

fn places(rows: Rows) -> List<Text> {
  terrain = terrain_of(slope_needing_300())
  in_rows(terrain, small_at(0, 0), rows).map(it => "{it.tree.point().x},{it.tree.point().y}")
}

test "a levelled crescent faces down a slope that falls to the south-east" {
  var plan = slope_needing_300()
  plan.measure(Reading { at: Spot { east: 20, south: 0 }, height: 0 })
  expect levelled(terrain_of(plan), small_at(10, 10)).facing == 135
}

test "on level ground, a crescent is left as it is" {
  expect levelled(Terrain(slope_needing_300().plot, []), small_at(10, 10)) == small_at(10, 10)
}

test "staggered rows put each tree below a gap" {
  expect places(Rows { along: 7, between: 8, is_staggered: true })
    == ["6.5,2", "13.5,2", "3,10", "10,10", "17,10", "6.5,18", "13.5,18"]
}

test "rows that are too tight leave out the crescents that would overlap" {
  expect places(Rows { along: 3, between: 30, is_staggered: false }) == ["4,10", "10,10", "16,10"]
}
