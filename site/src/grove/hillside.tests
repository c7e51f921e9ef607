import vectors { vec2 }
import ./crescent { Bearing, top_width }
import ./slopes { hillside_with, small_at }

fn Hillside.area(self, place: Place) -> F64 {
  @grid.square_metres(@catchments().get(place)?.size else 0)
}

test "a crescent catches the strip above it, and nothing beside or below it" {
  hillside = hillside_with([small_at(10, 11)])
  points = [vec2(10.0, 0.5), vec2(8.5, 5.0), vec2(7.5, 5.0), vec2(10.0, 13.0)]
  expect points.map(point => hillside.place_of(hillside.grid.patch_at(point)))
    == [:tree(1), :tree(1), :off_plot, :off_plot]

  // That's a strip 4 m by 10 m, and half a circle of 2 m, less a little that the bank sheds.
  expect hillside.area(:tree(1)).is_near(40.0 + 6.3, 0.5)
  expect hillside.area(:tree(1)) + hillside.area(:off_plot) == 400.0
}

test "a crescent right below another catches only the ground between them" {
  hillside = hillside_with([small_at(10, 11), Crescent { ..small_at(10, 16), id: 2 }])
  expect hillside.area(:tree(2)).is_near(4.0 * 5.0, 0.5)
}

test "no drop crosses a bank, whichever way that faces" (facing: Bearing) {
  crescent = Crescent { ..small_at(10.1, 10.3), facing, bank_cm: 10 }
  hillside = hillside_with([crescent])
  for patch in floor_of(hillside.grid, crescent) {
    is_on_top = hillside.banks[0].inset(hillside.grid.middle_of(patch)) <= top_width / 2.0
    if is_on_top { continue }
    next = hillside.grid.middle_of(hillside.drainage.next[patch])
    is_by_the_mouth = (next - crescent.centre()).dot(crescent.forward()) <= 0.25
    expect crescent.encloses(next) or is_by_the_mouth
  }
}

test "ground that's inside two crescents goes to the newer one" {
  hillside = hillside_with([small_at(10, 10), Crescent { ..small_at(11, 10), id: 2 }])
  holders =
    [8.5, 10.5, 12.5].map(east => hillside.holder_of(hillside.grid.patch_at(vec2(east, 9.6))))
  expect holders == [:tree(1), :tree(2), :tree(2)]
}
