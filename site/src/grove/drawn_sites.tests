// Draws crescents and even slopes at random, to compare with the model in bank_model.tests.
import random { Rng }
import ./bank_model { Site, point_at }
import ./crescent { Crescent, Id }
import ./plot { Metres, Plot, Spot, to_float, to_metres }
import ./slopes { notched }

// A third of the time it's one end of the range or the other.
fn draw(edit rng: Rng, low: Int, high: Int) -> Int {
  match rng.below(6) {
    0 => low
    1 => high
    else => low + rng.below(high - low + 1)
  }
}

// Half of the plots have the wider patches. Most slopes are gentle and most crescents face roughly
// down them, but some slopes are as steep as 45 degrees, and some crescents face uphill.
pub fn draw_site(edit rng: Rng) -> Site {
  (shortest, longest) = if rng.chance(0.5) { (15, 20) } else { (51, 53) }
  plot = Plot {
    width: draw(edit rng, shortest, longest),
    length: draw(edit rng, shortest, longest),
  }

  slope = F64(draw(edit rng, 0, [100, 200, 400, 1000][rng.below(4)])) / 1000.0
  downhill = if rng.chance(0.3) { 45 * rng.below(8) } else { rng.below(360) }
  askew = [0, 20, 80, 180][rng.below(4)]
  crescent = Crescent {
    id: 1,
    tree: Spot { east: 0, south: 0 },
    facing: (downhill + draw(edit rng, -askew, askew)).floor_mod(360),
    radius: Metres.units(draw(edit rng, 150, 600)),
    bank_cm: draw(edit rng, 10, 60),
  }

  Site {
    plot,
    north_east: to_metres(-slope * F64(downhill).to_radians().sin() * F64(plot.width)),
    south_west: to_metres(slope * F64(downhill).to_radians().cos() * F64(plot.length)),
    crescent: Crescent { ..crescent, tree: draw_spot(edit rng, plot, crescent) },
  }
}

// Anywhere that keeps the bank's top on the plot, for a crescent whose tree is now at 0, 0.
fn draw_spot(edit rng: Rng, plot: Plot, crescent: Crescent) -> Spot {
  out = to_float(crescent.radius) + 0.125
  edge = List.filled_by(181, i => point_at(crescent, F64(i - 90).to_radians(), out))
  Spot {
    east: draw_distance(edit rng, plot.width, edge.map(it => to_metres(it.x).units)),
    south: draw_distance(edit rng, plot.length, edge.map(it => to_metres(it.y).units)),
  }
}

fn draw_distance(edit rng: Rng, side: Int, offsets_cm: [Int]) -> Metres {
  Metres.units(draw(edit rng, -(offsets_cm.min() else 0), 100 * side - (offsets_cm.max() else 0)))
}

// Most sills are low, since a high one is usually idle.
pub fn draw_spillway(edit rng: Rng, crescent: Crescent) -> Crescent {
  highest = if rng.chance(0.5) { 5 } else { crescent.bank_cm - 5 }
  notched(crescent, 10 * draw(edit rng, -8, 8), draw(edit rng, 0, highest))
}

// Some have a spillway too.
pub fn draw_dug_site(edit rng: Rng) -> Site {
  var site = draw_site(edit rng)
  if rng.chance(0.3) { site.crescent = draw_spillway(edit rng, site.crescent) }
  site.crescent.dug_cm = draw(edit rng, 1, 20)
  site
}

pub fn draw_neighbours(edit rng: Rng, site: Site) -> List<Crescent> {
  [draw_neighbour(edit rng, site, 2, -90), draw_neighbour(edit rng, site, 3, 90)].filter_map(
    it => it
  )
}

// A copy of a crescent off its left or right tip, with up to 40 cm between the feet of their banks.
fn draw_neighbour(edit rng: Rng, site: Site, id: Id, degrees: Int) -> Crescent? {
  crescent = site.crescent
  apart_cm = 2 * (crescent.radius.units + crescent.bank_cm) + 25 + draw(edit rng, 1, 40)
  turn = F64(degrees + draw(edit rng, -20, 20)).to_radians()
  tree = crescent.tree.point()
    + point_at(crescent, turn, F64(apart_cm) / 100.0)
    - point_at(crescent, 0.0, 0.0)
  if not site.plot.covers(tree) { return none }
  Crescent { ..crescent, id, tree: Spot { east: to_metres(tree.x), south: to_metres(tree.y) } }
}
