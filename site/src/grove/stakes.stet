// The positions to peg out for each crescent, and the earth that it takes.
import csv
import fields
import ./crescent { Crescent, DugCm, Position, Spillway }
import ./plot { Metres, Point, to_metres }

pub const barrow_litres = 60

pub type CubicMetres = Decimal(2)

// Unlike a tree, a peg may be off the plot.
pub data Peg { east: Metres, south: Metres }
pub Peg is fields.Fields

pub data Staking {
  id: Int,
  tree: Peg,
  centre: Peg,
  left_tip: Peg,
  belly: Peg,
  right_tip: Peg,
  radius: Metres,
  bank_cm: Int,
  dug_cm: Int,
  earth: CubicMetres,
}

pub Staking is fields.Fields

pub fn Staking.new(crescent: Crescent) -> Staking {
  Staking {
    id: crescent.id,
    tree: peg_at(crescent.tree.point()),
    centre: peg_at(crescent.centre()),
    left_tip: peg_at(crescent.left_tip()),
    belly: peg_at(crescent.belly()),
    right_tip: peg_at(crescent.right_tip()),
    radius: crescent.radius,
    bank_cm: crescent.bank_cm,
    dug_cm: crescent.dug_cm,
    earth: CubicMetres.from_float(crescent.earth(), :half_up) else panic("a bank is small"),
  }
}

// A spillway, as it's staked.
pub data Notch { id: Int, position: Position, peg: Peg, sill_cm: Int }
pub Notch is fields.Fields

pub fn notch_of(crescent: Crescent) -> Notch? {
  Spillway { position, sill_cm } = try crescent.spillway
  Notch { id: crescent.id, position, peg: peg_at(try crescent.spillway_peg()), sill_cm }
}

// All that a depth changes in a crescent's staking is itself and the earth.
pub proof fn digging_moves_no_peg(crescent: Crescent, dug_cm: DugCm) {
  spec dug = Crescent { ..crescent, dug_cm }
  claim if Staking.new(crescent) returns was and Staking.new(dug) returns now {
    now == Staking { ..was, dug_cm, earth: now.earth }
  }

  claim notch_of(dug) == notch_of(crescent)
}

fn peg_at(point: Point) -> Peg { Peg { east: to_metres(point.x), south: to_metres(point.y) } }

pub fn Peg.text(self) -> Text { "{@east}, {@south}" }

// This adds up the rounded figures, so that it's the sum of the column that's printed.
pub fn total_earth(crescents: [Crescent]) -> CubicMetres { crescents.sum(it => Staking(it).earth) }

pub fn barrow_loads(earth: CubicMetres) -> Int { (earth.units * 10).ceil_div(barrow_litres) }

pub fn to_csv(crescents: [Crescent]) -> Text {
  var out = csv.Writer.for_programs(',')
  var header: List<Text> = ["Tree"]
  for peg in ["Tree", "Centre", "Left tip", "Belly", "Right tip"] {
    header += ["{peg} east (m)", "{peg} south (m)"]
  }

  header += ["Radius (m)", "Bank height (cm)", "Earth (m3)"]
  out.write_row(header + ["Spillway east (m)", "Spillway south (m)", "Sill (cm)", "Floor dug (cm)"])
  for crescent in crescents {
    out.write_row(Staking(crescent).cells() + notch_cells(crescent) + ["{crescent.dug_cm}"])
  }

  out.take_text()
}

fn Staking.cells(self) -> List<Text> {
  var cells: List<Text> = ["{@id}"]
  for peg in [@tree, @centre, @left_tip, @belly, @right_tip] {
    cells += ["{peg.east}", "{peg.south}"]
  }

  cells + ["{@radius}", "{@bank_cm}", "{@earth}"]
}

fn notch_cells(crescent: Crescent) -> List<Text> {
  notch = notch_of(crescent) else return ["", "", ""]
  ["{notch.peg.east}", "{notch.peg.south}", "{notch.sill_cm}"]
}
