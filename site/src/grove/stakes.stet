// The positions to peg out for each crescent, and the earth that it takes.
import csv
import fields
import ./crescent { Crescent, DugCm, Position, Spillway }
import ./plot { Metres, Point, to_metres }
import ./samples { usual_crescent }

pub const barrow_litres = 60

pub type CubicMetres = Decimal(2)

// Unlike a tree, a peg may be off the plot.
pub data Peg { east: Metres, south: Metres }
pub Peg is fields.Fields

pub data Staking {
  id: Int,
  tree: Peg,
  centre: Peg,
  left_tip: Peg,
  belly: Peg,
  right_tip: Peg,
  radius: Metres,
  bank_cm: Int,
  dug_cm: Int,
  earth: CubicMetres,
}

pub Staking is fields.Fields

pub fn Staking.new(crescent: Crescent) -> Staking {
  Staking {
    id: crescent.id,
    tree: peg_at(crescent.tree.point()),
    centre: peg_at(crescent.centre()),
    left_tip: peg_at(crescent.left_tip()),
    belly: peg_at(crescent.belly()),
    right_tip: peg_at(crescent.right_tip()),
    radius: crescent.radius,
    bank_cm: crescent.bank_cm,
    dug_cm: crescent.dug_cm,
    earth: CubicMetres.from_float(crescent.earth(), :half_up) else panic("a bank is small"),
  }
}

// A spillway, as it's staked.
pub data Notch { id: Int, position: Position, peg: Peg, sill_cm: Int }
pub Notch is fields.Fields

pub fn notch_of(crescent: Crescent) -> Notch? {
  Spillway { position, sill_cm } = try crescent.spillway
  Notch { id: crescent.id, position, peg: peg_at(try crescent.spillway_peg()), sill_cm }
}

// All that a depth changes in a crescent's staking is itself and the earth.
pub proof fn digging_moves_no_peg(crescent: Crescent, dug_cm: DugCm) {
  spec dug = Crescent { ..crescent, dug_cm }
  claim if Staking.new(crescent) returns was and Staking.new(dug) returns now {
    now == Staking { ..was, dug_cm, earth: now.earth }
  }

  claim notch_of(dug) == notch_of(crescent)
}

fn peg_at(point: Point) -> Peg { Peg { east: to_metres(point.x), south: to_metres(point.y) } }

pub fn Peg.text(self) -> Text { "{@east}, {@south}" }

// This adds up the rounded figures, so that it's the sum of the column that's printed.
pub fn total_earth(crescents: [Crescent]) -> CubicMetres { crescents.sum(it => Staking(it).earth) }

pub fn barrow_loads(earth: CubicMetres) -> Int { (earth.units * 10).ceil_div(barrow_litres) }

pub fn to_csv(crescents: [Crescent]) -> Text {
  var out = csv.Writer.for_programs(',')

  // Any crescent gives the same headings, and a plan with none still needs them.
  out.write_row(csv_row(usual_crescent).map(((heading, _)) => heading))
  for crescent in crescents { out.write_row(csv_row(crescent).map(((_, cell)) => cell)) }

  out.take_text()
}

// Each heading, with this crescent's cell below it.
fn csv_row(crescent: Crescent) -> List<(Literal, Text)> {
  (staking, notch) = (Staking(crescent), notch_of(crescent))
  [
    ("Tree", "{staking.id}"),
    ("Tree east (m)", "{staking.tree.east}"),
    ("Tree south (m)", "{staking.tree.south}"),
    ("Centre east (m)", "{staking.centre.east}"),
    ("Centre south (m)", "{staking.centre.south}"),
    ("Left tip east (m)", "{staking.left_tip.east}"),
    ("Left tip south (m)", "{staking.left_tip.south}"),
    ("Belly east (m)", "{staking.belly.east}"),
    ("Belly south (m)", "{staking.belly.south}"),
    ("Right tip east (m)", "{staking.right_tip.east}"),
    ("Right tip south (m)", "{staking.right_tip.south}"),
    ("Radius (m)", "{staking.radius}"),
    ("Bank height (cm)", "{staking.bank_cm}"),
    ("Earth (m3)", "{staking.earth}"),
    ("Spillway east (m)", notch.map(it => "{it.peg.east}") else ""),
    ("Spillway south (m)", notch.map(it => "{it.peg.south}") else ""),
    ("Sill (cm)", notch.map(it => "{it.sill_cm}") else ""),
    ("Floor dug (cm)", "{staking.dug_cm}"),
  ]
}
