// The sheet that's printed and taken up the hill.
import fields
import vectors { vec2 }
import extra/data_table
import ../grove/crescent { notch_width }
import ../grove/stakes { Notch, Staking }
import ../map/frame { Frame }
import ../map/ground { Ground, Rulers }
import ../map/outline
import ../panels/advice
import ../state/results
import ../words

live notches = results.crescents.filter_map(it => stakes.notch_of(it))
live dug_floors = results.crescents.filter(it => it.is_dug()).map(it => Staking(it))

pub view StakingSheet() {
  count = results.crescents.size

  <article class="paper">
    <hgroup>
      <h2>"Staking sheet"</h2>
      <p>
        "The plot is {results.plot.width} m by {results.plot.length} m. Each position is metres east, then south, of its north-west corner."
      </p>
    </hgroup>
    <PegPlan/>
    <PegTable/>
    <p class="total">
      "Earth to move for {count.with_noun("crescent", "crescents")}: "
      <b>"{stakes.total_earth(results.crescents)} m³"</b>
    </p>
    if not @dug_floors.is_empty() { <FloorTable/> }
    if not @notches.is_empty() { <SpillwayTable/> }
    for tree in results.grove.trees key tree.crescent.id {
      warnings = advice.warnings(tree)
      if not warnings.is_empty() {
        <p class="caution"><b>"Tree {tree.crescent.id}. "</b>{warnings.join(" ")}</p>
      }
    }
    <div class="on-paper"><Method/></div>
  </article>
}

pub view Method() {
  <ol>
    <li>"Drive the centre peg, and tie a string to it as long as the radius."</li>
    <li>
      "Peg the two tips and the belly. Left and right are as you see them from the centre, facing the belly."
    </li>
    <li>"Swing the string from tip to tip, and scratch the line of the bank."</li>
    if not @notches.is_empty() {
      <li>
        "Peg each spillway on that line. Measure its sill up from the ground, and mark it on the peg."
      </li>
    }
    if @dug_floors.is_empty() {
      <li>
        "Dig from below that line, and pack the bank 25 cm wide on top, with sides that slope at 45°."
      </li>
    } else {
      <li>
        "Where a floor is dug, lower all the ground inside the bank by its depth, so that it keeps its slope. Cut straight down between the tips, and at 45° from the bank's inner foot, which is its height and 12.5 cm inside the line."
      </li>
      <li>
        "Build the bank from that earth first, and dig any more from below its line. Pack it 25 cm wide on top, with sides that slope at 45°."
      </li>
    }
    <li>"Lay stones round the tips, where the overflow runs."</li>
    if not @notches.is_empty() {
      <li>
        "Cut a level notch {notch_width} m wide through the bank at each spillway's peg. Line its floor and sides with stones, on down to the foot of the bank. The tops of the floor's stones go at the mark."
      </li>
    }
  </ol>
}

view PegPlan() {
  box = Frame(results.plot)

  <svg
    class="peg-plan"
    viewBox="{box.left} {box.top} {box.width} {box.height}"
    role="img"
    aria-label="Where the pegs go"
  >
    <Ground/>
    <Rulers frame={box}/>
    for shape in results.crescents {
      (tree, centre) = (shape.tree.point(), shape.centre())
      unit = min(box.unit, shape.reach() / 30.0)
      <path class="line" d={outline.polyline(shape.bank_points())} stroke-width={2.0 * unit}/>
      <circle
        class="centre"
        cx={centre.x.round_to(2)}
        cy={centre.y.round_to(2)}
        r={3.0 * unit}
        stroke-width={1.5 * unit}
      />
      for i, peg in [shape.left_tip(), shape.belly(), shape.right_tip()] key i {
        <circle cx={peg.x} cy={peg.y} r={3.0 * unit}/>
      }
      if shape.spillway_peg() is some(peg) {
        outward = (peg - centre) * (unit / shape.reach())
        across = vec2(-outward.y, outward.x) * 4.5
        <path
          class="spillway"
          d={outline.polyline([peg + across, peg + outward * 12.0, peg - across]) + "Z"}
        />
      }
      <text transform="translate({tree.x} {tree.y}) scale({unit})" y="5">"{shape.id}"</text>
    }
  </svg>
}

view PegTable() {
  live rows = results.crescents.map(it => Staking(it))
  live columns = [
    number_column(),
    peg_column("tree", "Tree"),
    peg_column("centre", "Centre peg"),
    peg_column("left_tip", "Left tip"),
    peg_column("belly", "Belly"),
    peg_column("right_tip", "Right tip"),
    data_table.column("radius", "Radius", sortable: false, width: 56),
    data_table.column("bank_cm", "Bank", sortable: false, width: 52),
    data_table.column("earth", "Earth", sortable: false, width: 62),
  ]
  live table = data_table.table(@rows, row => "{row.id}", @columns, is_paged: false)

  <WholeTable
    table={@table}
    label="Pegs"
    empty="Plant some trees, and their pegs will be listed here."
    cell={PegCell}
    class="pegs pin-first"
  />
}

view PegCell(row: Staking, field: Text) {
  match field {
    "id" => "{row.id}"
    "tree" => "{row.tree.text()}"
    "centre" => "{row.centre.text()}"
    "left_tip" => "{row.left_tip.text()}"
    "belly" => "{row.belly.text()}"
    "right_tip" => "{row.right_tip.text()}"
    "radius" => "{row.radius} m"
    "bank_cm" => "{row.bank_cm} cm"
    else => "{row.earth} m³"
  }
}

// Floors and spillways have tables to themselves, since the pegs' one fills the width of the paper.
view FloorTable() {
  live columns = [
    number_column(),
    data_table.column("dug_cm", "Floor dug", sortable: false, width: 94),
  ]
  live table = data_table.table(@dug_floors, row => "{row.id}", @columns, is_paged: false)

  <h3>"Dug floors"</h3>
  <p class="key">"Each depth is measured down from the ground as it was."</p>
  <WholeTable table={@table} label="Dug floors" cell={FloorCell} class="pegs floors"/>
}

view FloorCell(row: Staking, field: Text) {
  match field {
    "id" => "{row.id}"
    else => "{row.dug_cm} cm"
  }
}

view SpillwayTable() {
  live columns = [
    number_column(),
    data_table.column("position", "Position", sortable: false, width: 94),
    peg_column("peg", "Spillway peg"),
    data_table.column("sill_cm", "Sill", sortable: false, width: 62),
  ]
  live table = data_table.table(@notches, row => "{row.id}", @columns, is_paged: false)

  <h3>"Spillways"</h3>
  <p class="key">
    "Each is a triangle on the plan. Its sill is measured from the ground at its peg."
  </p>
  <WholeTable table={@table} label="Spillways" cell={SpillwayCell} class="pegs spillways"/>
}

view SpillwayCell(row: Notch, field: Text) {
  match field {
    "id" => "{row.id}"
    "position" => "{words.position(row.position)}"
    "peg" => "{row.peg.text()}"
    else => "{row.sill_cm} cm"
  }
}

fn number_column() -> data_table.Column { data_table.column("id", "No.", width: 48) }

fn peg_column(field: Str, label: Str) -> data_table.Column {
  data_table.column(field, label, width: 94, numeric: true, has_data: false)
}

// Left to itself, a table draws only the rows in view, and a printout could miss the rest.
view WholeTable<T: fields.Fields + Owned + Copy>(
  table: data_table.table<T>,
  label: Str,
  cell: view(T, Text),
  empty: Str = "",
  ...div,
) {
  <data_table.Table table={table} label={label} empty={empty} cards={false} ...>
    view body() {
      for index, position in table.positions key position {
        row = table.row_at(position) else continue
        <data_table.TableRow table={table} index={index} row={row} cell={cell}/>
      }
    }
  </data_table.Table>
}
