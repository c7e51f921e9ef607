// The form that adds or corrects a measured height, and the list of them all.
import fields
import icons { Icon }
import extra/data_table
import widgets/toasts
import ../grove/plan { Elevation, Reading, max_readings }
import ../grove/plot { Distance, Spot }
import ../state/document
import ../state/editor { Choice }
import ../state/results

pub view HeightForm(choice: Choice) {
  var east: Distance? = choice.peg_spot()?.east
  var south: Distance? = choice.peg_spot()?.south
  var height: Elevation? = choice.measured()?.height

  fn submit() {
    reading = Reading {
      at: Spot { east: @east else return, south: @south else return },
      height: @height else return,
    }

    if enter(reading, choice.measured()) is some(problem) {
      toasts.show(problem, kind: :warning)
      return
    }

    (@east, @south, @height) = (none, none, none)
    editor.choose_nothing()
    Window.focus("peg-east")
  }

  <form class="height-form" aria-label="A measured height" on.submit={submit()}>
    <label>"East (m)" <input id="peg-east" inputmode="decimal" required value={edit @east}/></label>
    <label>"South (m)" <input inputmode="decimal" required value={edit @south}/></label>
    <label>"Height (m)" <input id="peg-height" required value={edit @height}/></label>
    <button class="primary">
      if choice is :reading(_) { "Save" } else { "Add" }
    </button>
  </form>
}

// Returns what's wrong, if anything is, and then leaves the plan alone.
fn enter(reading: Reading, in_place_of: Reading?) -> Text? {
  var is_entered = false
  if document.current.readings.find_where(it => it == in_place_of) is some(at) {
    document.change(it => is_entered = it.correct_reading(at, reading))
    if not is_entered { return "There's already a height at that spot." }
  } else {
    document.change(it => is_entered = it.measure(reading) is not none)
    if not is_entered { return "A plan has room for {max_readings} heights." }
  }

  none
}

pub data HeightRow {
  position: Int,
  east: Distance,
  south: Distance,
  height: Elevation,
  is_set_aside: Bool,
}

pub HeightRow is fields.Fields

pub view HeightList() {
  live readings = document.current.readings
  live rows = List.filled_by(@readings.size, position => {
    Reading { at, height } = @readings[position]
    is_set_aside = results.survey.is_set_aside[position]
    HeightRow { position, east: at.east, south: at.south, height, is_set_aside }
  })

  live columns = [
    data_table.column("east", "East", width: 80),
    data_table.column("south", "South", width: 88),
    data_table.column("height", "Height", width: 92),
    data_table.actions_column("Remove"),
  ]
  live table = data_table.table(
    @rows,
    row => "{row.position}",
    @columns,
    default_sort: "south,east",
    is_paged: false,
  )

  <data_table.Table
    table={@table}
    label="Heights"
    empty="No heights yet."
    cards={false}
    class="compact"
  >
    view cell(row, field) {
      at = Spot { east: row.east, south: row.south }
      <HeightCell reading={Reading { at, height: row.height }} field={field}/>
      if field == "height" and row.is_set_aside {
        <small class="set-aside muted">"Set aside"</small>
      }
    }
  </data_table.Table>
}

view HeightCell(reading: Reading, field: Str) {
  name = "the height at {reading.at.east}, {reading.at.south}"

  match field {
    "east" => "{reading.at.east}"
    "south" => "{reading.at.south}"
    "height" => <button
      class="link"
      aria-label="Correct {name}"
      on.click={editor.ask_height(:reading(reading))}
    >
      "{reading.height}"
    </button>
    else => <button
      class="ghost icon small"
      aria-label="Remove {name}"
      on.click={editor.forget(reading)}
    >
      <Icon name={icons.x}/>
    </button>
  }
}
