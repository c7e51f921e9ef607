// The fields that move, turn, size and dig the chosen crescent.
import icons { Icon }
import widgets/toasts
import ../grove/crescent {
  Crescent, bank_step_cm, deepest_dig_cm, highest_bank_cm, largest_radius, last_bearing,
  lowest_bank_cm, smallest_radius,
}
import ../grove/plot { Metres, Spot }
import ../state/editor
import ../state/results
import ../words
import ./controls { Slider, SpotFields }
import ./spillway_form { SpillwayForm }

pub view CrescentForm(shape: Crescent, children: view()) {
  fn move_to(tree: Spot) {
    if results.plot.has(tree) {
      editor.reshape(Crescent { ..shape, tree })
    } else {
      toasts.show(
        "That's off the plot, which is {results.plot.width} m by {results.plot.length} m.",
        kind: :warning,
      )
    }
  }

  <div class="sliders">
    <Slider
      label="Facing"
      amount={shape.facing}
      shown={words.bearing(shape.facing)}
      low={0}
      high={last_bearing}
      on.slide={editor.try_shape(Crescent { ..shape, facing: value })}
    />
    <Slider
      label="Radius"
      amount={shape.radius.units}
      shown="{shape.radius} m"
      low={smallest_radius.units}
      high={largest_radius.units}
      step={10}
      on.slide={editor.try_shape(Crescent { ..shape, radius: Metres.units(value) })}
    />
    <Slider
      label="Bank height"
      amount={shape.bank_cm}
      shown="{shape.bank_cm} cm"
      low={lowest_bank_cm}
      high={highest_bank_cm}
      step={bank_step_cm}
      on.slide={editor.try_bank(value)}
    />
    <Slider
      label="Dig the floor"
      amount={shape.dug_cm}
      shown="{shape.dug_cm} cm"
      low={0}
      high={deepest_dig_cm}
      on.slide={editor.try_shape(Crescent { ..shape, dug_cm: value })}
    />
  </div>
  <div class="row">
    <button on.click={editor.level_chosen()}><Icon name={icons.compass}/>"Level the tips"</button>
    <button class="ghost end" on.click={editor.remove_chosen()}>
      <Icon name={icons.trash_2}/>"Remove"
    </button>
  </div>
  <SpillwayForm shape={shape}/>
  children()
  <div class="side-by-side"><SpotFields spot={shape.tree} on.move={move_to(value)}/></div>
}
