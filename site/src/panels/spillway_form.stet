// The controls that add, change and remove the chosen crescent's spillway.
import icons { Icon }
import ../grove/crescent { Crescent, Spillway, furthest_position, position_step }
import ../state/editor
import ../words
import ./controls { Slider }

pub view SpillwayForm(shape: Crescent) {
  fn try_spillway(spillway: Spillway) { editor.try_shape(Crescent { ..shape, spillway }) }

  // It's one button, so that it keeps the focus when it's pressed.
  <button
    on.click={editor.reshape(
      if shape.spillway is none {
        shape.with_new_spillway()
      } else {
        Crescent { ..shape, spillway: none }
      }
    )}
  >
    if shape.spillway is none {
      <Icon name={icons.plus}/>"Add a spillway"
    } else {
      <Icon name={icons.x}/>"Remove the spillway"
    }
  </button>
  if shape.spillway is some(spillway) {
    <div class="sliders" role="group" aria-label="Spillway">
      <Slider
        label="Position"
        amount={spillway.position}
        shown={words.position(spillway.position)}
        low={-furthest_position}
        high={furthest_position}
        step={position_step}
        on.slide={try_spillway(Spillway { ..spillway, position: value })}
      />
      <Slider
        label="Sill"
        amount={spillway.sill_cm}
        shown="{spillway.sill_cm} cm"
        low={0}
        high={shape.highest_sill()}
        on.slide={try_spillway(Spillway { ..spillway, sill_cm: value })}
      />
    </div>
  }
}
