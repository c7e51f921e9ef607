// Takes a whole survey at once.
import widgets/dialog
import ../grove/field_notes
import ../grove/plan { highest_elevation, lowest_elevation, max_readings }
import ../grove/plot { furthest_distance }
import ../state/document
import ../state/editor
import ../words

pub view PasteHeightsDialog(on.close) {
  var text = ""
  var problem = ""

  fn submit() {
    @problem = replace_heights(@text) else ""
    if @problem.is_empty() { on.close() }
  }

  // A stray click outside mustn't throw away a long list.
  <dialog.AlertDialog aria-label="Paste a survey" on.close={on.close()}>
    <h2>"Paste a survey"</h2>
    <form on.submit={submit()}>
      <label>
        "East, south and height"
        <textarea
          rows="8"
          placeholder="0  0  3.60\n15  0  3.40"
          value={edit @text}
          on.input={@problem = ""}
        ></textarea>
      </label>
      <p class="muted">"Put one spot on each line, in metres from the north-west corner."</p>
      if not @problem.is_empty() { <p class="alert danger" role="alert">{@problem}</p> }
      <footer>
        <button type="button" on.click={on.close()}>"Cancel"</button>
        <button class="primary">"Replace the heights"</button>
      </footer>
    </form>
  </dialog.AlertDialog>
}

// Returns what's wrong, if anything is, and then leaves the plan alone.
fn replace_heights(text: Str) -> Text? {
  readings = field_notes.read(text) catch bad {
    distances = words.range(0, furthest_distance)
    heights = words.range(lowest_elevation, highest_elevation)
    return "Line {bad.number} needs two distances from {distances}, and a height from {heights}."
  }

  if readings.is_empty() { return "There are no heights there." }
  if readings.size > max_readings { return "A plan has room for {max_readings} heights." }
  document.change(it => {
    it.forget_readings()
    for reading in readings { it.measure(reading) }
  })

  editor.choose_nothing()
  none
}
