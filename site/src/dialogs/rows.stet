// Fills the plot with rows of trees.
import widgets/dialog
import ../grove/crescent {
  BankCm, Crescent, Radius, highest_bank_cm, largest_radius, lowest_bank_cm, smallest_radius,
}
import ../grove/layout { Rows, Spacing, closest_spacing, widest_spacing }
import ../grove/plan { max_trees }
import ../state/document
import ../state/editor
import ../state/results
import ../words

const allowed_sizes = "Give spacings of {words.range(closest_spacing, widest_spacing)} m, "
  + "a radius of {words.range(smallest_radius, largest_radius)} m, "
  + "and a bank of {lowest_bank_cm} to {highest_bank_cm} cm."

pub view RowsDialog(on.close) {
  var along: Spacing? = 8
  var between: Spacing? = 7
  var radius: Radius? = editor.pattern.radius
  var bank_cm: BankCm? = editor.pattern.bank_cm
  var is_staggered = true
  live proposed = propose(@along, @between, @is_staggered, @radius, @bank_cm)
  live can_plant = @proposed is some(crescents) and 1 <= crescents.size <= max_trees

  fn submit() {
    crescents = @proposed else return
    document.change(it => {
      it.uproot_all()
      for shape in crescents { it.plant(shape) }
    })

    on.close()
  }

  <dialog.Dialog aria-label="Lay out rows" on.close={on.close()}>
    <h2>"Lay out rows"</h2>
    <form on.submit={submit()}>
      <div class="side-by-side">
        <label>"Between trees (m)" <input inputmode="decimal" required value={edit @along}/></label>
        <label>
          "Between rows (m)" <input inputmode="decimal" required value={edit @between}/>
        </label>
      </div>
      <div class="side-by-side">
        <label>"Radius (m)" <input inputmode="decimal" required value={edit @radius}/></label>
        <label>
          "Bank height (cm)" <input inputmode="numeric" required value={edit @bank_cm}/>
        </label>
      </div>
      <label>
        <input type="checkbox" checked={edit @is_staggered}/>"Put each tree below a gap"
      </label>
      <p role="status" class="muted">{describe(@proposed?.size)}</p>
      <footer>
        <button type="button" on.click={on.close()}>"Cancel"</button>
        <button class="primary" disabled={not @can_plant}>"Plant them"</button>
      </footer>
    </form>
  </dialog.Dialog>
}

fn propose(
  along: Spacing?,
  between: Spacing?,
  is_staggered: Bool,
  radius: Radius?,
  bank_cm: BankCm?,
) -> List<Crescent>? {
  model = Crescent { ..editor.pattern, radius: try radius, bank_cm: try bank_cm }
  layout.in_rows(results.terrain, model, Rows {
    along: try along,
    between: try between,
    is_staggered,
  })
}

fn describe(proposed: Int?) -> Text {
  count = proposed else return allowed_sizes
  if count == 0 { return "There's no room for a crescent of that size." }
  if count > max_trees {
    return "That's {count} trees, and a plan has room for {max_trees}."
  }

  replacing = if results.crescents.is_empty() {
    ""
  } else {
    ", in place of the {results.crescents.size} there now"
  }

  "That's {count.with_noun("tree", "trees")}{replacing}."
}
