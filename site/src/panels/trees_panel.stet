// The side panel for the trees, which shows either all of them or the chosen one.
import icons { Icon }
import ../dialogs/rows { RowsDialog }
import ../state/editor
import ../state/results
import ./tree_card { TreeCard }
import ./tree_list { Tally, TreeList }

pub view TreesPanel() {
  var is_laying_out = false

  if results.grove.trees.find_where(it => it.crescent == editor.chosen) is some(at) {
    outcome = results.harvest.outcomes[at]
    <TreeCard key={outcome.id} tree={results.grove.trees[at]} outcome={outcome}/>
  } else {
    <Tally/>
    <div class="side-by-side">
      <button class="primary" on.click={editor.set_placing(not editor.is_placing)}>
        if editor.is_placing {
          <Icon name={icons.check}/>"Done planting"
        } else {
          <Icon name={icons.sprout}/>"Plant trees"
        }
      </button>
      <button on.click={@is_laying_out = true}><Icon name={icons.grip}/>"Lay out rows"</button>
    </div>
    if not results.crescents.is_empty() {
      <TreeList/>
      <button class="ghost" on.click={editor.level_all()}>
        <Icon name={icons.compass}/>"Level every crescent"
      </button>
    }
  }
  if @is_laying_out { <RowsDialog on.close={@is_laying_out = false}/> }
}
