// The side panel for the trees, which shows either all of them or the chosen one.
import icons { Icon }
import ../state/editor
import ../state/results
import ./tree_card { TreeCard }
import ./tree_list { Tally, TreeList }

pub view TreesPanel() {
  if results.grove.trees.find_where(it => it.crescent == editor.chosen) is some(at) {
    outcome = results.harvest.outcomes[at]
    <TreeCard key={outcome.id} tree={results.grove.trees[at]} outcome={outcome}/>
  } else {
    <Tally/>
    <div class="side-by-side">
      <button class="primary" on.click={editor.set_placing(not editor.is_placing)}>
        if editor.is_placing {
          <Icon name={icons.check}/>"Done planting"
        } else {
          <Icon name={icons.sprout}/>"Plant trees"
        }
      </button>
    </div>
    if not results.grove.trees.is_empty() { <TreeList/> }
  }
}
