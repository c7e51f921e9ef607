// The side panel for the trees, which shows either all of them or the chosen one.
import ../state/editor
import ../state/results
import ./tree_card { TreeCard }
import ./tree_list { Tally, TreeList }

pub view TreesPanel() {
  if results.grove.trees.find_where(it => it.crescent == editor.chosen) is some(at) {
    outcome = results.harvest.outcomes[at]
    <TreeCard key={outcome.id} tree={results.grove.trees[at]} outcome={outcome}/>
  } else {
    <Tally/>
    if not results.grove.trees.is_empty() { <TreeList/> }
  }
}
