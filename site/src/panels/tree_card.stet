// One tree: how it fares in the storm, and the controls for its crescent.
import icons { Icon }
import ../grove/grove { Tree }
import ../grove/harvest { Outcome }
import ../state/editor
import ./crescent_form { CrescentForm }
import ./tree_list { VerdictBadge }

pub view TreeCard(tree: Tree, outcome: Outcome) {
  <div class="row">
    <h2>"Tree {outcome.id}"</h2>
    <VerdictBadge verdict={outcome.verdict}/>
    <button class="ghost small end" on.click={editor.choose_nothing()}>
      <Icon name={icons.arrow_left}/>"All trees"
    </button>
  </div>
  <CrescentForm shape={tree.crescent}/>
}
