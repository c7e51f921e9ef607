// What the page assumes, and its keys.
import icons { Icon }
import widgets/dialog
import widgets/shortcuts
import ../keys
import ../panels/tree_list { VerdictBadge }

pub view HelpButton() {
  var is_open = false

  <button
    class="ghost icon"
    aria-label="How it works"
    data-tip="How it works"
    on.click={@is_open = true}
  >
    <Icon name={icons.info}/>
  </button>
  if @is_open {
    <dialog.Dialog aria-label="How it works" on.close={@is_open = false}>
      <div class="row">
        <h2>"How it works"</h2>
        <button class="ghost icon end" aria-label="Close" on.click={@is_open = false}>
          <Icon name={icons.x}/>
        </button>
      </div>
      <Explanation/>
    </dialog.Dialog>
  }
}

view Explanation() {
  <p>
    "A smooth slope is drawn through your heights, and cut into small patches. Whatever rain the "
    "soil can't take runs downhill from patch to patch. A basin fills to the lowest point of its "
    "rim, and the rest spills there and runs on. A spillway is a notch in a bank, which lowers that rim "
    "and sends the surplus where you choose. Digging a basin's floor gives it more room, and the earth "
    "goes into its bank."
  </p>
  <ul class="verdicts">
    <li><VerdictBadge verdict={:watered}/>"Its basin ends the storm with what a tree needs."</li>
    <li>
      <VerdictBadge verdict={:starved}/>"The runoff that banks above cut off would be enough."
    </li>
    <li><VerdictBadge verdict={:thirsty}/>"It would be short even with that runoff."</li>
    <li><VerdictBadge verdict={:shallow}/>"Its basin spills before it holds enough."</li>
  </ul>
  <p>
    "No water is counted from outside the plot, and the soils' figures are rough. So use the page "
    "to compare layouts, and watch a real storm before you dig them all."
  </p>
  <h3>"Keys"</h3>
  <p>"Click a tree or Tab to it, and the arrows move it 10 cm, or a metre with Shift."</p>
  <shortcuts.Sheet commands={keys.commands}/>
}
