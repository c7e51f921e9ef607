// One tree: how it fares in the storm, and the controls for its crescent.
import icons { Icon }
import ../grove/grove { Tree }
import ../grove/harvest { Outcome }
import ../state/editor
import ../state/results
import ../words
import ./advice
import ./crescent_form { CrescentForm }
import ./section { Section }
import ./tree_list { VerdictBadge }

// The sliders come before the words, which would push them about as they grew and shrank.
pub view TreeCard(tree: Tree, outcome: Outcome) {
  <div class="row">
    <h2>"Tree {outcome.id}"</h2>
    <VerdictBadge verdict={outcome.verdict}/>
    <button class="ghost small end" on.click={editor.choose_nothing()}>
      <Icon name={icons.arrow_left}/>"All trees"
    </button>
  </div>
  <Section shape={tree.crescent}/>
  <CrescentForm shape={tree.crescent}>
    <p class="advice" data-verdict={outcome.verdict.name}>
      {advice.explain(results.terrain, results.crescents, tree, outcome, results.weather.need)}
    </p>
    if outcome.verdict == :starved {
      <button class="primary" on.click={editor.share_water(outcome.id)}>
        <Icon name={icons.droplets}/>"Share water"
      </button>
    }
    for warning in advice.warnings(tree) { <p class="alert warning">{warning}</p> }
    <Figures tree={tree} outcome={outcome}/>
  </CrescentForm>
}

view Figures(tree: Tree, outcome: Outcome) {
  (grid, share) = (results.terrain.grid, outcome.share)

  <dl class="figures">
    <Figure
      label="Runoff from its {words.area(grid.square_metres(tree.catchment.size))}"
      amount={words.litres(share.caught)}
    />
    <Figure label="Overflow from above" amount={words.litres(share.received)}/>
    if share.pooled > 0 {
      <Figure label="From a hollow or shared pond" amount={words.litres(share.pooled)}/>
    }
    <Figure
      label="Held, of {words.litres(outcome.capacity)} at most"
      amount={words.litres(share.held)}
    />
    <Figure label={spill_label(outcome)} amount={words.litres(share.spilled)}/>
    <Figure label="Earth to move" amount={words.earth(tree.crescent.earth())}/>
  </dl>
}

view Figure(label: Str, amount: Str) {
  <div><dt>{label}</dt><dd>{amount}</dd></div>
}

fn spill_label(outcome: Outcome) -> Text {
  if outcome.share.spilled > 0 and outcome.spills_to is some(place) {
    "Spilled {words.toward(place)}"
  } else {
    "Spilled"
  }
}
