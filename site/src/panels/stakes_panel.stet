// The side panel that goes with the staking sheet.
import browser
import icons { Icon }
import ../grove/stakes { barrow_litres }
import ../sheet/sheet { Method }
import ../state/results

pub view StakesPanel() {
  earth = stakes.total_earth(results.crescents)

  <hgroup>
    <h2>"{earth} m³ of earth to move"</h2>
    <p>
      "That's at least {stakes.barrow_loads(earth).with_commas()} wheelbarrows of {barrow_litres} L."
    </p>
  </hgroup>
  <div class="side-by-side">
    <button class="primary" on.click={Window.print()}>
      <Icon name={icons.printer}/>"Print the sheet"
    </button>
    <button on.click={Files.download(File([stakes.to_csv(results.crescents)], "stakes.csv"))}>
      <Icon name={icons.download}/>"Download CSV"
    </button>
  </div>
  <h3>"On the hill"</h3>
  <Method/>
}
