// Where all the rain has gone.
import ../grove/harvest { Account }
import ../words

table Fate   | label: Str {
  soaked     | "Soaked in"
  at_trees   | "Held at trees"
  in_hollows | "Held in hollows"
  ran_off    | "Ran off the plot"
}

fn Fate.litres(self, account: Account) -> Int {
  match self {
    :soaked => account.soaked
    :at_trees => account.at_trees
    :in_hollows => account.in_hollows
    :ran_off => account.ran_off
  }
}

pub view RainLedger(account: Account) {
  <section class="ledger" aria-label="Where the rain went">
    <div class="bar" aria-hidden="true">
      for fate in Fate.all {
        <div data-fate={fate.name} style.flex-grow={fate.litres(account)}></div>
      }
    </div>
    <dl>
      <div class="total"><dt>"Rain"</dt><dd>{words.litres(account.rain)}</dd></div>
      for fate in Fate.all {
        <div data-fate={fate.name}>
          <dt>{fate.label}</dt><dd>{words.litres(fate.litres(account))}</dd>
        </div>
      }
    </dl>
  </section>
}
