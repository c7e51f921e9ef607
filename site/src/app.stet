// The page's frame: a header, a side panel, and the map with the rain's ledger below it.
import ./map/map { PlotMap }
import ./panels/ledger { RainLedger }
import ./panels/tree_list { Tally, TreeList }
import ./state/results

view Page() {
  <div class="app">
    <header>
      <img src="/icon.svg" alt="" width="36" height="36"/>
      <hgroup>
        <h1>"Rain Basins for Olive Trees"</h1>
        <p>"Place a crescent of earth below each tree, and see where the storm goes."</p>
      </hgroup>
    </header>
    <main>
      <div class="stage"><PlotMap/></div>
      <footer><RainLedger account={results.harvest.account}/></footer>
    </main>
    <aside>
      <div class="panel"><Tally/><TreeList/></div>
    </aside>
  </div>
}
