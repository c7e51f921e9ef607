import ./map/map { PlotMap }

view Page() {
  <main>
    <h1>"Rain Basins for Olive Trees"</h1>
    <PlotMap/>
  </main>
}
