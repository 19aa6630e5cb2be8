import ./views/faults_panel { FaultsPanel }
import ./views/reach { Totals }
import ./views/sheet { Legend, Sheet }

view Page() {
  <main class="workspace">
    <div class="bench">
      <Sheet/>
      <Legend/>
    </div>
    <div class="panel">
      <section class="card" aria-label="Letters affected"><Totals/></section>
      <FaultsPanel/>
    </div>
  </main>
}
