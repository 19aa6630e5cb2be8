import ./views/locator { Locator, Outlook }
import ./views/sheet { Legend, Sheet }

view Page() {
  <main class="workspace">
    <div class="bench">
      <Sheet/>
      <Legend/>
    </div>
    <section class="card stack"><Locator/><Outlook/></section>
  </main>
}
