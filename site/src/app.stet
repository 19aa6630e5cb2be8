import ./views/sheet { Legend, Sheet }

view Page() {
  <main class="workspace">
    <div class="bench">
      <Sheet/>
      <Legend/>
    </div>
  </main>
}
