import ./stage { Stage }

view Page() {
  <main class="dark game">
    <h1>"A Room Made of Bubbles"</h1>
    <div class="stage"><Stage/></div>
  </main>
}
