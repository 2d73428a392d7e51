import ./panel { Controls, Request }
import ./stage { Stage }

view Page() {
  <main class="dark game">
    <header><h1>"A Room Made of Bubbles"</h1></header>
    <Request/>
    <div class="stage"><Stage/></div>
    <Controls/>
  </main>
}
