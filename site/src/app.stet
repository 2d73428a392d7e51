import icons { Icon }
import widgets/tooltips
import ./house { House }
import ./panel { Controls, Request }
import ./stage { Stage }

type Overlay = house

var overlay: Overlay? = none

view Page() {
  <main class="dark game">
    <header>
      <h1>"A Room Made of Bubbles"</h1>
      <button
        class="ghost icon"
        aria-label="Choose a room"
        data-tip="Choose a room"
        on.click={@overlay = :house}
      >
        <Icon name={icons.house}/>
      </button>
    </header>
    <Request/>
    <div class="stage"><Stage/></div>
    <Controls/>
    if @overlay == :house { <House on.close={@overlay = none}/> }
    <tooltips.Tooltips/>
  </main>
}
