// The page: a heading, the frame, and the panel beside it.
import browser
import icons { Icon }
import site
import widgets/tooltips
import ./art/drawing { CanvasLettering, Lettering }
import ./clock  // Nothing calls it, but its task starts with the page.
import ./double_clicks
import ./help { Help }
import ./house { House }
import ./keys
import ./panel { Controls, Request }
import ./session
import ./sound
import ./stage { Stage }

with Lettering = CanvasLettering {}

// A hint may try hundreds of bubbles, which goes three times as fast as Wasm.
const config = site.Config { wasm: ["site/src/rules/hints"] }

type Overlay = house | help

var overlay: Overlay? = none

view Page() {
  <main class="dark game" on.mount={double_clicks.guard(element)} on.keydown={keys.press(event)}>
    <header>
      <h1>"A Room Made of Bubbles"</h1>
      <IconButton label="Choose a room" icon={icons.house} on.press={@overlay = :house}/>
      <IconButton
        label="How to play"
        icon={icons.circle_question_mark}
        on.press={@overlay = :help}
      />
      <IconButton
        label={if sound.is_muted { "Turn the sound on" } else { "Turn the sound off" }}
        icon={if sound.is_muted { icons.volume_x } else { icons.volume_2 }}
        on.press={sound.toggle()}
      />
    </header>
    <Request/>
    <div class="stage">
      <Stage/>
      if session.level_number == 1 and session.game.moves.is_empty() {
        <p class="coaching">
          <span class="with-mouse">"Point to aim, and click to blow."</span>
          <span class="with-finger">"Drag to aim, and let go to blow."</span>
        </p>
      }
    </div>
    <Controls/>
    if @overlay == :house { <House on.close={@overlay = none}/> }
    if @overlay == :help { <Help on.close={@overlay = none}/> }
    <tooltips.Tooltips/>
  </main>
}

view IconButton(label: Str, icon: icons.Drawing, on.press) {
  <button class="ghost icon" aria-label={label} data-tip={label} on.click={on.press()}>
    <Icon name={icon}/>
  </button>
}
