// What's shown beside the frame: the doll's request, the controls, and how the game ended.
import icons { Icon }
import ./aim
import ./foresight
import ./hinting
import ./house { Stars }
import ./physics/air { BubbleSize, largest_bubble }
import ./rules/levels { levels }
import ./rules/progress { most_stars, stars_for }
import ./rules/words { count_bubbles, count_puffs, situation }
import ./session
import ./space

pub view Request() {
  live level = session.game.level
  live puffs = session.game.shown_puffs()

  <section class="request">
    <h2>{@level.name}</h2>
    <p class="advice">"“{@level.advice}”"</p>
    <p class="room-size" class.danger={@puffs > (@level.target else @puffs)}>
      <span>"Her room"</span>
      <strong id="room-size">
        {@puffs}
        <small>
          if @level.target is some(target) {
            " of {target} puffs"
          } else if @puffs == 1 {
            " puff"
          } else {
            " puffs"
          }
        </small>
      </strong>
    </p>
    if @level.target is some(target) {
      <div class="gauge" class.danger={@puffs > target} aria-hidden="true">
        for pip in 0..target { <i class.full={pip < @puffs}></i> }
      </div>
    }
    <p role="status" class.hint={hinting.hint is not none}>
      if hinting.hint is some(hint) {
        {words.advice(hint)}
      } else if hinting.is_thinking {
        "She’s thinking…"
      } else {
        {situation(session.game)}
      }
    </p>
  </section>
}

pub view Controls() {
  <section class="controls">
    match session.game.phase {
      :aiming | :settling => <Blowing/>
      :won => <Victory/>
      :opened => <Defeat
        title="Her room is open to the night"
        detail="An outer wall touched a thorn, and the air got out."
      />
      :breathless => <Defeat title="Out of breath" detail="There isn’t a puff left to blow."/>
    }
  </section>
}

view Blowing() {
  <p id="forecast" class.danger={foresight.shown?.after.phase == :opened} aria-live="polite">
    if foresight.shown is some(forecast) { {words.foretelling(forecast)} }
  </p>
  <p class="breath">
    <span>"Breath left"</span>
    <strong id="breath">{count_puffs(session.game.breath_left())}</strong>
  </p>
  <label class="look-ahead">
    <input type="checkbox" role="switch" checked={foresight.is_on} on.change={foresight.toggle()}/>
    "Look ahead"
  </label>
  <div class="sizes" role="group" aria-label="Size of the next bubble">
    for puffs in 1..=largest_bubble { <SizeButton puffs={puffs}/> }
  </div>
  <div class="breathing">
    <button id="blow" class="primary" disabled={aim.size is none} on.click={session.blow()}>
      <Icon name={icons.wind}/>"Blow"
    </button>
    if not session.is_daydream {
      <button disabled={not session.game.can_take_deep_breath()} on.click={take_deep_breath()}>
        <Icon name={icons.circle_plus}/>"Deep breath"
      </button>
    }
  </div>
  <div class="buttons">
    <button class="ghost" disabled={not session.can_undo} on.click={session.take_back()}>
      <Icon name={icons.undo_2}/>"Undo"
    </button>
    <button class="ghost" disabled={not session.game.has_begun()} on.click={session.start_over()}>
      <Icon name={icons.rotate_ccw}/>"Start over"
    </button>
    <button class="ghost" disabled={not hinting.can_ask} on.click={ask_for_hint()}>
      <Icon name={icons.lightbulb}/>"Hint"
    </button>
  </div>
}

// A button keeps Space until the player next aims, so that it can be pressed again. These two
// don't, since there's only one deep breath, and a hint does the aiming itself.
fn take_deep_breath() {
  session.take_deep_breath()
  space.give_back_to_blow(:press)
}

fn ask_for_hint() {
  hinting.ask()
  space.give_back_to_blow(:press)
}

view SizeButton(puffs: BubbleSize) {
  <button
    class="plain size"
    aria-label={count_puffs(puffs)}
    aria-pressed={aim.size == puffs}
    disabled={not session.game.can_blow(puffs)}
    on.click={aim.choose_size(puffs)}
  >
    <span style.width="{50 + puffs * 8}%">{puffs}</span>
  </button>
}

view Victory() {
  live level = session.game.level
  live stars = stars_for(@level, session.game.moves.size, session.game.took_deep_breath())
  live is_last = session.next_level.is_daydream()

  <div class="ending" role="alert">
    <h3>"She’s moved in!"</h3>
    <div class="prize"><Stars count={@stars}/></div>
    <p>
      "You built it with {count_bubbles(session.game.moves.size)}."
      if session.game.took_deep_breath() {
        " You took a deep breath, so it earns just one star."
      } else if @stars < most_stars {
        " It can be done with {@level.solution.size}."
      }
    </p>
    <div class="buttons">
      <button class="primary" autofocus on.click={session.open(session.next_level)}>
        if @is_last { "On to free play" } else { "Next room" }
      </button>
      <button on.click={session.start_over()}>"Play again"</button>
    </div>
  </div>
}

view Defeat(title: Str, detail: Str) {
  <div class="ending lost" role="alert">
    <h3>{title}</h3>
    <p>{detail}</p>
    <div class="buttons">
      <button class="primary" autofocus on.click={session.take_back()}>"Undo"</button>
      <button on.click={session.start_over()}>"Start over"</button>
    </div>
  </div>
}
