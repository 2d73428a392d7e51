// What's shown beside the frame: the doll's request, and the controls.
import ./air { BubbleSize, largest_bubble }
import ./session

pub view Request() {
  live level = session.game.level
  live puffs = session.game.puffs_round_doll() else 0

  <section class="request">
    <h2>{@level.name}</h2>
    <p class="advice">{@level.advice}</p>
    <p class="room-size">
      <span>"Her room"</span>
      <strong id="room-size">
        {@puffs} if @level.target is some(target) { <small>" of {target} puffs"</small> }
      </strong>
    </p>
  </section>
}

pub view Controls() {
  <section class="controls">
    <p class="breath">
      <span>"Breath left"</span>
      <strong id="breath">{session.game.breath_left().with_noun("puff", "puffs")}</strong>
    </p>
    <div class="sizes" role="group" aria-label="Size of the next bubble">
      for puffs in 1..=largest_bubble { <SizeButton puffs={puffs}/> }
    </div>
    <button id="blow" class="primary" on.click={session.blow()}>"Blow"</button>
  </section>
}

view SizeButton(puffs: BubbleSize) {
  <button
    class="plain size"
    aria-label={puffs.with_noun("puff", "puffs")}
    aria-pressed={session.size == puffs}
    disabled={not session.game.can_blow(puffs)}
    on.click={session.choose_size(puffs)}
  >
    <span style.width="{50 + puffs * 8}%">{puffs}</span>
  </button>
}
