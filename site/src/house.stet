// The doll's house, in which a level is chosen. A room's window is lit once it's been built.
import icons { Icon }
import widgets/dialog
import ./keeping
import ./rules/level { Level }
import ./rules/levels { levels }
import ./rules/progress { most_stars }
import ./session

pub view House(on.close) {
  live built = levels.count(level => keeping.progress.stars_in(level) > 0)

  <dialog.Dialog class="house" aria-label="The house" on.close={on.close()}>
    <header>
      <div>
        <h2>"The house"</h2>
        <p>"{@built} of {levels.count(level => level.is_puzzle())} rooms built"</p>
      </div>
      <button class="ghost icon" aria-label="Close" on.click={on.close()}>
        <Icon name={icons.x}/>
      </button>
    </header>
    <div class="rooms">
      for level in levels key level.name {
        <RoomButton
          level={level}
          on.choose={
            // Choosing the level that's under way goes back to it as it stands.
            if level.name != session.game.level.name or session.is_over { session.open(level) }
            on.close()
          }
        />
      }
    </div>
  </dialog.Dialog>
}

view RoomButton(level: Level, on.choose) {
  live stars = keeping.progress.stars_in(level)

  <button
    class="plain room"
    class.built={@stars > 0}
    class.free={level.is_daydream()}
    aria-current={level.name == session.game.level.name}
    on.click={on.choose()}
  >
    <strong>{level.name}</strong>
    if level.target is some(target) {
      <small>"{target} puffs"</small>
      <Stars count={@stars}/>
    } else {
      <small>"Free play"</small>
    }
  </button>
}

pub view Stars(count: Int) {
  <span class="stars" role="img" aria-label="{count} of {most_stars} stars">
    for star in 0..most_stars {
      <Icon name={icons.star} class={if star < count { "earned" } else { "unearned" }}/>
    }
  </span>
}
