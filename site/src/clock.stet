// Ticks the game while its walls are moving. Ticks are all the same length, so a move turns out the
// same on any screen.
import ./session

const ticks_a_second = 140.0

// How much faster the walls settle when the player is waiting to blow again.
const hurry = 4.0

task settle {
  run while session.game.phase == :settling

  var last_frame = await Window.next_frame(), ticks_due = 0.0
  loop {
    now = await Window.next_frame()

    // A hidden tab gets no frames, so a long gap counts as a short one.
    seconds = min(now - last_frame, 100.0) / 1000.0
    last_frame = now
    ticks_due += seconds * ticks_a_second * (if session.waiting is none { 1.0 } else { hurry })
    while ticks_due >= 1.0 and session.game.phase == :settling {
      ticks_due -= 1.0
      session.tick(now / 1000.0)
    }
  }
}
