// Dragging the daydream's thorns, by a pointer or by the keys.
import ./physics/geometry { Point }
import ./session

// How far one press of a key moves a thorn.
const nudge_length = 12.0

// Only the thorn that was picked up last can be moved, whether a pointer or a key asks.
var held: Size? = none

// One drag of a thorn is one step for Undo.
fn pick_up(thorn: Size) {
  session.begin_drag()
  @held = thorn
}

fn send(thorn: Size, toward: Point) {
  if @held == thorn { session.drag_thorn(thorn, toward) }
}

// Takes the thorn out of the player's hand, though a pointer or a key may still be down.
pub fn let_go() { @held = none }

// What a pointer that went down on a thorn is asking for: that thorn, at a spot of a picture that's
// so many units wide. It lasts until the pointer lifts, even if the thorn has been let go.
data Grip { thorn: Size, toward: Point, width: F64 }

var grip: Grip? = none
pub live is_gripping = @grip is not none

pub fn grab(thorn: Size, spot: Point, width: F64) {
  pick_up(thorn)
  @grip = Grip { thorn, toward: spot, width }
}

pub fn pull(toward: Point, width: F64) {
  thorn = @grip?.thorn else return
  @grip = Grip { thorn, toward, width }
  send(thorn, toward)
}

// As the picture rescales, a pointer that's still comes to be over another spot. A drag keeps the
// turn going, and a moving wall rescales the picture, so a change too small to see is let be.
pub fn rescale(new_width: F64) {
  Grip { toward, width, .. } = @grip else return
  if (new_width - width).abs() >= 1.0 { pull(toward * (new_width / width), new_width) }
}

pub fn end_grip() { @grip = none }

// The thorn that the keys move, which is ringed. It's none until they're used.
pub var chosen: Size? = none

pub fn choose_next() {
  @chosen = @chosen.map(thorn => (thorn + 1) % session.game.level.thorns.size) else 0
}

pub fn choose_none() { @chosen = none }

// A key that's held down makes one drag.
pub fn nudge(heading: Point, is_repeat: Bool) {
  thorn = @chosen else 0
  @chosen = thorn
  if not is_repeat { pick_up(thorn) }
  send(thorn, session.game.level.thorns[thorn] + heading * nudge_length)
}
