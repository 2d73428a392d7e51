// Gives Space back to Blow. A browser gives that key to whichever control has the focus, so without
// this a player who clicked Undo, aimed and pressed Space would undo again.
import browser

// What showed that the player means to blow next: a press of a key or a button, or aiming with a
// pointer.
pub type Cue = press | pointing

pub fn give_back_to_blow(cue: Cue) {
  // Blow can't take the focus while it's disabled, so the other control has to give it up.
  had_control = leave_control()
  match cue {
    // This waits until the page is drawn, since the press may have just enabled Blow.
    :press => Window.focus("blow")

    // The page mustn't scroll under a pointer. And if no control had the focus, Space blows
    // already, and one that's down would blow again if the button took it.
    :pointing => if had_control and document.get_element_by_id("blow") is some(blow) {
      blow.focus(prevent_scroll: true)
    }
  }
}

// Returns false if no control had the focus, but for Blow itself or an ending's, which keep it.
fn leave_control() -> Bool {
  focused = document.active_element else return false
  if not focused.matches(":is(button, input):not(#blow, .ending *)") { return false }
  focused.blur()
  true
}
