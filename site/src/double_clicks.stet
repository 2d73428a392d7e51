// The first half of a double click can close a dialog. This keeps the second from what lay beneath.
import browser
import ./physics/geometry { Point, distance, point }

// A press is the second half of a click if it begins this soon after it, and this near.
const double_time = 500ms
const double_pixels = 50.0

// Where a dialog was clicked or tapped, if that was only just now.
var first_click: Point? = none

type Press = ordinary | in_dialog | second_half

// This lasts until the next press, however long it's held.
var latest = Press.ordinary

// A listener that captures hears an event before anything inside `page` does.
pub fn guard(page: HTMLElement) {
  page.on_pointerdown(event => press(event), capture: true)
  page.on_pointermove(event => if event.buttons != 0 { withhold(event) }, capture: true)
  page.on_mousedown(event => withhold(event), capture: true)
  page.on_click(event => click(event), capture: true)
}

fn press(event: browser.PointerEvent) {
  // While a dialog is open, even a press beside it is the dialog's.
  @latest = if event.target_element?.closest("dialog") is not none {
    :in_dialog
  } else if @first_click is some(first) and distance(spot_of(event), first) <= double_pixels {
    :second_half
  } else {
    :ordinary
  }

  withhold(event)
}

fn click(event: browser.PointerEvent) {
  // A key can click a button too.
  if event.detail == 0 { return }
  if @latest == :in_dialog { remember(spot_of(event)) }
  withhold(event)
}

action remember(spot: Point) {
  restart if running

  @first_click = spot

  // The click is dealt with first, so the time that a room takes to open isn't counted.
  await sleep(1ms)
  await sleep(double_time)
  @first_click = none
}

// By default, a press would also move the focus, select words or flip a switch.
fn withhold(event: Event) {
  if @latest != :second_half { return }
  event.stop_propagation()
  event.prevent_default()
}

fn spot_of(event: MouseEvent) -> Point { point(event.client_x, event.client_y) }
