// The canvas: the loop that keeps it drawn, and aiming with a pointer.
import browser
import ./geometry { point }
import ./picture { Scene }
import ./session
import ./wand

pub view Stage() {
  // The pointer that's down. Lifting it blows a bubble.
  var pressing: Int? = none

  fn follow(event: PointerEvent) {
    if (@pressing else event.id) != event.id { return }
    session.aim(wand.notch_toward(point(event.x - event.width / 2.0, event.y - event.height / 2.0)))
  }

  fn press(event: PointerEvent) {
    if event.button != 0 { return }

    // A second finger takes over, so a pointer whose end was never heard can't block the rest.
    @pressing = event.id
    follow(event)
  }

  fn lift(event: PointerEvent) {
    if @pressing != event.id { return }
    @pressing = none

    // Letting go off the picture is how to change one's mind.
    if 0.0 <= event.x <= event.width and 0.0 <= event.y <= event.height { session.blow() }
  }

  <canvas
    role="img"
    aria-label="The frame"
    on.mount={await keep_drawn(element)}
    on.pointerdown={press(event)}
    on.pointermove={follow(event)}
    on.pointerup={lift(event)}
    on.pointercancel={@pressing = none}
  ></canvas>
}

fn keep_drawn(canvas: HTMLCanvasElement) {
  pen = canvas.get_context("2d") else return
  loop {
    now = await Window.next_frame()

    // The canvas is given as many pixels as it covers on the screen, so that its lines are sharp.
    pixels = (F64(canvas.client_width) * window.device_pixel_ratio).to_int_clamped(1, 2000)
    if canvas.width != pixels or canvas.height != pixels {
      canvas.width = pixels
      canvas.height = pixels
    }

    picture.draw(pen, F64(pixels), session.game, scene_at(now / 1000.0))
  }
}

fn scene_at(seconds: F64) -> Scene {
  still = Scene { notch: session.notch, loaded: session.loaded, hint: session.hint }
  if Window.matches_media("(prefers-reduced-motion: reduce)") { return still }
  Scene { ..still, pops: session.recent_pops, seconds, seconds_since_win: seconds - session.won_at }
}
