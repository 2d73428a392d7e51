// The canvas: the loop that keeps it drawn, and what a pointer does on it.
import browser
import ./aim
import ./art/framing
import ./art/picture { Scene }
import ./dragging
import ./effects
import ./foresight
import ./hinting
import ./physics/geometry { Point, point }
import ./rules/wand
import ./rules/words
import ./session
import ./space

// How near a thorn the pointer has to be to pick it up, in pixels.
const grabbing_reach = 22.0

// How many units across the picture was when it was last drawn.
var drawn_width = wanted_width()

pub view Stage() {
  // The pointer that's down. Unless it's gripping a thorn, it will blow a bubble when it lifts.
  var pressed: Int? = none
  var is_over_thorn = false

  task keep_thorn_under_pointer {
    run while dragging.is_gripping
    restart on @drawn_width

    dragging.rescale(@drawn_width)
  }

  fn follow(event: PointerEvent) {
    if (@pressed else event.id) != event.id { return }
    space.give_back_to_blow(:pointing)
    @is_over_thorn = thorn_under(event) is not none
    if dragging.is_gripping { return dragging.pull(spot_under(event), @drawn_width) }

    // Turning the wand can rescale the picture, which would take a thorn from under the pointer.
    is_drawn_back = @drawn_width > framing.usual_width(session.game.level)
    if @is_over_thorn and @pressed is none and is_drawn_back { return }
    aim.point_toward(wand.notch_toward(spot_under(event)))
  }

  fn begin(event: PointerEvent) {
    if event.button != 0 { return }

    // A second finger takes over, so a pointer whose end was never heard can't block the rest.
    end_press()
    @pressed = event.id
    if thorn_under(event) is some(thorn) { dragging.grab(thorn, spot_under(event), @drawn_width) }
    follow(event)
  }

  fn lift(event: PointerEvent) {
    if @pressed != event.id { return }

    // Letting go off the picture is how to change one's mind.
    is_on_picture = 0.0 <= event.x <= event.width and 0.0 <= event.y <= event.height
    if is_on_picture and not dragging.is_gripping { session.blow() }
    end_press()
  }

  fn end_press() {
    @pressed = none
    dragging.end_grip()
  }

  <canvas
    role="img"
    aria-label={words.picture(session.game, aim.notch)}
    class.grabbing={@is_over_thorn}
    on.mount={await keep_drawn(element)}
    on.pointerdown={begin(event)}
    on.pointermove={follow(event)}
    on.pointerup={lift(event)}
    on.pointercancel={end_press()}
  ></canvas>
}

fn units_a_pixel(event: PointerEvent) -> F64 { @drawn_width / event.width }

fn spot_under(event: PointerEvent) -> Point {
  point(event.x - event.width / 2.0, event.y - event.height / 2.0) * units_a_pixel(event)
}

fn thorn_under(event: PointerEvent) -> Size? {
  session.game.thorn_to_drag(spot_under(event), grabbing_reach * units_a_pixel(event))
}

fn keep_drawn(canvas: HTMLCanvasElement) {
  pen = canvas.get_context("2d") else return
  var last_frame = 0.0, last_level: Int? = none
  loop {
    now = await Window.next_frame()
    is_still = Window.matches_media("(prefers-reduced-motion: reduce)")

    // A level that has just been opened is framed at once.
    @drawn_width = if is_still or last_level != session.level_number {
      wanted_width()
    } else {
      framing.glided(@drawn_width, wanted_width(), (now - last_frame) / 1000.0)
    }

    last_frame = now
    last_level = session.level_number

    // The canvas is given as many pixels as it covers on the screen, so that its lines are sharp.
    pixels = (F64(canvas.client_width) * window.device_pixel_ratio).to_int_clamped(1, 2000)
    if canvas.width != pixels or canvas.height != pixels {
      canvas.width = pixels
      canvas.height = pixels
    }

    scene = scene_at(now / 1000.0, F64(canvas.client_width), is_still)
    picture.draw(pen, F64(pixels), session.game, scene)
  }
}

fn wanted_width() -> F64 {
  framing.width_for(session.game, aim.notch, aim.wand_distance)
}

fn scene_at(seconds: F64, screen_width: F64, is_still: Bool) -> Scene {
  still = Scene {
    width: @drawn_width,
    screen_width,
    notch: aim.notch,
    wand_distance: aim.wand_distance,
    loaded: aim.loaded,
    hint: hinting.hint,
    forecast: foresight.shown,
    chosen_thorn: dragging.chosen,
  }

  if is_still { return still }
  Scene { ..still, pops: effects.recent_pops, seconds, seconds_since_win: seconds - effects.won_at }
}
