// The canvas, and the loop that keeps it drawn.
import browser
import ./game { Game }
import ./levels { levels }
import ./picture

var game = Game(levels[0])

pub view Stage() {
  <canvas role="img" aria-label="The frame" on.mount={await keep_drawn(element)}></canvas>
}

fn keep_drawn(canvas: HTMLCanvasElement) {
  pen = canvas.get_context("2d") else return
  loop {
    now = await Window.next_frame()

    // The canvas is given as many pixels as it covers on the screen, so that its lines are sharp.
    pixels = (F64(canvas.client_width) * window.device_pixel_ratio).to_int_clamped(1, 2000)
    if canvas.width != pixels or canvas.height != pixels {
      canvas.width = pixels
      canvas.height = pixels
    }

    picture.draw(pen, F64(pixels), @game, now / 1000.0)
  }
}
