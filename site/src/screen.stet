// The canvas, and the loop that runs the show on it.
import browser
import ./concert
import ./director
import ./picture/easel { Easel }
import ./picture/scene
import ./pointer
import ./sound
import ./steering

pub view Screen() {
  <canvas
    role="img"
    aria-label="A concert crowd, with its arms up"
    class="cursor-{pointer.cursor.name}"
    on.pointerdown={pointer.press(event)}
    on.pointermove={pointer.move(event)}
    on.pointerup={pointer.lift(event)}
    on.pointercancel={pointer.lift(event)}
    on.pointerleave={pointer.leave()}
    on.mount={await animate(element)}
  ></canvas>
}

fn animate(canvas: HTMLCanvasElement) {
  pen = canvas.get_context("2d") else return
  var last_frame = await Window.next_frame()
  loop {
    now = await Window.next_frame()

    // A hidden tab gets no frames, so a long gap counts as a short one.
    seconds = min(now - last_frame, 100.0) / 1000.0
    last_frame = now
    (width, height) = fit_to_page(canvas, pen)
    director.move_camera(seconds, width, height, pointer.pressed_at())
    pointer.act(seconds)
    steering.act(seconds)
    concert.advance(seconds)
    sound.keep_time()
    if director.camera is some(camera) {
      scene.paint(Easel { pen, camera }, concert.show, pointer.brush_place())
    }
  }
}

// Gives the canvas as many pixels as it covers, and returns its size on the page. Past two pixels
// to a point, sharpness isn't worth the time that it takes.
fn fit_to_page(canvas: HTMLCanvasElement, pen: CanvasRenderingContext2D) -> (F64, F64) {
  (width, height) = (F64(max(canvas.client_width, 1)), F64(max(canvas.client_height, 1)))
  density = min(window.device_pixel_ratio, 2.0)
  (columns, rows) = ((width * density).to_int_clamped(), (height * density).to_int_clamped())
  if canvas.width != columns or canvas.height != rows {
    canvas.width = columns
    canvas.height = rows
  }

  pen.set_transform(density, 0, 0, density, 0, 0)
  (width, height)
}
