// Carried by the Crowd: toss something onto a concert's audience, and watch it be passed along.
import browser
import ./concert
import ./picture/easel { Easel }
import ./picture/scene

fn animate(canvas: HTMLCanvasElement) {
  pen = canvas.get_context("2d") else return
  var last_frame = await Window.next_frame()
  loop {
    now = await Window.next_frame()

    // A hidden tab gets no frames, so a long gap counts as a short one.
    concert.advance(min(now - last_frame, 100.0) / 1000.0)
    last_frame = now
    paint(canvas, pen)
  }
}

// The canvas fills the window. Past two pixels to a point, sharpness isn't worth the time.
fn paint(canvas: HTMLCanvasElement, pen: CanvasRenderingContext2D) {
  (width, height) = (F64(canvas.client_width), F64(canvas.client_height))
  density = min(window.device_pixel_ratio, 2.0)
  (columns, rows) =
    ((width * density).to_int_clamped(1, 8192), (height * density).to_int_clamped(1, 8192))
  if canvas.width != columns or canvas.height != rows {
    canvas.width = columns
    canvas.height = rows
  }

  pen.set_transform(density, 0, 0, density, 0, 0)
  scene.paint(Easel { pen, camera: concert.camera_for(width, height) }, concert.show)
}

view Page() {
  <main class="dark">
    <canvas role="img" aria-label="A concert crowd" on.mount={await animate(element)}></canvas>
  </main>
}
