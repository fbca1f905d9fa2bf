// The canvas that the game is played on.
import browser
import ./art/scene
import ./camera { Camera }
import ./play
import ./rules/point { Point }

fn paint(canvas: HTMLCanvasElement) {
  pen = canvas.get_context("2d") else return
  loop {
    _ = await Window.next_frame()
    size = Point { x: F64(canvas.client_width), y: F64(canvas.client_height) }
    if size.x == 0.0 or size.y == 0.0 { continue }

    density = min(window.device_pixel_ratio, 2.0)
    resize(canvas, size * density)
    pen.set_transform(density, 0, 0, density, 0, 0)
    scene.draw(pen, play.season, Camera(play.season, size, between: play.between), play.between)
  }
}

// Setting a canvas's size is costly even if it's the same, so this checks first.
fn resize(canvas: HTMLCanvasElement, pixels: Point) {
  (width, height) = (pixels.x.to_int_clamped(), pixels.y.to_int_clamped())
  if canvas.width != width { canvas.width = width }
  if canvas.height != height { canvas.height = height }
}

pub view Stage() {
  <canvas role="img" aria-label="The plant" on.mount={await paint(element)}></canvas>
}
