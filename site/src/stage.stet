// The canvas that the game is played on.
import browser
import ./art/labels { Placement }
import ./art/markers
import ./art/scene
import ./camera { Camera }
import ./hand
import ./play
import ./rules/point { Point }
import ./target { Target }

fn lens_for(size: Point) -> Camera {
  Camera(play.season, size, between: play.now.until_fall().between)
}

fn under(event: PointerEvent) -> Target? {
  lens = lens_for(Point { x: event.width, y: event.height })
  target.at(play.season, lens.to_world(Point { x: event.x, y: event.y }))
}

fn paint(canvas: HTMLCanvasElement) {
  pen = canvas.get_context("2d") else return
  var painted: (scene.Frame, Int, F64)? = none
  var last_shown: Placement? = none
  loop {
    _ = await Window.next_frame()
    size = Point { x: F64(canvas.client_width), y: F64(canvas.client_height) }
    if size.x == 0.0 or size.y <= camera.gauges_height { continue }

    // While the clock is stopped, most frames would be the same as the last.
    (frame, density) = (frame_for(size), min(window.device_pixel_ratio, 2.0))
    if painted == (frame, play.changes, density) { continue }
    painted = (frame, play.changes, density)

    resize(canvas, size * density)
    pen.set_transform(density, 0, 0, density, 0, 0)
    shown = labels.place(play.season, frame, last_shown, words => markers.label_width(pen, words))
    scene.draw(pen, play.season, frame, shown)
    last_shown = shown
  }
}

fn frame_for(size: Point) -> scene.Frame {
  scene.Frame {
    lens: lens_for(size),
    now: play.now,
    focus: hand.focus,
    picked_herd: hand.picked_herd,
    alerts: play.alerts,
    recent: play.recent,
    shows_lessons: play.phase == :waiting and hand.picked_herd is none,
  }
}

// Setting a canvas's size is costly even if it's the same, so this checks first.
fn resize(canvas: HTMLCanvasElement, pixels: Point) {
  (width, height) = (pixels.x.to_int_clamped(), pixels.y.to_int_clamped())
  if canvas.width != width { canvas.width = width }
  if canvas.height != height { canvas.height = height }
}

pub view Stage() {
  // The pointer that's down. A second finger is ignored until the first has lifted.
  var pressing: Int? = none

  <canvas
    role="img"
    aria-label="The plant"
    class.on-branch={hand.focus is not none}
    class.on-herd={hand.is_over_herd}
    class.carrying={hand.picked_herd is not none}
    on.mount={await paint(element)}
    on.pointerdown={
      if event.button != 0 or (@pressing else event.id) != event.id { return }
      @pressing = event.id
      hand.press(under(event))
    }
    on.pointermove={if (@pressing else event.id) == event.id { hand.move(under(event)) }}
    on.pointerup={
      if @pressing != event.id { return }
      @pressing = none
      hand.release(under(event))
    }
    on.pointercancel={
      if @pressing != event.id { return }
      @pressing = none
      hand.let_go()
    }
    on.pointerleave={if not event.touch { hand.move(none) }}
  ></canvas>
}
