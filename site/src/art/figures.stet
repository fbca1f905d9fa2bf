// Each creature, drawn at (0, 0) and facing up.
import browser
import ../rules/point { Point }
import ./brush { Pen, disc, outline, oval }

pub const gold = "#ffc02e"
const ink = "#21130f"

// The gait is an angle that turns as the ant walks.
pub fn ant(pen: Pen, gait: F64) {
  legs(pen, 8.0, gait, 1.1, ink)
  pen.begin_path()
  for side in [-1.0, 1.0] {
    pen.move_to(side, -8)
    pen.line_to(side * 5.0, -10.5)
    pen.line_to(side * 3.5 + (gait * 0.5).sin(), -15)
  }

  pen.stroke()
  oval(pen, 0.0, 7.5, 4.0, 5.6, ink)
  oval(pen, 0.0, -0.5, 2.2, 3.8, ink)
  oval(pen, 0.0, -6.5, 3.1, 3.2, ink)
  oval(pen, -1.2, 6.5, 1.1, 2.4, "#8a6a5c")
}

// A guard is a big-headed orange ant on a white shield, which shows up even when it's a few pixels
// long.
pub fn guard(pen: Pen, gait: F64) {
  oval(pen, 0.0, 0.0, 7.5, 16.0, "#ffffff")
  outline(pen, 1.2, ink)
  legs(pen, 8.0, gait, 0.9, ink)
  for (y, half_width, half_height) in [(7.0, 4.0, 5.6), (-0.5, 2.2, 3.8), (-7.0, 4.4, 4.2)] {
    oval(pen, 0.0, y, half_width, half_height, "#e85500")
  }

  for side in [-1.0, 1.0] { oval(pen, side * 2.2, -12.0, 1.0, 2.4, ink) }
}

pub fn queen(pen: Pen, gait: F64) {
  ant(pen, gait)
  oval(pen, 0.0, 12.0, 6.0, 10.0, "#4a2417")
  for (y, width) in [(8.0, 5.2), (12.0, 5.8), (16.0, 5.2)] {
    oval(pen, 0.0, y, width, 0.6, "#a8703f")
  }
}

// An insect walks on two tripods, so each leg swings against its neighbors.
fn legs(pen: Pen, span: F64, gait: F64, width: F64, color: Str) {
  pen.begin_path()
  for side in [-1.0, 1.0] {
    for row in [-1.0, 0.0, 1.0] {
      swing = 2.4 * gait.sin() * side * if row == 0.0 { -1.0 } else { 1.0 }
      pen.move_to(0, row * 1.5)
      pen.line_to(side * span * 0.6, row * span * 0.35 + swing * 0.5 - 1.0)
      pen.line_to(side * span, row * span * 0.8 + swing + 1.0)
    }
  }

  outline(pen, width, color)
}

// An aphid has its head at (0, 0), and its tail in the air.
pub fn aphid(pen: Pen, is_fed: Bool) {
  (skin, edge) = if is_fed { ("#ffb3c0", "#b85570") } else { ("#e2dde0", "#8b8288") }
  pen.begin_path()
  for side in [-1.0, 1.0] {
    for y in [-3.0, -7.0] {
      pen.move_to(0, y)
      pen.line_to(side * 7.0, y)
      pen.line_to(side * 8.5, y + 4.0)
    }

    pen.move_to(side * 3.0, -14)
    pen.line_to(side * 6.0, -19)
  }

  outline(pen, 1.0, edge)
  oval(pen, 0.0, -10.0, 6.4, 8.4, skin)
  pen.stroke()
  oval(pen, 0.0, -1.8, 4.2, 3.6, skin)
  for side in [-1.0, 1.0] { oval(pen, side * 2.2, -1.4, 1.0, 1.0, ink) }
}

pub fn drop(pen: Pen, at: Point, radius: F64, is_ripe: Bool = true) {
  disc(pen, at, radius, if is_ripe { gold } else { "#fff3c9" })
  outline(pen, 1.0, if is_ripe { "#b87207" } else { "#d9b96a" })
  disc(pen, at - Point { x: radius, y: radius } * 0.42, radius * 0.25, "#ffffff")
}

pub fn ladybug(pen: Pen, gait: F64, is_flying: Bool) {
  legs(pen, 17.0, gait, 1.8, ink)
  if is_flying { wings(pen, 17.0, gait) }
  oval(pen, 0.0, -12.0, 8.5, 7.5, ink)
  oval(pen, 0.0, 1.0, 10.0, 14.0, ink)
  for side in [-1.0, 1.0] {
    oval(pen, side * 4.2, -15.0, 2.2, 2.0, "#ffffff")
    pen.save()
    pen.scale(side, 1)
    pen.translate(0.4, -12)
    if is_flying { pen.rotate(-0.6) }
    wing_case(pen)
    pen.restore()
  }
}

fn wing_case(pen: Pen) {
  pen.begin_path()
  pen.move_to(0, 0)
  pen.bezier_curve_to(19, -2, 19, 29, 0, 29)
  pen.fill_style = "#e3312a"
  pen.fill()
  outline(pen, 1.0, "#7d1512")
  for (x, y) in [(5.0, 7.0), (9.5, 14.5), (4.5, 22.0)] { oval(pen, x, y, 2.6, 2.6, ink) }
}

pub fn wings(pen: Pen, length: F64, beat: F64) {
  for side in [-1.0, 1.0] {
    oval(pen, side * length, 3.0 * (beat * 3.0).sin(), length, length * 0.36, "#ffffffb0")
    outline(pen, 0.7, "#6f7f8880")
  }
}
