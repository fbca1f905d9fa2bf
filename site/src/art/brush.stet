// The few strokes that every drawing is made of.
import browser
import math { tau }
import ../places { Pose }
import ../rules/point { Point }

pub type Pen = CanvasRenderingContext2D

pub fn oval(pen: Pen, x: F64, y: F64, half_width: F64, half_height: F64, color: Str) {
  pen.fill_style = color
  pen.begin_path()
  pen.ellipse(x, y, half_width, half_height, 0, 0, tau)
  pen.fill()
}

pub fn disc(pen: Pen, at: Point, radius: F64, color: Str) {
  oval(pen, at.x, at.y, radius, radius, color)
}

// Strokes the current path.
pub fn outline(pen: Pen, width: F64, color: Str) {
  pen.line_width = width
  pen.stroke_style = color
  pen.stroke()
}

pub fn line(pen: Pen, points: [Point], width: F64, color: Str) {
  pen.begin_path()
  for spot in points { pen.line_to(spot.x, spot.y) }
  outline(pen, width, color)
}

// Draws a figure in its own frame, in which it's at (0, 0) and faces up.
pub fn posed(pen: Pen, pose: Pose, scale: F64, figure: fn()) {
  pen.save()
  pen.translate(pose.at.x, pose.at.y)
  pen.rotate(pose.angle)
  pen.scale(scale, scale)
  figure()
  pen.restore()
}

// A number from 0 to 1 that looks random, but is the same in every frame.
pub fn scatter(index: Int) -> F64 {
  x = F64(index) * 0.618034
  wave = x * x * 17.31 + x
  wave - wave.floor()
}
