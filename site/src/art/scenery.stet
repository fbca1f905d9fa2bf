// The meadow behind the plant, which turns from spring to fall, and the soil under it.
import browser
import ../camera { Camera }
import ../rules/point { Point }
import ./brush { Pen, disc, oval, scatter }
import ./color { Color, along, hex }

// Each list runs from spring to fall.
const high_sky = [hex(0xa9d9ea), hex(0x8ccbec), hex(0x97cbe8), hex(0xaab6e6)]
const low_sky = [hex(0xf6f7df), hex(0xeef7e6), hex(0xfdf0c8), hex(0xffdfa3)]
const far_hills = [hex(0xc5e2c4), hex(0xb6dbbd), hex(0xcfdcae), hex(0xe9c795)]
const near_hills = [hex(0xadd69c), hex(0x9dcd8f), hex(0xbccb80), hex(0xdbb06e)]
const grass = [hex(0x6fb257), hex(0x579f4b), hex(0x869f43), hex(0xb1853a)]

// `year` is how much of the season has gone, from 0 to 1, and `time` is in seconds.
pub fn sky(pen: Pen, lens: Camera, year: F64, time: F64) {
  (corner, far_corner) = (lens.to_world(Point {}), lens.to_world(lens.size))
  (left, right) = (corner.x, far_corner.x)
  band(pen, left, right, corner.y, 0.0, along(high_sky, year), along(low_sky, year))
  sun(pen, corner, right - left, year)
  clouds(pen, corner, right - left, time)
  hills(pen, left, right, 130.0, along(far_hills, year))
  hills(pen, left, right, 68.0, along(near_hills, year))
}

pub fn ground(pen: Pen, lens: Camera, year: F64, time: F64) {
  far_corner = lens.to_world(lens.size)
  (left, right) = (lens.to_world(Point {}).x, far_corner.x)
  band(pen, left, right, 0.0, far_corner.y + 1.0, hex(0x7a5537), hex(0x3d2a1e))
  pebbles(pen, left, right)
  turf(pen, left, right, along(grass, year), time)
}

fn band(pen: Pen, left: F64, right: F64, top: F64, bottom: F64, upper: Color, lower: Color) {
  wash = pen.create_linear_gradient(0, top, 0, bottom)
  wash.add_color_stop(0, upper.css())
  wash.add_color_stop(1, lower.css())
  pen.fill_style = wash
  pen.fill_rect(left, top, right - left, bottom - top)
}

// The sun crosses the sky once in the season, so it's a clock too.
fn sun(pen: Pen, corner: Point, width: F64, year: F64) {
  at = Point {
    x: corner.x + width * (0.09 + 0.82 * year),
    y: corner.y * (0.52 + 1.9 * year * (0.86 - year)),
  }

  for radius in [88.0, 58.0] { disc(pen, at, radius, "#fffbe038") }
  disc(pen, at, 34.0, "#fffbe6")
}

fn clouds(pen: Pen, corner: Point, width: F64, time: F64) {
  pen.fill_style = "#ffffff70"
  for cloud in 1..=4 {
    drift = (F64(cloud) * 0.27 + time * (0.002 + 0.003 * scatter(cloud))).floor_mod(1.0)
    x = corner.x - 200.0 + drift * (width + 220.0)
    y = corner.y * (0.5 + 0.1 * F64(cloud * 3 % 5))
    pen.begin_path()
    pen.round_rect(x, y, 170, 30, 15)
    pen.round_rect(x + 26.0, y - 26.0, 66, 56, 28)
    pen.round_rect(x + 76.0, y - 14.0, 62, 44, 22)
    pen.fill()
  }
}

fn hills(pen: Pen, left: F64, right: F64, height: F64, shade: Color) {
  pen.begin_path()
  pen.move_to(right, 1)
  pen.line_to(left, 1)
  for step in 0..=48 {
    x = left + (right - left) * F64(step) / 48.0
    pen.line_to(x, -height * (0.75 + 0.25 * (x / 170.0 + height).sin() + 0.06 * (x / 61.0).sin()))
  }

  pen.fill_style = shade.css()
  pen.fill()
}

// The number of the cell that x falls in, when the ground is cut into cells of this width.
fn cell(x: F64, width: F64) -> Int { (x / width).floor().to_int_clamped(-400, 400) }

fn pebbles(pen: Pen, left: F64, right: F64) {
  for i in cell(left, 23.0)..=cell(right, 23.0) {
    size = 1.5 + 4.0 * scatter(i + 900)
    oval(pen, F64(i) * 23.0, 16.0 + 104.0 * scatter(i + 500), size * 1.5, size, "#c9a27422")
  }
}

fn turf(pen: Pen, left: F64, right: F64, shade: Color, time: F64) {
  pen.fill_style = shade.css()
  pen.fill_rect(left, -2, right - left, 7)
  pen.begin_path()
  for i in cell(left, 8.0)..=cell(right, 8.0) {
    (x, height) = (F64(i) * 8.0, 9.0 + 24.0 * scatter(i + 700))
    lean = (scatter(i + 1300) - 0.5) * 18.0 + 3.0 * (time * 1.3 + x / 90.0).sin()
    pen.move_to(x - 3.5, 0)
    pen.quadratic_curve_to(x - 2.0, -height * 0.6, x + lean, -height)
    pen.quadratic_curve_to(x + 2.0, -height * 0.5, x + 3.5, 0)
  }

  pen.fill()
}
