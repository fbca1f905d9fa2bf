// The nest in cross section. Each bead in its chambers is one stored drop.
import browser
import math { tau }
import ../places { Pose }
import ../rules/layout
import ../rules/point { Point }
import ./brush { Pen, line, oval, posed }
import ./figures

const rows_of_beads = [12, 12, 11, 9, 6]
const beads_per_chamber = rows_of_beads.sum()
const bead_radius = 2.7

pub fn draw(pen: Pen, stored: Int, time: F64) {
  // There's always a chamber with room, and one to match it on the other side.
  chambers = stored / beads_per_chamber / 2 * 2 + 2
  dig(pen, chambers, 3.0, "#33221866")
  dig(pen, chambers, 0.0, "#b48c5e")
  for number in 0..chambers {
    at = chamber(number)
    oval(pen, at.x, at.y, 38.0, 18.0, "#3a2416")
  }

  queen = Pose { at: layout.nest + Point { x: 2.0, y: 23.0 }, angle: tau / 4.0 }
  posed(pen, queen, 1.4, () => figures.queen(pen, time * 2.0))

  spots = beads(stored)
  dots(pen, spots, Point {}, bead_radius, figures.gold)
  dots(pen, spots, Point { x: -1.1, y: -1.1 }, 0.7, "#fff6d6")
}

// Chambers spread out from the hall on alternate sides, zigzagging between two depths.
fn chamber(number: Int) -> Point {
  (rank, side) = (number / 2, if number % 2 == 0 { -1.0 } else { 1.0 })
  Point { x: side * (92.0 + 47.0 * F64(rank)), y: if rank % 2 == 0 { 92.0 } else { 42.0 } }
}

// Draws the mound, the hall, the chambers and the tunnels between them, with this much to spare.
fn dig(pen: Pen, chambers: Int, spare: F64, color: Str) {
  pen.begin_path()
  pen.move_to(-62.0 - spare, 6)
  pen.bezier_curve_to(-22, -30.0 - spare, 22, -30.0 - spare, 62.0 + spare, 6)
  pen.fill_style = color
  pen.fill()
  line(pen, [Point {}, layout.nest], 24.0 + 2.0 * spare, color)
  oval(pen, 0.0, layout.nest.y + 8.0, 46.0 + spare, 32.0 + spare, color)
  for number in 0..chambers {
    at = chamber(number)
    door = if number < 2 { layout.nest } else { chamber(number - 2) }
    line(pen, [door, at], 9.0 + 2.0 * spare, color)
    oval(pen, at.x, at.y, 41.0 + spare, 21.0 + spare, color)
  }
}

// Where each of this many beads lies. A chamber fills from its floor up.
pub fn beads(count: Int) -> List<Point> {
  var spots = List<Point>()
  for number in 0..count.ceil_div(beads_per_chamber) {
    for row, width in rows_of_beads {
      for place in 0..width {
        offset = Point { x: F64(2 * place + 1 - width) * bead_radius, y: 8.0 - 5.0 * F64(row) }
        spots.push(chamber(number) + offset)
      }
    }
  }

  spots[..count]
}

// There can be hundreds of beads, so they're filled as one path.
fn dots(pen: Pen, spots: [Point], offset: Point, radius: F64, color: Str) {
  pen.begin_path()
  for spot in spots {
    at = spot + offset
    pen.move_to(at.x + radius, at.y)
    pen.arc(at.x, at.y, radius, 0, tau)
  }

  pen.fill_style = color
  pen.fill()
}

test "no bead hides another" {
  spots = beads(333)
  expect spots.size == 333
  for i, spot in spots {
    expect spots[..i].all(other => other.distance_to(spot) > 4.9)
  }
}
