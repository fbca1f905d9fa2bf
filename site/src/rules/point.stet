// A position or an offset in the plane, with y pointing down.
pub data Point { x: F64 = 0.0, y: F64 = 0.0 }
pub Point is vector

// An offset of this length. Angles are in radians, clockwise from straight up.
pub fn toward(angle: F64, length: F64) -> Point {
  Point { x: angle.sin() * length, y: -angle.cos() * length }
}

pub fn Point.angle(self) -> F64 { @x.atan2(-@y) }
pub fn Point.length(self) -> F64 { (@x * @x + @y * @y).sqrt() }
pub fn Point.distance_to(self, other: Point) -> F64 { (other - self).length() }

// The point that lies this part of the way to another.
pub fn Point.mix(self, other: Point, part: F64) -> Point { self + (other - self) * part }

pub fn Point.distance_to_segment(self, from: Point, to: Point) -> F64 {
  (along, offset) = (to - from, self - from)
  span = along.x * along.x + along.y * along.y
  if span == 0.0 { return offset.length() }
  part = (offset.x * along.x + offset.y * along.y) / span
  @distance_to(from.mix(to, part.clamp(0.0, 1.0)))
}

expect Point { x: 5.0, y: 3.0 }.distance_to_segment(Point {}, Point { x: 9.0 }) == 3.0
expect Point { x: 13.0, y: 3.0 }.distance_to_segment(Point {}, Point { x: 9.0 }) == 5.0
expect Point { x: 4.0, y: 3.0 }.distance_to_segment(Point {}, Point {}) == 5.0
