// Finds room on the canvas for labels, among things that they mustn't cover. All is in pixels.
import ../rules/point { Point }

// A label that has to move tries places this far apart.
const grid_step = 4.0

// It leaves this much air round it if it can, so that its place stays clear as the plant grows.
const air = 5.0

// A label that's pushed along by its neighbor goes in this many steps at most.
const push_steps = 20

pub data Area { left: F64, top: F64, right: F64, bottom: F64 }

// A label of this size takes its first choice of place if that's clear, or else one near a pixel.
pub data Wish { size: Point, near: Point, first_choice: Area? }

pub fn Area.around(middle: Point, size: Point) -> Area {
  (from, to) = (middle - size / 2.0, middle + size / 2.0)
  Area { left: from.x, top: from.y, right: to.x, bottom: to.y }
}

pub fn Area.middle(self) -> Point { Point { x: @left + @right, y: @top + @bottom } / 2.0 }

pub fn Area.grown(self, by: F64) -> Area {
  Area { left: @left - by, top: @top - by, right: @right + by, bottom: @bottom + by }
}

fn Area.moved(self, by: Point) -> Area {
  Area { left: @left + by.x, top: @top + by.y, right: @right + by.x, bottom: @bottom + by.y }
}

pub fn Area.nearest_to(self, pixel: Point) -> Point {
  Point { x: min(max(pixel.x, @left), @right), y: min(max(pixel.y, @top), @bottom) }
}

pub fn Area.is_apart_from(self, other: Area) -> Bool {
  // Areas that are apart share no pixel.
  claim not result or every x: F64, y: F64 { not (has(self, x, y) and has(other, x, y)) }

  // Any others do, unless one has no pixels at all.
  spec left = if @left < other.left { other.left } else { @left }
  spec top = if @top < other.top { other.top } else { @top }
  claim if has(self, @left, @top) and has(other, other.left, other.top) {
    result or (has(self, left, top) and has(other, left, top))
  }

  @right < other.left or other.right < @left or @bottom < other.top or other.bottom < @top
}

spec fn has(area: Area, x: F64, y: F64) -> Bool {
  area.left <= x <= area.right and area.top <= y <= area.bottom
}

fn Area.is_within(self, bounds: Area) -> Bool {
  claim not result or every x: F64, y: F64 {
    if has(self, x, y) { has(bounds, x, y) }
  }

  bounds.left <= @left
    and @right <= bounds.right
    and bounds.top <= @top
    and @bottom <= bounds.bottom
}

// Slides two areas into the bounds. One that would meet the other pushes it along, just far enough,
// so that each stays on its own side.
pub fn slid_into(one: Area, other: Area, bounds: Area) -> List<Area> {
  var pair: List<Area> = [one, other]
  push = (one.way_into(bounds) + other.way_into(bounds)) / F64(push_steps)
  for step in 0..=push_steps {
    pair =
      [one, other].map(it => it.moved(push * F64(step))).map(it => it.moved(it.way_into(bounds)))
    if pair[0].is_apart_from(pair[1]) { break }
  }

  pair
}

fn Area.way_into(self, bounds: Area) -> Point {
  Point {
    x: max(bounds.left - @left, 0.0) + min(bounds.right - @right, 0.0),
    y: max(bounds.top - @top, 0.0) + min(bounds.bottom - @bottom, 0.0),
  }
}

fn is_clear(area: Area, bounds: Area, in_sight: [Area], labels: [Area?]) -> Bool {
  claim result
    == (area.is_within(bounds)
      and every other in in_sight { area.is_apart_from(other) }
      and every label in labels {
        if label is some(other) { area.is_apart_from(other) }
      })

  area.is_within(bounds)
    and in_sight.all(other => area.is_apart_from(other))
    and not labels.any(label => label is some(other) and not area.is_apart_from(other))
}

// Gives each wish its area, or none for want of room. The earlier wishes come first. A label that
// has to look for a place also keeps off what's `shunned` and the later ones' first choices, if it
// can.
pub fn arrange(wishes: [Wish], bounds: Area, in_sight: [Area], shunned: [Area]) -> List<Area?> {
  claim result.size == wishes.size

  // No label leaves the bounds, or covers another label or anything that has to stay in sight.
  claim every i, place in result {
    if place is some(area) { is_clear(area, bounds, in_sight, result[..i]) }
  }

  // A label gets its first choice whenever that's clear.
  claim every i, wish in wishes {
    if wish.first_choice is some(area) and is_clear(area, bounds, in_sight, result[..i]) {
      identical(result[i], wish.first_choice)
    }
  }

  var found = List<Area?>()
  for i, wish in wishes {
    if wish.first_choice is some(area) and is_clear(area, bounds, in_sight, found) {
      found.push(area)
      continue
    }

    crowd = in_sight + shunned + wishes[i + 1..].filter_map(it => it.first_choice)
    roomy = nearest(
      wish,
      bounds,
      it => is_clear(it, bounds, in_sight, found) and is_clear(it.grown(air), bounds, crowd, found),
    )
    place = roomy else nearest(wish, bounds, it => is_clear(it, bounds, in_sight, found))
    found.push(place)
  }

  found
}

// Of the places that will do, the nearest to the wish's pixel.
fn nearest(wish: Wish, bounds: Area, will_do: fn(Area) -> Bool) -> Area? {
  claim if result is some(area) { will_do(area) }

  var best: Area? = none, shortest = F64.infinity()
  for row in 0..(bounds.bottom / grid_step).to_int_clamped() {
    for column in 0..(bounds.right / grid_step).to_int_clamped() {
      middle = Point { x: F64(column), y: F64(row) } * grid_step
      area = Area.around(middle, wish.size)

      // Of two places whose edges are as near, the one that's centered on the pixel wins.
      distance = wish.near.distance_to(area.nearest_to(wish.near).mix(middle, 0.1))
      if distance < shortest and will_do(area) { (best, shortest) = (area, distance) }
    }
  }

  best
}
