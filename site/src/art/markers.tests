// These tests find the labels by their pixels, and so don't rely on how they were placed.
import test_tabs { BrowserTab, css, wait }
import ../camera
import ../helpers { pixel, text_of }
import ../rules/calendar { second }
import ../rules/layout { Seed }
import ../rules/players { game_at }

with test_tabs

type Paint = red | brown | violet | blue | white | other

// A label's edges on the canvas, with its outline.
data Pill { paint: Paint, left: F64, right: F64, top: F64 }

// An untended plant, paused after this many seconds of play, and a game that has come as far.
fn pause_after(seed: Seed, seconds: Int, width: Int) -> (BrowserTab, Game) {
  tab = helpers.open_plant(seed: seed)
  helpers.play_unseen(tab, (seconds - 6) * 500ms)
  tab.resize(width, 800)
  wait(3s)
  tab.click("Pause")
  wait(500ms)
  (tab, game_at(seconds * second, seed: seed))
}

// A brown label lets a little of the picture through.
fn paint_at(tab: BrowserTab, x: F64, y: F64) -> Paint {
  found = tab.color_at(css("canvas"), x, y)
  match (Int(found.r), Int(found.g), Int(found.b)) {
    (0xcf, 0x2a, 0x22) => :red
    (0x8b, 0x3f, 0xd9) => :violet
    (0x12, 0x73, 0xd4) => :blue
    (92..=127, 64..=98, 37..=72) => :brown
    (230..=255, 220..=255, 210..=255) => :white
    else => :other
  }
}

// The last pixel that has the same paint as this one, going by this step.
fn end_of_paint(tab: BrowserTab, from: Point, step: Point) -> Point {
  paint = paint_at(tab, from.x, from.y)
  var at = from
  while at.x >= 1.0 and paint_at(tab, at.x + step.x, at.y + step.y) == paint { at = at + step }
  at
}

// A label has a strip of plain paint above its words and another below, and white letters between.
fn pill_under(tab: BrowserTab, spot: Point) -> Pill? {
  paint = paint_at(tab, spot.x, spot.y)
  if paint is :white | :other { return none }
  top = end_of_paint(tab, spot, Point { y: -1.0 }).y
  strip = Point { x: spot.x, y: top + 2.0 }
  if paint_at(tab, strip.x, strip.y) != paint { return none }
  left = end_of_paint(tab, strip, Point { x: -1.0 }).x
  right = end_of_paint(tab, strip, Point { x: 1.0 }).x
  if right - left < if paint == :violet { 24.0 } else { 36.0 } { return none }
  across = List.filled_by(24, step => (left + right) / 2.0 - 12.0 + F64(step))
  is_label = across.all(x => paint_at(tab, x, top + 18.0) == paint)
    and across.any(x => paint_at(tab, x, top + 10.0) == :white)
  if is_label {
    Pill { paint, left: left - 6.0, right: right + 7.0, top: top - 2.0 }
  } else {
    none
  }
}

// The labels above the ground that come within 90 pixels of the middle of a shoot.
fn pills_near(tab: BrowserTab, game: Game, shoot: ShootId) -> List<Pill> {
  middle = pixel(tab, game, places.on_stem(game, shoot, places.length(game, shoot) * 0.6).at)
  spots =
    List.filled_by(9 * 60, i => Point { x: 25.0 * F64(i % 9 - 4), y: 3.0 * F64(i / 9) - 100.0 })
  pills_at(tab, game, spots.map(it => middle + it))
}

// All the labels above the ground. The shortest is straight for only 14 pixels.
fn all_pills(tab: BrowserTab, game: Game) -> List<Pill> {
  size = helpers.lens_of(tab, game).size
  var spots = List<Point>()
  for y in 0..size.y.to_int_clamped() by 4 {
    for x in 7..size.x.to_int_clamped() by 14 { spots.push(Point { x: F64(x), y: F64(y) }) }
  }

  pills_at(tab, game, spots)
}

fn pills_at(tab: BrowserTab, game: Game, spots: [Point]) -> List<Pill> {
  ground = pixel(tab, game, Point { y: -20.0 }).y
  var found = List<Pill>()
  for spot in spots {
    if spot.y > ground or found.any(it => it.covers(spot)) { continue }
    if pill_under(tab, spot) is some(pill) { found.push(pill) }
  }

  found
}

fn Pill.covers(self, spot: Point) -> Bool {
  (from, to) =
    (Point { x: @left + 12.0, y: @top + 12.0 }, Point { x: @right - 12.0, y: @top + 12.0 })
  spot.distance_to_segment(from, to) < 12.0
}

fn spots_hidden_by(pills: [Pill], tab: BrowserTab, game: Game) -> Int {
  lens = helpers.lens_of(tab, game)
  helpers.spots_to_keep_in_sight(game)
    .count(spot => pills.any(it => it.covers(lens.to_pixel(spot))))
}

test "a ladybug is named on the plant, clear of the rings and aphids, on a wide screen or a phone" {
  set_time_limit(120s)
  (tab, game) = pause_after(42, 151, each(1280, 390))
  expect text_of(tab, "#date") == "July 30"
  pills = pills_near(tab, game, 1)
  expect pills.map(it => it.paint) == [:red]
  expect spots_hidden_by(pills, tab, game) == 0
}

test "a woody herd and an unmilked one are both named, clear of the rings and aphids" {
  set_time_limit(120s)
  (tab, game) = pause_after(1, 66, 1280)
  expect text_of(tab, "#date") == "June 9"
  pills = pills_near(tab, game, 1) + pills_near(tab, game, 6)
  expect pills.map(it => it.paint) == [:brown, :brown]

  // "Woody" is a shorter word than "Unmilked".
  expect pills[0].right - pills[0].left + 10.0 < pills[1].right - pills[1].left
  expect spots_hidden_by(pills, tab, game) == 0
}

fn place_by_the_plant(pill: Pill, tab: BrowserTab, game: Game) -> Point {
  middle = Point { x: (pill.left + pill.right) / 2.0, y: pill.top + 12.0 }
  helpers.lens_of(tab, game).to_world(middle)
}

test "a label keeps its place by the plant as the window grows, and then has a line to its herd" {
  set_time_limit(120s)
  (tab, game) = pause_after(42, 151, 390)
  before = place_by_the_plant(pills_near(tab, game, 1)[0], tab, game)
  tab.resize(1280, 800)
  wait(500ms)
  pill = pills_near(tab, game, 1)[0]
  expect place_by_the_plant(pill, tab, game).distance_to(before) < 6.0

  // The herd is to the left. A thin line has its full color only here and there.
  corner = Point { x: pill.left - 8.0, y: pill.top + 2.0 }
  spots = List.filled_by(200, i => corner + Point { x: -F64(i % 5), y: F64(i / 5) })
  expect spots.any(spot => paint_at(tab, spot.x, spot.y) == :red)
}

test "alarm with no guard changes a ladybug's label to a longer one, which hides nothing either" {
  set_time_limit(120s)
  (tab, game) = pause_after(42, 51, 1280)
  before = pills_near(tab, game, 6)
  helpers.press_keys(tab, "right up right g escape")
  wait(500ms)
  after = pills_near(tab, game, 6)
  expect (before + after).map(it => it.paint) == [:red, :red]
  expect before[0].right - before[0].left + 15.0 < after[0].right - after[0].left
  expect spots_hidden_by(after, tab, game) == 0
}

test "no trouble is named during the last call" {
  set_time_limit(120s)
  (seconds, paints) = each((239, [Paint.red][..]), (241, [Paint.red][..0]))
  (tab, game) = pause_after(42, seconds, 1280)
  expect game.field.is_raided(29) and tab.is_visible("Resume")
  expect pills_near(tab, game, 29).map(it => it.paint) == paints
}

fn Pill.width(self) -> F64 { @right - @left }

fn expect_whole_and_apart(pills: [Pill], canvas_width: Int) {
  for i, pill in pills {
    expect 0.0 <= pill.left and pill.right <= F64(canvas_width) and camera.gauges_height <= pill.top
    expect pills[..i].all(
      it => it.right < pill.left or pill.right < it.left or (it.top - pill.top).abs() >= 24.0
    )
  }
}

test "on a phone, all three lessons are whole, and cover no gauge, ring, aphid or other lesson" {
  set_time_limit(120s)
  (width, height) = each((360, 640), (390, 844))
  (tab, game) = (helpers.open_window(879, width, height), Game(879))

  // "Click to dab" is the shortest, unless another is cut.
  pills = all_pills(tab, game).sorted_by(it => it.width())
  expect pills.map(it => it.paint) == [:violet, :blue, :blue]
  expect_whole_and_apart(pills, width)
  expect spots_hidden_by(pills, tab, game) == 0
}

test "the lessons and their arrows go while a herd is picked, and Escape brings them back for free" {
  set_time_limit(120s)
  (tab, game) = (helpers.open_window(1, 360, 640, is_touch: false), Game(1))
  lessons = all_pills(tab, game)
  expect lessons.size == 3 and helpers.has_arrows(tab, 4)

  helpers.click(tab, helpers.herd_on(1))
  wait(500ms)
  expect all_pills(tab, game) == [] and not helpers.has_arrows(tab, 4)
  expect helpers.caption(tab).starts_with("Where to?")

  // The pointer is still on the herd, so its fork's odds come too.
  tab.press("escape")
  wait(500ms)
  after = all_pills(tab, game)
  expect lessons.all(it => after.has(it)) and helpers.has_arrows(tab, 4)
  expect text_of(tab, "#dabs") == "10 dabs" and tab.is_visible("Start")
}

test "after a tap on a phone, the ladybug's label and both of the fork's odds can be read in full" {
  set_time_limit(120s)
  (tab, game) = (helpers.open_window(42, 360, 640), game_at(160 * second, seed: 42))

  // The label keeps the place that it first finds, which is then right of its herd, or left.
  watched = each(5s, 3s)
  helpers.play_unseen(tab, 80s - watched)
  tab.resize(360, 640)
  wait(watched)
  tab.tap("Pause")
  wait(500ms)
  before = all_pills(tab, game)
  expect text_of(tab, "#date") == "August 5" and before.map(it => it.paint) == [:red]

  helpers.tap(tab, places.ring(game, 6), game: game)
  wait(500ms)
  pills = all_pills(tab, game).sorted_by(it => it.width())
  expect text_of(tab, "#dabs") == "9 dabs"
  expect pills.map(it => it.paint) == [:violet, :violet, :red]
  expect pills[2].width().is_near(before[0].width(), 2.0)
  expect_whole_and_apart(pills, 360)
}
