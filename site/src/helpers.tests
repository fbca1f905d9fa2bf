// What the page tests share. They find things on the canvas from a game of their own, which has the
// same seed as the page's.
import test_tabs { BrowserTab, becomes_true, css, wait }
import ./camera { Camera }
import ./places { Pose }
import ./rules/game { Game }
import ./rules/layout { Seed }
import ./rules/point { Point }
import ./rules/tree

// A test has to run every frame, so the fewer there are, the quicker a long wait is. With fewer
// than four the game would fall behind, since play.stet counts no gap as over a quarter of a
// second.
const frames_a_second = 4

// A plant's first screen, once it has been painted.
pub fn open_plant(seed: Seed = 1) -> BrowserTab { visit_plant(test_tabs.open_blank_tab(), seed) }

// The same in a window of this size, on a touch screen or with a mouse.
pub fn open_window(seed: Seed, width: Int, height: Int, is_touch: Bool = true) -> BrowserTab {
  tab = test_tabs.open_blank_tab()
  if is_touch { tab.add_touch_screen() }
  tab.resize(width, height)
  visit_plant(tab, seed)
}

fn visit_plant(tab: BrowserTab, seed: Seed) -> BrowserTab {
  tab.visit("/?plant={seed}")
  tab.set_frame_rate(frames_a_second)
  wait(500ms)
  tab
}

// Plant 1, started and paused before its first tick, so that no move sets the clock going.
pub fn paused_plant() -> BrowserTab {
  tab = open_plant()
  tab.click("Start")
  tab.click("Pause")
  tab
}

// Starts the season at double speed, in a window too low to paint in, which makes a long wait
// quick.
pub fn play_unseen(tab: BrowserTab, time: Duration) {
  tab.resize(360, 100)
  tab.click("Double speed")
  tab.click("Start")
  wait(time)
}

// Plays a plant with no moves, at double speed, and returns a second before fall.
pub fn near_fall(seed: Seed, best: Int? = none) -> BrowserTab {
  tab = open_plant(seed: seed)
  if best is some(drops) { tab.store(:local, "best", "{drops}") }
  play_unseen(tab, 119s)
  tab.resize(1280, 800)
  tab
}

// Goes on from there at the usual speed, and returns just as fall comes.
pub fn play_to_fall(seed: Seed, best: Int? = none) -> BrowserTab {
  tab = near_fall(seed, best: best)
  tab.click("Double speed")
  expect becomes_true(3s, () => text_of(tab, "#date") == "September 22")
  tab
}

pub fn text_of(tab: BrowserTab, selector: Str) -> Text { tab.texts(css(selector)).join(" | ") }
pub fn caption(tab: BrowserTab) -> Text { text_of(tab, ".caption") }
pub fn is_reporting(tab: BrowserTab) -> Bool { tab.count(css(".harvest")) == 1 }

// The figure beside this name, in the report or the side panel.
pub fn figure(tab: BrowserTab, name: Str) -> Text {
  tab.texts(css("dd"))[tab.texts(css("dt")).find(name) else panic("there's no such row")]
}

pub fn lens_of(tab: BrowserTab, game: Game) -> Camera {
  box = tab.bounding_box(css("canvas"))
  Camera(game, Point { x: box.width, y: box.height })
}

pub fn pixel(tab: BrowserTab, game: Game, spot: Point) -> Point {
  lens_of(tab, game).to_pixel(spot)
}

pub fn color(tab: BrowserTab, game: Game, spot: Point) -> Text {
  at = pixel(tab, game, spot)
  found = tab.color_at(css("canvas"), at.x, at.y)
  "#{found.r.hex(2)}{found.g.hex(2)}{found.b.hex(2)}"
}

// Arrowheads are 20 apart, so this looks along that much of a stem.
pub fn has_arrows(tab: BrowserTab, shoot: Int) -> Bool {
  game = Game(1)
  spots = List.filled_by(14, step => places.on_stem(game, shoot, 70.0 + 1.5 * F64(step)).at)
  spots.any(spot => color(tab, game, spot) == "#1273d4")
}

// Spots all over an aphid with this pose, out to its feet and the tips of its tail.
pub fn spots_on_aphid(pose: Pose) -> List<Point> {
  half = [(0.0, -2.4), (9.3, -1.5), (7.8, 7.7), (7.2, 11.0), (6.7, 20.2), (0.0, 19.6), (0.0, 10.0)]
  half.flat_map(((across, up)) => [across, -across].map(by => pose.ahead(up).aside(by).at))
}

// Spots all over every ring, and every aphid in a herd.
pub fn spots_to_keep_in_sight(game: Game) -> List<Point> {
  var spots = List<Point>()
  for shoot in game.field.plant.sprouted() {
    for seat in 0..game.field.herds[shoot].size() {
      spots.extend(spots_on_aphid(places.aphid(game, shoot, seat)))
    }

    if shoot == tree.trunk { continue }
    (middle, radius) = (places.ring(game, shoot), places.ring_radius(game, shoot) + 0.75)
    spots.extend(List.filled_by(16, step => middle + point.toward(F64(step) * 0.3927, radius)))
  }

  spots
}

// These are places on the plant before its first new fork, 16 seconds in.
pub const sky = Point { x: 200.0, y: -60.0 }

pub fn ring_of(shoot: Int) -> Point { places.ring(Game(1), shoot) }
pub fn tip_of(shoot: Int) -> Point { places.tip(Game(1), shoot).at }
pub fn herd_on(shoot: Int) -> Point { places.aphid(Game(1), shoot, 1).ahead(10.0).at }

// These take a spot on the plant, and the game that the page is showing if it isn't a new plant 1.
pub fn point_to(tab: BrowserTab, spot: Point, game: Game = Game(1)) {
  at = pixel(tab, game, spot)
  tab.point_at(css("canvas"), at.x, at.y)
}

pub fn click(tab: BrowserTab, spot: Point, game: Game = Game(1)) {
  point_to(tab, spot, game: game)
  tab.pointer_down()
  tab.pointer_up()
}

pub fn touch(tab: BrowserTab, spot: Point, game: Game = Game(1), finger: Int = 1) {
  at = pixel(tab, game, spot)
  tab.finger_down(css("canvas"), at.x, at.y, finger: finger)
}

pub fn tap(tab: BrowserTab, spot: Point, game: Game = Game(1)) {
  touch(tab, spot, game: game)
  tab.finger_up()
}

pub fn click_outside_report(tab: BrowserTab) {
  tab.point_at(css(".harvest"), -100.0, 200.0)
  tab.pointer_down()
  tab.pointer_up()
}

// The keys' names have spaces between them.
pub fn press_keys(tab: BrowserTab, keys: Str) {
  for key in keys.words() { tab.press(key) }
}
