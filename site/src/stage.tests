import test_tabs { wait }
import ./art/nest
import ./helpers { click, color, has_arrows, herd_on, open_plant, ring_of, tip_of }
import ./places
import ./rules/game { Game }
import ./rules/players { game_at }
import ./rules/point { toward }

with test_tabs

const pink = "#ffb3c0"
const gold = "#ffc02e"

test "each stem is drawn in the color of its age" {
  (tab, game) = (open_plant(), Game(1))
  bare_spots = [(0, 170.0), (2, 100.0), (5, 100.0)]
  colors =
    bare_spots.map(((shoot, height)) => color(tab, game, places.on_stem(game, shoot, height).at))
  expect colors == ["#a67c4c", "#559c47", "#a5e04a"]
}

test "each aphid is drawn in its seat, and only a ripe drop is gold" {
  (tab, game) = (open_plant(), Game(1))
  for (shoot, aphids) in [(1, 5), (6, 3), (4, 0)] {
    for seat in 0..6 {
      body = places.aphid(game, shoot, seat).ahead(10.0).at
      expect (color(tab, game, body) == pink) == (seat < aphids)
      is_gold = color(tab, game, places.honeydew(game, shoot, seat)) == gold
      expect is_gold == (seat == 0 and aphids > 0)
    }
  }
}

test "a ring is filled by its branch's share of the ants" {
  (tab, game) = (open_plant(), Game(1))
  quarters = [1, 2, 3].map(
    shoot => [0.8, 2.4, 3.9, 5.5].count(
      angle => color(tab, game, places.ring(game, shoot) + toward(angle, 4.5)) != "#ffffff"
    )
  )
  expect quarters == [4, 0, 2]
}

test "the nest shows a bead for each stored drop, and every ant is where the rules have it" {
  (tab, game) = (open_plant(), game_at(300))
  tab.click("Start")
  wait(10s)
  tab.click("Pause")
  wait(500ms)
  stored = game.colony.stored
  spots = nest.beads(stored + 3).map(spot => spot + Point { x: 0.7, y: 0.7 })
  expect stored > 0 and spots.count(spot => color(tab, game, spot) == gold) == stored
  for worker in game.colony.ants {
    spot = places.on_stem(game, worker.shoot, F64(worker.height))
    tail = spot.ahead(if worker.heading == :up { -7.0 } else { 7.0 })

    // Where two ants overlap, smoothing can round their ink down by one.
    across = [-4.0, -2.0, 0.0, 2.0, 4.0].map(by => color(tab, game, tail.aside(by).at))
    expect across.any(found => found is "#21130f" | "#21120e" | "#20120e")
  }
}

test "a dab shows on its fork's rings even while the season is paused" {
  (tab, game) = (helpers.paused_plant(), Game(1))
  helpers.point_to(tab, ring_of(5))
  wait(500ms)
  click(tab, ring_of(5))
  wait(500ms)
  expect color(tab, game, ring_of(5) + toward(3.9, 4.5)) == "#8b3fd9"
  expect color(tab, game, ring_of(6) + toward(2.4, 4.5)) == "#ffffff"
}

test "a carrying trail is drawn along its route and nowhere else, before and after it's laid" {
  tab = helpers.paused_plant()
  click(tab, herd_on(1))
  if each(false, true) { click(tab, tip_of(5)) } else { helpers.point_to(tab, tip_of(5)) }
  wait(500ms)
  expect [2, 5, 4].map(shoot => has_arrows(tab, shoot)) == [true, true, false]
}

test "a ladybug's perch is circled before it lands" {
  (tab, game) = (open_plant(), game_at(870))
  tab.click("Double speed")
  tab.click("Start")
  wait(14.5s)
  tab.click("Pause")
  wait(500ms)
  bug = game.field.ladybugs[0]
  perch = places.on_stem(game, bug.shoot, F64(bug.height))
  radii = List.filled_by(9, step => 20.0 + F64(step))
  expect radii.any(radius => color(tab, game, perch.at + Point { y: radius }) == "#cf2a22")
}

test "only a scented branch has a violet haze" {
  (tab, game) = (open_plant(), Game(1))
  are_hazy = [1, 2].map(shoot => {
    beside = places.on_stem(game, shoot, 42.0).aside(-12.0 * places.outward(shoot))
    at = helpers.pixel(tab, game, beside.at)
    found = tab.color_at(test_tabs.css("canvas"), at.x, at.y)

    // The sky behind these branches is greener than it's blue.
    found.b > found.g
  })

  expect are_hazy == [true, false]
}

// How many spots are orange, this far to the side of a shoot and below its herd.
fn orange_spots(tab: test_tabs.BrowserTab, game: Game, shoot: Int, aside: F64) -> Int {
  List.filled_by(20, step => places.on_stem(game, shoot, 10.0 + 2.0 * F64(step))).count(pose => {
    at = helpers.pixel(tab, game, pose.aside(aside * places.outward(shoot)).at)
    found = tab.color_at(test_tabs.css("canvas"), at.x, at.y)
    Int(found.r) > Int(found.g) + 15 and Int(found.r) > Int(found.b) + 40
  })
}

test "alarm is drawn on its own shoot even while paused, and shrinks until it's gone" {
  set_time_limit(120s)
  tab = open_plant()
  tab.resize(each(1280, 360), 640)
  helpers.press_keys(tab, "p p right up right g escape")
  wait(500ms)
  expect orange_spots(tab, Game(1), 6, 30.0) > 2 and orange_spots(tab, Game(1), 5, 30.0) == 0
  tab.press("p")
  wait(15s)
  later = game_at(450)
  expect orange_spots(tab, later, 6, 30.0) == 0 and orange_spots(tab, later, 6, 10.0) > 2
  wait(5.5s)
  expect orange_spots(tab, game_at(615), 6, 10.0) == 0
}

test "three guards are drawn abreast in orange at the top of their herd, on a phone too" {
  set_time_limit(120s)
  tab = open_plant()
  tab.resize(each(1280, 360), 640)
  helpers.press_keys(tab, "left g escape")
  wait(5s)
  game = game_at(150)
  top = places.on_stem(game, 1, F64(game.field.seat_height(1, 4)) + 20.0)
  for lane in [-1.0, 0.0, 1.0] {
    tail = top.aside(18.0 * lane).turned(0.3 * lane).ahead(-9.4)
    expect color(tab, game, tail.at) == "#e85500"
  }
}
