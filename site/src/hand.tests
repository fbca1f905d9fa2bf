import test_tabs { BrowserTab, css, wait }
import ./helpers {
  caption, click, herd_on, open_plant, point_to, ring_of, sky, tap, text_of, tip_of, touch,
}
import ./places
import ./rules/calendar { second }
import ./rules/game { Game }
import ./rules/players { game_at, play_on }
import ./rules/point { Point }

with test_tabs

fn is_asking_where(tab: BrowserTab) -> Bool { caption(tab).starts_with("Where to?") }

test "a click on a ring costs a dab, starts the season and sends the ants that way" {
  tab = open_plant()
  click(tab, ring_of(2))
  expect text_of(tab, "#dabs") == "9 dabs" and tab.is_visible("Pause")
  click(tab, ring_of(2))
  click(tab, ring_of(6))
  wait(20s)

  var game = Game(1)
  for shoot in [2, 2, 6] { game.dab(shoot) }
  play_on(edit game, 600)
  expect game.colony.stored > game_at(600).colony.stored
  expect text_of(tab, "#stored, #dabs") == "{game.colony.stored} | 10 dabs"
}

test "a click on the side of a ring that's next to a herd dabs, and doesn't pick the herd" {
  (tab, game) = (open_plant(seed: 10), Game(10))
  click(tab, places.on_stem(game, 6, 33.0).at, game: game)
  expect not is_asking_where(tab) and text_of(tab, "#dabs") == "9 dabs"
}

test "a sweep up from the trunk dabs each branch once, and hovering dabs none" {
  tab = open_plant()
  point_to(tab, places.on_stem(Game(1), 0, 110.0).at)
  tab.pointer_down()
  wobble = places.on_stem(Game(1), 5, 10.0).at
  for spot in [ring_of(2), wobble, ring_of(6), ring_of(2)] { point_to(tab, spot) }
  tab.pointer_up()
  point_to(tab, ring_of(3))
  expect text_of(tab, "#dabs") == "8 dabs"
}

test "a flick from the trunk to a tip dabs the branch between them too" {
  tab = open_plant()
  point_to(tab, places.on_stem(Game(1), 0, 110.0).at)
  tab.pointer_down()
  point_to(tab, tip_of(5))
  tab.pointer_up()
  expect text_of(tab, "#dabs") == "8 dabs"
}

test "a sweep dabs the same route however few of its branches the pointer is seen on" {
  set_time_limit(120s)
  (stops, route) = each(
    ([0, 0, 3], [1, 3]),
    ([0, 1, 3], [1, 3]),
    ([6, 6, 0], [6, 2]),
    ([4, 0, 5], [4, 1, 2, 5]),
    ([0, 2, 5], [2, 5]),
    // A stray onto a branch of another route isn't a sweep along all that joins them.
    ([4, 4, 5], [4, 5]),
  )
  tab = helpers.paused_plant()
  point_to(tab, ring_of(stops[0]))
  tab.pointer_down()
  for shoot in stops { point_to(tab, ring_of(shoot)) }
  tab.pointer_up()
  expect text_of(tab, "#dabs") == "{10 - route.size} dabs"

  var game = Game(1)
  for shoot in route { game.dab(shoot) }
  for shoot in [1, 3, 5] {
    point_to(tab, ring_of(shoot))
    expect text_of(tab, ".inspector dd:last-child") == "{game.field.percent_share(shoot)}%"
  }
}

test "the eleventh dab is refused, and the page says why for a moment" {
  tab = open_plant()
  for _ in 0..11 { click(tab, ring_of(2)) }
  expect text_of(tab, "#dabs, .caption")
    .starts_with("0 dabs | That takes more scent than you have.")
  wait(3.5s)
  expect text_of(tab, "#dabs") == "3 dabs" and not tab.has_text(css(".caption"), "more scent")
}

test "a trail is refused with one dab left, and the page doesn't say that there are none" {
  tab = open_plant()
  for _ in 0..9 { click(tab, ring_of(2)) }
  for spot in [herd_on(1), tip_of(5)] { click(tab, spot) }
  expect text_of(tab, "#dabs, .caption").starts_with("1 dab | That takes more scent than you have.")
}

test "a trail to a full shoot is refused for three seconds, costs nothing, and lets go of the herd" {
  set_time_limit(120s)
  (tab, game) = (open_plant(), game_at(20 * second))
  tab.click("Start")
  wait(20s)
  tab.click("Pause")
  for shoot in [6, 1] {
    click(tab, places.aphid(game, shoot, 1).ahead(10.0).at, game: game)
  }

  expect helpers.figure(tab, "Aphids here") == "6"
  expect caption(tab) == "That shoot is full. Six aphids is all that fit."
  expect text_of(tab, "#dabs") == "10 dabs" and tab.count(css("canvas.carrying")) == 0
  wait(3s)
  expect caption(tab).starts_with("Paused.")
}

test "a drag from a herd lays a carrying trail for two dabs" {
  tab = open_plant()
  point_to(tab, herd_on(1))
  tab.pointer_down()
  point_to(tab, tip_of(5))
  expect is_asking_where(tab) and text_of(tab, "#dabs") == "10 dabs"
  tab.pointer_up()
  expect not is_asking_where(tab) and text_of(tab, "#dabs") == "8 dabs"
}

test "a click on a herd waits for a second, which can call the move off" {
  (spot, dabs) = each((tip_of(5), "8 dabs"), (herd_on(1), "10 dabs"), (sky, "10 dabs"))
  tab = open_plant()
  click(tab, herd_on(1))
  expect is_asking_where(tab)
  click(tab, spot)
  expect not is_asking_where(tab) and text_of(tab, "#dabs") == dabs
}

test "a drag that ends in the air costs nothing" {
  tab = open_plant()
  point_to(tab, herd_on(1))
  tab.pointer_down()
  point_to(tab, tip_of(5))
  point_to(tab, sky)
  tab.pointer_up()
  expect not is_asking_where(tab) and text_of(tab, "#dabs") == "10 dabs"
}

fn slide_finger_to(tab: BrowserTab, spot: Point) {
  at = helpers.pixel(tab, Game(1), spot)
  tab.finger_move(css("canvas"), at.x, at.y)
}

test "a finger can drag a herd on a phone, and a second that brushes the screen is ignored" {
  tab = helpers.open_window(1, 390, 800)
  touch(tab, herd_on(1))
  touch(tab, ring_of(2), finger: 2)
  tab.finger_up(finger: 2)
  expect is_asking_where(tab) and text_of(tab, "#dabs") == "10 dabs"
  slide_finger_to(tab, tip_of(5))
  tab.finger_up()
  expect text_of(tab, "#dabs") == "8 dabs"
}

test "a drag goes on when the browser cancels some other pointer" {
  tab = open_plant()
  touch(tab, herd_on(1))

  // An event that a test fires comes from the mouse.
  tab.fire_event(css("canvas"), "pointercancel")
  slide_finger_to(tab, tip_of(5))
  tab.finger_up()
  expect text_of(tab, "#dabs") == "8 dabs"
}

test "a drag whose own touch is canceled costs nothing, and the next touch is heard" {
  tab = open_plant()
  touch(tab, herd_on(1))
  tab.cancel_touch()
  expect not is_asking_where(tab)
  tap(tab, ring_of(2))
  expect text_of(tab, "#dabs") == "9 dabs"
}

test "a herd that was picked is forgotten on a new plant" {
  tab = open_plant()
  click(tab, herd_on(1))
  tab.click("New plant")
  expect not is_asking_where(tab)
}
