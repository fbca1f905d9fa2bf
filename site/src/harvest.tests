import test_tabs { BrowserTab, becomes_true, css, wait }
import ./helpers {
  click, click_outside_report, herd_on, is_reporting, near_fall, open_plant, ring_of, text_of,
  tip_of,
}
import ./places
import ./rules/calendar { season }
import ./rules/game { Game }
import ./rules/players { game_at, play_on }

with test_tabs

test verdict {
  149 => "A hungry winter"
  150 => "Enough to get by"
  274 => "Enough to get by"
  275 => "A snug winter"
  399 => "A snug winter"
  400 => "A fat queen"
  499 => "A fat queen"
  500 => "The envy of the meadow"
}

test "a whole season ends in a report that adds up, and the best is kept" {
  set_time_limit(5m)
  tab = open_plant()
  tab.resize(360, 640)
  tab.store(:local, "best", "20")
  for spot in [herd_on(1), tip_of(5), ring_of(2)] { click(tab, spot) }
  tab.click("Double speed")
  wait(124s)

  var game = Game(1)
  game.lay_trail(1, 5)
  game.dab(2)
  var months = List<Int>()
  for days in [31, 30, 31, 31, 21] {
    play_on(edit game, days * calendar.day)
    months.push(game.colony.stored - months.sum())
  }

  play_on(edit game, calendar.last_call)
  late = game.colony.stored - months.sum()
  months[4] += late

  (stored, untended) = (game.colony.stored, game_at(season + calendar.last_call).colony.stored)
  expect stored > untended
  expect text_of(tab, ".harvest h2, .total") == "{verdict(stored)} | {stored} drops stored by fall"
  expect text_of(tab, "#comparison")
    == "Left to themselves, the ants would have stored {untended}. You beat your best of 20!"
  expect tab.texts(css(".months b")) == months.map(drops => "{drops}")
  last_bar = tab.bounding_box(css(".months li:last-child span"))
  expect last_bar.height.is_near(80.0 * F64(months[4]) / F64(months.max() else 0), 1.0)

  spilled = game.count(:spilled)
  stranded = game.count(:milked) - stored - spilled
  tallies = [
    game.count(:dripped),
    spilled,
    late,
    stranded,
    3,
    game.count(:eaten),
    game.count(:routed),
    0,
  ]
  expect tab.texts(css(".harvest dd")) == tallies.map(count => "{count}")

  tab.press("escape")
  expect tab.count(css(".harvest")) == 0 and text_of(tab, "#date") == "September 22"
  tab.click("Harvest")
  tab.click("Same plant again")
  expect text_of(tab, "#stored, #date, #plant") == "0 | May 1 | Plant 1 · your best is {stored}"
  tab.reload()
  expect text_of(tab, "#plant") == "Plant 1 · your best is {stored}"
}

test "README.md's season, with one drag as the lessons teach it, stores 110 drops" {
  set_time_limit(120s)
  tab = open_plant()
  helpers.point_to(tab, herd_on(1))
  tab.pointer_down()
  helpers.point_to(tab, tip_of(4))
  tab.pointer_up()
  tab.click("Double speed")
  tab.resize(360, 100)
  wait(124s)
  expect text_of(tab, ".total") == "110 drops stored by fall"
  expect text_of(tab, "#comparison").contains("would have stored 55.")
}

test "one trail and three dabs before the first tick nearly treble plant 1's harvest" {
  set_time_limit(120s)
  tab = helpers.paused_plant()
  for spot in [herd_on(1), tip_of(4), ring_of(2), ring_of(2), ring_of(6)] { click(tab, spot) }
  tab.resize(360, 100)
  helpers.press_keys(tab, "f p")
  wait(124s)
  expect text_of(tab, ".harvest h2, .total") == "Enough to get by | 155 drops stored by fall"
  expect text_of(tab, "#comparison").contains("would have stored 55.")
  expect text_of(tab, ".months b") == "71 | 46 | 21 | 11 | 6"
}

test "a tie doesn't beat the best, P reopens the report, and a new plant then doesn't ask" {
  set_time_limit(120s)
  tab = near_fall(42, best: 59)
  wait_for_report(tab)
  expect text_of(tab, "#comparison")
    == "Left to themselves, the ants would have stored 59. Your best is 59."
  for (key, is_open) in [("escape", false), ("p", true), ("escape", false)] {
    tab.press(key)
    expect is_reporting(tab) == is_open
  }

  tab.click("New plant")
  expect text_of(tab, "#stored, #date") == "0 | May 1" and tab.is_visible("Start")
  expect not text_of(tab, "#plant").starts_with("Plant 42 ")
}

test "a poorer season doesn't replace the best" {
  set_time_limit(5m)
  tab = open_plant()
  tab.resize(360, 640)
  tab.store(:local, "best", "480")
  tab.click("Double speed")
  tab.click("Start")
  wait(123s)
  expect text_of(tab, "#comparison").ends_with("Your best is 480.")
  tab.click("Another plant")
  plant = text_of(tab, "#plant")
  expect plant.ends_with("your best is 480") and not plant.starts_with("Plant 1 ")
}

// Plant 42's last call takes a second and a half at double speed.
fn wait_for_report(tab: BrowserTab) {
  expect not is_reporting(tab) and becomes_true(3.5s, () => is_reporting(tab))
}

test "a last dab doesn't close the report, but a later click does, and reopened it answers at once" {
  set_time_limit(120s)
  tab = near_fall(42)
  wait_for_report(tab)
  wait(500ms)
  click_outside_report(tab)
  expect is_reporting(tab)
  tab.click("Another plant")
  expect text_of(tab, ".total") == "59 drops stored by fall"
  wait(2.5s)
  click_outside_report(tab)
  expect not is_reporting(tab)
  tab.click("Harvest")
  tab.click("Same plant again")
  expect text_of(tab, "#date") == "May 1"
}

test "a press on a branch that's held into fall doesn't close the report" {
  set_time_limit(120s)
  tab = near_fall(42)
  game = game_at(season - 60, seed: 42)
  helpers.point_to(tab, places.ring(game, 1), game: game)
  tab.pointer_down()
  expect text_of(tab, "#dabs") == "9 dabs"
  wait_for_report(tab)
  wait(3s)
  tab.point_at(css(".harvest"), -100.0, 200.0)
  tab.pointer_up()
  expect is_reporting(tab)
}

type Pointer = mouse | finger
type Aim = outside | same_plant | another_plant

fn put_down(tab: BrowserTab, pointer: Pointer, aim: Aim) {
  (target, x) = match aim {
    :outside => (css(".harvest"), -100.0)
    :same_plant => (css(".harvest button:first-child"), 20.0)
    :another_plant => (css(".harvest button:last-child"), 20.0)
  }

  if pointer == :finger { return tab.finger_down(target, x, 15.0) }
  tab.point_at(target, x, 15.0)
  tab.pointer_down()
}

fn lift(tab: BrowserTab, pointer: Pointer) {
  if pointer == :finger { tab.finger_up() } else { tab.pointer_up() }
}

test "no press that begins in the report's first two seconds does anything, and the next one does" {
  set_time_limit(5m)
  (pointer, aim) = (each(Pointer.mouse, :finger), each(Aim.outside, :same_plant, :another_plant))
  tab = near_fall(42)
  wait_for_report(tab)
  report = text_of(tab, "main")

  // The last of these begins with 50 ms to go, and ends well after.
  for (pause, hold) in [(0ms, 0ms), (500ms, 100ms), (900ms, 300ms), (150ms, 400ms)] {
    wait(pause)
    put_down(tab, pointer, aim)
    wait(hold)
    lift(tab, pointer)
    expect is_reporting(tab) and text_of(tab, "main") == report
  }

  put_down(tab, pointer, aim)
  lift(tab, pointer)
  expect not is_reporting(tab)
  expect text_of(tab, "#date") == if aim == :outside { "September 22" } else { "May 1" }
  expect text_of(tab, "#plant").starts_with("Plant 42 ") == (aim != :another_plant)
}

test "an early press does nothing however long it's held, even if another comes and goes" {
  set_time_limit(5m)
  tab = near_fall(42)
  wait_for_report(tab)
  put_down(tab, :mouse, each(Aim.outside, :another_plant))
  wait(10s)
  if each(false, true) { tab.tap(css(".total")) }
  lift(tab, :mouse)
  expect is_reporting(tab)
}

test "the keys work the report at once, and so does a click if it has been reopened" {
  set_time_limit(5m)
  tab = near_fall(42)
  wait_for_report(tab)
  click_outside_report(tab)
  if each(false, true) {
    tab.press("escape")
    expect not is_reporting(tab)
    tab.click("Harvest")
    tab.click("Same plant again")
  } else {
    tab.press_in("Same plant again", "enter")
  }

  expect text_of(tab, "#date") == "May 1"
}

test "a finger that's held into fall spoils neither the report nor the next season" {
  set_time_limit(5m)
  tab = near_fall(42)
  tab.finger_down(css("canvas"), 100.0, 400.0)
  wait_for_report(tab)
  wait(3s)
  tab.finger_up()
  tab.tap("Same plant again")
  helpers.tap(tab, places.ring(Game(42), 2), game: Game(42))
  expect text_of(tab, "#dabs") == "9 dabs"

  // The next report holds off a click just as the first did.
  tab.resize(360, 100)
  wait(119s)
  tab.resize(1280, 800)
  wait_for_report(tab)
  click_outside_report(tab)
  expect is_reporting(tab)
}
