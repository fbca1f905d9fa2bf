// The last call, as the page plays it. Times are counted from fall.
import test_tabs { BrowserTab, becomes_true, css, wait }
import ./helpers { caption, click, color, figure, is_reporting, play_to_fall, text_of }
import ./places
import ./rules/calendar { season }
import ./rules/players { game_at }
import ./rules/point { Point }

with test_tabs

const last_call = "Last call! The ants are bringing in the last drops."
const late_row = "Drops brought in at last call"
const stranded_row = "Drops that didn't get home in time"

fn september(tab: BrowserTab) -> Text { text_of(tab, ".months li:last-child b") }

test "with no drop en route, the report opens at fall" {
  set_time_limit(120s)
  tab = play_to_fall(1)
  expect text_of(tab, ".total") == "55 drops stored by fall" and figure(tab, late_row) == "0"
}

test "the report waits for the last drop, which counts for the untended ants too" {
  set_time_limit(120s)
  tab = play_to_fall(42)
  wait(2s)
  expect not is_reporting(tab) and text_of(tab, "#stored, #date") == "58 | September 22"
  expect caption(tab) == last_call
  wait(1.5s)
  expect text_of(tab, ".total, #comparison")
    == "59 drops stored by fall | Left to themselves, the ants would have stored 59. This is your first harvest."
  expect september(tab) == "7" and figure(tab, "Aphids eaten") == "15"
  expect figure(tab, late_row) == "1" and figure(tab, stranded_row) == "0"
}

test "the gauge goes up as each drop comes in, and no worker hatches" {
  set_time_limit(120s)
  tab = play_to_fall(2)
  expect text_of(tab, "#stored") == "63" and figure(tab, "Drops en route") == "2"
  wait(1s)
  expect text_of(tab, "#stored") == "64" and figure(tab, "Drops en route") == "1"
  expect figure(tab, "Workers") == "19"
  wait(4s)
  expect not is_reporting(tab)
  wait(800ms)
  expect text_of(tab, ".total b") == "65" and september(tab) == "3" and figure(tab, late_row) == "2"
}

test "after six seconds the report opens anyway, without the drop that's still out" {
  set_time_limit(120s)
  tab = play_to_fall(7)
  stored = game_at(season, seed: 7).colony.stored + 1
  expect figure(tab, "Drops en route") == "2"
  wait(5.7s)
  expect not is_reporting(tab)
  wait(600ms)
  expect text_of(tab, ".total b") == "{stored}"
  expect text_of(tab, "#comparison").contains("would have stored {stored}.")
  expect figure(tab, late_row) == "1" and figure(tab, stranded_row) == "1"
  expect text_of(tab, "#plant, .total") == "Plant 7 · your best is 56 | 56 drops stored by fall"
}

test "a late drop can beat the best, and the report's two seconds begin when it opens" {
  set_time_limit(120s)
  tab = play_to_fall(42, best: 58)
  expect becomes_true(4s, () => is_reporting(tab))
  expect text_of(tab, "#comparison").ends_with("You beat your best of 58!")
  expect text_of(tab, "#plant") == "Plant 42 · your best is 59"
  for (pause, stays_open) in [(1s, true), (1.5s, false)] {
    wait(pause)
    helpers.click_outside_report(tab)
    expect is_reporting(tab) == stays_open
  }
}

test "a new plant asks first during the last call, and a season that's given up doesn't count" {
  set_time_limit(120s)
  tab = play_to_fall(2)
  wait(2s)
  tab.click("New plant")
  wait(5s)
  expect tab.is_visible("Give up this season?")
  if each(true, false) {
    for button in ["Keep it", "Resume"] { tab.click(button) }
    wait(4s)
    expect text_of(tab, ".total b, #plant") == "Plant 2 · your best is 65 | 65"
  } else {
    tab.click("Give it up")
    wait(7s)
    expect not is_reporting(tab) and tab.is_visible("Start")
    expect not text_of(tab, "#plant").contains("best") and tab.stored(:local, "best") is none
  }
}

test "the browser asks before a reload during the last call" {
  set_time_limit(120s)
  tab = play_to_fall(2)
  wait(2s)
  tab.reload()
  expect tab.browser_messages() == ["Leave site?"] and tab.stored(:local, "best") is none
}

test "the last call can be paused and sped up, and takes no scent" {
  set_time_limit(120s)
  tab = play_to_fall(2)
  wait(2s)
  tab.click("Pause")
  wait(10s)
  expect text_of(tab, "#stored") == "64" and caption(tab) == last_call
  tab.press("left")

  // This branch has no herd, but that isn't the reason that's given.
  for key in ["d", "g", "c"] {
    tab.press(key)
    expect text_of(tab, "#dabs, .caption") == "10 dabs | The season is over."
    wait(3s)
    expect caption(tab) == last_call
  }

  for button in ["Double speed", "Resume"] { tab.click(button) }
  wait(2s)
  expect text_of(tab, ".total b") == "65"
}

test "a picked herd is let go at the last call, and can't be picked again" {
  set_time_limit(120s)
  (tab, game) = (helpers.near_fall(2), game_at(season, seed: 2))
  wait(500ms)
  for expected in ["Where to?", "The season is over."] {
    click(tab, places.aphid(game, 29, 0).ahead(10.0).at, game: game)
    expect caption(tab).starts_with(expected)
    wait(1s)
    expect tab.count(css("canvas.carrying")) == 0
    if expected == "Where to?" { expect caption(tab) == last_call }
  }

  // Nor does the refusal outlast the last call.
  expect becomes_true(1.5s, () => is_reporting(tab))
  expect caption(tab) == "Fall has come."
}

test "on the canvas the last drop goes on down, while the other ants and a flying ladybug keep still" {
  set_time_limit(120s)
  (tab, game) = (play_to_fall(42), game_at(season, seed: 42))

  // The drop comes down shoots 3, 1 and 0, so these spots are on the ants that are elsewhere, and
  // across the ladybug, which is below its perch.
  others = game.colony.ants.filter(it => it.shoot is not 0 | 1 | 3)
  perch = places.on_stem(game, 29, F64(game.field.ladybugs[0].height)).at
  var spots = List.filled_by(30, step => perch + Point { y: 50.0 + 2.0 * F64(step) })
  for worker in others {
    for step in -4..=4 {
      spots.push(places.on_stem(game, worker.shoot, F64(worker.height + 3 * step)).at)
    }
  }

  wait(250ms)
  still = spots.map(spot => color(tab, game, spot))
  expect still.has("#21130f") and still.has("#e3312a")

  // Frames are seven and a half ticks apart, so every other one falls between two ticks.
  for ticks in [15, 22, 30, 37] {
    wait(250ms)
    expect spots.map(spot => color(tab, game, spot)) == still
    ants = game_at(season + ticks, seed: 42).colony.ants
    laden = ants.first_where(it => it.load == :drop) else panic("no ant has a drop")
    jaws = places.on_stem(game, laden.shoot, F64(laden.height) - 12.0)
    expect [-4.0, 0.0, 4.0].any(by => color(tab, game, jaws.aside(by).at) == "#ffc02e")
  }
}

const season_over = "The season is over."

fn close_report(tab: BrowserTab) {
  expect becomes_true(7s, () => is_reporting(tab))
  tab.press("escape")
  expect not is_reporting(tab)
}

test "with the report closed, D, C on a bare shoot and a click on the herd say that it's over" {
  set_time_limit(120s)
  (tab, game) = (play_to_fall(2), game_at(season, seed: 2))
  close_report(tab)
  expect figure(tab, "Aphids") == "1" and game.field.herds[29].size() == 1
  for keys in ["d", "left c", ""] {
    if keys == "" {
      click(tab, places.aphid(game, 29, 0).ahead(10.0).at, game: game)
    }

    helpers.press_keys(tab, keys)
    expect caption(tab) == season_over
    wait(3s)
    expect text_of(tab, "#stored, .caption") == "65 | Fall has come."
  }
}

test "from fall on, every try at a move says that the season is over, wherever the player looks" {
  set_time_limit(5m)
  (tab, game) = (play_to_fall(2), game_at(season, seed: 2))
  resting = each(last_call, "Fall has come.")
  if resting == last_call { tab.click("Pause") } else { close_report(tab) }

  // These are no shoot, the trunk, a bare branch and the last herd.
  (herd, ring) = (places.aphid(game, 29, 0).ahead(10.0).at, places.ring(game, 2))
  for (spot, heading) in [
    (Point { x: 200.0, y: 60.0 }, "Your three moves"),
    (places.on_stem(game, 0, 110.0).at, "Woody trunk"),
    (ring, "Woody stem"),
    (herd, "Fresh tip"),
  ] {
    helpers.point_to(tab, spot, game: game)
    for move in ["d", "c", "g", "click", "tap", "Guard"] {
      expect text_of(tab, ".caption, .inspector h2") == "{resting} | {heading}"
      match move {
        "click" | "tap" if heading == "Your three moves" => continue
        "click" => click(tab, spot, game: game)
        "tap" => helpers.tap(tab, spot, game: game)
        "Guard" => tab.press_in("Guard", "enter")
        else => tab.press(move)
      }

      expect caption(tab) == season_over and tab.count(css("canvas.carrying")) == 0
      wait(3s)
    }
  }

  expect text_of(tab, "#dabs") == "10 dabs"
}
