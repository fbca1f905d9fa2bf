import test_tabs { BrowserTab, css, wait }
import ./helpers { caption, click, herd_on, open_plant, point_to, press_keys, ring_of, text_of }
import ./rules/players { game_at }

with test_tabs

fn workforce(tab: BrowserTab) -> Text { text_of(tab, ".census div:nth-child(-n + 2) > *") }

// The guards and the seconds of alarm on the shoot that's in focus.
fn defenses(tab: BrowserTab) -> Text { tab.texts(css(".inspector dd"))[4..6].join(" | ") }

test "Guard lets go of the herd, starts the season, and posts three of the workers for 20 seconds" {
  set_time_limit(120s)
  tab = open_plant()
  click(tab, herd_on(1))
  tab.click("Guard")
  expect text_of(tab, "#dabs") == "7 dabs" and tab.is_visible("Pause")
  expect caption(tab).starts_with("All is well.")
  tab.press("left")
  expect defenses(tab) == "0 | 20" and text_of(tab, ".inspector dd:last-child") == "99%"
  wait(1s)
  expect workforce(tab) == "Workers | 12 | Guards | 3"
  wait(18.5s)
  expect defenses(tab) == "3 | 1"
  tab.press("right")
  expect defenses(tab) == "0 | 0"
  wait(1.5s)
  expect workforce(tab).ends_with("Guards | 0")
}

test "a refused guard says why and costs nothing, and the report counts the alarms that were laid" {
  set_time_limit(5m)
  tab = open_plant()
  for button in ["Start", "Pause", "Guard"] { tab.click(button) }
  expect caption(tab) == "Pick a herd to guard first."
  press_keys(tab, "left up g")
  expect text_of(tab, "#dabs, .caption") == "10 dabs | There are no aphids there to guard."
  press_keys(tab, "down g g g g")
  expect text_of(tab, "#dabs, .caption").starts_with("1 dab | That takes more scent than you have.")
  expect defenses(tab) == "0 | 20" and tab.is_visible("Resume")

  tab.resize(360, 100)
  press_keys(tab, "f p")
  wait(121s)
  expect text_of(tab, ".harvest :is(dt, dd):last-of-type") == "Alarms laid | 3"
  tab.press("escape")
  tab.click("Guard")
  expect caption(tab) == "The season is over."
}

test "G takes the picked herd before the shoot that's pointed at, and the button takes no other" {
  tab = open_plant()
  press_keys(tab, "p p g")
  expect caption(tab) == "Pick a herd to guard first."
  tab.press("left")
  tab.press_in("Guard", "enter")
  expect text_of(tab, "#dabs, .caption") == "10 dabs | Pick a herd to guard first."

  click(tab, herd_on(1))
  point_to(tab, ring_of(6))
  tab.press("g")
  expect text_of(tab, "#dabs") == "7 dabs" and defenses(tab) == "0 | 0"
  tab.press("g")
  expect text_of(tab, "#dabs") == "4 dabs" and defenses(tab) == "0 | 20"
}

test "a guard that's refused still lets go of the herd" {
  tab = open_plant()
  press_keys(tab, "p p left g g g c g")
  expect caption(tab).starts_with("That takes more scent")
}

test "on a small phone, a finger can pick a herd and press Guard with the whole plant in sight" {
  tab = helpers.open_window(1, 360, 640)
  for box in [tab.bounding_box("Guard"), tab.bounding_box(css("canvas"))] {
    expect box.x >= 0.0
      and box.x + box.width <= 360.0
      and box.y >= 0.0
      and box.y + box.height <= 640.0
  }

  helpers.tap(tab, herd_on(1))
  tab.tap("Guard")
  expect text_of(tab, "#dabs") == "7 dabs"
}

test "the page shows the colony's own figures, at the start and a while in" {
  tab = open_plant()
  expect text_of(tab, "#stored, #dabs, .census dd") == "0 | 10 dabs | 12 | 0 | 8 | 0"
  tab.click("Start")
  wait(24s)
  game = game_at(720)
  (stored, laden) = (game.colony.stored, game.colony.ants.count(it => it.load == :drop))
  aphids = 8 + game.count(:born) - game.count(:eaten) - game.count(:flew_off)
  expect stored > 8 and laden > 0
  expect text_of(tab, "#stored, .census dd")
    == "{stored} | {12 + stored / 8} | 0 | {aphids} | {laden}"
  expect tab.attribute(css(".meter.season"), "aria-valuenow") == "10"
}

test "the legend gives each kind of shoot's time to ripen" {
  expect text_of(open_plant(), ".legend li")
    == "Fresh a drop in 4 s | Firm a drop in 8 s | Woody a drop in 24 s | Wilted no drops"
}

test "the sound stays off once it's turned off" {
  tab = open_plant()
  expect tab.attribute("Sound", "aria-pressed") == "true"
  tab.click("Sound")
  expect tab.stored(:local, "muted") == "true"
  tab.reload()
  expect tab.attribute("Sound", "aria-pressed") == "false"
}
