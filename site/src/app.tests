import test_tabs { css, open_tab, wait }
import ./helpers { caption, open_plant, press_keys, text_of }
import ./rules/players { game_at }

with test_tabs

test "the days pass only while the season runs, and twice as fast at double speed" {
  tab = open_plant()
  wait(2s)
  expect tab.texts(css("#date")) == ["May 1"]
  tab.click("Start")
  wait(6s)
  tab.click("Pause")
  wait(4s)
  expect tab.texts(css("#date")) == ["May 4"]
  tab.click("Double speed")
  tab.click("Resume")
  wait(5.25s)
  expect tab.texts(css("#date")) == ["May 10"]
}

test "the page shows the colony's own figures, at the start and a while in" {
  tab = open_plant()
  expect text_of(tab, "#stored, #dabs, .census dd") == "0 | 10 dabs | 12 | 0 | 8 | 0"
  tab.click("Start")
  wait(24s)
  game = game_at(720)
  (stored, laden) = (game.colony.stored, game.colony.ants.count(it => it.load == :drop))
  aphids = 8 + game.count(:born) - game.count(:eaten) - game.count(:flew_off)
  expect stored > 8 and laden > 0
  expect text_of(tab, "#stored, .census dd")
    == "{stored} | {12 + stored / 8} | 0 | {aphids} | {laden}"
  expect tab.attribute(css(".meter.season"), "aria-valuenow") == "10"
}

test "the legend gives each kind of shoot's time to ripen" {
  expect text_of(open_plant(), ".legend li")
    == "Fresh a drop in 4 s | Firm a drop in 8 s | Woody a drop in 24 s | Wilted no drops"
}

test "the page fits a phone" {
  tab = open_plant()
  tab.resize(360, 740)
  expect not tab.overflows_horizontally(css("html"))
  start = tab.bounding_box("Start")
  expect start.y + start.height <= 740.0
}

test "the caption warns of drops that are about to fall, and of a ladybug" {
  tab = open_plant()
  tab.click("Start")
  wait(2s)
  expect caption(tab).starts_with("All is well.")
  wait(9s)
  expect caption(tab).starts_with("Drops are about to fall.")
  wait(20s)
  expect caption(tab).starts_with("A ladybug!")
}

test "a new plant doesn't get the last one's advice" {
  tab = open_plant()
  tab.click("Start")
  wait(29.5s)
  expect caption(tab).starts_with("A ladybug!")
  for button in ["New plant", "Give it up", "Start"] { tab.click(button) }
  expect caption(tab).starts_with("All is well.")
}

test "a second season starts just as it would on a fresh page, whatever the first left behind" {
  set_time_limit(120s)
  tab = open_plant()
  tab.click("Start")
  wait(each(9.5s, 29.5s))
  press_keys(tab, each("right c", "left c"))
  for button in ["New plant", "Give it up", "Start"] { tab.click(button) }

  fresh = open_tab(tab.address())
  fresh.click("Start")
  expect text_of(tab, "main") == text_of(fresh, "main")
}

test "the sound stays off once it's turned off" {
  tab = open_plant()
  expect tab.attribute("Sound", "aria-pressed") == "true"
  tab.click("Sound")
  tab.reload()
  expect tab.attribute("Sound", "aria-pressed") == "false"
}

test "a season under way isn't given up without asking, and the new plant can be shared" {
  tab = open_plant()
  tab.click("Start")
  wait(4s)
  tab.click("New plant")
  wait(4s)
  tab.click("Keep it")
  expect text_of(tab, "#date, #plant") == "May 3 | Plant 1"

  tab.click("New plant")
  tab.click("Give it up")
  plant = text_of(tab, "#plant")
  expect plant != "Plant 1" and text_of(tab, "#date") == "May 1" and tab.is_visible("Start")
  tab.reload()
  expect text_of(tab, "#plant") == plant
}

test "a reload doesn't throw away a season under way without asking" {
  tab = open_plant()
  tab.click("Start")
  wait(2s)
  tab.reload()
  expect tab.browser_messages() == ["Leave site?"]
}

test "the browser asks before a reload if a season is under way, and only then" {
  set_time_limit(120s)
  tab = open_plant()
  presses: List<Str> = each([], ["Start"], ["Start", "Pause"], ["Start", "New plant", "Give it up"])
  for button in presses { tab.click(button) }
  is_under_way = not tab.is_visible("Start")
  tab.reload()
  expect tab.browser_messages() == if is_under_way { ["Leave site?"] } else { [] }
}

test "an address with no such plant gets some other" {
  tab = open_tab(each("/", "/?plant=0", "/?plant=1000", "/?plant=fern"))
  expect text_of(tab, "#plant").starts_with("Plant ") and tab.is_visible("Start")
}

test "the address names the plant from the start, so that it can be shared or reloaded" {
  tab = open_tab(each("/", "/?plant=7", "/?plant=0", "/?plant=fern"))
  plant = text_of(tab, "#plant")
  expect tab.address() == plant.replace("Plant ", "/?plant=")
  tab.reload()
  expect text_of(tab, "#plant") == plant
}

test "pressing things at random breaks nothing" {
  set_time_limit(120s)
  tab = open_plant()
  tab.resize(360, 640)
  expect tab.run_random_steps(40) succeeds
}
