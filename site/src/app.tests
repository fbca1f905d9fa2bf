import test_tabs { css, open_tab, wait }
import ./helpers { open_plant, press_keys, text_of }

with test_tabs

test "the days pass only while the season runs, and twice as fast at double speed" {
  tab = open_plant()
  wait(2s)
  expect tab.texts(css("#date")) == ["May 1"]
  tab.click("Start")
  wait(6s)
  tab.click("Pause")
  wait(4s)
  expect tab.texts(css("#date")) == ["May 4"]
  tab.click("Double speed")
  tab.click("Resume")
  wait(5.25s)
  expect tab.texts(css("#date")) == ["May 10"]
}

test "a hidden tab's season waits, and goes on by itself once the tab is shown" {
  tab = open_plant()
  tab.click("Start")
  wait(4s)
  tab.hide()
  wait(1m)
  tab.show()
  wait(250ms)
  expect text_of(tab, "#date") == "May 3"
  wait(2s)
  expect text_of(tab, "#date") == "May 4"
}

test "a second season starts just as it would on a fresh page, whatever the first left behind" {
  set_time_limit(120s)
  tab = open_plant()
  tab.click("Start")
  wait(each(9.5s, 29.5s))
  press_keys(tab, each("right c", "left c"))
  for button in ["New plant", "Give it up", "Start"] { tab.click(button) }

  fresh = open_tab(tab.address())
  fresh.click("Start")
  expect text_of(tab, "main") == text_of(fresh, "main")
}

test "a season under way isn't given up without asking, and the new plant can be shared" {
  tab = open_plant()
  tab.click("Start")
  wait(4s)
  tab.click("New plant")
  wait(4s)
  tab.click("Keep it")
  expect text_of(tab, "#date, #plant") == "May 3 | Plant 1"

  tab.click("New plant")
  tab.click("Give it up")
  plant = text_of(tab, "#plant")
  expect plant != "Plant 1" and text_of(tab, "#date") == "May 1" and tab.is_visible("Start")
  tab.reload()
  expect text_of(tab, "#plant") == plant
}

test "the browser asks before a reload if a season is under way, and only then" {
  set_time_limit(120s)
  tab = open_plant()
  presses: List<Str> = each([], ["Start"], ["Start", "Pause"], ["Start", "New plant", "Give it up"])
  for button in presses { tab.click(button) }
  is_under_way = not tab.is_visible("Start")
  tab.reload()
  expect tab.browser_messages() == if is_under_way { ["Leave site?"] } else { [] }
}

test "an address with no such plant gets some other" {
  tab = open_tab(each("/", "/?plant=0", "/?plant=1000", "/?plant=fern"))
  expect text_of(tab, "#plant").starts_with("Plant ") and tab.is_visible("Start")
}

test "the address names the plant from the start, so that it can be shared or reloaded" {
  tab = open_tab(each("/", "/?plant=7", "/?plant=0", "/?plant=fern"))
  plant = text_of(tab, "#plant")
  expect tab.address() == plant.replace("Plant ", "/?plant=")
  tab.reload()
  expect text_of(tab, "#plant") == plant
}

test "pressing things at random breaks nothing" {
  set_time_limit(120s)
  tab = open_plant()
  tab.resize(360, 640)
  expect tab.run_random_steps(40) succeeds
}
