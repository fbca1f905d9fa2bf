import test_tabs { BrowserTab, wait }
import ./helpers { click, herd_on, open_plant, point_to, text_of, tip_of }

with test_tabs

// On plant 1, the old herd is on shoot 1, whose fork has shoot 3 on the left and 4 on the right.
// The herd of three is on shoot 6, which shares a fork with shoot 5.

const where_to =
  "Where to? Pick a shoot, and ants that come by will carry up to three aphids there."

fn warning_of(percent: Int) -> Text {
  "An older trail will draw some carriers off. About {percent}% will keep to this one."
}

fn caption(tab: BrowserTab) -> Text { text_of(tab, ".caption") }

fn paused_plant() -> BrowserTab {
  tab = open_plant()
  tab.click("Start")
  tab.click("Pause")
  tab
}

fn press_keys(tab: BrowserTab, keys: Str) {
  for key in keys.split(' ') { tab.press(key) }
}

test "pointing a herd across an older trail brings a warning, and costs nothing" {
  tab = paused_plant()
  click(tab, herd_on(1))
  point_to(tab, tip_of(4))
  expect caption(tab) == where_to
  click(tab, tip_of(3))
  click(tab, herd_on(1))
  expect caption(tab) == where_to
  point_to(tab, tip_of(4))
  expect caption(tab) == warning_of(50)

  // Had looking laid any scent to the right, this way would be warned of too.
  point_to(tab, tip_of(3))
  expect caption(tab) == where_to and text_of(tab, "#dabs") == "8 dabs"
}

test "the warning follows the arrows, and keeps up with the scent as it fades" {
  set_time_limit(120s)
  tab = open_plant()
  press_keys(tab, "left c up c down c up right")
  wait(5s)
  expect caption(tab) == warning_of(56)
  wait(15s)
  expect caption(tab) == warning_of(78)
  wait(10s)
  expect caption(tab) == where_to
}

test "there's no warning of an older trail that runs toward the fork" {
  tab = paused_plant()
  for spot in [herd_on(6), herd_on(1), herd_on(1)] { click(tab, spot) }
  point_to(tab, tip_of(5))
  expect caption(tab) == where_to and text_of(tab, "#dabs") == "8 dabs"
}
