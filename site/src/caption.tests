import test_tabs { BrowserTab, wait }
import ./helpers {
  caption, click, herd_on, open_plant, paused_plant, point_to, press_keys, tap, text_of, tip_of,
}
import ./rules/game { Game }

with test_tabs

// On plant 1, the old herd is on shoot 1, whose fork has shoot 3 on the left and 4 on the right.
// The herd of three is on shoot 6, which shares a fork with shoot 5.

const where_to = "Where to? Pick a shoot to carry up to three aphids there, or press Guard."

fn warning_of(percent: Int) -> Text {
  "An older trail will draw some carriers off. About {percent}% will keep to this one."
}

test "pointing a herd across an older trail brings a warning, and costs nothing" {
  tab = paused_plant()
  click(tab, herd_on(1))
  point_to(tab, tip_of(4))
  expect caption(tab) == where_to
  click(tab, tip_of(3))
  click(tab, herd_on(1))
  expect caption(tab) == where_to
  point_to(tab, tip_of(4))
  expect caption(tab) == warning_of(50)

  // Had looking laid any scent to the right, this way would be warned of too.
  point_to(tab, tip_of(3))
  expect caption(tab) == where_to and text_of(tab, "#dabs") == "8 dabs"
}

test "the warning follows the arrows, and keeps up with the scent as it fades" {
  set_time_limit(120s)
  tab = open_plant()
  press_keys(tab, "left c up c down c up right")
  wait(5s)
  expect caption(tab) == warning_of(56)
  wait(15s)
  expect caption(tab) == warning_of(78)
  wait(10s)
  expect caption(tab) == where_to
}

test "there's no warning of an older trail that runs toward the fork" {
  tab = paused_plant()
  for spot in [herd_on(6), herd_on(1), herd_on(1)] { click(tab, spot) }
  point_to(tab, tip_of(5))
  expect caption(tab) == where_to and text_of(tab, "#dabs") == "8 dabs"
}

test "after a trail is laid by taps, its warning stays for three seconds" {
  tab = paused_plant()
  for spot in [herd_on(1), tip_of(3)] { tap(tab, spot) }
  expect caption(tab).starts_with("Paused.")
  for spot in [herd_on(1), tip_of(4)] { tap(tab, spot) }
  wait(2.9s)
  expect caption(tab) == warning_of(50)
  wait(100ms)
  expect caption(tab).starts_with("Paused.") and text_of(tab, "#dabs") == "6 dabs"

  // A trail's arrows have their full color only at its full strength.
  expect helpers.has_arrows(tab, 3) and helpers.has_arrows(tab, 4)
}

// Sends the old herd to the left tip and then to the right, and leaves the arrows on the right.
const cross_trails = "left c up c down c up right c"

test "a warning that stays keeps its figure, and outlasts a dab and double speed" {
  tab = open_plant()
  press_keys(tab, "f {cross_trails} d")
  wait(2.9s)
  expect caption(tab) == warning_of(50)
  wait(100ms)
  expect not caption(tab).starts_with("An older trail")
}

test "a second warning gets its own three seconds" {
  tab = paused_plant()
  press_keys(tab, cross_trails)
  wait(2s)
  press_keys(tab, "down c up c")
  wait(2.9s)
  expect caption(tab) == warning_of(50)
}

type Ending = no_herd | no_scent | key_pick | click_pick | new_plant

test "a refusal, picking a herd or a new season ends the warning for good" {
  set_time_limit(120s)
  tab = paused_plant()
  press_keys(tab, cross_trails)
  expect caption(tab) == warning_of(50)
  (ending, expected) = each(
    (Ending.no_herd, "There are no aphids there"),
    (Ending.no_scent, "That takes more scent"),
    (Ending.key_pick, "Paused."),
    (Ending.click_pick, "Paused."),
    (Ending.new_plant, "The ants are stuck"),
  )
  match ending {
    :no_herd => tab.press("c")
    // This trail would be warned of, but there's only one dab left to lay it with.
    :no_scent => press_keys(tab, "d d d d d down c up c")
    :key_pick => press_keys(tab, "down c escape")
    :click_pick => for _ in 0..2 { click(tab, herd_on(1)) }
    :new_plant => for button in ["New plant", "Give it up"] { tab.click(button) }
  }

  expect caption(tab).starts_with(expected)
}

test "fall ends the warning" {
  set_time_limit(120s)
  tab = open_plant(seed: 42)
  helpers.play_unseen(tab, 119s)

  // The only herd that's left by now is on shoot 29. It's sent across its fork, and then down.
  for shoot in Game(42).field.plant.tree.way_down(29).reversed()[1..] {
    press_keys(tab, if shoot % 2 == 1 { "up" } else { "up right" })
  }

  press_keys(tab, "c right c left c down c")
  expect caption(tab).starts_with("An older trail")
  wait(1.5s)
  expect caption(tab).starts_with("Last call!")
  wait(1.5s)
  tab.press("escape")
  expect caption(tab) == "Fall has come."
}

test "the caption warns of drops that are about to fall, and of a ladybug" {
  tab = open_plant()
  tab.click("Start")
  wait(2s)
  expect caption(tab).starts_with("All is well.")
  wait(9s)
  expect caption(tab).starts_with("Drops are about to fall.")
  wait(20s)
  expect caption(tab).starts_with("A ladybug!")
}

test "a new plant doesn't get the last one's advice" {
  tab = open_plant()
  tab.click("Start")
  wait(29.5s)
  expect caption(tab).starts_with("A ladybug!")
  for button in ["New plant", "Give it up", "Start"] { tab.click(button) }
  expect caption(tab).starts_with("All is well.")
}

const press_guard = "A ladybug! Pick that herd and press Guard."
const no_guard = "No guard has come. Dab the forks below that herd."

test "advice on a ladybug goes as soon as its herd has guards" {
  set_time_limit(120s)
  tab = open_plant()
  helpers.play_unseen(tab, 15.25s)
  expect caption(tab) == press_guard
  press_keys(tab, "f left g")
  wait(250ms)
  expect caption(tab).starts_with("Drops are about to fall.")
}

test "alarm that no ant has come to asks for dabs, until they bring a guard" {
  set_time_limit(120s)
  tab = open_plant(seed: 42)
  helpers.play_unseen(tab, 25.5s)
  press_keys(tab, "f right up right g")
  expect caption(tab) == no_guard
  is_dabbed = each(false, true)
  if is_dabbed { press_keys(tab, "d d down d d d") }
  wait(5s)
  expect (caption(tab) == no_guard) == (not is_dabbed) and caption(tab) != press_guard
}

test "the call for guards replaces other advice within a second" {
  set_time_limit(120s)
  tab = open_plant(seed: 3)
  helpers.play_unseen(tab, 13.5s)
  press_keys(tab, "f right up right g")

  // This advice has three and a half seconds still to run, and the ladybug is seen in two.
  expect caption(tab).starts_with("Drops are about to fall.")
  wait(3s)
  expect caption(tab) == no_guard
}

const no_aphids = "No aphids are left. A new one will arrive unless fall comes first."

fn aphids(tab: BrowserTab) -> Text { text_of(tab, ".census div:nth-child(3) dd") }

test "while no aphid is left the caption says so, unless there's a pause or a refusal to tell of" {
  set_time_limit(120s)
  tab = open_plant(seed: 15)
  helpers.play_unseen(tab, 93s)
  expect text_of(tab, "#date") == "August 20" and aphids(tab) == "0"
  expect caption(tab) == no_aphids
  tab.click("Pause")
  expect caption(tab) == "Paused. You can still look around and lay scent."
  tab.click("Resume")
  expect caption(tab) == no_aphids
  tab.press("g")
  expect caption(tab) == "Pick a herd to guard first."
  wait(3s)
  expect caption(tab) == no_aphids
  wait(4.5s)
  expect text_of(tab, "#date") == "August 29" and aphids(tab) == "1"
  expect caption(tab).starts_with("All is well.")
  wait(24s)
  expect text_of(tab, ".total b") == "59"
}

// Plant 1 is bare from tick 6218 to 6287, and plant 13 for just tick 5408, between two frames.
test "advice goes with the last aphid, and doesn't come back with the next" {
  set_time_limit(120s)
  (seed, time, bare_frames) = each((1, 103.5s, 5), (13, 90s, 0))
  tab = open_plant(seed: seed)
  helpers.play_unseen(tab, time)
  expect aphids(tab) == "1" and caption(tab) == press_guard
  for _ in 0..bare_frames {
    wait(250ms)
    expect aphids(tab) == "0" and caption(tab) == no_aphids
  }

  wait(250ms)
  expect aphids(tab) == "1" and caption(tab).starts_with("All is well.")
}
