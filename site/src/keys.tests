import test_tabs { BrowserTab, wait }
import ./helpers { caption, open_plant, press_keys, text_of }

with test_tabs

// Presses each key, and returns the kind of shoot that's in focus and its number of aphids.
fn after(tab: BrowserTab, presses: Str) -> Text {
  press_keys(tab, presses)
  text_of(tab, ".inspector h2, .inspector dd:first-of-type")
}

test "the arrows walk the plant, and stop at its ends" {
  tab = open_plant()
  expect after(tab, "up") == "Firm stem | 5"
  expect after(tab, "right") == "Firm stem | 0"
  expect after(tab, "up right up") == "Fresh tip | 3"
  expect after(tab, "left") == "Fresh tip | 0"
  expect after(tab, "down down down") == "Woody trunk | 0"
}

test "the ants carry three aphids along a trail that's laid by keys" {
  tab = open_plant()
  expect after(tab, "left c right up c") == "Fresh tip | 0" and text_of(tab, "#dabs") == "8 dabs"
  wait(10s)
  expect after(tab, "p") == "Fresh tip | 3" and tab.is_visible("Resume")
  expect after(tab, "down left") == "Firm stem | 2"
}

test "a slip of the keys costs nothing, and D then dabs" {
  tab = open_plant()
  press_keys(tab, "d c right c")
  expect caption(tab) == "There are no aphids there to carry."
  press_keys(tab, "left c escape up c")
  expect text_of(tab, "#dabs") == "10 dabs" and tab.is_visible("Start")
  press_keys(tab, "d")
  expect text_of(tab, "#dabs, .inspector dd:last-child") == "9 dabs | 98%"
}

test "holding D down dabs once" {
  tab = open_plant()
  tab.press("right")
  tab.key_down("d")
  for _ in 0..12 { tab.key_repeat("d") }
  tab.key_up("d")
  expect text_of(tab, "#dabs") == "9 dabs"
}

test "a key that's held does its job once, apart from the arrows" {
  set_time_limit(120s)
  command = commands[each(0..commands.size)]
  if command.id is :look(_) { return }
  tab = open_plant()
  tab.press("left")
  tab.key_down(command.keys)
  once = tab.screen()
  tab.key_repeat(command.keys)
  expect tab.screen() == once
}

test "an arrow that's held keeps going" {
  tab = open_plant()
  tab.key_down("up")
  tab.key_repeat("up")
  expect text_of(tab, ".inspector h2") == "Fresh tip"
}

test "Escape calls off a carry, and then brings back the instructions" {
  tab = open_plant()
  expect after(tab, "left c escape") == "Firm stem | 5"
  expect after(tab, "escape") == "Your three moves"
}
