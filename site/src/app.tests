import test_tabs { css, open_tab, wait }

with test_tabs

test "the days pass only while the season runs, and twice as fast at double speed" {
  tab = open_tab("/?plant=1")
  tab.set_frame_rate(4)
  wait(2s)
  expect tab.texts(css("#date")) == ["May 1"]
  tab.click("Start")
  wait(6s)
  tab.click("Pause")
  wait(4s)
  expect tab.texts(css("#date")) == ["May 4"]
  tab.click("Double speed")
  tab.click("Resume")
  wait(5.25s)
  expect tab.texts(css("#date")) == ["May 10"]
}
