import test_tabs { css, wait }
import ./helpers { click, game_at, herd_on, open_plant, ring_of, text_of, tip_of }
import ./rules/calendar { season }

with test_tabs

expect verdict(149) == "A hungry winter" and verdict(500) == "The envy of the meadow"

test "a whole season ends in a report that adds up, and the best is kept" {
  set_time_limit(5m)
  tab = open_plant()
  tab.resize(360, 640)
  tab.store(:local, "best", "20")
  for spot in [herd_on(1), tip_of(5), ring_of(2)] { click(tab, spot) }
  tab.click("Double speed")
  wait(121s)

  var game = game_at(0)
  game.lay_trail(1, 5)
  game.dab(2)
  var months = List<Int>()
  for days in [31, 30, 31, 31, 21] {
    for _ in 0..days * calendar.day { _ = game.advance() }
    months.push(game.colony.stored - months.sum())
  }

  (stored, untended) = (game.colony.stored, game_at(season).colony.stored)
  expect stored > untended
  expect text_of(tab, ".harvest h2, .total") == "{verdict(stored)} | {stored} drops stored by fall"
  expect text_of(tab, "#comparison")
    == "Left to themselves, the ants would have stored {untended}. You beat your best of 20!"
  expect tab.texts(css(".months b")) == months.map(drops => "{drops}")
  last_bar = tab.bounding_box(css(".months li:last-child span"))
  expect last_bar.height.is_near(80.0 * F64(months[4]) / F64(months.max() else 0), 1.0)

  spilled = game.count(:spilled)
  stranded = game.count(:milked) - stored - spilled
  tallies = [game.count(:dripped), spilled, stranded, 3, game.count(:eaten), game.count(:routed)]
  expect tab.texts(css(".harvest dd")) == tallies.map(count => "{count}")

  tab.press("escape")
  expect tab.count(css(".harvest")) == 0 and text_of(tab, "#date") == "September 22"
  tab.click("Harvest")
  tab.click("Same plant again")
  expect text_of(tab, "#stored, #date, #plant") == "0 | May 1 | Plant 1 · your best is {stored}"
  tab.reload()
  expect text_of(tab, "#plant") == "Plant 1 · your best is {stored}"
}

test "a poorer season doesn't replace the best" {
  set_time_limit(5m)
  tab = open_plant()
  tab.resize(360, 640)
  tab.store(:local, "best", "480")
  tab.click("Double speed")
  tab.click("Start")
  wait(121s)
  expect text_of(tab, "#comparison").ends_with("Your best is 480.")
  tab.click("Another plant")
  plant = text_of(tab, "#plant")
  expect plant.ends_with("your best is 480") and not plant.starts_with("Plant 1 ")
}
