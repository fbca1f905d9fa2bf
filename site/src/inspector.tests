import test_tabs { wait }
import ./helpers { caption, click, figure, herd_on, open_plant, point_to, ring_of, sky, text_of }
import ./places
import ./rules/game { Game }

with test_tabs

test "pointing at a shoot tells its herd, its sap and its odds" {
  tab = open_plant()

  // The roots give 24, half goes each way, and five aphids on the left leave 7 for two tips.
  for (shoot, facts) in [
    (1, "Firm stem | 5 | 12.0 | 7.0 | 100% | 0 | 0 | 99%"),
    (2, "Firm stem | 0 | 12.0 | 12.0 | 100% | 0 | 0 | 1%"),
    (3, "Fresh tip | 0 | 3.5 | 3.5 | 100% | 0 | 0 | 50%"),
    (6, "Fresh tip | 3 | 6.0 | 3.0 | 100% | 0 | 0 | 50%"),
  ] {
    point_to(tab, ring_of(shoot))
    expect text_of(tab, ".inspector h2, .inspector dd") == facts
  }

  point_to(tab, sky)
  expect text_of(tab, ".inspector h2") == "Your three moves"
}

test "it takes two dabs to outbid the old route" {
  tab = helpers.paused_plant()

  // These are 3900² and then 7400², against the old route's 6400².
  for percent in ["28%", "57%"] {
    click(tab, ring_of(2))
    expect text_of(tab, ".inspector dd:last-child") == percent
  }
}

test "a click on the trunk shows its sap and no odds, and neither dabs nor starts the season" {
  tab = open_plant()
  click(tab, places.on_stem(Game(1), trunk, 110.0).at)
  wait(2s)
  expect text_of(tab, "#date, #dabs, .inspector h2") == "May 1 | 10 dabs | Woody trunk"
  expect figure(tab, "Sap arriving") == "24.0" and figure(tab, "Sap left above them") == "24.0"
  expect not tab.is_visible("Ants that turn this way")
  point_to(tab, ring_of(2))
  expect tab.is_visible("Ants that turn this way")
}

test "a tip that's crowded with six has no sap left, and the panel and the caption both warn of it" {
  set_time_limit(120s)
  tab = open_plant()
  for shoot in [1, 6] { click(tab, herd_on(shoot)) }
  expect text_of(tab, ".inspector .danger") == ""
  wait(12s)
  rows = ["Aphids here", "Sap arriving", "Sap left above them", "Health"]
  expect rows.map(row => figure(tab, row)) == ["6", "6.0", "0.0", "58%"]
  expect text_of(tab, ".inspector .danger") == "0.0"
  expect caption(tab) == "An overgrazed shoot wilts. Drag from its herd to an empty fresh tip."
}
