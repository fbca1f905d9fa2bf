import test_tabs
import ./helpers { click, open_plant, point_to, ring_of, sky, text_of }

with test_tabs

test "pointing at a shoot tells its herd, its sap and its odds" {
  tab = open_plant()

  // The roots give 24, half goes each way, and five aphids on the left leave 7 for two tips.
  for (shoot, facts) in [
    (1, "Firm stem | 5 | 12.0 | 7.0 | 100% | 0 | 0 | 99%"),
    (2, "Firm stem | 0 | 12.0 | 12.0 | 100% | 0 | 0 | 1%"),
    (3, "Fresh tip | 0 | 3.5 | 3.5 | 100% | 0 | 0 | 50%"),
    (6, "Fresh tip | 3 | 6.0 | 3.0 | 100% | 0 | 0 | 50%"),
  ] {
    point_to(tab, ring_of(shoot))
    expect text_of(tab, ".inspector h2, .inspector dd") == facts
  }

  point_to(tab, sky)
  expect text_of(tab, ".inspector h2") == "Your three moves"
}

test "it takes two dabs to outbid the old route" {
  tab = helpers.paused_plant()

  // These are 3900² and then 7400², against the old route's 6400².
  for percent in ["28%", "57%"] {
    click(tab, ring_of(2))
    expect text_of(tab, ".inspector dd:last-child") == percent
  }
}
