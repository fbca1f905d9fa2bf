// Nothing round the canvas is cut off or printed over anything else.
import test_tabs { BoundingBox, BrowserTab, css }
import ./helpers { game_at, open_window, ring_of, text_of }

with test_tabs

fn bottom(box: BoundingBox) -> F64 { box.y + box.height }

test "on a touch screen that's held sideways, the moves and a shoot's figures end above the legend" {
  (width, height) = each((1024, 768), (1180, 820), (844, 390))
  tab = open_window(1, width, height)
  guard = tab.bounding_box(css(".inspector p", showing: "Pick a herd and press Guard."))
  expect bottom(guard) <= tab.bounding_box(css(".legend")).y

  helpers.tap(tab, game_at(0), ring_of(2))
  expect text_of(tab, ".inspector h2") == "Firm stem"
  for part in [".inspector .facts", ".inspector small"] {
    expect bottom(tab.bounding_box(css(part))) <= tab.bounding_box(css(".legend")).y
  }
}
