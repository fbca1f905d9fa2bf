// Nothing round the canvas is cut off or printed over anything else.
import test_tabs { BoundingBox, BrowserTab, css, wait }
import ./advice { Trouble }
import ./camera
import ./helpers { caption, open_plant, open_window, press_keys, ring_of, text_of }

with test_tabs

// The smallest windows that the game is played in, common ones, and those on either side of where
// the layout changes. A square window counts as upright.
const upright = [(360, 640), (390, 844), (480, 640), (481, 640), (640, 640), (896, 897)]
const squarish = [(641, 640), (720, 640), (792, 640), (793, 640), (897, 1080)]
const sideways = [(844, 390), (1024, 768), (1280, 640), (1366, 650), (1920, 1080)]

fn in_every_window(tab: BrowserTab, look: fn()) {
  for (width, height) in upright[..] + squarish[..] + sideways[..] {
    tab.resize(width, height)
    look()
  }
}

fn bottom(box: BoundingBox) -> F64 { box.y + box.height }
fn right(box: BoundingBox) -> F64 { box.x + box.width }

fn holds(outer: BoundingBox, inner: BoundingBox) -> Bool {
  outer.x <= inner.x
    and right(inner) <= right(outer)
    and outer.y <= inner.y
    and bottom(inner) <= bottom(outer)
}

// Each of this element's children holds all that's in it, and is clear of the others.
fn expect_parts_apart(tab: BrowserTab, parent: Str) {
  parts = tab.bounding_boxes(css("{parent} > *"))
  for i, part in parts {
    expect not parts[..i].any(it => it.overlaps(part))
    child = "{parent} > :nth-child({i + 1})"

    // A line's letters may have more room than the line, so it's the blocks that are measured.
    for inner in tab.bounding_boxes(css("{child}, {child} :not(b, small, span)")) {
      expect holds(part, inner)
    }
  }

  expect not tab.overflows_horizontally(css("html, {parent}, {parent} > *"))
}

test "the page fits a phone" {
  tab = open_plant()
  tab.resize(360, 740)
  expect not tab.overflows_horizontally(css("html"))
  start = tab.bounding_box("Start")
  expect start.y + start.height <= 740.0
}

// labels.tests tries canvases from these two sizes up.
test "in any window, the canvas is at least 329 by 451, or 532 by 339 if the window is low" {
  set_time_limit(120s)
  tab = open_window(1, 1280, 800, is_touch: each(true, false))
  in_every_window(tab, () => {
    (page, canvas) = (tab.bounding_box(css("html")), tab.bounding_box(css("canvas")))
    (width, height) = if page.height < 640.0 { (532.0, 339.0) } else { (329.0, 451.0) }

    // The page draws by the canvas's size in whole pixels.
    expect canvas.width.round() >= width and canvas.height.round() >= height
  })
}

test "the controls and the census fit their panel, whatever the first button says" {
  tab = open_plant()
  tab.resize(each(360, 1280), 640)
  for button in ["Start", "Pause", "Resume"] {
    for part in [".controls", ".controls .primary", ".census"] {
      expect not tab.overflows_horizontally(css(part))
    }

    expect tab.bounding_box("New plant").y == tab.bounding_box(button).y
    tab.click(button)
  }
}

test "on a touch screen that's held sideways, the moves and a shoot's figures end above the legend" {
  (width, height) = each((1024, 768), (1180, 820), (844, 390))
  tab = open_window(1, width, height)
  guard = tab.bounding_box(css(".inspector p", showing: "Pick a herd and press Guard."))
  expect bottom(guard) <= tab.bounding_box(css(".legend")).y

  helpers.tap(tab, ring_of(2))
  expect text_of(tab, ".inspector h2") == "Firm stem"
  for part in [".inspector .facts", ".inspector small"] {
    expect bottom(tab.bounding_box(css(part))) <= tab.bounding_box(css(".legend")).y
  }
}

test "in any window, each part of the side panel ends before the next begins, whatever it shows" {
  set_time_limit(120s)
  tab = open_window(1, 1280, 800, is_touch: each(true, false))
  in_every_window(tab, () => expect_parts_apart(tab, "aside"))
  tab.press("left")
  tab.click("Play by keyboard")
  expect text_of(tab, ".inspector h2") == "Firm stem" and tab.is_visible("Dab this branch")
  in_every_window(tab, () => expect_parts_apart(tab, "aside"))
}

test "the first screen's caption is whole beside the panel in a narrow window" {
  tab = open_window(1, 641, 640)
  expect holds(tab.bounding_box(css(".caption")), tab.bounding_box(css(".caption > span")))
}

test "in any window, each of the long captions is whole" {
  set_time_limit(120s)
  tab = open_window(1, 1280, 800, is_touch: each(true, false))

  // Advice takes a season to come by, but none is longer than the first screen's caption.
  expect Trouble.all.all(it => it.remedy.size <= caption(tab).size)
  for (keys, start) in [
    ("escape", "The ants are stuck"),
    ("p", "All is well."),
    ("left c", "Where to?"),
    ("up c down c up right", "An older trail"),
    ("escape down g g g", "That takes more scent"),
  ] {
    press_keys(tab, keys)
    expect caption(tab).starts_with(start)
    in_every_window(tab, () => {
      boxes = tab.bounding_boxes(css("html, .caption, .caption > span"))
      expect holds(boxes[0], boxes[1]) and holds(boxes[1], boxes[2])
    })
  }
}

test "in September all three gauges are whole on a small phone" {
  set_time_limit(120s)
  tab = open_window(2, 360, 640)
  helpers.play_unseen(tab, 115.25s)
  tab.resize(360, 640)
  expect text_of(tab, "#stored, #date, #dabs") == "62 | September 16 | 10 dabs"
  expect tab.bounding_boxes(css(".gauge")).map(it => 0.0 <= it.x and right(it) <= 360.0)
    == [true, true, true]
  expect not tab.overflows_horizontally(css("html"))
}

fn expect_gauges_whole(tab: BrowserTab) {
  expect_parts_apart(tab, ".gauges")
  canvas = tab.bounding_box(css("canvas"))
  strip = BoundingBox { ..canvas, height: camera.gauges_height }
  expect tab.bounding_boxes(css(".gauge, .gauge *")).all(it => holds(strip, it))
}

// The store's figures are all as wide as each other, so any three take as much room as 999.
test "in any window the gauges are whole, over the canvas and above its labels, at their longest" {
  set_time_limit(5m)
  tab = open_window(4, 1280, 800, is_touch: each(true, false))
  in_every_window(tab, () => expect_gauges_whole(tab))
  helpers.play_unseen(tab, 0s)
  for _ in 0..12 {
    press_keys(tab, "left g right d d up right d g escape")
    wait(9.9s)
  }

  expect text_of(tab, "#stored").size == 3
  expect text_of(tab, "#date, #dabs") == "September 20 | 10 dabs"
  in_every_window(tab, () => expect_gauges_whole(tab))
}
