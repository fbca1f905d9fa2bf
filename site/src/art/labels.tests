import math { pi }
import random
import ../camera { Camera }
import ../helpers
import ../places { Pose }
import ../rules/ant { stride }
import ../rules/calendar { second }
import ../rules/layout { Seed }
import ./brush { scatter }
import ./effects { Effect }

// A window of at least 360 by 640 has a canvas of at least 329 by 451.
type Width = Int where 329 <= it <= 2200
type Height = Int where 451 <= it <= 1400

// This is wider than any of the labels is in Chromium.
fn wide_font(words: Str) -> F64 { 8.5 * F64(words.size) + 16.0 }

fn frame_of(game: Game, size: Point, between: F64 = 0.0, recent: [Effect] = []) -> Frame {
  Frame {
    lens: Camera(game, size, between: between),
    between,
    focus: none,
    chosen_herd: none,
    alerts: advice.alerts(game),
    recent: copy recent,
    shows_lessons: false,
  }
}

// Plays a season in which herds are sent all over the plant, and shows the watcher about four
// frames of each second, with the labels of the frame before and its own.
fn watch(seed: Seed, size: Point, watcher: fn(Game, Frame, [Label], [Label])) {
  var game = Game(seed), rng = random.new(seed), recent = List<Effect>(), last = List<Label>()
  while not game.is_over() {
    if game.tick % (6 * second) == 0 {
      shoots = game.field.plant.sprouted()
      from = rng.choice(shoots.filter(it => game.field.herds[it].size() > 0)) else 0
      _ = game.lay_trail(from, shoots[rng.below(shoots.size)]) catch _ {}
    }

    for happening in game.advance() { recent.push(Effect(game, happening)) }
    recent.retain(it => it.tick > game.tick - effects.lifetime)
    if game.tick % 7 != 0 { continue }
    frame = frame_of(game, size, between: rng.float(), recent: recent)
    shown = place(game, frame, last, wide_font)
    watcher(game, frame, last, shown)
    last = shown
  }
}

// The pixels of every ring and every aphid, whether it's in a herd, in an ant's jaws or in the air.
fn pixels_to_keep_in_sight(game: Game, frame: Frame) -> List<Point> {
  var spots = helpers.spots_to_keep_in_sight(game)
  for number, worker in game.colony.ants {
    if worker.load != :aphid { continue }
    (forward, turn) = if worker.heading == :up { (1.0, 0.0) } else { (-1.0, pi) }
    lead = if worker.busy > 0 { 0.0 } else { forward * F64(stride) * frame.between }
    height = (F64(worker.height) + lead).clamp(0.0, places.length(game, worker.shoot))
    carrier = places.on_stem(game, worker.shoot, height).turned(turn).aside(4.0 * scatter(number))
    spots.extend(helpers.spots_on_aphid(carrier.ahead(12.0).turned(pi / 2.0).ahead(-8.3)))
  }

  for effect in frame.recent.filter(it => it.kind == :flew_off) {
    age = (F64(game.tick - effect.tick) + frame.between) / F64(effects.lifetime)
    escape = Pose { at: effect.at, angle: 2.0 * scatter(effect.tick) - 1.0 }
    spots.extend(helpers.spots_on_aphid(escape.ahead(170.0 * age)))
  }

  spots.map(spot => frame.lens.to_pixel(spot))
}

// How far a pixel is outside a label and its outline, along whichever axis it's farther.
fn gap(label: Label, lens: Camera, pixel: Point) -> F64 {
  offset = pixel - lens.to_pixel(label.at)
  max(offset.x.abs() - label.width / 2.0, offset.y.abs() - 11.0) - 0.75
}

fn expect_nothing_hidden(game: Game, frame: Frame, shown: [Label]) {
  (lens, pixels) = (frame.lens, pixels_to_keep_in_sight(game, frame))
  expect shown.size <= 3 and shown.first()?.alert == frame.alerts.first()
  for i, label in shown {
    expect pixels.all(pixel => gap(label, lens, pixel) > 0.0)
    (middle, half_width) = (lens.to_pixel(label.at), label.width / 2.0 + 0.75)
    expect half_width <= middle.x <= lens.size.x - half_width
    expect camera.gauges_height + 11.75 <= middle.y <= lens.size.y - 11.75
    for other in shown[..i] {
      apart = lens.to_pixel(other.at) - middle
      expect apart.x.abs() >= half_width + other.width / 2.0 + 0.75 or apart.y.abs() >= 23.5
    }
  }
}

test "all season, the worst trouble is named, and no label hides anything or is out of sight" (
  seed: Seed,
  width: Width,
  height: Height,
) {
  set_time_limit(120s)
  watch(seed, Point { x: F64(width), y: F64(height) }, (game, frame, _, shown) => {
    expect_nothing_hidden(game, frame, shown)
  })
}
