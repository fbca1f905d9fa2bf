import math { pi }
import random
import ../camera { Camera }
import ../helpers
import ../places { Pose }
import ../rules/ant { stride }
import ../rules/calendar { second }
import ../rules/layout { Seed }
import ../rules/players { game_at }
import ../target
import ./brush { scatter }
import ./effects { Effect }
import ../instant

// A window of at least 360 by 640 has a canvas of at least 329 by 451, and one of at least 844 by
// 390 has a canvas of at least 532 by 339. fit.tests checks that.
type Width = Int where 329 <= it <= 2200
type Height = Int where 339 <= it <= 1400
data Canvas { width: Width, height: Height } where @width >= 532 or @height >= 451

fn Canvas.size(self) -> Point { Point { x: F64(@width), y: F64(@height) } }

const smallest = [Canvas { width: 329, height: 451 }, Canvas { width: 532, height: 339 }]

// A label as it's drawn. Its middle is a spot by the plant, and its width leaves out its outline.
data Drawn { subject: Subject, at: Point, width: F64, line: (Point, Point)? }

fn drawn(placed: Placement) -> List<Drawn> {
  placed.labels.map(it => Drawn {
    subject: it.subject,
    at: placed.spot_of(it),
    width: it.area.right - it.area.left - 2.0,
    line: it.line,
  })
}

fn Drawn.alert(self) -> Alert {
  :trouble(alert) = @subject else panic("this label names no trouble")
  alert
}

// This is wider than any of the labels is in Chromium.
fn wide_font(words: Str) -> F64 {
  8.5 * F64(words.char_count()) + if words.ends_with("%") { 23.0 } else { 16.0 }
}

fn frame_of(game: Game, size: Point, between: F64 = 0.0, recent: [Effect] = []) -> Frame {
  Frame {
    lens: Camera(game, size, between: between),
    now: instant.Instant { tick: game.tick, between },
    focus: none,
    picked_herd: none,
    alerts: advice.alerts(game),
    recent: copy recent,
    shows_lessons: false,
  }
}

// Plays a season in which herds are sent all over the plant, and shows the watcher a frame every
// so many ticks, with the labels of the frame before and its own.
fn watch(seed: Seed, size: Point, ticks: Int, watcher: fn(Game, Frame, Placement?, Placement)) {
  var game = Game(seed), rng = random.new(seed), recent = List<Effect>()
  var last: Placement? = none
  while not game.has_fall_come() {
    if game.tick % (6 * second) == 0 {
      shoots = game.field.plant.sprouted()
      from = rng.choice(shoots.filter(it => game.field.herds[it].size() > 0)) else 0
      _ = game.lay_trail(from, shoots[rng.below(shoots.size)]) catch _ {}
    }

    for happening in game.advance() { recent.push(Effect(game, happening)) }
    recent.retain(it => it.tick > game.tick - effects.lifetime)
    if game.tick % ticks != 0 { continue }
    frame = frame_of(game, size, between: rng.float(), recent: recent)
    placed = place(game, frame, last, wide_font)
    watcher(game, frame, last, placed)
    last = placed
  }
}

// The pixels of every ring and every aphid, whether it's in a herd, in an ant's jaws or in the air.
fn pixels_to_keep_in_sight(game: Game, frame: Frame) -> List<Point> {
  var spots = helpers.spots_to_keep_in_sight(game)
  for number, worker in game.colony.ants {
    if worker.load != :aphid { continue }
    (forward, turn) = if worker.heading == :up { (1.0, 0.0) } else { (-1.0, pi) }
    lead = if worker.busy > 0 { 0.0 } else { forward * F64(stride) * frame.now.between }
    height = (F64(worker.height) + lead).clamp(0.0, places.length(game, worker.shoot))
    carrier = places.on_stem(game, worker.shoot, height).turned(turn).aside(4.0 * scatter(number))
    spots.extend(helpers.spots_on_aphid(carrier.ahead(12.0).turned(pi / 2.0).ahead(-8.3)))
  }

  for effect in frame.recent.filter(it => it.kind == :flew_off) {
    age = (F64(game.tick - effect.tick) + frame.now.between) / F64(effects.lifetime)
    escape = Pose { at: effect.at, angle: 2.0 * scatter(effect.tick) - 1.0 }
    spots.extend(helpers.spots_on_aphid(escape.ahead(170.0 * age)))
  }

  spots.map(spot => frame.lens.to_pixel(spot))
}

// How far a pixel is outside a label and its outline, along whichever axis it's farther.
fn gap(label: Drawn, lens: Camera, pixel: Point) -> F64 {
  offset = pixel - lens.to_pixel(label.at)
  max(offset.x.abs() - label.width / 2.0, offset.y.abs() - 11.0) - 0.75
}

fn touches(one: Drawn, other: Drawn, lens: Camera) -> Bool {
  apart = (one.at - other.at) * lens.scale
  apart.x.abs() <= (one.width + other.width) / 2.0 + 2.0 and apart.y.abs() <= 24.0
}

fn expect_nothing_hidden(game: Game, frame: Frame, shown: [Drawn]) {
  (lens, pixels) = (frame.lens, pixels_to_keep_in_sight(game, frame))
  for label in shown { expect pixels.all(pixel => gap(label, lens, pixel) > 0.0) }
  expect_whole_and_apart(shown, lens)
}

fn expect_whole_and_apart(shown: [Drawn], lens: Camera) {
  for i, label in shown {
    expect label.width.is_near(wide_font(words(label.subject)), 0.001)
    (middle, half_width) = (lens.to_pixel(label.at), label.width / 2.0 + 0.75)
    expect half_width <= middle.x <= lens.size.x - half_width
    expect camera.gauges_height + 11.75 <= middle.y <= lens.size.y - 11.75
    expect not shown[..i].any(it => touches(it, label, lens))
  }
}

test "all season, the worst trouble is named, and no label hides anything or is out of sight" (
  seed: Seed,
  canvas: Canvas,
) {
  set_time_limit(5m)
  watch(seed, canvas.size(), 7, (game, frame, _, placed) => {
    shown = drawn(placed)
    expect shown.size <= 3 and shown.first()?.alert() == frame.alerts.first()
    expect_nothing_hidden(game, frame, shown)
  })
}

// The aphids of a label's own herd, in pixels.
fn herd_of(label: Drawn, game: Game, lens: Camera) -> List<Point> {
  shoot = label.alert().shoot
  List
    .filled_by(game.field.herds[shoot].size(), seat => places.aphid(game, shoot, seat))
    .flat_map(pose => helpers.spots_on_aphid(pose).map(spot => lens.to_pixel(spot)))
}

test "each of the three worst troubles stands beside its herd, or near it with a line to it" {
  size = each(Point { x: 360.0, y: 451.0 }, Point { x: 968.0, y: 749.0 })
  var lines = 0, neighbors = 0
  watch(each(1..=4), size, 7, (game, frame, _, placed) => {
    (lens, shown) = (frame.lens, drawn(placed))
    expect shown.map(it => it.alert()) == frame.alerts[..min(frame.alerts.size, 3)]
    for label in shown {
      gaps = herd_of(label, game, lens).map(pixel => gap(label, lens, pixel))
      expect gaps.any(it => it < 120.0)
      if label.line is some((from, to)) {
        lines += 1
        expect gap(label, lens, lens.to_pixel(from)) < 0.0
        expect target.at(game, to)?.shoot == label.alert().shoot
      } else {
        neighbors += 1
        expect gaps.any(it => it < 11.0 + 15.0 * lens.scale)
      }
    }
  })

  expect lines > 0 and neighbors > 0
}

test "a label keeps its place by the plant while that's clear, and so seldom moves" {
  size = each(Point { x: 360.0, y: 451.0 }, Point { x: 968.0, y: 749.0 })
  var stays = 0, moves = 0
  watch(each(1..=4), size, 4, (game, frame, last, placed) => {
    (lens, shown, earlier) = (frame.lens, drawn(placed), drawn(last else return))
    for i, label in shown {
      before = earlier.first_where(it => it.alert().shoot == label.alert().shoot) else continue
      if label.at.distance_to(before.at) < 0.001 {
        stays += 1
        continue
      }

      // Something has come to its old place, allowing for a drop or a flier's wings.
      moves += 1
      (unmoved, middle) = (Drawn { ..label, at: before.at }, lens.to_pixel(before.at))
      expect pixels_to_keep_in_sight(game, frame)
          .any(pixel => gap(unmoved, lens, pixel) < 1.0 + 24.0 * lens.scale)
        or shown[..i].any(it => touches(it, unmoved, lens))
        or not label.width / 2.0 + 1.0 < middle.x < size.x - label.width / 2.0 - 1.0
        or not camera.gauges_height + 12.0 < middle.y < size.y - 12.0
    }
  })

  expect stays > 1000 and moves < 20
}

fn expect_lessons_taught(game: Game, size: Point) {
  frame = Frame { ..frame_of(game, size), shows_lessons: true }
  placed = place(game, frame, none, wide_font)
  (lens, shown) = (frame.lens, drawn(placed))
  expect shown.map(it => words(it.subject))
    == ["Click to dab", "Drag from here…", "…to a fresh tip"]
  expect_nothing_hidden(game, frame, shown)

  // Each line runs from its lesson to what that teaches, and enough of it shows to be followed.
  taught = [places.ring(game, 2), places.aphid(game, 1, 0).ahead(10.0).at, places.tip(game, 4).at]
  for i, label in shown {
    (from, to) = label.line else panic("a lesson has no line")
    expect gap(label, lens, lens.to_pixel(from)) < 0.0 and to.distance_to(taught[i]) < 12.0
    expect 8.0 < gap(label, lens, lens.to_pixel(to)) < 120.0
    along = List.filled_by(21, step => lens.to_pixel(from.mix(to, F64(step) / 20.0)))
    for other in shown.filter(it => it != label) {
      expect along.all(pixel => gap(other, lens, pixel) > 0.0)
    }
  }

  // The lessons stay where they are while a fork's odds are shown.
  for shoot in 1..=6 { expect look_at(shoot, game, frame, placed) == shown }
}

test "on any canvas, the three lessons are whole, hide nothing, and point to what they teach" (
  seed: Seed,
  canvas: Canvas,
) {
  expect_lessons_taught(Game(seed), canvas.size())
}

test "on the smallest canvases, every plant's lessons are whole, hide nothing, and have their lines" {
  set_time_limit(5m)
  for seed in 1..=999 {
    game = Game(seed)
    for canvas in smallest { expect_lessons_taught(game, canvas.size()) }
  }
}

// Looks at a shoot, and returns the labels other than its fork's odds.
fn look_at(shoot: ShootId, game: Game, frame: Frame, last: Placement?) -> List<Drawn> {
  lens = frame.lens
  shown = drawn(place(game, Frame { ..frame, focus: shoot }, last, wide_font))
  expect_whole_and_apart(shown, lens)
  odds = shown.filter(it => it.subject is :odds(_, _))
  branches = [shoot, tree.sibling(shoot)].sorted()
  expect odds.map(it => words(it.subject)) == branches.map(it => "{game.field.percent_share(it)}%")

  // Each is close to the foot of its own branch, and nearer to that than to the other's. One that
  // the canvas's edge has pushed aside has a line to its ring, and the two never change sides.
  feet = branches.map(it => places.on_stem(game, it, 26.0).at)
  leads = [0, 1].map(i => odds[i].at.distance_to(feet[1 - i]) - odds[i].at.distance_to(feet[i]))
  expect leads[0] + leads[1] > 0.0
  for i, label in odds {
    beyond_usual = gap(label, lens, lens.to_pixel(feet[i])) - 26.0 - 14.0 * lens.scale
    match label.line {
      none => expect beyond_usual < 0.0 and leads[i] > 0.0
      some((_, to)) => expect beyond_usual < 12.0 and to == places.ring(game, branches[i])
    }
  }

  shown.filter(it => it.subject is not :odds(_, _))
}

fn expect_odds_all_season(seed: Seed, size: Point) {
  watch(seed, size, 97, (game, frame, _, placed) => {
    for shoot in game.field.plant.sprouted().filter(it => it != trunk) {
      troubles = look_at(shoot, game, frame, placed)
      expect troubles.first()?.alert() == frame.alerts.first()
      expect_nothing_hidden(game, frame, troubles)
    }
  })
}

test "all season, any fork's odds are whole and by their branches, and the worst trouble is named" (
  seed: Seed,
  canvas: Canvas,
) {
  set_time_limit(5m)
  expect_odds_all_season(seed, canvas.size())
}

test "on the smallest canvases, odds stay whole and by their branches, and the worst trouble is named" {
  set_time_limit(5m)
  expect_odds_all_season(each(1, 2, 42), smallest[each(0, 1)].size())
}

test "odds are whole and by their branches at a new fork against the gauges or the canvas's side" {
  (seed, ticks, shoot, width) =
    each((29, 970, 9, 366.0), (83, 1441, 11, 329.0), (431, 4801, 25, 329.0))
  game = game_at(ticks, seed: seed)
  _ = look_at(shoot, game, frame_of(game, Point { x: width, y: 451.0 }), none)
}

test "the odds are named only for a branch, and not while a herd is picked" {
  game = Game(1)
  frame = frame_of(game, smallest[0].size())
  expect place(game, Frame { ..frame, focus: trunk }, none, wide_font).labels == []
  expect place(game, Frame { ..frame, focus: 2, picked_herd: 1 }, none, wide_font).labels == []
}
