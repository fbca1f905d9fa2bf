// Decides where the labels stand, which are all the words on the canvas: the lessons, a fork's odds
// and the troubles.
import ../advice { Alert }
import ../camera { Camera }
import ../instant { Instant }
import ../places
import ../rules/game { Game }
import ../rules/herd { largest_herd }
import ../rules/point { Point }
import ../rules/tree { ShootId, trunk }
import ./creatures
import ./effects
import ./room { Area, Wish }
import ./scene { Frame }

pub const height = 22.0
const most_troubles = 3

// A label's outline reaches this many pixels beyond it, and a ring's this far on the plant.
const outline = 1.0

// A label needs no line within this many pixels of its herd's aphids, or of its odds' usual place.
const beside = 10.0

// These are radii on the plant: round an aphid's middle, round it with wings, round its drop, and
// round a stem with a carrier on it.
const aphid_radius = 14.5
const flier_radius = 24.0
const drop_radius = 9.0
const lane_radius = 22.0

// A lesson usually stands this many pixels across and down from what it teaches.
pub table Lesson | words: Str        | across: F64 | down: F64 {
  dab            | "Click to dab"    | 72.0        | 22.0
  lift           | "Drag from here…" | -70.0       | 48.0
  settle         | "…to a fresh tip" | -86.0       | -10.0
}

pub type Subject = lesson(Lesson) | odds(branch: ShootId, percent: Int) | trouble(Alert)

// Its area is in pixels and takes in its outline, and `at` is its middle as a spot by the plant. It
// may have a line from its edge to what it's about.
pub data Label { subject: Subject, area: Area, at: Point, line: (Point, Point)? }

type Request { subject: Subject, wish: Wish }

pub fn Label.width(self) -> F64 { @area.right - @area.left - 2.0 * outline }

pub fn words(subject: Subject) -> Text {
  match subject {
    :lesson(lesson) => lesson.words
    :odds(_, percent) => "{percent}%"
    :trouble(alert) => alert.trouble.label
  }
}

// All of a frame's labels, given those of the last frame.
pub fn place(game: Game, frame: Frame, last: [Label], width_of: fn(Str) -> F64) -> List<Label> {
  claim can_be_read(result, frame.lens)

  lens = frame.lens
  var placed = List<Label>()
  if frame.shows_lessons {
    lessons = Lesson.all.map(lesson => lesson_request(game, lens, lesson, width_of))
    route = (places.spine(game, 1) + places.spine(game, 4)).map(at => round(lens, at, 0.0))
    add(edit placed, lessons, kept_from_lessons(game, frame, width_of), route, game, lens)
  }

  // The odds have to be by their branches, so they may cover the plant, and a trouble makes way.
  if frame.picked_herd is none and frame.focus is some(shoot) and shoot != trunk {
    add(edit placed, odds_requests(game, lens, shoot, width_of), [], [], game, lens)
  }

  if not frame.alerts.is_empty() {
    worst = frame.alerts[..min(frame.alerts.size, most_troubles)]
    troubles = worst.map(alert => trouble_request(game, lens, alert, last, width_of))
    add(edit placed, troubles, in_sight(game, frame), soon_taken(game, frame), game, lens)
  }

  placed
}

// Adds the labels that there's room for, clear of those that are placed already.
fn add(
  edit placed: List<Label>,
  requests: [Request],
  keep_in_sight: [Area],
  shunned: [Area],
  game: Game,
  lens: Camera,
) {
  proved require can_be_read(placed, lens)
  claim can_be_read(placed, lens)

  taken = placed.map(it => it.area) + keep_in_sight
  areas = room.arrange(requests.map(it => it.wish), bounds(lens), taken, shunned)
  for i, found in areas {
    invariant can_be_read(placed, lens)
    invariant every label in placed { taken.has(label.area) or areas[..i].has(some(label.area)) }

    area = found else continue
    line = line_from(area, requests[i], game, lens)
    placed.push(Label {
      subject: requests[i].subject,
      area,
      at: lens.to_world(area.middle()),
      line,
    })
  }
}

// Each label is on the canvas and below the gauges, and none overlaps another.
spec fn can_be_read(labels: [Label], lens: Camera) -> Bool {
  every i, label in labels {
    0.0 <= label.area.left
      and label.area.right <= lens.size.x
      and camera.gauges_height <= label.area.top
      and label.area.bottom <= lens.size.y
      and every earlier in 0..i { label.area.is_apart_from(labels[earlier].area) }
  }
}

fn bounds(lens: Camera) -> Area {
  Area { left: 0.0, top: camera.gauges_height, right: lens.size.x, bottom: lens.size.y }
}

fn size_of(width: F64) -> Point {
  Point { x: width + 2.0 * outline, y: height + 2.0 * outline }
}

fn lesson_request(game: Game, lens: Camera, lesson: Lesson, width_of: fn(Str) -> F64) -> Request {
  size = size_of(width_of(lesson.words))
  near = lens.to_pixel(taught_spot(game, lesson)) + Point { x: lesson.across, y: lesson.down }
  Request { subject: :lesson(lesson), wish: Wish { size, near, held: Area.around(near, size) } }
}

// The odds of both branches at this shoot's fork.
fn odds_requests(
  game: Game,
  lens: Camera,
  shoot: ShootId,
  width_of: fn(Str) -> F64,
) -> List<Request> {
  usual = [shoot, tree.sibling(shoot)].sorted().map(branch => {
    subject = Subject.odds(branch, game.field.percent_share(branch))
    aside = places.outward(branch) * (14.0 + 26.0 / lens.scale)
    near = lens.to_pixel(places.on_stem(game, branch, 22.0).aside(aside).at)
    (subject, near, size_of(width_of(words(subject))))
  })

  areas = usual.map(((_, near, size)) => Area.around(near, size))
  held = room.slid_into(areas[0], areas[1], bounds(lens).grown(-outline))
  List.filled_by(2, i => {
    (subject, near, size) = usual[i]
    Request { subject, wish: Wish { size, near, held: held[i] } }
  })
}

fn trouble_request(
  game: Game,
  lens: Camera,
  alert: Alert,
  last: [Label],
  width_of: fn(Str) -> F64,
) -> Request {
  size = size_of(width_of(alert.trouble.label))
  near = lens.to_pixel(middle_of_herd(game, alert.shoot))
  held = last
    .first_where(it => it.subject is :trouble(was) and was.shoot == alert.shoot)
    .map(it => Area.around(lens.to_pixel(it.at), size))
  Request { subject: :trouble(alert), wish: Wish { size, near, held } }
}

fn line_from(area: Area, request: Request, game: Game, lens: Camera) -> (Point, Point)? {
  match request.subject {
    :lesson(lesson) => line_to(taught_spot(game, lesson), area, lens)
    :odds(_, _) if area.middle().distance_to(request.wish.near) < beside => none
    :odds(branch, _) => line_to(places.ring(game, branch), area, lens)
    :trouble(alert) => line_to_herd(game, lens, alert.shoot, area)
  }
}

fn taught_spot(game: Game, lesson: Lesson) -> Point {
  match lesson {
    :dab => places.ring(game, 2) + Point { x: 11.0 }
    :lift => places.aphid(game, 1, 0).ahead(10.0).aside(-8.0).at
    :settle => places.tip(game, 4).at
  }
}

fn middle_of_herd(game: Game, shoot: ShootId) -> Point {
  seat = game.field.herds[shoot].size() / 2
  places.on_stem(game, shoot, F64(game.field.seat_height(shoot, seat))).at
}

fn line_to_herd(game: Game, lens: Camera, shoot: ShootId, area: Area) -> (Point, Point)? {
  aphids = seats(game, lens, shoot, game.field.herds[shoot].size())
  if aphids.any(it => not it.is_apart_from(area.grown(beside))) { return none }
  line_to(middle_of_herd(game, shoot), area, lens)
}

// A label's ends are round, so its line starts a little way in.
fn line_to(spot: Point, area: Area, lens: Camera) -> (Point, Point) {
  (lens.to_world(area.grown(-5.0).nearest_to(lens.to_pixel(spot))), spot)
}

// Lessons also leave room for their lines, and for any fork's odds, so that they needn't move.
fn kept_from_lessons(game: Game, frame: Frame, width_of: fn(Str) -> F64) -> List<Area> {
  left_branches = game.field.plant.sprouted().filter(it => places.outward(it) < 0.0)
  odds = left_branches.flat_map(it => odds_requests(game, frame.lens, it, width_of))
  in_sight(game, frame)
    + Lesson.all.map(it => round(frame.lens, taught_spot(game, it), 0.0).grown(beside))
    + odds.filter_map(it => it.wish.held)
}

// Every ring and every aphid, whether it's in a herd, in an ant's jaws or in the air.
fn in_sight(game: Game, frame: Frame) -> List<Area> {
  lens = frame.lens
  var areas = List<Area>()
  for shoot in game.field.plant.sprouted() {
    areas.extend(seats(game, lens, shoot, game.field.herds[shoot].size()))
    if shoot == trunk { continue }
    areas.push(round(lens, places.ring(game, shoot), places.ring_radius(game, shoot) + outline))
  }

  carried = creatures.carried_aphids(game, frame.now)
  fliers = frame.recent.filter_map(it => it.flier(frame.now))
  areas
    + carried.map(at => round(lens, at, aphid_radius))
    + fliers.map(at => round(lens, at, flier_radius))
}

// Where aphids are likely to be soon, so that a label there would have to move again: the rest of
// each herd's seats, the stems that carriers are on or bound for, and the way that a flier is
// going.
fn soon_taken(game: Game, frame: Frame) -> List<Area> {
  lens = frame.lens
  var areas = List<Area>()
  for shoot in game.field.plant.sprouted() {
    if game.field.herds[shoot].size() > 0 { areas.extend(seats(game, lens, shoot, largest_herd)) }
    has_carrier = game.colony.ants.any(it => it.load == :aphid and it.shoot == shoot)
    if has_carrier or game.field.scents[shoot].carrying > 0 {
      areas.extend(places.spine(game, shoot).map(at => round(lens, at, lane_radius)))
    }
  }

  for ticks in 0..effects.lifetime by 5 {
    fliers = frame.recent.filter_map(it => it.flier(Instant { tick: frame.now.tick + ticks }))
    areas.extend(fliers.map(at => round(lens, at, flier_radius)))
  }

  areas
}

// The first so many seats on a shoot, each with room for an aphid and its drop.
fn seats(game: Game, lens: Camera, shoot: ShootId, count: Int) -> List<Area> {
  var areas = List<Area>()
  for seat in 0..count {
    areas.push(round(lens, places.aphid(game, shoot, seat).ahead(9.0).at, aphid_radius))
    areas.push(round(lens, places.honeydew(game, shoot, seat), drop_radius))
  }

  areas
}

// The square of pixels round a circle on the plant.
fn round(lens: Camera, at: Point, radius: F64) -> Area {
  Area.around(lens.to_pixel(at), Point {}).grown(radius * lens.scale)
}
