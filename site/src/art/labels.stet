// Decides where the labels stand, which are all the words on the canvas: the lessons, a fork's odds
// and the troubles.
import ../advice { Alert }
import ../camera { Camera }
import ../places
import ../rules/game { Game }
import ../rules/point { Point }
import ../rules/tree { ShootId, trunk }
import ./lessons { Lesson }
import ./obstacles { bounding_square }
import ./room { Area, Wish }
import ./scene { Frame }

pub const height = 22.0
const most_troubles = 3

// A label's outline reaches this many pixels beyond it.
const outline = 1.0

// In pixels, a lesson leaves room for this much of its line. A percentage gets a line once it's
// this far from its usual place, and a trouble once it's this far from its herd's aphids.
const shortest_lesson_line = 10.0
const odds_drift = 10.0
const trouble_drift = 10.0

pub type Subject = lesson(Lesson) | odds(branch: ShootId, percent: Int) | trouble(Alert)

// Its area is in pixels and takes in its outline, and `at` is its middle as a spot by the plant. It
// may have a line from its edge to what it's about.
pub data Label { subject: Subject, area: Area, at: Point, line: (Point, Point)? }

type Request { subject: Subject, wish: Wish }

pub fn Label.width(self) -> F64 { @area.right - @area.left - 2.0 * outline }

pub fn words(subject: Subject) -> Text {
  match subject {
    :lesson(lesson) => lesson.words
    :odds(_, percent) => "{percent}%"
    :trouble(alert) => alert.trouble.label
  }
}

// All of a frame's labels, given those of the last frame.
pub fn place(game: Game, frame: Frame, last: [Label], width_of: fn(Str) -> F64) -> List<Label> {
  claim can_be_read(result, frame.lens)

  lens = frame.lens
  var placed = List<Label>()
  if frame.shows_lessons {
    requests = Lesson.all.map(lesson => lesson_request(game, lens, lesson, width_of))
    (from, to) = lessons.taught_trail(game)
    route =
      (places.spine(game, from) + places.spine(game, to)).map(at => bounding_square(lens, at, 0.0))
    add(edit placed, requests, kept_from_lessons(game, frame, width_of), route, game, lens)
  }

  // The odds have to be by their branches, so they may cover the plant, and a trouble makes way.
  if frame.picked_herd is none and frame.focus is some(shoot) and shoot != trunk {
    add(edit placed, odds_requests(game, lens, shoot, width_of), [], [], game, lens)
  }

  if not frame.alerts.is_empty() {
    worst = frame.alerts[..min(frame.alerts.size, most_troubles)]
    troubles = worst.map(alert => trouble_request(game, lens, alert, last, width_of))
    add(
      edit placed,
      troubles,
      obstacles.in_sight(game, frame),
      obstacles.soon_taken(game, frame),
      game,
      lens,
    )
  }

  placed
}

// Adds the labels that there's room for, clear of those that are placed already.
fn add(
  edit placed: List<Label>,
  requests: [Request],
  keep_in_sight: [Area],
  shunned: [Area],
  game: Game,
  lens: Camera,
) {
  proved require can_be_read(placed, lens)
  claim can_be_read(placed, lens)

  taken = placed.map(it => it.area) + keep_in_sight
  areas = room.arrange(requests.map(it => it.wish), bounds(lens), taken, shunned)
  for i, found in areas {
    invariant can_be_read(placed, lens)
    invariant every label in placed { taken.has(label.area) or areas[..i].has(some(label.area)) }

    area = found else continue
    line = line_from(area, requests[i], game, lens)
    placed.push(Label {
      subject: requests[i].subject,
      area,
      at: lens.to_world(area.middle()),
      line,
    })
  }
}

// Each label is on the canvas and below the gauges, and none overlaps another.
spec fn can_be_read(labels: [Label], lens: Camera) -> Bool {
  every i, label in labels {
    0.0 <= label.area.left
      and label.area.right <= lens.size.x
      and camera.gauges_height <= label.area.top
      and label.area.bottom <= lens.size.y
      and every earlier in 0..i { label.area.is_apart_from(labels[earlier].area) }
  }
}

fn bounds(lens: Camera) -> Area {
  Area { left: 0.0, top: camera.gauges_height, right: lens.size.x, bottom: lens.size.y }
}

fn size_of(width: F64) -> Point {
  Point { x: width + 2.0 * outline, y: height + 2.0 * outline }
}

fn lesson_request(game: Game, lens: Camera, lesson: Lesson, width_of: fn(Str) -> F64) -> Request {
  size = size_of(width_of(lesson.words))
  near = lens.to_pixel(lesson.taught_spot(game)) + Point { x: lesson.across, y: lesson.down }
  Request { subject: :lesson(lesson), wish: Wish { size, near, held: Area.around(near, size) } }
}

// The odds of both branches at this shoot's fork.
fn odds_requests(
  game: Game,
  lens: Camera,
  shoot: ShootId,
  width_of: fn(Str) -> F64,
) -> List<Request> {
  usual = [shoot, tree.sibling(shoot)].sorted().map(branch => {
    subject = Subject.odds(branch, game.field.percent_share(branch))
    aside = places.outward(branch) * (14.0 + 26.0 / lens.scale)
    near = lens.to_pixel(places.on_stem(game, branch, 22.0).aside(aside).at)
    (subject, near, size_of(width_of(words(subject))))
  })

  areas = usual.map(((_, near, size)) => Area.around(near, size))
  held = room.slid_into(areas[0], areas[1], bounds(lens).grown(-outline))
  List.filled_by(2, i => {
    (subject, near, size) = usual[i]
    Request { subject, wish: Wish { size, near, held: held[i] } }
  })
}

fn trouble_request(
  game: Game,
  lens: Camera,
  alert: Alert,
  last: [Label],
  width_of: fn(Str) -> F64,
) -> Request {
  size = size_of(width_of(alert.trouble.label))
  near = lens.to_pixel(middle_of_herd(game, alert.shoot))
  held = last
    .first_where(it => it.subject is :trouble(was) and was.shoot == alert.shoot)
    .map(it => Area.around(lens.to_pixel(it.at), size))
  Request { subject: :trouble(alert), wish: Wish { size, near, held } }
}

fn line_from(area: Area, request: Request, game: Game, lens: Camera) -> (Point, Point)? {
  match request.subject {
    :lesson(lesson) => line_to(lesson.taught_spot(game), area, lens)
    :odds(_, _) if area.middle().distance_to(request.wish.near) < odds_drift => none
    :odds(branch, _) => line_to(places.ring(game, branch), area, lens)
    :trouble(alert) => line_to_herd(game, lens, alert.shoot, area)
  }
}

fn middle_of_herd(game: Game, shoot: ShootId) -> Point {
  seat = game.field.herds[shoot].size() / 2
  places.on_stem(game, shoot, F64(game.field.seat_height(shoot, seat))).at
}

fn line_to_herd(game: Game, lens: Camera, shoot: ShootId, area: Area) -> (Point, Point)? {
  aphids = obstacles.seats(game, lens, shoot, game.field.herds[shoot].size())
  if aphids.any(it => not it.is_apart_from(area.grown(trouble_drift))) { return none }
  line_to(middle_of_herd(game, shoot), area, lens)
}

// A label's ends are round, so its line starts a little way in.
fn line_to(spot: Point, area: Area, lens: Camera) -> (Point, Point) {
  (lens.to_world(area.grown(-5.0).nearest_to(lens.to_pixel(spot))), spot)
}

// Lessons also leave room for their lines, and for any fork's odds, so that they needn't move.
fn kept_from_lessons(game: Game, frame: Frame, width_of: fn(Str) -> F64) -> List<Area> {
  left_branches = game.field.plant.sprouted().filter(it => places.outward(it) < 0.0)
  odds = left_branches.flat_map(it => odds_requests(game, frame.lens, it, width_of))
  obstacles.in_sight(game, frame)
    + Lesson.all.map(
      it => bounding_square(frame.lens, it.taught_spot(game), 0.0).grown(shortest_lesson_line)
    )
    + odds.filter_map(it => it.wish.held)
}
