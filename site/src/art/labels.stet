// Decides where the labels stand, which are all the words on the canvas: the lessons, a fork's odds
// and the troubles.
import ../advice { Alert }
import ../camera { Camera }
import ../places
import ../rules/game { Game }
import ../rules/point { Point }
import ../rules/tree { ShootId, trunk }
import ./lessons { Lesson }
import ./obstacles { bounding_square }
import ./room { Area, Wish }
import ./scene { Frame }

pub const height = 22.0
const most_troubles = 3

// A label's outline reaches this many pixels beyond it.
const outline = 1.0

// In pixels, a lesson leaves room for this much of its line. A percentage gets a line once it's
// this far from its usual place, and a trouble once it's this far from its herd's aphids.
const shortest_lesson_line = 10.0
const odds_drift = 10.0
const trouble_drift = 10.0

pub type Subject = lesson(Lesson) | odds(branch: ShootId, percent: Int) | trouble(Alert)

// Its area is in pixels and takes in its outline. It may have a line, between two spots by the
// plant, from its edge to what it's about.
pub data Label { subject: Subject, area: Area, line: (Point, Point)? }

// One frame's labels, with the camera whose pixels they're in.
pub data Placement { lens: Camera, labels: List<Label> = [] }

type Request { subject: Subject, wish: Wish }

// The labels of one kind. They mustn't cover what's `in_sight`, and keep off what's `shunned` if
// they can.
type Batch { requests: List<Request>, in_sight: List<Area> = [], shunned: List<Area> = [] }

// The middle of a label, as a spot by the plant.
pub fn Placement.spot_of(self, label: Label) -> Point { @lens.to_world(label.area.middle()) }

pub fn words(subject: Subject) -> Text {
  match subject {
    :lesson(lesson) => lesson.words
    :odds(_, percent) => "{percent}%"
    :trouble(alert) => alert.trouble.label
  }
}

// All of a frame's labels, given those of the last frame. Each kind makes way for those before it.
pub fn place(game: Game, frame: Frame, last: Placement?, width_of: fn(Str) -> F64) -> Placement {
  claim identical(result.lens, frame.lens)
  claim can_be_read(result.labels, frame.lens)

  var placed = Placement { lens: frame.lens }
  if frame.shows_lessons { placed.add(lesson_batch(game, frame, width_of), game) }
  if frame.picked_herd is none and frame.focus is some(shoot) and shoot != trunk {
    placed.add(odds_batch(game, frame.lens, shoot, width_of), game)
  }

  if not frame.alerts.is_empty() { placed.add(trouble_batch(game, frame, last, width_of), game) }
  placed
}

// Adds the labels that there's room for, clear of those that are placed already.
fn Placement.add(edit self, batch: Batch, game: Game) {
  proved require can_be_read(@labels, @lens)
  claim can_be_read(@labels, @lens) and identical(@lens, old @lens)

  taken = @labels.map(it => it.area) + batch.in_sight
  areas = room.arrange(batch.requests.map(it => it.wish), bounds(@lens), taken, batch.shunned)
  for i, found in areas {
    invariant can_be_read(@labels, @lens)
    invariant every label in @labels { taken.has(label.area) or areas[..i].has(some(label.area)) }

    area = found else continue
    request = batch.requests[i]
    @labels.push(Label {
      subject: request.subject,
      area,
      line: line_from(area, request, game, @lens),
    })
  }
}

// Each label is on the canvas and below the gauges, and none overlaps another.
spec fn can_be_read(labels: [Label], lens: Camera) -> Bool {
  every i, label in labels {
    0.0 <= label.area.left
      and label.area.right <= lens.size.x
      and camera.gauges_height <= label.area.top
      and label.area.bottom <= lens.size.y
      and every earlier in 0..i { label.area.is_apart_from(labels[earlier].area) }
  }
}

fn bounds(lens: Camera) -> Area {
  Area { left: 0.0, top: camera.gauges_height, right: lens.size.x, bottom: lens.size.y }
}

fn size_of(width: F64) -> Point {
  Point { x: width + 2.0 * outline, y: height + 2.0 * outline }
}

// The lessons leave room for their lines, and for any fork's odds, so that they needn't move. They
// shun the trail that they teach.
fn lesson_batch(game: Game, frame: Frame, width_of: fn(Str) -> F64) -> Batch {
  lens = frame.lens
  line_ends = Lesson.all.map(it => bounding_square(lens, it.taught_spot(game), 0.0))
  left_branches = game.field.plant.sprouted().filter(it => places.outward(it) < 0.0)
  odds = left_branches.flat_map(it => odds_batch(game, lens, it, width_of).requests)
  (from, to) = lessons.taught_trail(game)
  trail = places.spine(game, from) + places.spine(game, to)
  Batch {
    requests: Lesson.all.map(lesson => lesson_request(game, lens, lesson, width_of)),
    in_sight: obstacles.in_sight(game, frame)
      + line_ends.map(it => it.grown(shortest_lesson_line))
      + odds.filter_map(it => it.wish.first_choice),
    shunned: trail.map(at => bounding_square(lens, at, 0.0)),
  }
}

// A lesson's first choice is its usual place.
fn lesson_request(game: Game, lens: Camera, lesson: Lesson, width_of: fn(Str) -> F64) -> Request {
  size = size_of(width_of(lesson.words))
  near = lens.to_pixel(lesson.taught_spot(game)) + Point { x: lesson.across, y: lesson.down }
  Request {
    subject: :lesson(lesson),
    wish: Wish { size, near, first_choice: Area.around(near, size) },
  }
}

// The odds of both branches at this shoot's fork. They have to be by their branches, so they may
// cover the plant. Their first choice is their usual place, slid in from the canvas's edge.
fn odds_batch(game: Game, lens: Camera, shoot: ShootId, width_of: fn(Str) -> F64) -> Batch {
  usual = [shoot, tree.sibling(shoot)].sorted().map(branch => {
    subject = Subject.odds(branch, game.field.percent_share(branch))
    aside = places.outward(branch) * (14.0 + 26.0 / lens.scale)
    near = lens.to_pixel(places.on_stem(game, branch, 22.0).aside(aside).at)
    (subject, near, size_of(width_of(words(subject))))
  })

  areas = usual.map(((_, near, size)) => Area.around(near, size))
  slid = room.slid_into(areas[0], areas[1], bounds(lens).grown(-outline))
  requests = List.filled_by(2, i => {
    (subject, near, size) = usual[i]
    Request { subject, wish: Wish { size, near, first_choice: slid[i] } }
  })

  Batch { requests }
}

// A trouble's first choice is the spot by the plant that its herd's label had in the last frame.
fn trouble_batch(game: Game, frame: Frame, last: Placement?, width_of: fn(Str) -> F64) -> Batch {
  requests = frame.alerts[..min(frame.alerts.size, most_troubles)].map(alert => {
    size = size_of(width_of(alert.trouble.label))
    near = frame.lens.to_pixel(middle_of_herd(game, alert.shoot))
    last_spot = last?.trouble_spot(alert.shoot)
    first_choice = last_spot.map(at => Area.around(frame.lens.to_pixel(at), size))
    Request { subject: :trouble(alert), wish: Wish { size, near, first_choice } }
  })

  Batch {
    requests,
    in_sight: obstacles.in_sight(game, frame),
    shunned: obstacles.soon_taken(game, frame),
  }
}

fn Placement.trouble_spot(self, shoot: ShootId) -> Point? {
  @spot_of(try @labels.first_where(it => it.subject is :trouble(alert) and alert.shoot == shoot))
}

fn line_from(area: Area, request: Request, game: Game, lens: Camera) -> (Point, Point)? {
  match request.subject {
    :lesson(lesson) => line_to(lesson.taught_spot(game), area, lens)
    :odds(_, _) if area.middle().distance_to(request.wish.near) < odds_drift => none
    :odds(branch, _) => line_to(places.ring(game, branch), area, lens)
    :trouble(alert) => line_to_herd(game, lens, alert.shoot, area)
  }
}

fn middle_of_herd(game: Game, shoot: ShootId) -> Point {
  seat = game.field.herds[shoot].size() / 2
  places.on_stem(game, shoot, F64(game.field.seat_height(shoot, seat))).at
}

fn line_to_herd(game: Game, lens: Camera, shoot: ShootId, area: Area) -> (Point, Point)? {
  aphids = obstacles.seats(game, lens, shoot, game.field.herds[shoot].size())
  if aphids.any(it => not it.is_apart_from(area.grown(trouble_drift))) { return none }
  line_to(middle_of_herd(game, shoot), area, lens)
}

// A label's ends are round, so its line starts a little way in.
fn line_to(spot: Point, area: Area, lens: Camera) -> (Point, Point) {
  (lens.to_world(area.grown(-5.0).nearest_to(lens.to_pixel(spot))), spot)
}
