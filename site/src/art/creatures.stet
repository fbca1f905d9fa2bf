// Puts each aphid, ant and ladybug where the rules say that it is.
import browser
import math { pi }
import ../instant { Instant }
import ../places { Pose }
import ../rules/ant { stride }
import ../rules/game { Game }
import ../rules/herd { heaviest_drop, ripe_drop }
import ../rules/ladybug { Ladybug, approach_time }
import ../rules/layout
import ../rules/point { Point }
import ../rules/sap
import ./brush { Pen, posed, scatter }
import ./figures

const ant_scale = 0.92
const guard_scale = 1.25

// Where an ant holds its load, in its own frame.
const jaws = Point { y: -13.0 }

pub fn aphids(pen: Pen, game: Game, time: F64) {
  flows = game.field.flows()
  for shoot, herd in game.field.herds {
    is_wilted = game.field.plant.shoots[shoot].stage() == :wilted
    for seat, drop in herd.drops {
      is_fed = sap.sip(flows[shoot].arriving, seat) > 0 and not is_wilted
      breath = 1.0 + 0.035 * (time * 4.0 + F64(seat * 2 + shoot)).sin()
      posed(pen, places.aphid(game, shoot, seat), breath, () => figures.aphid(pen, is_fed))
      at = places.honeydew(game, shoot, seat)
      if drop > 0 {
        figures.drop(pen, at, drop_radius(drop), is_ripe: drop >= ripe_drop)
      }
    }
  }
}

// A drop swells quickly until it's ripe, and then slowly until it falls.
fn drop_radius(drop: Int) -> F64 {
  1.0 + 3.0 * F64(min(drop, ripe_drop)) / F64(ripe_drop) + 4.5 * F64(drop) / F64(heaviest_drop)
}

pub fn ants(pen: Pen, game: Game, now: Instant) {
  for number, worker in game.colony.ants {
    if worker.is_guard { continue }
    instant = now.for_ant(worker)
    gait = instant.in_seconds() * (if worker.busy > 0 { 9.0 } else { 30.0 }) + F64(number)
    posed(pen, ant_pose(game, number, instant.between, gait), ant_scale, () => {
      figures.ant(pen, gait)
      match worker.load {
        :nothing => {}
        :drop => figures.drop(pen, jaws, 5.8)
        :aphid => posed(pen, Pose { at: jaws, angle: pi / 2.0 }.ahead(-9.0), 1.0, () => {
          figures.aphid(pen, true)
        })
      }
    })
  }
}

fn ant_pose(game: Game, number: Int, between: F64, gait: F64) -> Pose {
  worker = game.colony.ants[number]

  // At last call, an ant with a drop passes any ladybug.
  if game.has_fall_come() and worker.load == :drop { return walking_pose(game, number, between) }
  match game.field.ladybugs.first_where(bug => bug.is_bitten_by(worker)) {
    some(bug) => fighting_pose(game, bug, number, gait)
    none if worker.is_home() and worker.busy > 0 => resting_pose(number)
    none => walking_pose(game, number, between)
  }
}

pub fn guards(pen: Pen, game: Game, now: Instant) {
  (between, time) = (now.between, now.in_seconds())
  for number, worker in game.colony.ants {
    if not worker.is_guard { continue }
    is_at_post = worker.height == game.field.guard_post(worker.shoot)
    gait = time * (if worker.busy > 0 or is_at_post { 6.0 } else { 30.0 }) + F64(number)
    pose = guard_pose(game, number, between, gait)
    posed(pen, pose, guard_scale, () => figures.guard(pen, gait))
  }
}

// A shoot's guards keep abreast, or fan out round a ladybug, so that they can be counted.
fn guard_pose(game: Game, number: Int, between: F64, gait: F64) -> Pose {
  guard = game.colony.ants[number]
  lane = [0.0, -1.0, 1.0][game.colony.ants[..number].count(it => it.is_guarding(guard.shoot))]
  if game.field.ladybugs.first_where(bug => bug.is_bitten_by(guard)) is some(bug) {
    perch = places.on_stem(game, bug.shoot, F64(bug.height))
    return perch.turned(pi + 1.1 * lane).ahead(2.0 * gait.sin() - 29.0)
  }

  next = if guard.busy > 0 {
    guard
  } else {
    guard.walked_toward(game.field.guard_post(guard.shoot))
  }

  height = F64(guard.height) + F64(next.height - guard.height) * between
  turn = if next.height < guard.height { pi } else { 0.0 }

  // They're drawn a little ahead, to leave the herd in sight, but short of the rings at the fork.
  ahead = min(height + 20.0, places.length(game, guard.shoot) - 4.0)
  places.on_stem(game, guard.shoot, ahead).aside(18.0 * lane).turned(turn + 0.3 * lane)
}

// The middle of each aphid that's in an ant's jaws. A carrier neither rests in the nest nor fights.
pub fn carried_aphids(game: Game, now: Instant) -> List<Point> {
  var spots = List<Point>()
  for number, worker in game.colony.ants {
    if worker.load != :aphid { continue }
    carrier = walking_pose(game, number, now.for_ant(worker).between)
    spots.push(carrier.ahead(-jaws.y * ant_scale).at)
  }

  spots
}

fn resting_pose(number: Int) -> Pose {
  place = F64(number % 12 - 6)
  Pose { at: layout.nest + Point { x: 5.5 * place }, angle: -0.12 * place }
}

// Fighters fan out round a ladybug, so that they can be counted.
fn fighting_pose(game: Game, bug: Ladybug, number: Int, gait: F64) -> Pose {
  perch = places.on_stem(game, bug.shoot, F64(bug.height))
  perch.turned((scatter(number) - 0.5) * 4.0).ahead(2.0 * gait.sin() - 25.0)
}

// The rules move an ant in strides, so between ticks it's drawn part of the way to the next.
fn walking_pose(game: Game, number: Int, between: F64) -> Pose {
  worker = game.colony.ants[number]
  lead = if worker.busy > 0 { 0.0 } else { F64(stride) * between }
  (step, turn) = if worker.heading == :up { (lead, 0.0) } else { (-lead, pi) }
  height = (F64(worker.height) + step).clamp(0.0, places.length(game, worker.shoot))
  places.on_stem(game, worker.shoot, height).turned(turn).aside(4.0 * scatter(number))
}

pub fn ladybugs(pen: Pen, game: Game, now: Instant) {
  (between, time) = (now.between, now.in_seconds())
  for bug in game.field.ladybugs {
    perch = places.on_stem(game, bug.shoot, F64(bug.height)).turned(pi)
    if bug.has_landed() {
      munching = perch.turned(0.08 * (time * 14.0).sin())
      posed(pen, munching, 1.0, () => figures.ladybug(pen, time * 8.0, false))
    } else {
      away = (F64(bug.lands_in) - between) / F64(approach_time)
      (here, next) = (flight(game, bug, perch.at, away), flight(game, bug, perch.at, away - 0.01))
      pose = Pose { at: here, angle: (next - here).angle() }
      altitude = if bug.took_off is none { away } else { (pi * away).sin() }
      posed(pen, pose, 1.0 + altitude * 0.6, () => figures.ladybug(pen, time * 20.0, true))
    }
  }
}

// A ladybug spirals in from the sky, or arches over from its last herd. `away` falls from 1 to 0 as
// it nears its perch.
fn flight(game: Game, bug: Ladybug, perch: Point, away: F64) -> Point {
  if bug.took_off is some((shoot, height)) {
    start = places.on_stem(game, shoot, F64(height)).at
    return perch.mix(start, away) - Point { y: 110.0 * (pi * away).sin() }
  }

  distance = 160.0 * away + 800.0 * away * away * away
  perch + point.toward(places.outward(bug.shoot) * 7.0 * (1.0 - away) * (1.0 - away), distance)
}
