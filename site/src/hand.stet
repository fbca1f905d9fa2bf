// The player's gestures. A press on a branch dabs it, and a sweep dabs each branch along its way.
// A drag from a herd, or a click on it and then another, lays a carrying trail. A herd that's
// picked can be guarded instead.
import ./advice
import ./play
import ./rules/game { Refusal }
import ./rules/scent
import ./rules/tree { ShootId, trunk }
import ./target { Target }

type Grip =
  | free
  | sweeping(on: ShootId, dabbed: List<ShootId>)
  | dragging(ShootId)
  | holding(ShootId)

var grip = Grip.free

// The shoot that the player is looking at.
pub var focus: ShootId? = none
pub var is_over_herd = false

// Why the last move was refused. It's forgotten after a moment.
pub var refusal: Refusal? = none

// The herd that's waiting to be given somewhere to go.
pub live picked_herd: ShootId? = match @grip {
  :dragging(shoot) | :holding(shoot) => shoot
  else => none
}

// A finger can't point first, so a trail's warning stays for a moment after it's laid.
var lingering: Int? = none

// The percentage of carriers that will keep to the trail that's being aimed or was just laid, if
// it's low.
pub live warning: Int? = match (@picked_herd, @focus) {
  (some(from), some(to)) => advice.trail_warning(play.season.field, from, to)
  else => @lingering
}

// No gesture outlasts the coming of fall, the last call or the plant that it began in.
task forget {
  restart on play.season.has_fall_come(), play.season.is_last_call(), play.season.seed

  let_go()
  look_at(none)
  @refusal = none
  @lingering = none
}

pub fn press(under: Target?) {
  look_at(under)
  found = under else return let_go()
  if @grip is :holding(from) {
    send(from, found.shoot)
  } else if found.is_on_herd {
    try_move(() => pick(:dragging(found.shoot)))
  } else {
    @grip = :sweeping(found.shoot, [found.shoot])
    dab(found.shoot)
  }
}

pub fn move(under: Target?) {
  look_at(under)
  found = under else return
  :sweeping(last, dabbed) = @grip else return
  if found.is_at_joint or found.shoot == last { return }
  reached = swept(last, found.shoot).filter(shoot => not dabbed.has(shoot))
  @grip = :sweeping(found.shoot, dabbed + reached)
  for shoot in reached { dab(shoot) }
}

// A quick pointer isn't reported on every shoot that it passes. If it has gone straight up or down
// the plant, it has swept those in between too.
fn swept(from: ShootId, to: ShootId) -> List<ShootId> {
  ways = scent.route(play.season.field.plant.tree, from, to)
  if ways.all(way => way.heading == ways[0].heading) { ways.map(way => way.shoot) } else { [to] }
}

pub fn release(under: Target?) {
  :dragging(from) = @grip else return let_go()
  found = under else return let_go()
  if found.shoot == from { @grip = :holding(from) } else { send(from, found.shoot) }
}

// Every ant climbs the trunk anyway, so no scent is wasted on it.
pub fn dab(aim: ShootId?) {
  try_move(() => if aim is some(shoot) and shoot != trunk { show_refusal(play.dab(shoot)) })
}

// Picks this shoot's herd, or sends the one that's already picked to it.
pub fn carry(aim: ShootId?) {
  try_move(() => {
    shoot = aim else return
    if @picked_herd is some(from) {
      send(from, shoot)
    } else if play.season.field.herds[shoot].size() == 0 {
      show_refusal(Refusal.no_aphids)
    } else {
      pick(:holding(shoot))
    }
  })
}

// Lays alarm on the herd that's picked, or on this shoot if none is.
pub fn guard(otherwise: ShootId?) {
  shoot = @picked_herd else otherwise
  let_go()
  try_move(() => show_refusal(play.lay_alarm(shoot)))
}

// Every move begins here, so from fall on each gets the same answer, even one that's aimed at
// nothing and would never reach the rules.
fn try_move(begin: fn()) {
  if play.season.has_fall_come() { show_refusal(Refusal.fall_has_come) } else { begin() }
}

fn pick(grip: Grip) {
  @grip = grip
  @lingering = none
}

pub fn turn_to(shoot: ShootId) { @focus = shoot }

pub fn let_go() { @grip = :free }

// Calls off the gesture, or looks away from the plant if there is none.
pub fn back_out() {
  if @grip == :free { look_at(none) } else { let_go() }
}

fn look_at(under: Target?) {
  @focus = under?.shoot
  @is_over_herd = under?.is_on_herd else false
}

// Sending a herd to where it already is calls the move off.
fn send(from: ShootId, to: ShootId) {
  let_go()
  if from == to { return }
  linger(advice.trail_warning(play.season.field, from, to))
  show_refusal(play.lay_trail(from, to))
}

action linger(percent: Int?) {
  restart if running

  @lingering = percent
  await sleep(3s)
  @lingering = none
}

// A move that's accepted has no refusal, and so takes down the last one.
action show_refusal(outcome: Refusal?) {
  restart if running

  @refusal = outcome
  if outcome is not none { @lingering = none }
  await sleep(3s)
  @refusal = none
}
