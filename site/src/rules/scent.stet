// The scents on a shoot, and how an ant chooses between two ways by the two that steer it.
import ./calendar
import ./tree { ShootId, Tree }

pub const strongest = 10_000
pub const odds = 1000

// Even a way with no scent draws an ant as if it had this much.
const curiosity = 400

// The milking scent loses one part in this many at each tick, and so halves in about nine seconds.
const milking_lifetime = 400
const carrying_loss = 8

pub const aphids_per_trail = 3
pub const alarm_time = 20 * calendar.second

pub type Strength = Int where 0 <= it <= strongest
pub type AlarmTicks = Int where 0 <= it <= alarm_time
pub type Luck = Int where 0 <= it < odds
pub type Heading = up | down

// A shoot, walked in one direction.
pub data Way { shoot: ShootId, heading: Heading }

// What a carrying trail tells an ant to do on a shoot.
pub type Sign = pass | lift(aphids: Int) | settle

// The scent on one shoot. A carrying trail runs one way, which is its heading. Alarm steers
// nobody, and is measured by the ticks that it has left.
pub data Scent {
  milking: Strength = 0,
  carrying: Strength = 0,
  heading: Heading = :up,
  sign: Sign = :pass,
  alarm: AlarmTicks = 0,
}

// Ants overreact: twice the scent draws up to four times the ants. That's what lets one route
// swallow the workforce.
fn pull(strength: Strength) -> Int { (curiosity + strength) * (curiosity + strength) }

// How many ants in a thousand take the first of two ways.
pub fn share(first: Strength, second: Strength) -> Int {
  // No scent is strong enough to close the other way altogether.
  claim 0 < result < odds
  claim if first == second { result == odds / 2 }
  claim if first > second { result >= odds / 2 } else { result <= odds / 2 }

  // Scent does steer. A way that leads by a tenth of the strongest scent gets 54 in a hundred.
  claim if first - second >= strongest / 10 { result >= 540 }
  claim if second - first >= strongest / 10 { result <= 460 }

  odds * pull(first) / (pull(first) + pull(second))
}

// Adding scent to a way never turns an ant away from it.
pub proof fn more_scent_never_repels(weaker: Strength, stronger: Strength, rival: Strength) {
  require weaker <= stronger
  claim share(weaker, rival) <= share(stronger, rival)

  // With the divisions multiplied out, the stronger scent earns at least the weaker one's ants.
  (less, more, other) = (pull(weaker), pull(stronger), pull(rival))
  prove 0 < less <= more and other > 0
  ants = share(weaker, rival)

  // The weaker scent earns those ants against the rival, and so the stronger does too.
  prove ants * other <= (odds - ants) * less
  prove ants * (more + other) <= odds * more
}

pub fn Scent.add_milking(edit self, amount: Strength) {
  @milking = min(@milking + amount, strongest)
}

// The scent has gained this much milking scent, and its carrying trail and alarm are as they were.
pub spec fn is_topped_up(before: Scent, after: Scent, laid: Int) -> Bool {
  after.milking == min(before.milking + laid, strongest)
    and after.carrying == before.carrying
    and after.alarm == before.alarm
    and after.heading == before.heading
    and asks_no_more(before.sign, after.sign)
}

pub fn Scent.fade(edit self) {
  claim @milking < old @milking or @milking == 0
  claim @carrying < old @carrying or @carrying == 0
  claim @alarm < old @alarm or @alarm == 0
  claim if @carrying == 0 { @sign == :pass }
  claim has_faded(old self, self, 0)

  @milking -= @milking.ceil_div(milking_lifetime)
  @carrying = max(@carrying - carrying_loss, 0)
  if @carrying == 0 { @sign = :pass }
  @alarm = max(@alarm - 1, 0)
}

// The scent has been topped up by this much milking scent, and has then faded for one tick.
pub spec fn has_faded(before: Scent, after: Scent, laid: Int) -> Bool {
  topped_up = min(before.milking + laid, strongest)
  after.milking == topped_up - topped_up.ceil_div(milking_lifetime)
    and after.carrying == max(before.carrying - carrying_loss, 0)
    and after.alarm == max(before.alarm - 1, 0)
    and after.heading == before.heading
    and (if after.carrying == 0 { after.sign == :pass })
    and (if after.carrying > 0 { asks_no_more(before.sign, after.sign) })
}

// A sign stays as it was laid, unless it asks for aphids and some have been fetched.
spec fn asks_no_more(before: Sign, after: Sign) -> Bool {
  match (before, after) {
    (:lift(wanted), :lift(still_wanted)) => still_wanted <= wanted
    (:lift(_), :pass) => true
    else => after == before
  }
}

// The shortest walk from one shoot to another, including both.
pub fn route(shape: Tree, from: ShootId, to: ShootId) -> List<Way> {
  (descent, ascent) = (shape.way_down(from), shape.way_down(to).reversed())
  downs = descent.filter(shoot => shoot == to or not ascent.has(shoot))
  ups = ascent.filter(shoot => shoot == from or not descent.has(shoot))
  downs.map(shoot => Way { shoot, heading: :down }) + ups.map(shoot => Way { shoot, heading: :up })
}

// Lays a carrying trail, which replaces any older one on the shoots that it crosses.
pub fn lay_carrying_trail(edit scents: [Scent], shape: Tree, from: ShootId, to: ShootId) {
  claim has_new_trail(old scents, scents, shape, from, to)

  for way in route(shape, from, to) {
    edit scent = scents[way.shoot]
    scent.carrying = strongest
    scent.heading = way.heading
    scent.sign = :pass
  }

  scents[from].sign = :lift(aphids_per_trail)
  scents[to].sign = :settle
}

// A fresh trail runs along the route and nowhere else, and the other scents are as they were.
pub spec fn has_new_trail(
  before: [Scent],
  after: [Scent],
  shape: Tree,
  from: ShootId,
  to: ShootId,
) -> Bool {
  ways = route(shape, from, to)
  after[to].sign == :settle
    and (from == to or after[from].sign == :lift(aphids_per_trail))
    and every way in ways { after[way.shoot].carrying == strongest }
    and every shoot, now in after {
      is_on_route = shoot == from or shoot == to or any way in ways { way.shoot == shoot }
      was = before[shoot]
      if is_on_route { now.milking == was.milking and now.alarm == was.alarm } else { now == was }
    }
}
