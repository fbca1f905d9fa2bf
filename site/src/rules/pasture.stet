// Everything that the ants work among: the plant, the herd and the scent on each of its shoots, and
// the ladybugs.
import random { Rng }
import ./event { Event, Kind }
import ./herd { Herd }
import ./ladybug { Ladybug }
import ./plant { Plant }
import ./sap { Flow }
import ./scent { Scent }
import ./tree { ShootId, shoot_count }

pub data Pasture {
  plant: Plant,
  herds: List<Herd>,
  scents: List<Scent>,
  ladybugs: List<Ladybug> = [],
} where herds.size == shoot_count and scents.size == shoot_count

pub fn Pasture.new(ground: Plant) -> Pasture {
  Pasture {
    plant: ground,
    herds: List.filled(shoot_count, Herd {}),
    scents: List.filled(shoot_count, Scent {}),
  }
}

pub fn Pasture.flows(self) -> List<Flow> {
  claim plant.is_drunk_on_the_way_up(result, @plant, @herds.map(it => Int(it.drops.size)))

  @plant.flows(@herds.map(it => it.size()))
}

pub fn Pasture.aphid_count(self) -> Int {
  claim (result == 0) == every shoot: ShootId { @herds[shoot].drops.size == 0 }

  @herds.sum(it => it.size())
}

pub spec fn Pasture.ripe_drops(self) -> Int { @herds.sum(it => it.ripe_count()) }

// Of a thousand empty ants that climb to this branch's fork, how many take the branch.
pub fn Pasture.share(self, branch: ShootId) -> Int {
  (left, right) = tree.branches(tree.fork_under(branch))
  to_left = scent.share(@scents[left].milking, @scents[right].milking)
  if branch == left { to_left } else { scent.odds - to_left }
}

// The same out of a hundred. It's rounded toward even odds, so that a slim chance isn't called
// none.
pub fn Pasture.percent_share(self, branch: ShootId) -> Int {
  50 + (@share(branch) - scent.odds / 2) * 100 / scent.odds
}

pub fn Pasture.seat_height(self, shoot: ShootId, seat: Int) -> Int {
  herd.seat_height(seat, @plant.shoots[shoot].length())
}

// The height that a shoot's guards make for: a ladybug that has landed, or else the top of the
// herd.
pub fn Pasture.guard_post(self, shoot: ShootId) -> Int {
  claim if any bug in @ladybugs { bug.is_on(shoot) } {
    any bug in @ladybugs { bug.is_on(shoot) and bug.height == result }
  } else {
    result == @seat_height(shoot, max(@herds[shoot].size() - 1, 0))
  }

  // A shoot never has two ladybugs, but if it had, their order wouldn't matter.
  claim every bug in @ladybugs { not bug.is_on(shoot) or bug.height <= result }

  raider = @ladybugs.filter(bug => bug.is_on(shoot)).map(bug => bug.height).max()
  raider else @seat_height(shoot, max(@herds[shoot].size() - 1, 0))
}

// Lets one tick pass, in which the herds feed, the scents fade, the plant grows and the ladybugs
// hunt on the shoots that aren't guarded.
pub fn Pasture.pass_time(edit self, tick: Int, guarded: [ShootId] = []) -> List<Event> {
  claim every shoot: ShootId { has_fed_on_its_share(old self, self, shoot) }
  claim every shoot: ShootId {
    if (old @herds)[shoot].size() == 0 { @herds[shoot].size() == 0 }
  }

  claim every shoot: ShootId { scent.has_faded((old @scents)[shoot], @scents[shoot], 0) }

  claim every shoot in guarded { @herds[shoot].size() == (old self).size_if_unraided(shoot) }

  flows = @flows()
  var events = List<Event>()
  for shoot in 0..shoot_count {
    @scents[shoot].fade()
    for change in @herds[shoot].feed(flows[shoot].arriving, @plant.shoots[shoot].stage()) {
      (kind, place) = match change {
        :dripped(seat) => (Kind.dripped, seat)
        :born(seat) => (Kind.born, seat)
        :flew_off(seat) => (Kind.flew_off, seat)
      }

      events.push(Event { kind, shoot, height: @seat_height(shoot, place) })
    }
  }

  @plant.grow(flows, tick)
  events + @let_ladybugs_hunt(guarded)
}

// How many aphids a herd will have after a tick with no ladybug. It's for claims to call.
pub fn Pasture.size_if_unraided(self, shoot: ShootId) -> Int {
  var fed = @herds[shoot]
  _ = fed.feed(@flows()[shoot].arriving, @plant.shoots[shoot].stage())
  fed.size()
}

// A herd's drops are made from the sap that the herds below it have left.
pub spec fn has_fed_on_its_share(before: Pasture, after: Pasture, shoot: ShootId) -> Bool {
  opaque

  // Every shoot has a flow, but with an index, each claim that uses this would have to prove it.
  flow = before.flows().get(shoot) else return false
  stage = before.plant.shoots[shoot].stage()
  herd.has_fed_on(before.herds[shoot], after.herds[shoot], flow.arriving, stage)
}

fn Pasture.let_ladybugs_hunt(edit self, guarded: [ShootId]) -> List<Event> {
  claim every shoot in guarded { identical(@herds[shoot], (old @herds)[shoot]) }
  claim every shoot: ShootId { has_only_lost_aphids((old @herds)[shoot], @herds[shoot]) }

  var events = List<Event>(), staying = List<Ladybug>()
  for edit bug in @ladybugs {
    (shoot, height) = (bug.shoot, bug.height)
    if bug.nerve <= 0 {
      events.push(Event { kind: :routed, shoot, height })
    } else {
      if bug.hunt(edit @herds[shoot], @plant.shoots[shoot].length(), guarded.has(shoot)) {
        events.push(Event { kind: :eaten, shoot, height })
      }

      staying.push(bug)
    }
  }

  @ladybugs = staying
  events
}

spec fn has_only_lost_aphids(before: Herd, after: Herd) -> Bool {
  after.drops.size <= before.drops.size
    and every seat, drop in after.drops { drop == before.drops[seat] }
}

pub fn Pasture.is_raided(self, shoot: ShootId) -> Bool { @ladybugs.any(bug => bug.shoot == shoot) }

// A ladybug that's bound for one of the herds, or none if each has one already.
pub fn Pasture.next_raider(self, edit rng: Rng) -> Ladybug? {
  grazed = @plant.sprouted().filter(it => @herds[it].size() > 0)
  shoot = try rng.choice(grazed.filter(it => not @is_raided(it)))
  Ladybug { shoot, height: @plant.shoots[shoot].length() }
}

// Each ladybug on a bare shoot flies to another herd, or leaves if there's none for it.
pub fn Pasture.let_ladybugs_move_on(edit self, edit rng: Rng) -> List<Event> {
  claim identical(self, Pasture { ..old self, ladybugs: @ladybugs })

  var events = List<Event>()
  for bug in @ladybugs.filter(it => it.has_landed() and @herds[it.shoot].size() == 0) {
    @ladybugs.retain(it => it.shoot != bug.shoot)
    next = @next_raider(edit rng)
    if next is some(raider) {
      @ladybugs.push(Ladybug { ..raider, nerve: bug.nerve, took_off: (bug.shoot, bug.height) })
    }

    kind = if next is none { Kind.left } else { Kind.moved_on }
    events.push(Event { kind, shoot: bug.shoot, height: bug.height })
  }

  events
}
