// How one ant walks. Nothing here is told where the aphids, the ladybugs or the other ants are.
import ./plant { Plant }
import ./scent { Heading, Luck, Scent, Strength, Way }
import ./tree { ShootId, shoot_count, trunk }

pub const stride = 4

pub type Load = nothing | drop | aphid

// Its height is measured from the foot of its shoot, and the foot of the trunk is the nest. It
// stands still for as many ticks as it's busy. A guard keeps to its shoot.
pub data Ant {
  shoot: ShootId = trunk,
  height: Int = 0,
  heading: Heading = :up,
  load: Load = :nothing,
  busy: Int = 0,
  is_guard: Bool = false,
}

pub fn Ant.is_home(self) -> Bool { @shoot == trunk and @height <= 0 }
pub fn Ant.is_delivering(self) -> Bool { @is_home() and @load == :drop }
pub fn Ant.is_guarding(self, shoot: ShootId) -> Bool { @is_guard and @shoot == shoot }

// Returns the ant after one stride.
pub fn Ant.walked(self, ground: Plant, scents: [Scent], luck: Luck) -> Ant {
  claim result.load == @load and result.is_guard == @is_guard
  claim is_one_stride(self, result, ground)

  // It keeps going until its shoot ends, and there the scent and its luck decide.
  claim if is_at_end(self, ground) {
    Way { shoot: result.shoot, heading: result.heading } == way_on(self, ground, scents, luck)
  } else {
    keeps_going(self, result, ground)
  }

  length = ground.shoots[@shoot].length()
  if @heading == :up and @height < length {
    return Ant { ..self, height: min(@height + stride, length) }
  }

  if @heading == :down and @height > 0 { return Ant { ..self, height: max(@height - stride, 0) } }

  (first, second) = @ways_ahead(ground) else return @turned()
  way = choose(@load, (first, scents[first.shoot]), (second, scents[second.shoot]), luck)
  height = if way.heading == :up { 0 } else { ground.shoots[way.shoot].length() }
  Ant { ..self, shoot: way.shoot, heading: way.heading, height }
}

// Returns the ant after a stride toward a height on its own shoot, or less if that's nearer.
pub fn Ant.walked_toward(self, goal: Int) -> Ant {
  if goal == @height { return self }
  height = @height + (goal - @height).clamp(-stride, stride)
  Ant { ..self, height, heading: if goal > @height { :up } else { :down } }
}

pub fn Ant.turned(self) -> Ant {
  Ant { ..self, heading: if @heading == :up { :down } else { :up } }
}

// The two ways on from the fork that the ant is heading for, or none at a tip or the nest.
fn Ant.ways_ahead(self, ground: Plant) -> (Way, Way)? {
  if @heading == :up {
    (left, right) = tree.branches(try ground.fork_on(@shoot))
    return (Way { shoot: left, heading: :up }, Way { shoot: right, heading: :up })
  }

  if @shoot == trunk { return none }
  below = Way { shoot: ground.tree.parent(@shoot), heading: :down }
  (below, Way { shoot: tree.sibling(@shoot), heading: :up })
}

// The whole of an ant's choice at a fork. One with a drop has no choice to make, and goes downhill.
fn choose(load: Load, first: (Way, Scent), second: (Way, Scent), luck: Luck) -> Way {
  if load == :drop and first.0.heading == :down { return first.0 }
  if luck < scent.share(smell(load, first), smell(load, second)) { first.0 } else { second.0 }
}

// Of the thousand kinds of luck, how many take a carrier from the end of one way onto the next.
pub fn carrier_odds(from: Way, onto: Way, ground: Plant, scents: [Scent]) -> Int {
  // These are the odds that the carrier walks by. That many lucks take it on, counting from one end
  // of their range or the other, and no others do.
  claim 0 <= result <= scent.odds
  claim every luck: Luck { goes_on(from, onto, ground, scents, luck) == (luck < result) }
    or every luck: Luck {
      goes_on(from, onto, ground, scents, luck) == (luck >= scent.odds - result)
    }

  carrier = Ant { shoot: from.shoot, heading: from.heading, load: :aphid }
  (first, second) = carrier.ways_ahead(ground) else return 0
  to_first = scent.share(
    smell(:aphid, (first, scents[first.shoot])),
    smell(:aphid, (second, scents[second.shoot])),
  )
  if onto == first { to_first } else if onto == second { scent.odds - to_first } else { 0 }
}

// With this luck, a carrier at the end of one way steps onto the other.
spec fn goes_on(from: Way, onto: Way, ground: Plant, scents: [Scent], luck: Luck) -> Bool {
  height = if from.heading == :up { ground.shoots[from.shoot].length() } else { 0 }
  carrier = Ant { shoot: from.shoot, height, heading: from.heading, load: :aphid }
  after = carrier.walked(ground, scents, luck)
  after.shoot != from.shoot and after.shoot == onto.shoot and after.heading == onto.heading
}

// An ant with an aphid heeds only a carrying trail that runs its way.
fn smell(load: Load, option: (Way, Scent)) -> Strength {
  (way, there) = option
  if load != :aphid { return there.milking }
  if there.heading == way.heading { there.carrying } else { 0 }
}

spec fn is_at_end(ant: Ant, ground: Plant) -> Bool {
  if ant.heading == :up { is_at_top(ant, ground) } else { ant.height <= 0 }
}

spec fn keeps_going(from: Ant, to: Ant, ground: Plant) -> Bool {
  gained = if from.heading == :up { to.height - from.height } else { from.height - to.height }
  to == Ant { ..from, height: to.height } and (gained == stride or is_at_end(to, ground))
}

// The rule for an ant at the end of its shoot. It turns back only at a tip or in the nest.
spec fn way_on(ant: Ant, ground: Plant, scents: [Scent], luck: Luck) -> Way {
  if ant.heading == :up {
    fork = ground.fork_on(ant.shoot) else return Way { shoot: ant.shoot, heading: :down }
    left = Way { shoot: tree.branches(fork).0, heading: :up }
    right = Way { shoot: tree.branches(fork).1, heading: :up }
    return if luck < odds_for(left, right, ant.load, scents) { left } else { right }
  }

  if ant.shoot == trunk { return Way { shoot: trunk, heading: :up } }
  down = Way { shoot: ground.tree.parent(ant.shoot), heading: :down }
  across = Way { shoot: tree.sibling(ant.shoot), heading: :up }
  if ant.load == :drop or luck < odds_for(down, across, ant.load, scents) { down } else { across }
}

spec fn odds_for(way: Way, rival: Way, load: Load, scents: [Scent]) -> Int {
  (one, other) = (scents[way.shoot], scents[rival.shoot])
  if load != :aphid { return scent.share(one.milking, other.milking) }
  scent.share(
    if one.heading == way.heading { one.carrying } else { 0 },
    if other.heading == rival.heading { other.carrying } else { 0 },
  )
}

// Take two plants of the same shape, which smell the same at the fork ahead. With the same luck, an
// ant goes the same way on both, however else they differ.
pub proof fn only_local_scent_matters(
  ant: Ant,
  luck: Luck,
  ground: Plant,
  scents: [Scent],
  other_ground: Plant,
  other_scents: [Scent],
) {
  require scents.size == shoot_count and other_scents.size == shoot_count
  require have_same_shape(ground, other_ground)
  require every shoot: ShootId {
    if meets_ahead(ant, shoot, ground) { scents[shoot] == other_scents[shoot] }
  }

  claim ant.walked(ground, scents, luck) == ant.walked(other_ground, other_scents, luck)
}

pub spec fn have_same_shape(one: Plant, other: Plant) -> Bool {
  one.tree == other.tree and every id, shoot in one.shoots {
    twin = other.shoots[id]
    shoot.length() == twin.length() and shoot.has_sprouted() == twin.has_sprouted()
  }
}

pub spec fn meets_ahead(ant: Ant, shoot: ShootId, ground: Plant) -> Bool {
  if ant.heading == :up {
    return shoot == ant.shoot or grows_from(shoot, ant.shoot, ground)
  }

  grows_from(ant.shoot, shoot, ground) or share_a_foot(shoot, ant.shoot, ground)
}

pub spec fn is_alike_but_for_duty(one: Ant, other: Ant) -> Bool {
  other == Ant { ..one, is_guard: other.is_guard }
}

// An ant never jumps. It moves a stride along its shoot, or between two shoots where they touch.
pub spec fn is_one_stride(from: Ant, to: Ant, ground: Plant) -> Bool {
  (to.shoot == from.shoot and -stride <= to.height - from.height <= stride)
    or (grows_from(to.shoot, from.shoot, ground) and is_at_top(from, ground) and to.height == 0)
    or (grows_from(from.shoot, to.shoot, ground) and from.height <= 0 and is_at_top(to, ground))
    or (share_a_foot(from.shoot, to.shoot, ground) and from.height <= 0 and to.height == 0)
}

spec fn is_at_top(ant: Ant, ground: Plant) -> Bool {
  ant.height >= ground.shoots[ant.shoot].length()
}

spec fn grows_from(branch: ShootId, stalk: ShootId, ground: Plant) -> Bool {
  branch != trunk and ground.tree.parent(branch) == stalk
}

spec fn share_a_foot(one: ShootId, other: ShootId, ground: Plant) -> Bool {
  other != trunk and grows_from(one, ground.tree.parent(other), ground)
}
