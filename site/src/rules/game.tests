// The three moves and the visitors.
import ./ladybug { Ladybug }
import ./players { play, play_on }

test "a refused move says why" {
  var game = Game(1)
  expect game.dab(7) fails Refusal.no_such_shoot
  expect game.lay_trail(1, 7) fails Refusal.no_such_shoot
  expect game.lay_trail(1, 1) fails Refusal.same_shoot
  expect game.lay_trail(2, 3) fails Refusal.no_aphids
  game.field.herds[3] = Herd { drops: [0, 0, 0, 0, 0, 0] }
  expect game.lay_trail(1, 3) fails Refusal.no_room
  for _ in 0..9 { game.dab(2) }
  expect game.lay_trail(1, 4) fails Refusal.gland_dry
  game.dab(2)
  expect game.dab(2) fails Refusal.gland_dry
  play_on(edit game, season)
  expect game.dab(2) fails Refusal.fall_has_come
}

test "alarm is refused for fall or too few dabs, and otherwise for want of a herd" {
  var game = Game(1)
  expect game.lay_alarm(none) fails Refusal.no_herd_picked
  for bare in [3, 7] { expect game.lay_alarm(bare) fails Refusal.nothing_to_guard }
  for _ in 0..8 { game.dab(2) }
  picked: ShootId? = each(none, some(1), some(3))
  expect game.lay_alarm(picked) fails Refusal.gland_dry
  play_on(edit game, season)
  expect game.lay_alarm(picked) fails Refusal.fall_has_come
  expect game.alarms_laid == 0
}

test "alarm costs three dabs on any herd, fades evenly for 20 seconds, and can be renewed" {
  var game = Game(1)
  shoot = ShootId(each(tree.trunk, 1, 6))
  game.field.herds[shoot] = Herd(3)
  game.lay_alarm(shoot)
  expect game.gland == 7 * dab_cost
  play_on(edit game, 5 * second)
  expect game.field.scents[shoot].alarm == 15 * second
  game.lay_alarm(shoot)
  play_on(edit game, 20 * second - 1)
  expect game.field.scents[shoot].alarm == 1 and game.field.scents.sum(it => Int(it.alarm)) == 1
  play_on(edit game, 1)
  expect game.field.scents[shoot].alarm == 0 and game.alarms_laid == 2
}

test "a plant that has lost every aphid gets a new herd" {
  var game = Game(1)
  game.field.herds.fill(Herd {})
  play_on(edit game, first_visit + 1)
  expect game.aphid_count() == 1 and game.field.ladybugs.is_empty()
}

test "the aphid that flies to a bare plant has no drop until it has fed" {
  var game = Game(1)
  game.field.herds.fill(Herd {})
  play_on(edit game, first_visit + 1)
  expect game.field.herds.flat_map(it => it.drops) == [0]
}

test "a plant whose last aphid is being carried hasn't lost it, and gets no other" {
  var game = Game(1)
  game.field.herds.fill(Herd {})
  game.field.herds[1] = Herd(1)
  game.lay_trail(1, 6)
  while game.colony.aphids_on_the_way() == 0 { play_on(edit game, 1) }
  game.next_visit = game.tick
  play_on(edit game, 1)
  expect game.aphid_count() == 1
}

test "a ladybug that's still in the air doesn't change which way any ant goes" {
  var calm = Game(1), threatened = Game(1)
  threatened.next_visit = 0
  play_on(edit calm, ladybug.approach_time)
  play_on(edit threatened, ladybug.approach_time)
  expect threatened.count(:sighted) == 1 and threatened.colony.ants == calm.colony.ants
}

// The rest is for tests in other files, which can't reach into a game.
pub fn ant_lucks(game: Game) -> List<scent.Luck> { colony.lucks_to_come(game.ant_rng).0 }
pub fn set_overtime(edit game: Game, ticks: Int) { game.overtime = ticks }

// Plant 42 at fall, with a ladybug between its last drop and the nest.
pub fn fall_with_a_ladybug_in_the_way() -> Game {
  var game = play(42, false, false)
  game.field.ladybugs.push(Ladybug { shoot: tree.trunk, height: 100, lands_in: 0 })
  game
}

// Changes all that no ant can sense: what lives on the shoots that have no ant, the scent away from
// their forks, the plant's health and the player's gland.
pub fn scramble_the_distance(edit game: Game, edit dice: Rng) {
  shape = game.field.plant.tree
  walked = game.colony.ants.map(it => it.shoot)
  var smelled = copy walked
  for fork, stalk in shape.stalks {
    meeting = [stalk, tree.branches(fork).0, tree.branches(fork).1]
    if meeting.any(it => walked.has(it)) { smelled.extend(meeting) }
  }

  game.gland = dice.below(full_gland)
  game.field.ladybugs.retain(bug => bug.has_landed() and walked.has(bug.shoot))
  for shoot in game.field.plant.sprouted() {
    game.field.plant.shoots[shoot].vigor = dice.below(plant.full_vigor)
    if dice.chance(0.1) { game.field.ladybugs.push(Ladybug { shoot, height: 0 }) }
    if walked.has(shoot) { continue }
    game.field.herds[shoot] = Herd(dice.below(2) * dice.below(7))
    if dice.chance(0.2) {
      game.field.ladybugs.push(Ladybug { shoot, height: 0, lands_in: 0 })
    }

    if smelled.has(shoot) { continue }
    game.field.scents[shoot] = Scent {
      milking: dice.below(10_000),
      carrying: dice.below(10_000),
      alarm: dice.below(scent.alarm_time),
    }
  }
}
