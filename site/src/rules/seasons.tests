// What holds through whole seasons, and which ways of playing pay.
import random
import ./calendar { second }
import ./colony
import ./game { Game, ant_lucks, scramble_the_distance }
import ./herd
import ./layout { Seed }
import ./players { play, play_guarded, play_on, tend }
import ./tree { ShootId }

test "the same seed and the same moves give the same season" {
  (one, other) = (play(5, true, true), play(5, true, true))
  expect one.colony == other.colony and one.field == other.field
}

test "carrying aphids pays, and dabbing as well pays more" {
  seed = each(1..=3)
  idle = play(seed, false, false).colony.stored
  carried = play(seed, false, true).colony.stored
  tended = play(seed, true, true).colony.stored
  expect idle < carried < tended and tended > 2 * idle
}

test "guarding against ladybugs pays more still, and saves nearly every aphid" {
  seed = each(1..=3)
  (tended, guarded) = (play(seed, true, true), play_guarded(seed))
  expect guarded.colony.stored > tended.colony.stored
  expect 10 * guarded.count(:eaten) < tended.count(:eaten)
}

test "left alone, the old route swallows the workforce" {
  var game = Game(each(1..=5))
  play_on(edit game, 12 * second)
  on_the_right = game.colony.ants.count(it => game.field.plant.tree.way_down(it.shoot).has(2))

  // Chance may send a scout the other way, but ripe drops are still waiting there.
  expect on_the_right <= 1 and game.field.herds[6].ripe_count() > 0
  expect game.field.scents[1].milking > 6000
}

// Shoots are counted round those that have sprouted, so that most moves are accepted.
type Move = dab(u8) | carry(u8, u8) | guard(u8)

test "whatever the player does, every aphid and drop is accounted for" (
  seed: Seed,
  moves: [Move; 24],
) {
  set_time_limit(120s)
  var game = Game(seed)
  for move in moves {
    shoots = game.field.plant.sprouted()
    herds = shoots.filter(it => game.field.herds[it].size() > 0) + [ShootId(0)]
    _ = match move {
      :dab(at) => game.dab(shoots[at % shoots.size])
      :carry(from, to) => game.lay_trail(herds[from % herds.size], shoots[to % shoots.size])
      :guard(at) => game.lay_alarm(herds[at % herds.size])
    } catch _ {
      ()
    }

    play_on(edit game, 10 * second)

    expect game.aphid_count() == 8 + game.count(:born) - game.count(:eaten) - game.count(:flew_off)
    expect game.count(:stored) == game.colony.stored
    expect game.colony.ants.all(it => 0 <= it.height <= game.field.plant.shoots[it.shoot].length())
  }

  expect game.has_fall_come()
}

// Shows each tick of a tended season to the watcher, as the game before it and the game after.
fn watch(seed: Seed, watcher: fn(Game, Game)) {
  var game = Game(seed)
  while not game.has_fall_come() {
    tend(edit game, true, true)
    before = game
    play_on(edit game, 1)
    watcher(before, game)
  }
}

test "all season, luck is the seed's own stream: fifty draws a tick, whatever happens" {
  seed = each(1, 42, 999)
  var stream = random.stream(seed, 1)
  watch(seed, (before, _) => {
    expect ant_lucks(before) == List.filled_by(50, _ => stream.below(1000))
  })
}

test "all season, the ants do the same whatever is out of their reach" {
  seed = each(1, 42, 999)
  var dice = random.new(seed)
  watch(seed, (before, after) => {
    var other = copy before
    scramble_the_distance(edit other, edit dice)
    play_on(edit other, 1)
    expect other.colony == after.colony
  })
}

test "all season, a drop is picked up beside its aphid, and is home or spilled within 12 seconds" {
  var ticks_carried = List.filled(colony.most_workers, 0)
  watch(each(1, 42, 999), (before, after) => {
    for i, was in before.colony.ants {
      ticks_carried[i] = if after.colony.ants[i].load == :drop { ticks_carried[i] + 1 } else { 0 }
      expect ticks_carried[i] <= 12 * second
      if ticks_carried[i] != 1 { continue }

      drops = before.field.herds[was.shoot].drops
      ripe_seats =
        List.filled_by(drops.size, seat => seat).filter(it => drops[it] >= herd.ripe_drop)
      expect ripe_seats.any(it => (before.field.seat_height(was.shoot, it) - was.height).abs() <= 2)
    }
  })
}

test "all season, scent weakens at every tick, except where an ant has a drop" {
  watch(each(1, 42, 999), (before, after) => {
    for shoot, was in before.field.scents {
      if before.colony.ants.any(it => it.shoot == shoot and it.load == :drop) { continue }
      expect after.field.scents[shoot].milking <= max(was.milking - 1, 0)
    }
  })
}

test "all season, workers hatch as the store grows, and a ladybug picks a herd that has none" {
  watch(each(1, 42, 999), (before, after) => {
    expect after.colony.ants.size == min(12 + after.colony.stored / 8, 50)
    if after.count(:sighted) == before.count(:sighted) { return }
    shoot = after.field.ladybugs.last()?.shoot else panic("there's no ladybug")
    expect after.field.herds[shoot].size() > 0
    expect after.field.ladybugs.count(it => it.shoot == shoot) == 1
  })
}
