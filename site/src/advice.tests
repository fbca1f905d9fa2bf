import ./rules/ant { Ant }
import ./rules/calendar { second }
import ./rules/helpers { grown_plant }
import ./rules/herd { Herd }
import ./rules/ladybug { Ladybug }
import ./rules/layout { Seed }
import ./rules/players { game_at, play_on, play_to }

// The spring plant has five aphids and a strong scent on shoot 1, which bears shoots 3 and 4.
fn spring() -> Pasture { Game(1).field }

fn trouble(field: Pasture, shoot: ShootId) -> Trouble? {
  trouble_on(field, shoot, field.flows(), false)
}

expect alerts(Game(1)) == []

test "a herd's trouble depends on where it sits and how it's kept" {
  (shoot, aphids, drop, expected) = each(
    (5, 4, 0, none),
    (5, 5, 0, some(Trouble.overgrazed)),
    (3, 4, 0, some(Trouble.thirsty)),
    (5, 1, 4 * ripe_drop, some(Trouble.unmilked)),
    (0, 1, 0, some(Trouble.stale)),
    (0, 0, 0, none),
  )
  var field = spring()
  field.herds[shoot] = Herd { drops: List.filled(aphids, drop) }
  expect trouble(field, shoot) == expected
}

test "a herd that's being moved is in trouble only if the ants go elsewhere, or a ladybug comes" {
  var field = spring()
  for shoot in [1, 6] { field.scents[shoot].sign = :lift(3) }
  expect trouble(field, 1) is none and trouble(field, 6) == :unfetched
  field.ladybugs.push(Ladybug { shoot: 1, height: 100 })
  expect trouble(field, 1) == :raided
}

test "a ladybug needs alarm, then guards, and then leaves a herd's other troubles to be named" {
  var game = game_at(51 * second, seed: 42)
  expect alerts(game) == [Alert { trouble: :raided, shoot: 6 }]
  game.lay_alarm(6)
  expect alerts(game) == [Alert { trouble: :unguarded, shoot: 6 }]
  for shoot in [2, 2, 2, 6, 6] { game.dab(shoot) }
  play_to(edit game, 56 * second)
  expect game.field.is_raided(6) and not alerts(game).any(it => is_ladybug(it.trouble))
  expect alerts(game).any(it => it.shoot == 6)
}

test "alarm with no ladybug is no trouble" {
  var field = spring()
  field.scents[6].alarm = 1
  expect trouble(field, 6) is none
}

expect Trouble.all[..2].map(it => "{it.label}") == ["Ladybug!", "Needs guards"]

test "a small herd on a shoot that's still wilted isn't called well" {
  var field = spring()
  field.plant.shoots[6].vigor = 0
  expect trouble(field, 6) == :overgrazed
}

test "a trail that parts from an older one is warned of, less and less as the older fades" {
  (seconds, expected) = each((0, some(50)), (5, some(56)), (20, some(78)), (30, none))
  var game = Game(1)
  expect trail_warning(game.field, 1, 4) is none
  game.lay_trail(1, 3)
  play_on(edit game, seconds * second)
  expect trail_warning(game.field, 1, 4) == expected and trail_warning(game.field, 1, 3) is none
  if seconds == 30 { expect percent_keeping_to(game.field, 1, 4).round() == 91.0 }
}

test "an older trail that runs toward a fork draws no carrier away from it" {
  var game = Game(1)
  game.lay_trail(6, 1)
  expect trail_warning(game.field, 1, 5) is none
}

test "there's no warning for a herd's own shoot, or for a full one" {
  var field = spring()
  field.scents[3].carrying = scent.strongest
  field.herds[4] = Herd(5)
  expect trail_warning(field, 1, 4) == 50 and trail_warning(field, 1, 1) is none
  field.herds[4] = Herd(6)
  expect trail_warning(field, 1, 4) is none
}

// Against these older scents, the odds of taking shoot 3 are 900, 899 and 565 in a thousand.
test "the warning begins just under 90%, and a half is rounded up" {
  (older, expected) = each((3060, none), (3070, some(90)), (8720, some(57)))
  var field = spring()
  field.scents[4].carrying = older
  expect trail_warning(field, 1, 3) == expected
}

// Walks a carrier along a trail that has been laid, trying every luck at the end of each shoot.
fn percent_that_walk(field: Pasture, from: ShootId, to: ShootId) -> F64 {
  var percent = 100.0, shoot = from
  while shoot != to {
    heading = field.scents[shoot].heading
    height = if heading == :up { field.plant.shoots[shoot].length() } else { 0 }
    carrier = Ant { shoot, height, heading, load: :aphid }
    steps =
      List.filled_by(scent.odds, luck => carrier.walked(field.plant, field.scents, luck).shoot)
    next = scent.route(field.plant.tree, shoot, to)[1].shoot
    percent *= F64(steps.count(it => it == next)) / F64(scent.odds)
    shoot = next
  }

  percent
}

type Trails = List<(ShootId, ShootId)> where it.size <= 5

test "the warning gives the odds that carriers walk by, whatever trails came before" (
  seed: Seed,
  older: Trails,
  from: ShootId,
  to: ShootId,
) {
  var field = Pasture(grown_plant(seed))
  for (start, end) in older {
    scent.lay_carrying_trail(edit field.scents, field.plant.tree, start, end)
    for edit it in field.scents {
      it.add_milking(start * 100)
      for _ in 0..4 * second { it.fade() }
    }
  }

  warning = trail_warning(field, from, to)
  scent.lay_carrying_trail(edit field.scents, field.plant.tree, from, to)
  percent = percent_that_walk(field, from, to)
  match warning {
    some(shown) => expect percent < 90.0 and (F64(shown) - percent).abs() < 0.500001
    none => expect percent > 89.999999
  }
}
