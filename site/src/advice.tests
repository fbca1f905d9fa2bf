import ./rules/herd { Herd }
import ./rules/ladybug { Ladybug }

// The spring plant has five aphids and a strong scent on shoot 1, which bears shoots 3 and 4.
fn spring() -> Pasture { Game(1).field }

fn trouble(field: Pasture, shoot: ShootId) -> Trouble? { trouble_on(field, shoot, field.flows()) }

expect alerts(Game(1)) == []

test "a herd's trouble depends on where it sits and how it's kept" {
  (shoot, aphids, drop, expected) = each(
    (5, 4, 0, none),
    (5, 5, 0, some(Trouble.overgrazed)),
    (3, 4, 0, some(Trouble.thirsty)),
    (5, 1, 4 * ripe_drop, some(Trouble.unmilked)),
    (0, 1, 0, some(Trouble.stale)),
    (0, 0, 0, none),
  )
  var field = spring()
  field.herds[shoot] = Herd { drops: List.filled(aphids, drop) }
  expect trouble(field, shoot) == expected
}

test "a herd that's being moved is in trouble only if the ants go elsewhere, or a ladybug comes" {
  var field = spring()
  for shoot in [1, 6] { field.scents[shoot].sign = :lift(3) }
  expect trouble(field, 1) is none and trouble(field, 6) == :unfetched
  field.ladybugs.push(Ladybug { shoot: 1, height: 100 })
  expect trouble(field, 1) == :raided
}

test "a small herd on a shoot that's still wilted isn't called well" {
  var field = spring()
  field.plant.shoots[6].vigor = 0
  expect trouble(field, 6) == :overgrazed
}
