import ./calendar { second }
import ./layout

// Shoot n forks into 2n + 1 and 2n + 2.
fn even_tree() -> Tree {
  Tree { stalks: List.filled_by(tree.fork_count, fork => fork) }
}

expect share(0, 0) == 500 and share(400, 0) == 800 and share(0, 800) == 100
expect share(strongest, 0) == 998 and share(0, strongest) == 1

test "the milking scent halves in about nine seconds, and both scents are gone in a minute" {
  var scent = Scent { milking: strongest, carrying: strongest, sign: :settle }
  for _ in 0..9 * second { scent.fade() }
  expect 4900 < scent.milking < 5100 and scent.sign == :settle
  for _ in 0..51 * second { scent.fade() }
  expect scent == Scent {}
}

fn spell(from: ShootId, to: ShootId) -> Text {
  route(even_tree(), from, to).map(way => "{way.heading.name} {way.shoot}").join(", ")
}

test "a route turns at the highest fork that it can" {
  expect spell(3, 4) == "down 3, up 4"
  expect spell(3, 6) == "down 3, down 1, up 2, up 6"
  expect spell(1, 8) == "up 1, up 3, up 8"
  expect spell(8, 1) == "down 8, down 3, down 1"
}

// Whether an ant that has walked one way can turn straight onto the next.
fn leads_to(shape: Tree, way: Way, next: Way) -> Bool {
  match (way.heading, next.heading) {
    (:up, :up) => shape.parent(next.shoot) == way.shoot
    (:down, :down) => shape.parent(way.shoot) == next.shoot
    (:down, :up) => shape.parent(way.shoot) == shape.parent(next.shoot)
    (:up, :down) => false
  }
}

test "between any two shoots, a trail points along a walk that crosses no shoot twice" {
  shape = layout.plan(each(1, 42, 999)).tree
  for from in 0..tree.shoot_count {
    for to in 0..tree.shoot_count {
      if from == to { continue }
      ways = route(shape, from, to)
      expect ways.first()?.shoot == from and ways.last()?.shoot == to
      expect Set.of(ways.map(it => it.shoot)).size == ways.size
      for i in 1..ways.size { expect leads_to(shape, ways[i - 1], ways[i]) }

      var scents = List.filled(tree.shoot_count, Scent { carrying: 9, sign: :settle })
      lay_carrying_trail(edit scents, shape, from, to)
      expect ways.all(it => scents[it.shoot].heading == it.heading)
      expect ways[1..ways.size - 1].all(it => scents[it.shoot].sign == :pass)
    }
  }
}

test "the newest carrying trail wins where two cross" {
  var scents = List.filled(tree.shoot_count, Scent { milking: 5 })
  lay_carrying_trail(edit scents, even_tree(), 1, 6)
  lay_carrying_trail(edit scents, even_tree(), 5, 3)
  expect scents[1] == Scent { milking: 5, carrying: strongest, heading: :up, sign: :pass }
  expect [5, 3, 6].map(shoot => scents[shoot].sign) == [:lift(3), :settle, :settle]
  expect scents[0].carrying == 0
}
