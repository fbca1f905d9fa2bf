import ./camera { Camera }
import ./rules/players { play_on }

test "all season, each ring picks its own branch, and each aphid its own herd" {
  var game = Game(each(1..=4))
  while not game.has_fall_come() {
    for shoot in game.field.plant.sprouted()[1..] {
      if places.length(game, shoot) < 26.0 { continue }
      expect at(game, places.ring(game, shoot))
        == Target { shoot, is_on_herd: false, is_at_joint: false }
      for seat in 0..game.field.herds[shoot].size() {
        found = at(game, places.aphid(game, shoot, seat).ahead(10.0).at)
        expect found?.shoot == shoot and found?.is_on_herd == true
      }
    }

    play_on(edit game, 400)
  }
}

// Tries to move the largest herd to the youngest shoot, where the seats are nearest to the ring.
fn crowd_the_youngest(edit game: Game) {
  shoots = game.field.plant.sprouted()
  from = shoots.max_by(it => game.field.herds[it].size()) else return
  to = shoots.min_by(it => game.field.plant.shoots[it].age) else return
  game.lay_trail(from, to) catch _ { return }
}

test "all season, every part of a ring dabs its branch, and every aphid can still be picked" {
  set_time_limit(120s)
  var game = Game(each(7..=10))
  while not game.has_fall_come() {
    crowd_the_youngest(edit game)
    play_on(edit game, 160)
    for shoot in game.field.plant.sprouted()[1..] {
      for angle in 0..8 {
        offset = point.toward(F64(angle) * 0.785, 0.95 * places.ring_radius(game, shoot))
        found = at(game, places.ring(game, shoot) + offset)
        expect found?.shoot == shoot and found?.is_on_herd == false
      }

      for seat in 0..game.field.herds[shoot].size() {
        found = at(game, places.aphid(game, shoot, seat).ahead(10.0).at)
        expect found?.shoot == shoot and found?.is_on_herd == true
      }
    }
  }
}

expect at(Game(1), Point { x: 200.0, y: -20.0 }) is none

// If the picture moves, this fails, and the script needs the same new pixels.
test "the pixels that test/tap.mjs taps are on a ring, a herd, a bare tip, the trunk and the soil" {
  game = Game(879)
  lens = Camera(game, Point { x: 360.0, y: 451.2 })
  under = [(192.0, 288.0), (141.0, 247.0), (225.0, 170.0), (181.0, 335.0), (30.0, 420.0)].map(
    ((x, y)) => at(game, lens.to_world(Point { x, y }))
  )
  expect under.map(it => it?.shoot) == [2, 1, 5, trunk, none]
  expect under.map(it => it?.is_on_herd) == [false, true, false, false, none]
}
