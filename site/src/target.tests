test "all season, each ring picks its own branch, and each aphid its own herd" {
  var game = Game(each(1..=4))
  while not game.is_over() {
    for shoot in game.field.plant.sprouted()[1..] {
      if places.length(game, shoot) < 26.0 { continue }
      expect at(game, places.ring(game, shoot))
        == Target { shoot, is_on_herd: false, is_at_joint: false }
      for seat in 0..game.field.herds[shoot].size() {
        found = at(game, places.aphid(game, shoot, seat).ahead(10.0).at)
        expect found?.shoot == shoot and found?.is_on_herd == true
      }
    }

    for _ in 0..400 { _ = game.advance() }
  }
}

expect at(Game(1), Point { x: 200.0, y: -20.0 }) is none
