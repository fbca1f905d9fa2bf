import ./places
import ./rules/players { play_on }

test "the whole plant stays in view all season, on a wide screen or a tall one" {
  size =
    each(Point { x: 1500.0, y: 700.0 }, Point { x: 390.0, y: 520.0 }, Point { x: 530.0, y: 340.0 })
  var game = Game(each(1..=3))
  while not game.has_fall_come() {
    play_on(edit game, 100)
    lens = Camera(game, size)
    for shoot in game.field.plant.sprouted() {
      pixel = lens.to_pixel(places.tip(game, shoot).at)
      expect 10.0 < pixel.x < size.x - 10.0 and 60.0 < pixel.y < size.y
      expect lens.to_world(pixel).distance_to(places.tip(game, shoot).at) < 0.001
    }
  }
}
