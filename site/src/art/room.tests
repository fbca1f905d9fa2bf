const canvas = Area { left: 0.0, top: 62.0, right: 360.0, bottom: 450.0 }
const label_size = Point { x: 80.0, y: 24.0 }

fn label_at(x: F64, y: F64) -> Area { Area.around(Point { x, y }, label_size) }

fn wish(x: F64, y: F64, first_choice: Area? = none) -> Wish {
  Wish { size: label_size, near: Point { x, y }, first_choice }
}

// This leaves room for just one label, in the bottom left corner.
const clutter: List<Area> = [Area { ..canvas, bottom: 420.0 }, Area { ..canvas, left: 86.0 }]

expect arrange([], canvas, [], []) == []

test "a label takes the nearest place, with a little air round it" {
  herd = Area { left: 100.0, top: 62.0, right: 260.0, bottom: 210.0 }
  expect arrange([wish(180.0, 200.0)], canvas, [herd], []) == [label_at(180.0, 228.0)]
  expect arrange([wish(0.0, 0.0)], canvas, [], []) == [label_at(48.0, 80.0)]
}

test "a worse label doesn't push a lesser one from its place while there's other room" {
  held = label_at(180.0, 200.0)
  found = arrange([wish(180.0, 204.0), wish(20.0, 100.0, first_choice: held)], canvas, [], [])
  expect found == [label_at(180.0, 232.0), held]
}

test "the worst label gets the only room, even if it's shunned and a lesser one has it" {
  held = label_at(42.0, 436.0)
  found =
    arrange([wish(300.0, 100.0), wish(40.0, 400.0, first_choice: held)], canvas, clutter, [canvas])
  expect found == [label_at(44.0, 436.0), none]
}

test "a label slides onto the canvas, and pushes its neighbor no farther than it has to" {
  inside = label_at(200.0, 200.0)
  expect slid_into(inside, label_at(330.0, 440.0), canvas) == [inside, label_at(320.0, 438.0)]
  expect slid_into(label_at(20.0, 70.0), inside, canvas) == [label_at(40.0, 74.0), inside]
  expect slid_into(label_at(20.0, 100.0), label_at(115.0, 90.0), canvas)
    == [label_at(40.0, 100.0), label_at(121.0, 90.0)]
}
