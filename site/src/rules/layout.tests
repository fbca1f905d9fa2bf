test "a seed always gives the same plant, and the next seed another" {
  expect plan(7) == plan(7)
  expect plan(7) != plan(8)
}

test "every branch begins where its stalk ends, and no shoot forks twice" {
  layout = plan(each(1..=12))
  expect Set.of(layout.tree.stalks).size == fork_count
  for shoot in 1..tree.shoot_count {
    expect layout.stems[shoot].from == layout.stems[layout.tree.parent(shoot)].to
  }
}

// The least distance between two stems that don't meet at a fork.
fn tightest_gap(layout: Layout) -> F64 {
  var gap = F64.infinity()
  for stem in layout.stems {
    for other in layout.stems {
      if stem.from == other.from or stem.from == other.to or stem.to == other.from { continue }
      for step in 0..=10 {
        spot = stem.from.mix(stem.to, F64(step) / 10.0)
        gap = min(gap, spot.distance_to_segment(other.from, other.to))
      }
    }
  }

  gap
}

test "stems keep clear of each other and of the ground" {
  set_time_limit(120s)
  layout = plan(each(1..=seed_count))
  expect tightest_gap(layout) > 45.0
  expect layout.stems.all(stem => stem.to.y < -60.0)
}
