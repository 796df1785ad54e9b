const post = Spot { x: 20, y: 9 }
const west_pool = Spot { x: 3, y: 9 }
const east_pool = Spot { x: 32, y: 9 }

// He's at his post, and has just heard these calls.
fn having_heard(calls: [Spot]) -> Warden {
  Warden { ..Warden.new(post, 1).after_turn(calls), errand: :stroll(post) }
}

fn Warden.listen(edit self, turns: Int, calls: [Spot]) {
  for _ in 0..turns { self = @after_turn(calls) }
}

fn Warden.is_hunting_near(self, pool: Spot) -> Bool {
  @errand is :hunt(spot) and spot.is_within(3, pool)
}

test "he hurries toward a patch on its seventh quiet turn, and not before" {
  var warden = having_heard([west_pool])
  warden.listen(6, [])
  expect not warden.is_hunting() and warden.at == post

  warden.listen(1, [])
  expect warden.is_hunting_near(west_pool)
  expect warden.footsteps() == [Spot { x: 19, y: 9 }, Spot { x: 18, y: 9 }]
}

test "he doesn't miss calls where he has never heard any" {
  var warden = having_heard([])
  warden.listen(30, [])
  expect not warden.is_hunting() and warden.footsteps().is_empty()
}

test "he loses interest when a call fills the gap" {
  var warden = having_heard([west_pool])
  warden.listen(8, [])
  warden.listen(1, [west_pool])
  expect warden.errand == :stroll(west_pool) and warden.footsteps().size == 1
}

test "of two silences that are as old, he takes the nearer" {
  var warden = having_heard([west_pool, east_pool])
  warden.listen(7, [])
  expect warden.is_hunting_near(east_pool)
}

test "of two silences that are as near, he takes the fresher" {
  var warden = having_heard([])
  (old_pool, fresh_pool) =
    each((west_pool, Spot { x: 37, y: 9 }), (Spot { x: 37, y: 9 }, west_pool))
  warden.memories[old_pool.index()] = Memory { caller: old_pool, quiet_turns: 9 }
  warden.memories[fresh_pool.index()] = Memory { caller: fresh_pool, quiet_turns: 7 }
  warden.listen(1, [])
  expect warden.errand == :hunt(fresh_pool)
}

test "he shines his lantern on all of a silent patch, and then gives it up" {
  var warden = having_heard([east_pool])
  var unlit = grid.spots.filter(spot => spot.is_within(3, east_pool))
  for _ in 0..30 {
    steps = warden.footsteps()
    unlit.retain(spot => not steps.any(step => step.is_within(1, spot)))
    warden.listen(1, [])
  }

  expect unlit.is_empty() and not warden.is_hunting()
}

test "he doesn't wonder at a frog that stops as he walks up to it" {
  var warden = Warden { ..having_heard([]), errand: :stroll(east_pool) }
  warden.listen(8, [east_pool])
  for _ in 0..20 {
    warden.listen(1, [])
    expect not warden.is_hunting()
  }
}

test "his boots explain a usual pause, but not a silence that began before it" {
  (quiet_turns, frog_x, after_his_step) = each(
    (3, 24, none),
    (4, 24, some(5)),
    (5, 24, some(6)),
    (3, 25, some(4)),  // This frog is too far from his step to have felt it.
  )
  frog = Spot { x: frog_x, y: post.y }
  var warden = having_heard([frog])
  warden.listen(quiet_turns, [])
  warden.errand = :stroll(east_pool)
  warden.listen(1, [])
  expect warden.at == Spot { x: 21, y: 9 } and warden.quiet_turns(frog) == after_his_step
}

test "with nothing to hunt, he makes the rounds of the calls" {
  calls = [west_pool, east_pool, Spot { x: 20, y: 2 }]
  var warden = having_heard(calls), visited = Set<Spot>()
  for _ in 0..300 {
    warden.listen(1, calls)
    visited.add(warden.at)
  }

  expect calls.all(call => visited.has(call))
}
