const post = Spot { x: 20, y: 9 }
const apprentice_post = Spot { x: 10, y: 9 }
const west_pool = Spot { x: 3, y: 9 }
const east_pool = Spot { x: 32, y: 9 }

// They're at their posts, and have just heard these calls.
fn having_heard(calls: [Spot], night: Night = :first) -> Watch {
  var watch = Watch.new(night, Man.new(post, 1), Man.new(apprentice_post, 2)).after_turn(calls)
  watch.warden.errand = :stroll(post)
  if edit watch.apprentice is some(apprentice) { apprentice.errand = :stroll(apprentice_post) }
  watch
}

fn Watch.listen(edit self, turns: Int, calls: [Spot]) {
  for _ in 0..turns { self = @after_turn(calls) }
}

fn Man.is_hunting_near(self, pool: Spot) -> Bool {
  @errand is :hunt(spot) and spot.is_within(3, pool)
}

test "he hurries toward a patch on its seventh quiet turn, or some nights its sixth, and not before" {
  (night, turns) = each((Night.first, 7), (Night.second, 6))
  var watch = having_heard([west_pool], night)
  watch.listen(turns - 1, [])
  expect not watch.warden.is_hunting() and watch.warden.at == post

  watch.listen(1, [])
  expect watch.warden.is_hunting_near(west_pool)
  expect watch.footsteps() == [Spot { x: 19, y: 9 }, Spot { x: 18, y: 9 }]
}

test "he doesn't miss calls where he has never heard any" {
  var watch = having_heard([])
  watch.listen(30, [])
  expect not watch.warden.is_hunting() and watch.footsteps().is_empty()
}

test "he loses interest when a call fills the gap" {
  var watch = having_heard([west_pool])
  watch.listen(8, [])
  watch.listen(1, [west_pool])
  expect watch.warden.errand == :stroll(west_pool) and watch.footsteps().size == 1
}

test "of two silences that are as old, he takes the nearer" {
  var watch = having_heard([west_pool, east_pool])
  watch.listen(7, [])
  expect watch.warden.is_hunting_near(east_pool)
}

test "of two silences that are as near, he takes the fresher" {
  var watch = having_heard([])
  (old_pool, fresh_pool) =
    each((west_pool, Spot { x: 37, y: 9 }), (Spot { x: 37, y: 9 }, west_pool))
  watch.memories[old_pool.index()] = Memory { caller: old_pool, quiet_turns: 9 }
  watch.memories[fresh_pool.index()] = Memory { caller: fresh_pool, quiet_turns: 7 }
  watch.listen(1, [])
  expect watch.warden.errand == :hunt(fresh_pool)
}

test "he shines his lantern on all of a silent patch, and then gives it up" {
  var watch = having_heard([east_pool])
  var unlit = grid.spots.filter(spot => spot.is_within(3, east_pool))
  for _ in 0..30 {
    steps = watch.footsteps()
    unlit.retain(spot => not steps.any(step => step.is_within(1, spot)))
    watch.listen(1, [])
  }

  expect unlit.is_empty() and not watch.warden.is_hunting()
}

test "his lantern searches three spots by three, or on the fifth night five by five less corners" {
  (night, searched) = each((Night.fourth, 9), (Night.fifth, 21))
  step = Spot { x: 21, y: 9 }
  var watch = having_heard([step], night)
  watch.listen(4, [])
  watch.warden.errand = :stroll(east_pool)
  watch.listen(1, [])
  expect grid.spots.count(spot => watch.quiet_turns(spot) is not none) == 37 - searched
}

test "he doesn't wonder at a frog that stops as he walks up to it" {
  var watch = having_heard([])
  watch.warden.errand = :stroll(east_pool)
  watch.listen(8, [east_pool])
  for _ in 0..20 {
    watch.listen(1, [])
    expect not watch.warden.is_hunting()
  }
}

test "his boots explain a usual pause, but not a silence that began before it" {
  (quiet_turns, frog_x, after_his_step) = each(
    (3, 24, none),
    (4, 24, some(5)),
    (5, 24, some(6)),
    (3, 25, some(4)),  // This frog is too far from his step to have felt it.
  )
  frog = Spot { x: frog_x, y: post.y }
  var watch = having_heard([frog])
  watch.listen(quiet_turns, [])
  watch.warden.errand = :stroll(east_pool)
  watch.listen(1, [])
  expect watch.warden.at == Spot { x: 21, y: 9 } and watch.quiet_turns(frog) == after_his_step
}

test "with nothing to hunt, he makes the rounds of the calls" {
  calls = [west_pool, east_pool, Spot { x: 20, y: 2 }]
  var watch = having_heard(calls), visited = Set<Spot>()
  for _ in 0..300 {
    watch.listen(1, calls)
    visited.add(watch.warden.at)
  }

  expect calls.all(call => visited.has(call))
}

test "a silence falls to whoever is nearer, and to the warden on a tie" {
  (midway, west_of_it) = (Spot { x: 15, y: 9 }, Spot { x: 14, y: 9 })
  (has_midway, has_west) = each((true, false), (false, true), (true, true))
  var watch = having_heard([], :third)
  if has_midway {
    watch.memories[midway.index()] = Memory { caller: midway, quiet_turns: 6 }
  }

  if has_west {
    watch.memories[west_of_it.index()] = Memory { caller: midway, quiet_turns: 6 }
  }

  watch.listen(1, [east_pool])

  expect watch.warden.at == post and watch.apprentice?.at == apprentice_post
  expect watch.warden.errand == if has_midway { :hunt(midway) } else { :stroll(east_pool) }
  expect watch.apprentice?.errand
    == if has_west { Errand.hunt(west_of_it) } else { Errand.stroll(east_pool) }
}

test "a silence that the apprentice searches, or blames on his boots, is dropped by both" {
  (quiet_turns, dropped) = each((3, 37), (4, 9))
  step = Spot { x: 9, y: 9 }
  var watch = having_heard([step], :third)
  watch.listen(quiet_turns, [])
  watch.apprentice = Man { at: apprentice_post, errand: :stroll(step), whim: 2 }
  watch.listen(1, [])
  expect grid.spots.count(spot => watch.quiet_turns(spot) is not none) == 37 - dropped
}

test "the apprentice makes rounds of his own, even from the warden's post" {
  calls = [west_pool, east_pool, Spot { x: 20, y: 2 }]
  var watch = Watch.new(:third, Man.new(post, 1), Man.new(post, 2))
  var visited = Set<Spot>(), turns_apart = 0
  for _ in 0..300 {
    watch.listen(1, calls)
    apprentice = watch.apprentice else panic("he's out on the third night")
    visited.add(apprentice.at)
    if apprentice.at != watch.warden.at { turns_apart += 1 }
  }

  expect calls.all(call => visited.has(call)) and turns_apart > 150
}
