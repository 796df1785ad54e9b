// The lemmas about ways over dry land.
part of marsh

proof fn stand_still(marsh: Marsh, spot: Spot) {
  require marsh.is_dry(spot)
  claim marsh.can_walk(spot, spot)

  follow(marsh, Way { spots: [spot] }, spot, spot)
}

proof fn follow(marsh: Marsh, way: Way, from: Spot, to: Spot) {
  require marsh.is_way(way.spots, from, to)
  claim marsh.can_walk(from, to)
}

proof fn step_on(marsh: Marsh, from: Spot, last: Spot, next: Spot) {
  require marsh.can_walk(from, last), last.steps_to(next) == 1, marsh.is_dry(next)
  claim marsh.can_walk(from, next)

  prove every way: Way {
    if marsh.is_way(way.spots, from, last) { marsh.can_walk(from, next) }
  } by {
    follow(marsh, Way { spots: way.spots + [next] }, from, next)
  }
}

// Two ways out from one spot join up: go back along the first, and then out along the second.
proof fn go_by(marsh: Marsh, hub: Spot, from: Spot, to: Spot) {
  require marsh.can_walk(hub, from), marsh.can_walk(hub, to)
  claim marsh.can_walk(from, to)

  prove every back: Way {
    if marsh.is_way(back.spots, hub, from) { marsh.can_walk(from, to) }
  } by {
    prove every out: Way {
      if marsh.is_way(out.spots, hub, to) { marsh.can_walk(from, to) }
    } by {
      prove marsh.is_way(back.spots.reversed(), from, hub)
      follow(marsh, Way { spots: back.spots.reversed() + out.spots[1..] }, from, to)
    }
  }
}

proof fn cross_open_ground(marsh: Marsh, from: Spot, to: Spot) {
  require every spot: Spot { marsh.is_dry(spot) }
  claim marsh.can_walk(from, to)
  decreases to.steps_to(from)

  if from == to {
    stand_still(marsh, from)
  } else {
    cross_open_ground(marsh, from, to.toward(from))
    step_on(marsh, from, to.toward(from), to)
  }
}

proof fn keep_way(before: Marsh, after: Marsh, from: Spot, to: Spot) {
  require before.can_walk(from, to), every spot: Spot { after.is_dry(spot) == before.is_dry(spot) }
  claim after.can_walk(from, to)

  prove every way: Way {
    if before.is_way(way.spots, from, to) { after.can_walk(from, to) }
  }
}
