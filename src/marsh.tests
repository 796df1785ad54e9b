fn marsh_from(seed: u32) -> Marsh {
  var rng = random.new(seed)
  generate(edit rng)
}

// Spreads out from the gate until nothing changes. It shares nothing with `is_passable`.
fn can_walk_to_kite(marsh: Marsh) -> Bool {
  var reached = [false; grid.area], has_grown = true
  reached[marsh.gate.y * grid.width + marsh.gate.x] = true
  while has_grown {
    has_grown = false
    for index in 0..grid.area {
      x = index % grid.width
      touches = (x > 0 and reached[index - 1])
        or (x < grid.width - 1 and reached[index + 1])
        or reached.get(index - grid.width) == true
        or reached.get(index + grid.width) == true
      if touches and not reached[index] and marsh.terrain[index] != :water {
        (reached[index], has_grown) = (true, true)
      }
    }
  }

  reached[marsh.kite.y * grid.width + marsh.kite.x]
}

test "there's always a dry way from the gate to the kite" (seed: u32) {
  marsh = marsh_from(seed)
  expect marsh.is_dry(marsh.gate) and can_walk_to_kite(marsh)
}

test "a marsh has ponds, but is mostly land" {
  ponds = marsh_from(u32(each(0..20))).terrain.count(terrain => terrain == :water)
  expect grid.area / 10 < ponds < grid.area / 2
}

test "a seed always gives the same marsh" {
  expect marsh_from(7) == marsh_from(7) and marsh_from(7) != marsh_from(8)
}
