// The lie of the land: ponds, reeds, the gate and the place where the kite came down.
part proofs/marsh

import random { Rng }
import ./grid { Spot }

const pond_count = 15
const bank_percent = 55
const tuft_percent = 9

// Reeds are dry land that softens a step.
pub type Terrain = mud | reeds | water

pub data Marsh { terrain: [Terrain; grid.area], gate: Spot, kite: Spot }

pub fn Marsh.terrain_at(self, spot: Spot) -> Terrain { @terrain[spot.index()] }

pub fn Marsh.is_dry(self, spot: Spot) -> Bool { @terrain_at(spot) != :water }

spec data Way { spots: List<Spot> }

// Whether these spots lead from one place to the other a step at a time, and are all dry.
spec fn Marsh.is_way(self, spots: [Spot], from: Spot, to: Spot) -> Bool {
  spots.size > 0
    and spots[0] == from
    and spots[spots.size - 1] == to
    and every spot in spots { @is_dry(spot) }
    and every i in 1..spots.size { spots[i - 1].steps_to(spots[i]) == 1 }
}

pub spec fn Marsh.can_walk(self, from: Spot, to: Spot) -> Bool {
  opaque
  any way: Way { @is_way(way.spots, from, to) }
}

pub spec fn Marsh.is_joined_up(self) -> Bool {
  opaque
  @is_dry(@gate) and @is_dry(@kite) and every spot: Spot {
    if @is_dry(spot) { @can_walk(@gate, spot) }
  }
}

pub proof fn walk_anywhere(marsh: Marsh, from: Spot, to: Spot) {
  require marsh.is_joined_up(), marsh.is_dry(from), marsh.is_dry(to)
  claim marsh.can_walk(from, to)

  go_by(marsh, marsh.gate, from, to)
}

// The gate is on the west edge, and the kite is near the east one.
pub fn generate(edit rng: Rng) -> Marsh {
  claim result.is_joined_up()
  claim result.gate.x == 0 and result.kite.x == 36

  var marsh = Marsh {
    terrain: [Terrain.mud; grid.area],
    gate: spot_in_column(edit rng, 0),
    kite: spot_in_column(edit rng, grid.width - 3),
  }

  prove every spot: Spot { marsh.can_walk(marsh.gate, spot) } by {
    cross_open_ground(marsh, marsh.gate, spot)
  }

  // A pond that would cut off any dry land is left out, so the kite can always be reached.
  for _ in 0..pond_count {
    invariant marsh.is_joined_up()

    flooded = marsh.with_pond(edit rng)
    if flooded.is_passable() { marsh = flooded }
  }

  spec bare = marsh
  marsh.plant_reeds(edit rng)
  prove every spot: Spot {
    if marsh.is_dry(spot) { marsh.can_walk(marsh.gate, spot) }
  } by {
    keep_way(bare, marsh, marsh.gate, spot)
  }

  marsh
}

fn spot_in_column(edit rng: Rng, x: grid.Column) -> Spot {
  Spot { x, y: 3 + rng.below(grid.height - 6) }
}

// A pond is a few small disks along a random walk.
fn Marsh.with_pond(self, edit rng: Rng) -> Marsh {
  var terrain = @terrain, middle = grid.spot_at(rng.below(grid.area))
  for _ in 0..3 + rng.below(5) {
    for index, spot in grid.spots {
      if middle.is_within(1, spot) { terrain[index] = :water }
    }

    // At the edge of the marsh, the walk stays where it is.
    middle = middle.next(grid.Direction.all[rng.below(4)]) else middle
  }

  Marsh { ..self, terrain }
}

// Whether the gate and the kite have dry land around them, and all dry land is joined up.
fn Marsh.is_passable(self) -> Bool {
  claim if result { @is_joined_up() }

  proof if @is_dry(@gate) { stand_still(self, @gate) }
  var reached = Set.of([@gate]), pending: List<Spot> = [@gate]
  while pending.pop() is some(spot) {
    invariant every found in pending { reached.has(found) }
    invariant if @is_dry(@gate) {
      every found in reached { @can_walk(@gate, found) }
    }

    for direction in grid.Direction.all {
      invariant reached.has(spot), every found in pending { reached.has(found) }
      invariant if @is_dry(@gate) {
        every found in reached { @can_walk(@gate, found) }
      }

      if spot.next(direction) is some(next) and @is_dry(next) and not reached.has(next) {
        proof if @is_dry(@gate) { step_on(self, @gate, spot, next) }
        reached.add(next)
        pending.push(next)
      }
    }
  }

  proof grid.lists_every_spot()
  grid.spots.all(spot => {
    if @is_dry(spot) { return reached.has(spot) }
    not spot.is_within(1, @gate) and not spot.is_within(1, @kite)
  })
}

fn Marsh.plant_reeds(edit self, edit rng: Rng) {
  claim @gate == old @gate and @kite == old @kite
  claim every spot: Spot { @is_dry(spot) == (old self).is_dry(spot) }

  proof grid.lists_every_spot()
  for index, spot in grid.spots {
    is_bank = grid.Direction.all.any(way => spot.next(way) is some(next) and not @is_dry(next))
    percent = if is_bank { bank_percent } else { tuft_percent }
    if @is_dry(spot) and rng.below(100) < percent { @terrain[index] = :reeds }
  }
}
