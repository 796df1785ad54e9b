// The lie of the land: ponds, reeds, the gate and the place where the kite came down.
import random { Rng }
import ./grid { Spot }

const pond_count = 15
const bank_percent = 55
const tuft_percent = 9

// Reeds are only scenery.
pub type Terrain = mud | reeds | water

pub data Marsh { terrain: [Terrain; grid.area], gate: Spot, kite: Spot }

pub fn Marsh.terrain_at(self, spot: Spot) -> Terrain { @terrain[spot.index()] }

pub fn Marsh.is_dry(self, spot: Spot) -> Bool { @terrain_at(spot) != :water }

// The gate is on the west edge, and the kite is near the east one.
pub fn generate(edit rng: Rng) -> Marsh {
  var marsh = Marsh {
    terrain: [Terrain.mud; grid.area],
    gate: spot_in_column(edit rng, 0),
    kite: spot_in_column(edit rng, grid.width - 3),
  }

  // A pond that would cut off any dry land is left out, so the kite can always be reached.
  for _ in 0..pond_count {
    flooded = marsh.with_pond(edit rng)
    if flooded.is_passable() { marsh = flooded }
  }

  marsh.plant_reeds(edit rng)
  marsh
}

fn spot_in_column(edit rng: Rng, x: grid.Column) -> Spot {
  Spot { x, y: 3 + rng.below(grid.height - 6) }
}

// A pond is a few small disks along a random walk.
fn Marsh.with_pond(self, edit rng: Rng) -> Marsh {
  var terrain = @terrain, middle = grid.spot_at(rng.below(grid.area))
  for _ in 0..3 + rng.below(5) {
    for index, spot in grid.spots {
      if middle.is_within(1, spot) { terrain[index] = :water }
    }

    // At the edge of the marsh, the walk stays where it is.
    middle = middle.next(grid.Direction.all[rng.below(4)]) else middle
  }

  Marsh { ..self, terrain }
}

// Whether the gate and the kite have dry land around them, and all dry land is joined up.
fn Marsh.is_passable(self) -> Bool {
  var reached = Set.of([@gate]), pending: List<Spot> = [@gate]
  while pending.pop() is some(spot) {
    for direction in grid.Direction.all {
      if spot.next(direction) is some(next) and @is_dry(next) and not reached.has(next) {
        reached.add(next)
        pending.push(next)
      }
    }
  }

  grid.spots.all(spot => {
    if @is_dry(spot) { return reached.has(spot) }
    not spot.is_within(1, @gate) and not spot.is_within(1, @kite)
  })
}

fn Marsh.plant_reeds(edit self, edit rng: Rng) {
  for index, spot in grid.spots {
    is_bank = grid.Direction.all.any(way => spot.next(way) is some(next) and not @is_dry(next))
    percent = if is_bank { bank_percent } else { tuft_percent }
    if @is_dry(spot) and rng.below(100) < percent { @terrain[index] = :reeds }
  }
}
