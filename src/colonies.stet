// Where the frogs live at the start of a crossing.
import random { Rng }
import ./frogs { Frog, Species }
import ./grid { Spot }
import ./marsh { Marsh }

const spacing_radius = 2

// This keeps the pauses in an undisturbed chorus short.
pub const max_neighbors = 3

// The share of frogs that aren't of their colony's species.
const stray_percent = 15

// The marsh is divided among these, so that some ways across are bolder than others.
const colony_species: [Species; 10] = [
  :peeper,
  :peeper,
  :peeper,
  :peeper,
  :peeper,
  :green_frog,
  :green_frog,
  :bullfrog,
  :bullfrog,
  :bullfrog,
]

data Colony { middle: Spot, species: Species }

pub spec fn has_every_species(settled: [Frog]) -> Bool {
  every species: Species {
    any frog in settled { frog.species == species }
  }
}

pub fn settle(land: Marsh, edit rng: Rng) -> List<Frog> {
  claim has_every_species(result)

  // The gate, the kite or another frog would hide a frog that sat there.
  claim frogs.sit_apart(result)
  claim every frog in result {
    not frog.is_carried and frog.at != land.gate and frog.at != land.kite
  }

  // Very rarely a species gets no home, and then they all settle again.
  loop {
    settled = scatter(land, edit rng)
    if Species.all.all(species => settled.any(frog => frog.species == species)) { return settled }
  }
}

fn scatter(land: Marsh, edit rng: Rng) -> List<Frog> {
  claim frogs.sit_apart(result)
  claim every frog in result {
    not frog.is_carried and frog.at != land.gate and frog.at != land.kite
  }

  var homes = copy grid.spots, colonies = List<Colony>(), settled = List<Frog>()
  for species in colony_species {
    colonies.push(Colony { middle: grid.spot_at(rng.below(grid.area)), species })
  }

  rng.shuffle(edit homes)
  for at in homes {
    if at == land.gate or at == land.kite or not has_room(settled, at) { continue }

    species = if rng.below(100) < stray_percent {
      Species.all[rng.below(Species.all.size)]
    } else {
      local_species(colonies, at)
    }

    settled.push(Frog { species, at })
  }

  settled
}

fn local_species(colonies: [Colony], spot: Spot) -> Species {
  nearest = colonies.min_by(colony => colony.middle.steps_to(spot)) else panic("there's a colony")
  nearest.species
}

fn has_room(settled: [Frog], spot: Spot) -> Bool {
  if settled.any(frog => frog.at.is_within(spacing_radius, spot)) { return false }

  neighbors = frogs_near(settled, spot)

  // A frog is near itself, so these counts already allow for one more.
  neighbors.size <= max_neighbors
    and neighbors.all(frog => frogs_near(settled, frog.at).size <= max_neighbors)
}

fn frogs_near(settled: [Frog], spot: Spot) -> List<Frog> {
  settled.filter(frog => frog.at.is_within(frogs.neighbor_radius, spot))
}

test "every species is there, and no undisturbed frog pauses for long" (seed: u32) {
  var rng = random.new(seed)
  land = marsh.generate(edit rng)
  var chorus = frogs.Chorus.new(settle(land, edit rng))
  expect Species.all.all(species => chorus.frogs.any(frog => frog.species == species))

  for _ in 0..4 { chorus.advance([]) }
  for _ in 0..20 {
    chorus.advance([])
    expect chorus.frogs.all(frog => frog.pause <= max_neighbors)
  }
}

test "marsh 42396 has green frogs" {
  var rng = random.new(42_396)
  land = marsh.generate(edit rng)
  expect settle(land, edit rng).any(frog => frog.species == :green_frog)
}
