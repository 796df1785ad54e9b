fn at(x: grid.Column, y: grid.Row) -> Spot { Spot { x, y } }

// A bare field. The kite is three steps east of the gate, and there's a puddle north of the gate.
// With no calls to stroll toward, the warden stays where he's put.
fn field(
  singers: List<Frog> = [],
  post: Spot = at(38, 0),
  night: Night = :first,
  apprentice: Spot = at(38, 17),
) -> Game {
  var marsh = Marsh { terrain: [land.Terrain.mud; grid.area], gate: at(0, 9), kite: at(3, 9) }
  marsh.terrain[at(0, 8).index()] = :water

  // As in a real marsh, no frog sits on another, on the gate or on the kite.
  spots = singers.map(frog => frog.at) + [marsh.gate, marsh.kite]
  expect Set.of(spots).size == spots.size

  Game.at_dusk(
    marsh,
    Chorus.new(singers),
    Watch.new(night, Man.new(post, 1), Man.new(apprentice, 2)),
  )
}

fn Game.repeat(edit self, times: Int, action: Action) {
  for _ in 0..times { @play(action) }
}

test "I win by bringing the kite back to the gate" {
  var game = field()
  game.play(:walk(:east))
  game.play(:walk(:west))
  expect game.status() == :playing

  game.repeat(3, :walk(:east))
  expect game.has_kite and game.status() == :playing

  game.repeat(3, :walk(:west))
  expect game.status() == :escaped and game.turns == 8
  expect game.play(:wait) fails :crossing_is_over
}

test "walking into water or the fence costs nothing" {
  var game = field()
  expect game.play(:walk(:north)) fails :deep_water
  expect game.play(:walk(:west)) fails :fence
  expect game == field()
}

test "my footsteps hush a frog, and it resumes while I stand beside it" {
  var game = field([Frog { species: :green_frog, at: at(2, 9) }])
  game.play(:walk(:east))
  for _ in 0..5 {
    expect game.chorus.calls().is_empty()
    game.play(:wait)
  }

  expect game.chorus.calls() == [at(2, 9)]
}

test "the warden's footsteps hush a frog at the same distance, and for as long" {
  var game = field([Frog { species: :green_frog, at: at(20, 9) }], post: at(38, 9))
  while game.watch.warden.at != at(24, 9) { game.play(:wait) }
  expect game.chorus.frogs[0].hush == 0

  game.repeat(4, :wait)
  expect game.watch.warden.at == at(20, 9)
  for _ in 0..5 {
    expect game.chorus.calls().is_empty()
    game.play(:wait)
  }

  expect game.chorus.calls() == [at(20, 9)]
}

fn Game.plant(edit self, reeds: [Spot]) {
  for spot in reeds { @marsh.terrain[spot.index()] = :reeds }
}

test "a step onto reeds is felt three spots by three, whatever ground it leaves or the frog is on" {
  (across, down) = (each(-4..=4), each(-4..=4))
  home = at(11 + across, 9 + down)
  var start = Game { ..field(), player: at(10, 9) }
  start.chorus = Chorus.new([Frog { species: :bullfrog, at: home }])
  for others in [land.Terrain.mud, :reeds] {
    for landing in [land.Terrain.mud, :reeds] {
      var game = copy start
      game.marsh.terrain = [others; grid.area]
      game.marsh.terrain[at(11, 9).index()] = landing
      game.play(:walk(:east))

      is_felt = across * across + down * down <= if landing == :reeds { 2 } else { 12 }
      expect game.chorus.frogs[0].hush == if is_felt { 9 } else { 0 }
    }
  }
}

test "reeds soften a step under the gate or the kite too" {
  (from, direction, reeds) =
    each((at(1, 9), Direction.west, at(0, 9)), (at(2, 9), Direction.east, at(3, 9)))
  singers = [10, 11].map(y => Frog { species: :green_frog, at: at(reeds.x, y) })
  var game = Game { ..field(singers), player: from }
  game.plant([reeds])
  game.play(:walk(direction))
  expect game.chorus.frogs.map(frog => frog.hush) == [5, 0]
}

test "a frog that I carry doesn't feel a soft step, until it hops off for the kite" {
  var game = field([Frog { species: :peeper, at: at(1, 9) }])
  game.plant([at(1, 9), at(2, 9), at(3, 9)])
  game.play(:pick_up)
  game.repeat(2, :walk(:east))
  expect game.chorus.calls() == [at(2, 9)]

  game.play(:walk(:east))
  expect game.chorus.frogs.map(frog => (frog.at, frog.hush)) == [(at(2, 9), 2)]
}

test "either man's step is as soft as mine on reeds, and as loud in water as on mud" {
  (ground, reach) = each((land.Terrain.reeds, 1), (land.Terrain.mud, 3), (land.Terrain.water, 3))
  (post, apprentice) = each((at(38, 9), at(38, 0)), (at(38, 0), at(38, 9)))
  var game = field([Frog { species: :green_frog, at: at(20, 9) }], post, :third, apprentice)
  for x in 20..30 { game.marsh.terrain[at(x, 9).index()] = ground }

  while not game.watch.any_man(man => man.at == at(20 + reach, 9)) {
    expect game.chorus.frogs[0].hush == 0
    game.play(:wait)
  }

  expect game.chorus.frogs[0].hush == 5
}

test "reeds don't hide me from a lantern" {
  var game = field(post: at(2, 10))
  game.plant([at(1, 9)])
  game.play(:walk(:east))
  expect game.status() == :caught
}

test "he's blind to me two steps away, and catches me beside him" {
  var game = field(post: at(4, 10))
  game.repeat(2, :walk(:east))
  game.repeat(20, :wait)
  expect game.status() == :playing and game.watch.warden.at == at(4, 10)

  game.play(:walk(:east))
  expect game.status() == :caught
  expect game.play(:walk(:west)) fails :crossing_is_over
}

test "on the fifth night either lantern catches me two spots away, but not at its corners" {
  (spot, is_in_reach) = each((at(22, 10), true), (at(22, 11), false), (at(23, 9), false))
  night = each(Night.fourth, Night.fifth)
  (post, apprentice) = each((at(20, 9), at(38, 0)), (at(38, 0), at(20, 9)))
  var game = Game { ..field([], post, night, apprentice), player: at(spot.x + 1, spot.y) }
  game.play(:walk(:west))
  expect game.status() == if is_in_reach and night == :fifth { :caught } else { :playing }
}

test "the apprentice is out from the third night, and catches me beside him" {
  night = each(Night.first, Night.second, Night.third, Night.fourth)
  var game = field(night: night, apprentice: at(3, 10))
  game.repeat(2, :walk(:east))
  expect game.status() == if night is :third | :fourth { :caught } else { :playing }
}

test "the apprentice's footsteps hush a frog at the same distance" {
  var game = field([Frog { species: :green_frog, at: at(20, 17) }], night: :third)
  while game.watch.apprentice?.at != at(24, 17) { game.play(:wait) }
  expect game.chorus.frogs[0].hush == 0

  game.play(:wait)
  expect game.chorus.frogs[0].hush == 5
}

test "a marsh has the same land and frogs on every night" (marsh_number: u32, night: Night) {
  (first, later) = (Game.new(marsh_number), Game.new(marsh_number, night))
  expect later.marsh == first.marsh
  expect later.chorus.frogs.map(frog => (frog.species, frog.at))
    == first.chorus.frogs.map(frog => (frog.species, frog.at))
}

test "he finds me by the hole that I make" {
  var game = field([Frog { species: :bullfrog, at: at(2, 9) }], post: at(20, 9))
  game.play(:walk(:east))
  game.repeat(6, :wait)
  expect game.watch.warden.is_hunting()

  while game.status() == :playing and game.watch.warden.is_hunting() { game.play(:wait) }
  expect game.status() == :caught
}

test "bold frogs fill the gap that a timid one leaves" {
  // Between them, these three are heard on every spot that the bullfrog is.
  peepers = [at(0, 7), at(0, 11), at(5, 9)].map(home => Frog { species: :peeper, at: home })
  bullfrog = Frog { species: :bullfrog, at: at(2, 9) }
  has_peepers = each(true, false)
  var game = field(if has_peepers { peepers + [bullfrog] } else { [bullfrog] }), has_hunted = false
  game.play(:walk(:east))
  expect game.chorus.frogs.last()?.hush == 9

  for _ in 0..12 {
    game.play(:wait)
    if game.watch.warden.is_hunting() { has_hunted = true }
  }

  expect has_hunted == not has_peepers
}

// Who's hunting on each of the first 60 turns, or until I'm caught, if I keep still.
fn hunts_while_still(marsh_number: u32, night: Night) -> List<(Int, Text)> {
  var game = Game.new(marsh_number, night), hunts = List<(Int, Text)>()
  expect game.status() == :playing
  while game.status() == :playing and game.turns < 60 {
    game.play(:wait)
    if game.watch.warden.is_hunting() { hunts.push((game.turns, "warden")) }
    if game.watch.apprentice?.is_hunting() == true { hunts.push((game.turns, "apprentice")) }
  }

  hunts
}

// Men who chased their own footsteps would soon hunt here. The marshes aren't drawn at random,
// since a rare one does have such a hunt.
test "in marshes 0 to 99, nobody hunts in the first 60 turns of any night if I keep still" {
  set_time_limit(120s)
  night = each(Night.all)
  for marsh_number in 0..100 { expect hunts_while_still(u32(marsh_number), night) == [] }
}

test "in a rare marsh, either man hunts that early, and soon gives it up" {
  expect hunts_while_still(224_611, :first) == [(13, "warden")]
  expect hunts_while_still(126_087, :third) == [(12, "apprentice")]
}

// Frogs that he hushed come back on time, and crowd a neighbor into a pause of four turns. That's
// too long to blame on his boots, which then hush it.
test "very rarely he hunts a silence of his own making, and soon gives it up" {
  var game = Game.new(150_875), hunts = List<Int>()
  while game.turns < 362 {
    game.play(:wait)
    if game.watch.warden.is_hunting() { hunts.push(game.turns) }
  }

  expect hunts == [350, 351]
}

test "wherever I stand, they go the same way" (
  marsh_number: u32,
  night: Night,
  hiding_place: Spot,
) {
  var game = Game.new(marsh_number, night)
  var twin = Game { ..game, player: hiding_place }
  while game.status() == :playing and twin.status() == :playing and game.turns < 20 {
    game.play(:wait)
    twin.play(:wait)
    expect game.watch == twin.watch
  }
}

test "before I arrive, they go the same way wherever the gate is" (
  marsh_number: u32,
  night: Night,
  gate: Spot,
) {
  game = Game.new(marsh_number, night)
  open_ground = Marsh { ..field().marsh, terrain: [land.Terrain.mud; grid.area] }
  one = Game.at_dusk(open_ground, game.chorus, game.watch)
  other = Game.at_dusk(Marsh { ..open_ground, gate }, game.chorus, game.watch)
  expect one.watch == other.watch and one.watch != game.watch
}

test "a pebble disturbs a frog for eight turns, and then its own count begins" {
  var game = field([Frog { species: :peeper, at: at(2, 15) }])
  game.play(:throw(at(5, 15)))
  for _ in 0..7 + 2 {
    expect game.chorus.calls().is_empty()
    game.play(:wait)
  }

  expect game.chorus.calls() == [at(2, 15)] and game.ripples.is_empty()
}

test "a second pebble neither cuts short nor prolongs the first one's ripples" {
  (first, second) = (at(2, 1), at(2, 17))
  delay = each(1, 4, 7)
  var game = field([Frog { species: :peeper, at: first }, Frog { species: :peeper, at: second }])
  var first_calls = Map<Spot, Int>()
  for turn in 0..20 {
    game.play(
      if turn == 0 { :throw(first) } else if turn == delay { :throw(second) } else { :wait }
    )
    for call in game.chorus.calls() {
      if turn >= delay and not first_calls.has(call) { first_calls[call] = turn }
    }
  }

  expect first_calls[first] == 7 + 2 and first_calls[second] == delay + 7 + 2
}

test "a pebble's false silence draws the warden" {
  pool = at(12, 9)
  var game = field([Frog { species: :bullfrog, at: pool }])
  game.play(:throw(pool))
  game.repeat(6, :wait)
  expect game.watch.warden.errand is :hunt(spot) and spot.is_within(3, pool)
}

test "I have three pebbles, and can throw twelve spots" {
  var game = field()
  expect game.play(:throw(at(13, 9))) fails :too_far
  expect game == field()

  game.repeat(3, :throw(at(12, 9)))
  expect game.play(:throw(at(12, 9))) fails :no_pebbles
  expect game.turns == 3
}

test "a frog that I pick up resumes after its own count, and sings as I walk" {
  var game = field([Frog { species: :green_frog, at: at(1, 10) }])
  game.play(:pick_up)
  for _ in 0..5 {
    expect game.chorus.calls().is_empty()
    game.play(:walk(:south))
  }

  expect game.chorus.calls() == [at(0, 14)]
  game.repeat(2, :walk(:east))
  expect game.chorus.calls() == [at(2, 14)]
}

test "a frog that I put down stays there, and feels footsteps again" {
  var game = field([Frog { species: :peeper, at: at(1, 9) }])
  game.play(:pick_up)
  game.repeat(4, :walk(:south))
  game.play(:put_down)
  expect game.chorus.frogs[0].hush == 2

  game.repeat(3, :walk(:east))
  expect game.chorus.frogs[0].hush == 2
  game.repeat(2, :walk(:east))
  expect game.chorus.calls() == [at(0, 13)]
}

test "I carry one frog at a time, the nearest of those beside me" {
  var game = field([
    Frog { species: :peeper, at: at(2, 9) },
    Frog { species: :green_frog, at: at(1, 10) },
    Frog { species: :bullfrog, at: at(0, 10) },
  ])
  expect game.play(:put_down) fails :hands_empty

  game.play(:pick_up)
  expect game.chorus.carried()?.species == :bullfrog
  expect game.play(:pick_up) fails :hands_full

  var apart = field([Frog { species: :peeper, at: at(2, 9) }])
  expect apart.play(:pick_up) fails :no_frog_near
}

test "a singer covers a hole that would have drawn the warden" {
  is_carrying = each(true, false)
  var game =
    field([Frog { species: :peeper, at: at(0, 10) }, Frog { species: :bullfrog, at: at(2, 8) }])
  game.play(if is_carrying { :pick_up } else { :wait })
  for _ in 0..4 {
    game.play(:walk(:east))
    game.play(:walk(:west))
  }

  quiet_turns = game.watch.quiet_turns(game.player) else panic("he's listening for it")
  expect (quiet_turns < 7) == is_carrying
}

test "the kite takes both hands" {
  var game = field([Frog { species: :peeper, at: at(1, 9) }])
  game.play(:pick_up)
  game.repeat(3, :walk(:east))
  expect game.has_kite and game.chorus.carried() is none
  expect game.chorus.frogs[0].at == at(2, 9) and game.chorus.frogs[0].hush == 2
  expect game.play(:pick_up) fails :holding_kite
}

test "there's no room for a frog at the gate or on another, and trying costs nothing" {
  var game =
    field([Frog { species: :peeper, at: at(0, 10) }, Frog { species: :bullfrog, at: at(1, 10) }])
  game.play(:pick_up)
  at_gate = game
  expect game.play(:put_down) fails :at_gate
  expect game == at_gate

  game.play(:walk(:east))
  game.play(:walk(:south))
  on_bullfrog = game
  expect game.play(:put_down) fails :spot_taken
  expect game == on_bullfrog

  // The spot that I took it from is free.
  game.play(:walk(:west))
  game.play(:put_down)
  expect game.chorus.frogs.map(frog => frog.at) == [at(0, 10), at(1, 10)]
}

test "if another frog sits where I last stood, mine lands where the kite lay, and is hushed" {
  var game =
    field([Frog { species: :peeper, at: at(1, 9) }, Frog { species: :bullfrog, at: at(2, 9) }])
  game.play(:pick_up)
  game.repeat(2, :walk(:east))
  expect game.chorus.frogs[0].hush == 0

  game.play(:walk(:east))
  expect game.has_kite and game.chorus.carried() is none
  expect game.chorus.frogs.map(frog => (frog.at, frog.hush)) == [(at(3, 9), 2), (at(2, 9), 9)]

  // I can walk back over the bullfrog with no frog in my hands.
  game.repeat(3, :walk(:west))
  expect game.status() == :escaped
}

test "a too-quiet spot within four leaves a track, on any ground, and whoever caused it" {
  // The pebble hushes a frog whose call fills the spots within 3, up to 4 or 5 spots from me.
  (frog, tracks) = each((at(7, 9), 1), (at(8, 9), 0))
  var game = field([Frog { species: :bullfrog, at: frog }])
  ground = each(land.Terrain.all)
  for y in 0..grid.height { game.marsh.terrain[at(4, y).index()] = ground }

  game.play(:throw(frog))
  while not game.watch.warden.is_hunting() {
    expect game.tracks == 0
    game.play(:wait)
  }

  expect game.tracks == tracks
  game.play(:wait)
  expect game.play(:walk(:west)) fails :fence
  expect game.tracks == 2 * tracks
}

test "standing in reeds doesn't excuse a track" {
  var game = field([Frog { species: :bullfrog, at: at(2, 9) }])
  game.plant([at(1, 9)])
  game.play(:walk(:east))
  while not game.watch.warden.is_hunting() { game.play(:wait) }
  expect game.tracks == 1
}

test "the turn that I escape on leaves a track too" {
  var game = field([Frog { species: :bullfrog, at: at(2, 10) }])
  game.repeat(3, :walk(:east))
  game.repeat(4, :wait)
  game.repeat(2, :walk(:west))
  before = game.tracks
  game.play(:walk(:west))
  expect game.status() == :escaped and game.tracks == before + 1
}

expect [0, 15, 16, 30, 31].map(tracks => stars_for(tracks)) == [3, 3, 2, 2, 1]

// Players pass marsh numbers on, so a change mustn't alter a marsh by accident. The digest covers
// the last hundred marshes and the first hundred.
test "every marsh keeps its land, reeds and frogs" {
  set_time_limit(120s)
  var digest = 0
  for number in -100..100 {
    game = Game.new(u32.wrap(number))
    facts = [Int(game.marsh.gate.index()), game.marsh.kite.index()]
    ground = game.marsh.terrain.map(terrain => Int(terrain))
    homes = game.chorus.frogs.map(frog => 3 * frog.at.index() + Int(frog.species))
    for fact in ground + homes + facts { digest = (digest * 31 + fact) % 1_000_000_007 }
  }

  expect digest == 250_154_040
}
