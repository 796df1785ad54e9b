import ./frogs { Frog }

fn at(x: grid.Column, y: grid.Row) -> Spot { Spot { x, y } }

// A bare field. The kite is three steps east of the gate, and there's a puddle north of the gate.
fn field(singers: List<Frog> = []) -> Game {
  var marsh = Marsh { terrain: [land.Terrain.mud; grid.area], gate: at(0, 9), kite: at(3, 9) }
  marsh.terrain[at(0, 8).index()] = :water
  Game.at_dusk(marsh, Chorus.new(singers))
}

fn Game.repeat(edit self, times: Int, action: Action) {
  for _ in 0..times { @play(action) }
}

test "I win by bringing the kite back to the gate" {
  var game = field()
  game.play(:walk(:east))
  game.play(:walk(:west))
  expect game.status() == :playing

  game.repeat(3, :walk(:east))
  expect game.has_kite and game.status() == :playing

  game.repeat(3, :walk(:west))
  expect game.status() == :escaped and game.turns == 8
  expect game.play(:wait) fails :night_is_over
}

test "walking into water or the fence costs nothing" {
  var game = field()
  expect game.play(:walk(:north)) fails :deep_water
  expect game.play(:walk(:west)) fails :fence
  expect game == field()
}

test "my footsteps hush a frog, and it resumes while I stand beside it" {
  var game = field([Frog { species: :green_frog, at: at(2, 9) }])
  game.play(:walk(:east))
  for _ in 0..5 {
    expect game.chorus.calls().is_empty()
    game.play(:wait)
  }

  expect game.chorus.calls() == [at(2, 9)]
}
