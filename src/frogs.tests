const home = Spot { x: 10, y: 9 }

fn east_of_home(steps: Int) -> Spot { Spot { x: home.x + steps, y: home.y } }

fn peepers_at(offsets: [Int]) -> Chorus {
  Chorus.new(offsets.map(steps => Frog { species: :peeper, at: east_of_home(steps) }))
}

// Runs undisturbed turns, and returns a row for each frog, with an x for each call.
fn Chorus.record(edit self, turns: Int) -> List<Text> {
  var rows = List.filled(@frogs.size, Text())
  for _ in 0..turns {
    @advance([])
    for index, frog in @frogs {
      rows[index].add(if frog.is_calling() { "x" } else { "." })
    }
  }

  rows
}

test "a frog by itself calls every other turn" {
  var chorus = peepers_at([0, 4])
  expect chorus.record(6) == ["x.x.x.", "x.x.x."]
}

test "neighbors call in each other's pauses" {
  var pair = peepers_at([0, 3]), trio = peepers_at([0, 1, 2])
  expect pair.record(6) == ["x.x.x.", ".x.x.x"]
  expect trio.record(6) == ["x..x..", ".x..x.", "..x..x"]
}

test "each species resumes after its own number of turns" {
  (species, song) = each(
    (Species.peeper, ".x.x.x.x.x"),
    (Species.green_frog, "....x.x.x."),
    (Species.bullfrog, "........x."),
  )
  var chorus = Chorus.new([Frog { species, at: home }])
  chorus.advance([:footstep(home)])
  expect chorus.calls().is_empty() and chorus.record(10) == [song]
}

test "another footstep starts the count again" {
  var chorus = Chorus.new([Frog { species: :green_frog, at: home }])
  chorus.advance([:footstep(home)])
  expect chorus.record(4) == ["...."]
  chorus.advance([:footstep(home)])
  expect chorus.calls().is_empty() and chorus.record(5) == ["....x"]
}

test "a footstep is felt three spots away, but not four" {
  var chorus = peepers_at([-3, 4])
  chorus.advance([:footstep(home)])
  expect chorus.calls() == [east_of_home(4)]
}

test "a neighbor makes way for a frog that's due back" {
  var chorus = peepers_at([3, 0])
  chorus.advance([:footstep(east_of_home(-1))])
  expect chorus.record(4) == ["..x.", ".x.x"]
}

test "neighbors that are due back together both call, and then take turns" {
  var chorus = peepers_at([-1, 1])
  chorus.advance([:footstep(home)])
  expect chorus.record(6) == [".x.x.x", ".x..x."]
}

test "a splash is felt four spots away, but not five" {
  var chorus = peepers_at([-4, 5])
  chorus.advance([:splash(home)])
  expect chorus.calls() == [east_of_home(5)]
}
