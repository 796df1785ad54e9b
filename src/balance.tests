// Simple bots play many marshes, to check that the game rewards the tricks that it's about.
import ./frogs
import ./game { Action, Game }
import ./grid { Direction, Spot }
import ./nights { Night }
import ./warden

const marsh_count = 100
const max_turns = 400

pub data Tricks { waits: Bool = false, carries: Bool = false }
data Record { wins: Int = 0, turns: Int = 0, hunted_turns: Int = 0 }

fn has_peeper_near(game: Game, spot: Spot) -> Bool {
  game.chorus.frogs.any(frog => {
    frog.species == :peeper and frog.at.is_within(warden.call_radius, spot)
  })
}

// The cost of walking from each dry spot to the goal. A bot that waits keeps near the peepers.
fn route_to(game: Game, goal: Spot, tricks: Tricks) -> Map<Spot, Int> {
  var costs = Map.of_pairs([(goal, 0)]), pending = Deque<Spot>()
  pending.push_back(goal)
  while pending.pop_front() is some(spot) {
    cost = costs[spot] + if tricks.waits and not has_peeper_near(game, spot) { 8 } else { 1 }
    for direction in Direction.all {
      next = spot.next(direction) else continue
      if game.marsh.is_dry(next) and (not costs.has(next) or cost < costs[next]) {
        costs[next] = cost
        pending.push_back(next)
      }
    }
  }

  costs
}

// How badly a bot wants to keep off this spot. A longer reach calls for a wider berth.
fn danger(game: Game, man: warden.Man, spot: Spot) -> Int {
  berth = if game.watch.night.reach == 1 { 20 } else { 30 }
  2 * max(berth - spot.squared_distance(man.at), 0)
}

// The step that gains the most ground while giving the lanterns a wide berth.
fn best_step(game: Game, route: Map<Spot, Int>) -> Action {
  var options: List<(Action, Spot)> = [(:wait, game.player)]
  for direction in Direction.all {
    if game.player.next(direction) is some(next) and route.has(next) {
      options.push((:walk(direction), next))
    }
  }

  (action, _) = options.min_by(((_, spot)) => {
    from_apprentice = game.watch.apprentice.map(man => danger(game, man, spot)) else 0
    route[spot] + danger(game, game.watch.warden, spot) + from_apprentice
  }) else panic("waiting is always an option")

  action
}

// Whether another step would keep a peeper quiet for too long.
fn should_wait(game: Game) -> Bool {
  game.chorus.frogs.any(frog => {
    frog.species == :peeper
      and frog.at.is_within(frogs.footstep_radius, game.player)
      and frog.hush > 0
      and frog.pause + frog.hush >= game.watch.night.patience - 1
  })
}

fn can_pick_up_peeper(game: Game) -> Bool {
  index = game.chorus.find_beside(game.player) else return false
  game.chorus.frogs[index].species == :peeper and game.chorus.carried() is none
}

// The screen's tests use a bot too, to reach the later parts of a crossing.
pub type Bot { tricks: Tricks, way_out: Map<Spot, Int>, way_home: Map<Spot, Int> }

pub fn Bot.new(game: Game, tricks: Tricks = Tricks { waits: true, carries: true }) -> Bot {
  Bot {
    tricks,
    way_out: route_to(game, game.marsh.kite, tricks),
    way_home: route_to(game, game.marsh.gate, tricks),
  }
}

pub fn Bot.choose(self, game: Game) -> Action {
  if not game.watch.any_man(man => man.at.is_within(5, game.player)) {
    if @tricks.carries and not game.has_kite and can_pick_up_peeper(game) { return :pick_up }
    if @tricks.waits and should_wait(game) { return :wait }
  }

  best_step(game, if game.has_kite { @way_home } else { @way_out })
}

fn play_marshes(tricks: Tricks, night: Night = :first, count: Int = marsh_count) -> Record {
  var record = Record {}
  for marsh_number in 0..count {
    var game = Game.new(u32(marsh_number), night)
    bot = Bot.new(game, tricks)
    while game.status() == :playing and game.turns < max_turns {
      game.play(bot.choose(game))
      if game.watch.any_man(man => man.is_hunting()) { record.hunted_turns += 1 }
    }

    record.turns += game.turns
    if game.status() == :escaped { record.wins += 1 }
  }

  record
}

fn Record.percent_hunted(self) -> Int { 100 * @hunted_turns / @turns }

test "running usually loses, and waiting and carrying a singer both help" {
  set_time_limit(240s)

  // Waiting gains only about 6 wins in 100, which luck can hide in so few marshes.
  count = 2 * marsh_count
  runner = play_marshes(Tricks {}, count: count)
  waiter = play_marshes(Tricks { waits: true }, count: count)
  carrier = play_marshes(Tricks { waits: true, carries: true }, count: count)
  expect runner.wins < waiter.wins < carrier.wins
  expect runner.wins < count / 2 < carrier.wins
  expect runner.percent_hunted() > waiter.percent_hunted() > carrier.percent_hunted()
}

test "each night is harder than the last, and the fifth can be won" {
  set_time_limit(240s)
  wins = Night.all.map(night => play_marshes(Tricks { waits: true, carries: true }, night).wins)
  expect wins[0] > wins[1] > wins[2] > wins[3] > wins[4] > 0
}

test "a pebble among timid frogs usually brings the warden there" {
  set_time_limit(120s)
  var throws = 0, visits = 0
  for marsh_number in 0..marsh_count {
    var game = Game.new(u32(marsh_number))
    target = grid.spots.last_where(spot => {
      spot.x >= 9 and game.throw_refusal(spot) is none and not has_peeper_near(game, spot)
    }) else continue

    game.play(:throw(target))
    throws += 1
    while game.turns < 20 and game.status() == :playing {
      game.play(:wait)
      if game.watch.warden.at.is_within(frogs.splash_radius, target) {
        visits += 1
        break
      }
    }
  }

  expect throws > marsh_count / 2 and visits > throws * 3 / 4
}
