// The state of the interface, and what the player can do to it.
import ./game { Action, Game, Refusal }
import ./grid { Direction, Spot }
import ./nights { Night }
import ./weeks { Week }

pub type App {
  pub readonly marsh_number: u32,
  pub readonly game: Game,
  // This is none in practice. It counts a crossing on the turn that the crossing ends.
  pub readonly week: Week? = none,
  pub readonly is_reading_card: Bool = false,
  pub readonly is_reading_rules: Bool = false,
  pub readonly is_asking_to_quit: Bool = false,
  // Where a pebble would land, while the player is aiming one.
  pub readonly aim: Spot? = none,
  // Why the last key did nothing.
  pub readonly refusal: Refusal? = none,
}
  // A crossing in a week is of the first night that hasn't been won, in that night's marsh.
  claim if @week is some(week) and @game.status() == :playing {
    week.wins.size < 5
      and week.chances > 0
      and Int(@game.watch.night) == week.wins.size
      and @marsh_number == (5 * week.number + week.wins.size) % 4_294_967_296
  }

  claim every pub method {
    keeps_score(old self, self) and keeps_crossing(old @game, @game)
  }

  // No aim or refusal outlasts a turn, where its message would hide a warning.
  claim every pub method {
    if @game.turns != old @game.turns { @aim is none and @refusal is none }
  }

// Only the turn that ends a crossing changes the score: an escape adds its night, and a catch costs
// a chance. Nothing else does, until the week is over and a fresh one starts.
spec fn keeps_score(before: App, after: App) -> Bool {
  was = before.week else return after.week is none
  now = after.week else return false
  if was.wins.size == 5 or was.chances == 0 {
    return now == was or (now.wins.is_empty() and now.chances == 3)
  }

  if before.game.status() != :playing { return now == was }
  win = weeks.Win {
    marsh_number: before.marsh_number,
    turns: after.game.turns,
    tracks: after.game.tracks,
  }

  now.number == was.number and match after.game.status() {
    :playing => now == was
    :escaped => now.wins == was.wins + [win] and now.chances == was.chances
    :caught => now.wins == was.wins and now.chances == was.chances - 1
  }
}

// No crossing is dropped before its end, which would dodge a catch, or carried on after it, which
// would count it twice.
spec fn keeps_crossing(before: Game, after: Game) -> Bool {
  after == before
    or if before.status() == :playing {
      after.turns == before.turns + 1
    } else {
      after.is_at_start() and after.status() == :playing
    }
}

pub fn App.for_marsh(marsh_number: u32, night: Night = :first) -> App {
  App { marsh_number, game: Game.new(marsh_number, night), is_reading_rules: true }
}

pub fn App.for_week(number: u32) -> App {
  App { ..App.on_coming_night(Week.new(number)), is_reading_rules: true }
}

fn App.on_coming_night(week: Week) -> App {
  proved require not week.is_over()

  App { marsh_number: week.marsh_number(), game: Game.new(week.marsh_number(), week.night()), week }
}

// Between the nights of a week, this brings up the card, and then starts the coming night.
pub fn App.go_on(edit self) {
  week = @week else return
  if @game.status() == :playing { return }

  if not @is_reading_card {
    @is_reading_card = true
  } else if not week.is_over() {
    self = App.on_coming_night(week)
  }
}

// Starts afresh with the marsh or the week that's this far ahead. It waits for the end, so that a
// slip of the finger can't throw a crossing or a week away.
pub fn App.start_over(edit self, ahead: u32) {
  if @week is some(week) {
    if @is_reading_card and week.is_over() {
      self = App.on_coming_night(Week.new(week.number +% ahead))
    }
  } else if @game.status() != :playing {
    marsh_number = @marsh_number +% ahead
    self = App { marsh_number, game: Game.new(marsh_number, @game.watch.night) }
  }
}

// The night that the rules page is about. On a card, that's the coming one.
pub fn App.night(self) -> Night {
  if @is_reading_card and @week is some(week) and not week.is_over() { return week.night() }
  @game.watch.night
}

pub fn App.toggle_rules(edit self) { @is_reading_rules = not @is_reading_rules }

// Whether quitting now would throw a crossing or a week away.
pub fn App.is_under_way(self) -> Bool {
  if @week is some(week) and week.has_begun() { return not week.is_over() }
  @game.turns > 0 and @game.status() == :playing
}

pub fn App.ask_to_quit(edit self) { @is_asking_to_quit = true }

pub fn App.keep_playing(edit self) { @is_asking_to_quit = false }

// Moves the aim if there is one, and otherwise the player.
pub fn App.steer(edit self, direction: Direction) {
  aim = @aim else return @play(:walk(direction))
  if aim.next(direction) is some(next) { @aim_at(next) } else { @refusal = :fence }
}

// Starts to aim a pebble, or throws the one that's being aimed.
pub fn App.aim_or_throw(edit self) {
  if @aim is some(target) { @play(:throw(target)) } else { @aim_at(@game.player) }
}

pub fn App.cancel_aim(edit self) { (@aim, @refusal) = (none, none) }

fn App.aim_at(edit self, target: Spot) {
  @refusal = @game.throw_refusal(target)
  if @refusal is none { @aim = target }
}

pub fn App.wait(edit self) { @play(:wait) }

pub fn App.pick_up_or_put_down(edit self) {
  @play(if @game.chorus.carried() is none { :pick_up } else { :put_down })
}

fn App.play(edit self, action: Action) {
  @cancel_aim()
  @game.play(action) catch refusal {
    @refusal = refusal
    return
  }

  // Every action after the last is refused, so a crossing gets this far with its ending only once.
  edit week = @week else return
  match @game.status() {
    :escaped => week.count_escape(@game.turns, @game.tracks)
    :caught => week.count_catch()
    :playing => {}
  }
}
