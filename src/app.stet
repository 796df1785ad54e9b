// The state of the interface, and what the player can do to it.
import ./game { Action, Game, Refusal }
import ./grid { Direction, Spot }
import ./nights { Night }

pub type App {
  pub readonly seed: u32,
  pub readonly game: Game,
  pub readonly is_reading_help: Bool = false,
  pub readonly is_asking_to_quit: Bool = false,
  // Where a pebble would land, while the player is aiming one.
  pub readonly aim: Spot? = none,
  // Why the last key did nothing.
  pub readonly refusal: Refusal? = none,
}

pub fn App.new(seed: u32, night: Night = :first) -> App {
  App { seed, game: Game.new(seed, night), is_reading_help: true }
}

pub fn App.start_night(edit self, seed: u32) {
  self = App { seed, game: Game.new(seed, @game.watch.night) }
}

pub fn App.toggle_help(edit self) { @is_reading_help = not @is_reading_help }

// Whether quitting now would throw a crossing away.
pub fn App.is_under_way(self) -> Bool { @game.turns > 0 and @game.status() == :playing }

pub fn App.ask_to_quit(edit self) { @is_asking_to_quit = true }

pub fn App.keep_playing(edit self) { @is_asking_to_quit = false }

// Moves the aim if there is one, and otherwise the player.
pub fn App.steer(edit self, direction: Direction) {
  aim = @aim else return @play(:walk(direction))
  if aim.next(direction) is some(next) { @aim_at(next) } else { @refusal = :fence }
}

// Starts to aim a pebble, or throws the one that's being aimed.
pub fn App.aim_or_throw(edit self) {
  if @aim is some(target) { @play(:throw(target)) } else { @aim_at(@game.player) }
}

pub fn App.cancel_aim(edit self) { (@aim, @refusal) = (none, none) }

fn App.aim_at(edit self, target: Spot) {
  @refusal = @game.throw_refusal(target)
  if @refusal is none { @aim = target }
}

pub fn App.wait(edit self) { @play(:wait) }

pub fn App.pick_up_or_put_down(edit self) {
  @play(if @game.chorus.carried() is none { :pick_up } else { :put_down })
}

fn App.play(edit self, action: Action) {
  @cancel_aim()
  @game.play(action) catch refusal { @refusal = refusal }
}
