// The state of the interface, and what the player can do to it.
import ./game { Action, Game, Refusal }
import ./grid { Direction }

pub type App {
  pub readonly seed: u32,
  pub readonly game: Game,
  // Why the last key did nothing.
  pub readonly refusal: Refusal? = none,
}

pub fn App.new(seed: u32) -> App { App { seed, game: Game.new(seed) } }

pub fn App.steer(edit self, direction: Direction) { @play(:walk(direction)) }

pub fn App.wait(edit self) { @play(:wait) }

fn App.play(edit self, action: Action) {
  @refusal = none
  @game.play(action) catch refusal { @refusal = refusal }
}
