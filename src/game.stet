// One crossing of the marsh, a turn at a time. A night of a week can take up to three.
import random
import ./colonies
import ./frogs { Chorus, Frog, Noise }
import ./grid { Direction, Spot }
import ./marsh as land { Marsh }
import ./nights { Night }
import ./warden { Man, Watch }

// The frogs have been singing for this many turns when the player arrives.
const dusk_turns = 8
const warden_post = Spot { x: 27, y: 9 }
const apprentice_post = Spot { x: warden_post.x - 8, y: warden_post.y }
const starting_pebbles = 3
const throw_radius = 12

// A pebble disturbs the frogs for this many turns, counting the one that it's thrown on.
pub const ripple_turns = 8

// A too-quiet spot this close to the player leaves a track.
pub const track_radius = 4

// The most tracks that an escape can leave, and still earn three stars or two.
pub const three_star_tracks = 15
pub const two_star_tracks = 30

pub fn stars_for(tracks: Size) -> Size {
  claim 1 <= result <= 3, (result == 3) == (tracks <= 15), (result == 1) == (tracks > 30)

  if tracks <= three_star_tracks { 3 } else if tracks <= two_star_tracks { 2 } else { 1 }
}

pub type Action = walk(Direction) | wait | throw(Spot) | pick_up | put_down
pub type Status = playing | caught | escaped

// Why an action can't be taken. A refused action doesn't use up a turn.
pub table Refusal  | message: Str {
  crossing_is_over | "The night is over."
  fence            | "The fence is in the way."
  deep_water       | "The water is too deep for you."
  no_pebbles       | "You're out of pebbles."
  too_far          | "You can't throw any farther."
  no_frog_near     | "There's no frog within reach."
  hands_full       | "You can carry only one frog."
  holding_kite     | "The kite takes both hands."
  hands_empty      | "You aren't carrying a frog."
  at_gate          | "There's no room for a frog at the gate."
  spot_taken       | "Another frog is sitting here."
}

// Where a pebble landed, and how many turns it has disturbed the frogs for.
pub data Ripple { at: Spot, age: Size = 0 }

pub type Game {
  pub readonly marsh: Marsh,
  pub readonly chorus: Chorus,
  pub readonly watch: Watch,
  pub readonly player: Spot,
  pub readonly has_kite: Bool = false,
  pub readonly pebbles: Size = starting_pebbles,
  pub readonly ripples: List<Ripple> = [],
  pub readonly turns: Int = 0,
  pub readonly tracks: Size = 0,
}
  claim @marsh.is_joined_up() and @marsh.is_dry(@player)

  // A frog that's carried is with the player, whose hands hold one frog or the kite.
  claim every frog in @chorus.frogs {
    if frog.is_carried { frog.at == @player and not @has_kite }
  }

  claim every i, one in @chorus.frogs {
    every j, other in @chorus.frogs {
      if one.is_carried and other.is_carried { i == j }
    }
  }

  // A frog that isn't carried is never hidden by another, by the gate or by the lost kite.
  claim frogs.sit_apart(@chorus.frogs)
  claim every frog in @chorus.frogs {
    frog.is_carried or (frog.at != @marsh.gate and (@has_kite or frog.at != @marsh.kite))
  }

  // The kite isn't at the gate, and the player can't stand on it and leave it lying.
  claim @marsh.kite != @marsh.gate and (@has_kite or @player != @marsh.kite)

// Wherever the player has got to, in any marsh, there's a dry way to the kite and home again.
pub proof fn is_never_cut_off(game: Game) {
  spec marsh = game.marsh
  claim marsh.can_walk(game.player, marsh.kite) and marsh.can_walk(marsh.kite, marsh.gate)
  claim marsh.can_walk(game.player, marsh.gate)

  // All three places are dry, and all dry land is joined up.
  land.walk_anywhere(marsh, game.player, marsh.kite)

  // The way home is found the same way, with the kite or without it.
  land.walk_anywhere(marsh, marsh.kite, marsh.gate)
}

pub spec fn Game.is_at_start(self) -> Bool {
  @player == @marsh.gate
    and not @has_kite
    and @pebbles == 3
    and @ripples.is_empty()
    and @turns == 0
    and @tracks == 0
}

// A marsh's number is the seed of its land, its frogs and the men's strolls.
pub fn Game.new(marsh_number: u32, night: Night = :first) -> Game {
  claim result.watch.night == night

  // Nobody is caught before the first turn, which would leave a week stuck on that night.
  claim result.status() == :playing
  claim result.is_at_start(), colonies.has_every_species(result.chorus.frogs)

  // They set out from the same posts in every marsh, wherever the player will come in.
  claim before Game.at_dusk(_, _, watch) {
    watch.warden.at == warden_post
      and watch.warden.errand == :stroll(warden_post)
      and if watch.apprentice is some(man) {
        man.at == Spot { x: warden_post.x - 8, y: warden_post.y } and man.errand == :stroll(man.at)
      }
  }

  var rng = random.new(marsh_number)
  marsh = land.generate(edit rng)
  chorus = Chorus.new(colonies.settle(marsh, edit rng))
  first_man = Man.new(warden_post, rng.next())
  second_man = Man.new(apprentice_post, rng.next())
  Game.at_dusk(marsh, chorus, Watch.new(night, first_man, second_man))
}

// Neither man has got more than this many steps from where he was.
spec fn has_kept_near(before: Watch, after: Watch, steps: Int) -> Bool {
  after.night == before.night
    and before.warden.at.steps_to(after.warden.at) <= steps
    and if after.apprentice is some(man) {
      before.apprentice is some(earlier) and earlier.at.steps_to(man.at) <= steps
    }
}

fn Game.at_dusk(marsh: Marsh, take chorus: Chorus, watch: Watch) -> Game {
  proved require marsh.is_joined_up(), marsh.kite != marsh.gate
  proved require frogs.sit_apart(chorus.frogs)
  proved require every frog in chorus.frogs {
    not frog.is_carried and frog.at != marsh.gate and frog.at != marsh.kite
  }

  claim result.is_at_start(), result.watch.night == watch.night
  claim result.chorus.frogs.size == chorus.frogs.size
  claim every i, frog in chorus.frogs { result.chorus.frogs[i].species == frog.species }
  claim result.marsh == marsh, has_kept_near(watch, result.watch, 2 * dusk_turns)

  var game = Game { marsh, chorus, watch, player: marsh.gate }
  for turn in 0..dusk_turns {
    invariant has_kept_near(watch, game.watch, 2 * turn)

    game.stir([])
  }

  game
}

pub fn Game.status(self) -> Status {
  claim (result == :escaped) == (@has_kite and @player == @marsh.gate)
  claim (result == :caught)
    == (result != :escaped
      and (warden.shines_on(@watch.night, @watch.warden.at, @player)
        or (@watch.apprentice is some(man) and warden.shines_on(@watch.night, man.at, @player))))

  if @has_kite and @player == @marsh.gate { return :escaped }
  if @watch.any_man(man => man.lights(@watch.night, @player)) { :caught } else { :playing }
}

// What the player may do. Nothing else is accepted, and none of this is refused.
spec fn Game.allows(self, action: Action) -> Bool {
  is_carrying = any frog in @chorus.frogs { frog.is_carried }
  @status() == :playing and match action {
    :walk(direction) => @player.next(direction) is some(next) and @marsh.is_dry(next)
    :wait => true
    :throw(target) => @pebbles > 0 and @player.is_within(12, target)
    :pick_up => not @has_kite
      and not is_carrying
      and any frog in @chorus.frogs { @player.is_within(1, frog.at) }
    :put_down => is_carrying and has_room(@chorus.frogs, @marsh.gate, @player)
  }
}

// Whether a frog that was left on this spot would show.
spec fn has_room(chorus: [Frog], gate: Spot, spot: Spot) -> Bool {
  spot != gate and every frog in chorus { frog.is_carried or frog.at != spot }
}

// So the player can follow any dry way, for as long as the crossing lasts.
pub proof fn can_take_any_dry_step(game: Game, to: Spot) {
  require game.status() == :playing, game.player.steps_to(to) == 1, game.marsh.is_dry(to)
  claim any direction in [Direction.north, :south, :west, :east] {
    game.allows(:walk(direction)) and game.player.next(direction) == to
  }
}

// A step is felt within 1 of the reeds that it lands on, and otherwise within 3.
spec fn is_felt_at(marsh: Marsh, step: Spot, spot: Spot) -> Bool {
  if marsh.terrain_at(step) == :reeds { step.is_within(1, spot) } else { step.is_within(3, spot) }
}

// Whether either man's foot falls near this spot in a turn.
spec fn has_man_step_near(marsh: Marsh, spot: Spot, watch: Watch) -> Bool {
  any step in watch.footsteps() { is_felt_at(marsh, step, spot) }
}

// Whether a foot, the player's or either man's, falls near this spot in a turn.
spec fn has_footstep_near(
  marsh: Marsh,
  spot: Spot,
  action: Action,
  player: Spot,
  watch: Watch,
) -> Bool {
  (action is :walk(_) and is_felt_at(marsh, player, spot)) or has_man_step_near(marsh, spot, watch)
}

// Whether a pebble that has landed disturbs this spot in a turn, going by the ripples before it.
spec fn has_ripple_near(spot: Spot, ripples: [Ripple]) -> Bool {
  any ripple in ripples { ripple.age < 8 and ripple.at.is_within(4, spot) }
}

// Whether any pebble does, counting one that's thrown on that turn.
spec fn has_splash_near(spot: Spot, action: Action, ripples: [Ripple]) -> Bool {
  (action is :throw(target) and target.is_within(4, spot)) or has_ripple_near(spot, ripples)
}

// Each pebble's ripples last for eight turns, whatever else is thrown meanwhile.
spec fn ripples_spread(before: [Ripple], after: [Ripple], action: Action) -> Bool {
  carries_on = every ripple in before {
    if ripple.age < 8 { after.has(Ripple { at: ripple.at, age: ripple.age + 1 }) }
  }

  has_a_cause = every ripple in after {
    (action == :throw(ripple.at) and ripple.age == 1)
      or (1 <= ripple.age <= 8 and before.has(Ripple { at: ripple.at, age: ripple.age - 1 }))
  }

  carries_on and has_a_cause and if action is :throw(at) { after.has(Ripple { at, age: 1 }) }
}

// A frog that isn't carried stays put, and only picking up, putting down or the kite changes which
// one is. One that's let go of stays where the player was, unless there's no room for it there,
// and then it lands where the kite lay.
spec fn frogs_stay_put(
  before: [Frog],
  after: [Frog],
  action: Action,
  player: Spot,
  has_kite: Bool,
  marsh: Marsh,
) -> Bool {
  after.size == before.size
    and every i, frog in after {
      is_crowded_out = before[i].is_carried and not has_room(before, marsh.gate, before[i].at)
      frog.is_carried or frog.at == if is_crowded_out { marsh.kite } else { before[i].at }
    }
    and match action {
      :pick_up => any i, frog in after {
        frog.is_carried and frogs.is_nearest_beside(before, i, player)
      }
      :put_down => every frog in after { not frog.is_carried }
      :walk(_) | :wait | :throw(_) => every i, frog in after {
        frog.is_carried == (before[i].is_carried and not has_kite)
      }
    }
}

pub fn Game.play(edit self, action: Action) {
  claim if fails { self == old self }
  claim succeeds == (old self).allows(action)
  claim if succeeds { @turns == old @turns + 1 }
  claim if succeeds {
    @tracks == old @tracks + if is_near_silence(@watch, @player) { 1 } else { 0 }
  }

  // The men's next state comes from their last one and this turn's calls, and from nothing else.
  claim if succeeds { @watch == (old @watch).after_turn(@chorus.calls()) }

  // Every frog keeps its count, and these are the only things that disturb one.
  claim @chorus.frogs.size == (old @chorus).frogs.size
  claim if succeeds {
    every i, frog in @chorus.frogs {
      frog.species == (old @chorus).frogs[i].species
        and frogs.keeps_count(
          (old @chorus).frogs[i],
          frog,
          (not frog.is_carried and has_footstep_near(@marsh, frog.at, action, @player, old @watch))
            or has_splash_near(frog.at, action, old @ripples)
            or (action is :pick_up | :put_down and frog.at == @player),
        )
    }
  }

  claim if succeeds {
    frogs_stay_put((old @chorus).frogs, @chorus.frogs, action, @player, @has_kite, @marsh)
  }

  claim if succeeds { frogs.take_turns((old @chorus).frogs, @chorus.frogs) }
  claim if succeeds { ripples_spread(old @ripples, @ripples, action) }
  claim if succeeds {
    @pebbles == old @pebbles - if action is :throw(_) { 1 } else { 0 }
  }

  // The player moves only by a step onto dry land, and gets the kite only by reaching it.
  claim @marsh == old @marsh, @watch.night == (old @watch).night
  claim @player == old @player
    or (action is :walk(_) and @player.steps_to(old @player) == 1 and @marsh.is_dry(@player))
  claim if succeeds and action is :walk(direction) { @player == (old @player).next(direction) }
  claim @has_kite == (old @has_kite or (@player != old @player and @player == @marsh.kite))

  if @status() != :playing { fail Refusal.crossing_is_over }

  @act(action)
  @stir(noises_of(@marsh, action, @player))
  @turns += 1
  if leaves_track(@watch, @player) { @tracks += 1 }
}

spec fn is_near_silence(watch: Watch, player: Spot) -> Bool {
  any spot: Spot {
    player.is_within(4, spot) and watch.counts_as_too_quiet(spot)
  }
}

fn leaves_track(watch: Watch, player: Spot) -> Bool {
  claim result == is_near_silence(watch, player)

  proof grid.lists_every_spot()
  grid.spots.any(spot => watch.is_too_quiet(spot) and player.is_within(track_radius, spot))
}

// The player's part of a turn, before anything has heard it.
fn Game.act(edit self, action: Action) {
  claim if succeeds {
    frogs_stay_put((old @chorus).frogs, @chorus.frogs, action, @player, @has_kite, @marsh)
  }

  claim @chorus.frogs.size == (old @chorus).frogs.size
  claim every i, before in (old @chorus).frogs {
    frog = @chorus.frogs[i]
    frog.species == before.species and frog.hush == before.hush and frog.pause == before.pause
  }

  match action {
    :walk(direction) => @walk(direction)
    :wait => {}
    :throw(target) => @throw(target)
    :pick_up => @pick_up()
    :put_down => @put_down()
  }
}

// The noise of anyone's step onto this spot.
fn step_noise(marsh: Marsh, spot: Spot) -> Noise {
  if marsh.terrain_at(spot) == :reeds { :soft_step(spot) } else { :footstep(spot) }
}

// The noise that the player makes where they are. A pebble's comes from its ripples.
fn noises_of(marsh: Marsh, action: Action, player: Spot) -> List<Noise> {
  match action {
    :walk(_) => [step_noise(marsh, player)]
    :pick_up | :put_down => [:handling(player)]
    :wait | :throw(_) => []
  }
}

// The rest of a turn: ripples spread, the men walk, the frogs answer, and the men listen. The
// player's part is over, and is felt only through `noises` and any ripple that it added.
fn Game.stir(edit self, noises: [Noise]) {
  claim frogs.take_turns((old @chorus).frogs, @chorus.frogs)
  claim @chorus.frogs.size == (old @chorus).frogs.size
  claim every i, before in (old @chorus).frogs {
    frogs.is_same_frog(before, @chorus.frogs[i])
      and frogs.keeps_count(
        before,
        @chorus.frogs[i],
        noises.any(noise => before.feels(noise))
          or (not before.is_carried and has_man_step_near(@marsh, before.at, old @watch))
          or has_ripple_near(before.at, old @ripples),
      )
  }

  @ripples.retain(ripple => ripple.age < ripple_turns)
  for edit ripple in @ripples { ripple.age += 1 }

  splashes = @ripples.map(ripple => Noise.splash(ripple.at))
  footsteps = @watch.footsteps().map(step => step_noise(@marsh, step))
  @chorus.advance(noises + splashes + footsteps)
  @watch = @watch.after_turn(@chorus.calls())
}

fn Game.walk(edit self, direction: Direction) {
  next = @player.next(direction) else fail Refusal.fence
  if not @marsh.is_dry(next) { fail Refusal.deep_water }

  if next == @marsh.kite and not @has_kite {
    // The kite takes both hands, so a singer hops off where the player last stood, or if there's no
    // room there, where the kite lay.
    if @lack_of_room() is not none { @chorus.carry_to(next) }
    @chorus.set_down()
    @has_kite = true
  }

  @player = next
  @chorus.carry_to(next)
}

pub fn Game.throw_refusal(self, target: Spot) -> Refusal? {
  if @status() != :playing { return :crossing_is_over }
  if @pebbles == 0 { return :no_pebbles }
  if @player.is_within(throw_radius, target) { none } else { :too_far }
}

fn Game.throw(edit self, target: Spot) {
  if @throw_refusal(target) is some(refusal) { fail refusal }

  @pebbles -= 1
  @ripples.push(Ripple { at: target })
}

fn Game.pick_up(edit self) {
  if @has_kite { fail Refusal.holding_kite }
  if @chorus.carried() is not none { fail Refusal.hands_full }

  index = @chorus.find_beside(@player) else fail Refusal.no_frog_near
  @chorus.lift(index)
  @chorus.carry_to(@player)
}

// Why there's no room for a frog where the player stands, or none if there is.
fn Game.lack_of_room(self) -> Refusal? {
  if @player == @marsh.gate { return :at_gate }
  if @chorus.has_sitter_at(@player) { :spot_taken } else { none }
}

fn Game.put_down(edit self) {
  if @chorus.carried() is none { fail Refusal.hands_empty }
  if @lack_of_room() is some(refusal) { fail refusal }

  @chorus.set_down()
}
