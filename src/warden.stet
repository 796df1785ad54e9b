// The warden and his apprentice, who keep the same rules. After they set out, all that they're ever
// told is where each turn's calls came from, so nothing here can depend on where the player is.
import random
import ./frogs
import ./grid { Spot }
import ./nights { Night }

// A call fills the spots this close to its frog.
pub const call_radius = 3

// An undisturbed chorus leaves a spot quiet for up to this many turns.
pub const usual_pause = 3
const hunting_steps = 2

// A man would walk this many more steps to reach a silence that's one turn fresher.
const steps_per_turn_fresher = 2

// The last call that was heard to fill a spot.
pub data Memory { caller: Spot, quiet_turns: Size }

pub type Errand =
  | stroll(Spot)  // toward a call that he heard
  | hunt(Spot)    // toward a spot that has been quiet too long

type Role = warden | apprentice

pub type Man {
  pub readonly at: Spot,
  pub readonly errand: Errand,
  // Seeds his choice of the next call to stroll toward.
  whim: u64,
}

// Who's out in the marsh, and what has been heard there. The men listen as one.
pub type Watch {
  pub readonly night: Night,
  pub readonly warden: Man,
  pub readonly apprentice: Man?,
  // One for each spot. It's none where no call is expected.
  memories: [Memory?; grid.area],
}
  claim (@apprentice is none) == (@night is :first | :second)

pub fn Man.new(at: Spot, whim: u64) -> Man { Man { at, errand: :stroll(at), whim } }

// On the first two nights, the apprentice stays at home.
pub fn Watch.new(night: Night, warden: Man, apprentice: Man) -> Watch {
  Watch {
    night,
    warden,
    apprentice: if night.has_apprentice { apprentice } else { none },
    memories: [none; grid.area],
  }
}

pub fn Man.is_hunting(self) -> Bool { @errand is :hunt(_) }

pub fn Man.goal(self) -> Spot {
  claim @errand == :stroll(result) or @errand == :hunt(result)

  match @errand {
    :stroll(spot) | :hunt(spot) => spot
  }
}

pub fn Man.lights(self, night: Night, spot: Spot) -> Bool {
  claim result == shines_on(night, @at, spot)

  @at.is_within(night.reach, spot)
}

pub fn Watch.any_man(self, is_wanted: fn(Man) -> Bool) -> Bool {
  is_wanted(@warden) or (@apprentice is some(apprentice) and is_wanted(apprentice))
}

// How long they have been waiting for a call at this spot, or none if they aren't.
pub fn Watch.quiet_turns(self, spot: Spot) -> Size? { @memories[spot.index()]?.quiet_turns }

pub fn Watch.is_too_quiet(self, spot: Spot) -> Bool {
  claim result == @counts_as_too_quiet(spot)

  @quiet_turns(spot) is some(turns) and turns >= @night.patience
}

// Where his feet will fall in the coming turn. He has waders, so water doesn't stop him.
pub fn Man.footsteps(self) -> List<Spot> {
  // He walks straight for his goal, and no move of his is without its footstep.
  claim result.size == match @errand {
    :hunt(goal) => min(@at.steps_to(goal), 2)
    :stroll(goal) => min(@at.steps_to(goal), 1)
  }

  claim every i, step in result {
    step.steps_to(@goal()) == @at.steps_to(@goal()) - (i + 1)
      and step.steps_to(if i == 0 { @at } else { result[i - 1] }) == 1
  }

  var steps = List<Spot>(), at = @at
  for _ in 0..if @is_hunting() { hunting_steps } else { 1 } {
    if at == @goal() { break }
    at = at.toward(@goal())
    steps.push(at)
  }

  steps
}

pub fn Watch.footsteps(self) -> List<Spot> {
  claim result == match @apprentice {
    some(apprentice) => @warden.footsteps() + apprentice.footsteps()
    none => @warden.footsteps()
  }

  var steps = @warden.footsteps()
  if @apprentice is some(apprentice) { steps += apprentice.footsteps() }
  steps
}

// These spell out the rules in README.md and NOTES.md, numbers and all. They use none of this
// module's constants or helpers for them, so that a slip in one of those can't change the claims
// along with the code.
pub spec fn Watch.counts_as_too_quiet(self, spot: Spot) -> Bool {
  limit = if @night is :first | :third { 7 } else { 6 }
  @memories[spot.index()] is some(memory) and memory.quiet_turns >= limit
}

spec fn Watch.effort(self, man: Man, spot: Spot) -> Int {
  man.at.steps_to(spot) + 2 * (@memories[spot.index()]?.quiet_turns else 0)
}

spec fn fills(call: Spot, spot: Spot) -> Bool { call.is_within(3, spot) }

// A lantern lights three spots by three, or on the fifth night five by five without the corners.
pub spec fn shines_on(night: Night, lantern: Spot, spot: Spot) -> Bool {
  (across, down) = ((lantern.x - spot.x).abs(), (lantern.y - spot.y).abs())
  if night == :fifth {
    across <= 2 and down <= 2 and across + down < 4
  } else {
    across <= 1 and down <= 1
  }
}

spec fn searches(night: Night, steps: [Spot], spot: Spot) -> Bool {
  any step in steps { shines_on(night, step, spot) }
}

spec fn blames_his_boots(steps: [Spot], memory: Memory) -> Bool {
  memory.quiet_turns <= 3 and any step in steps { step.is_within(3, memory.caller) }
}

// A call fills the spots around it. Any other spot is a turn quieter, unless a man explains it
// away.
spec fn keeps_track(
  night: Night,
  before: Memory?,
  after: Memory?,
  spot: Spot,
  calls: [Spot],
  steps: [Spot],
) -> Bool {
  opaque
  if calls.any(call => fills(call, spot)) {
    after is some(fresh)
      and fresh.quiet_turns == 0
      and calls.has(fresh.caller)
      and fills(fresh.caller, spot)
  } else if before is some(memory)
      and not searches(night, steps, spot)
      and not blames_his_boots(steps, memory) {
    after is some(older)
      and older.quiet_turns == memory.quiet_turns + 1
      and older.caller == memory.caller
  } else {
    after is none
  }
}

// A too-quiet spot falls to whoever is fewer steps from it, and to the warden on a tie.
spec fn Watch.falls_to(self, role: Role, spot: Spot) -> Bool {
  is_wardens = if @apprentice is some(apprentice) {
    @warden.at.steps_to(spot) <= apprentice.at.steps_to(spot)
  }

  @counts_as_too_quiet(spot) and is_wardens == (role == :warden)
}

// A man hunts exactly when a spot falls to him, and then the one that takes him the least effort.
spec fn Watch.hunts_rightly(self, role: Role, man: Man) -> Bool {
  has_a_cause = if man.errand is :hunt(goal) { @falls_to(role, goal) }
  has_a_cause and every spot: Spot {
    if @falls_to(role, spot) {
      man.errand is :hunt(goal) and @effort(man, goal) <= @effort(man, spot)
    }
  }
}

// He ends up at his last footstep. He finishes a stroll before he starts another, and stands still
// only if he hears nothing.
spec fn walks_on(before: Man, after: Man, calls: [Spot]) -> Bool {
  after.at == (before.footsteps().last() else before.at)
    and if after.errand is :stroll(goal) {
      if before.errand is :stroll(earlier) and earlier != after.at {
        goal == earlier
      } else {
        calls.has(goal) or (calls.is_empty() and goal == after.at)
      }
    }
}

// The watch after a turn of walking, listening to these calls and choosing where to go next.
pub fn Watch.after_turn(self, calls: [Spot]) -> Watch {
  claim result.night == @night
  claim walks_on(@warden, result.warden, calls), result.hunts_rightly(:warden, result.warden)
  claim if @apprentice is some(before) {
    result.apprentice is some(after)
      and walks_on(before, after, calls)
      and result.hunts_rightly(:apprentice, after)
  }

  // Sharing the spots out never leaves a silence with nobody hunting, or sends both to one spot.
  claim every spot: Spot {
    if result.counts_as_too_quiet(spot) {
      result.warden.is_hunting() or result.apprentice?.is_hunting() == true
    }
  }

  claim if result.warden.is_hunting() { result.apprentice?.errand != result.warden.errand }

  claim every spot: Spot {
    keeps_track(
      @night,
      @memories[spot.index()],
      result.memories[spot.index()],
      spot,
      calls,
      @footsteps(),
    )
  }

  // Once a gap has lasted four turns, I can't be rid of it except by a call or by a lantern.
  claim every spot: Spot {
    if @quiet_turns(spot) is some(turns) and turns >= 4 {
      (result.quiet_turns(spot) is some(later) and later > turns)
        or calls.any(call => fills(call, spot))
        or searches(@night, @footsteps(), spot)
    }
  }

  var next = self
  steps = @footsteps()
  next.warden.walk()
  if edit next.apprentice is some(apprentice) { apprentice.walk() }
  for index in 0..grid.area {
    invariant every spot: Spot {
      if spot.index() < index {
        keeps_track(
          @night,
          @memories[spot.index()],
          next.memories[spot.index()],
          spot,
          calls,
          steps,
        )
      }
    }

    next.memories[index] = remember(@night, @memories[index], grid.spot_at(index), calls, steps)
  }

  next.warden = next.warden.with_errand(next.most_suspicious(:warden, next.warden), calls)
  if next.apprentice is some(apprentice) {
    next.apprentice = apprentice.with_errand(next.most_suspicious(:apprentice, apprentice), calls)
  }

  next
}

fn remember(night: Night, before: Memory?, spot: Spot, calls: [Spot], steps: [Spot]) -> Memory? {
  claim keeps_track(night, before, result, spot, calls, steps)

  if calls.first_where(call => call.is_within(call_radius, spot)) is some(caller) {
    return Memory { caller, quiet_turns: 0 }
  }

  memory = try before
  if steps.any(step => explains_silence(night, step, spot, memory)) { return none }
  Memory { ..memory, quiet_turns: memory.quiet_turns + 1 }
}

// They stop wondering about a spot once either has searched it, or if his boots come by its frog
// during what could be a usual pause. Otherwise they would chase their own silences all night.
// They go by calls and not by the ground, so they blame a soft step as far as any other.
fn explains_silence(night: Night, step: Spot, spot: Spot, memory: Memory) -> Bool {
  step.is_within(night.reach, spot)
    or (memory.quiet_turns <= usual_pause and step.is_within(frogs.footstep_radius, memory.caller))
}

fn Man.walk(edit self) { @at = @footsteps().last() else @at }

fn Man.with_errand(self, silence: Spot?, calls: [Spot]) -> Man {
  if silence is some(spot) { return Man { ..self, errand: :hunt(spot) } }
  if not @is_hunting() and @at != @goal() { return self }

  var rng = random.new(@whim)
  goal = rng.choice(calls) else @at
  Man { at: @at, errand: :stroll(goal), whim: rng.next() }
}

fn Watch.nearer_to(self, spot: Spot) -> Role {
  apprentice = @apprentice else return :warden
  if apprentice.at.steps_to(spot) < @warden.at.steps_to(spot) { :apprentice } else { :warden }
}

// Of the too-quiet spots that fall to a man, he favors the near and the fresh, which leads him up a
// trail and not down it.
fn Watch.most_suspicious(self, role: Role, man: Man) -> Spot? {
  claim if result is some(spot) { @falls_to(role, spot) }
  claim every spot: Spot {
    if @falls_to(role, spot) {
      result is some(goal) and @effort(man, goal) <= @effort(man, spot)
    }
  }

  var best: Spot? = none, best_cost = 0
  for index in 0..grid.area {
    invariant if best is some(goal) { @falls_to(role, goal) and best_cost == @effort(man, goal) }
    invariant every spot: Spot {
      if spot.index() < index and @falls_to(role, spot) {
        best is not none and best_cost <= @effort(man, spot)
      }
    }

    if @memories[index] is some(memory) and memory.quiet_turns >= @night.patience {
      spot = grid.spot_at(index)
      if @nearer_to(spot) != role { continue }

      cost = man.at.steps_to(spot) + steps_per_turn_fresher * memory.quiet_turns
      if best is none or cost < best_cost { (best, best_cost) = (spot, cost) }
    }
  }

  best
}
