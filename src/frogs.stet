// The frogs: when they call, what hushes them and when they resume.
import ./grid { Spot }

// How far a footstep is felt, and a soft step, which is one onto reeds.
pub const footstep_radius = 3
pub const soft_step_radius = 1

pub const splash_radius = 4

// Frogs this close to each other take turns.
pub const neighbor_radius = 3

// `recovery` is the number of undisturbed turns that a hushed frog needs before it calls again.
pub table Species | recovery: Size | label: Str {
  peeper          | 2              | "peeper"
  green_frog      | 5              | "green frog"
  bullfrog        | 9              | "bullfrog"
}

// A footstep doesn't say whose it is, so the frogs can't treat the warden's differently.
pub type Noise = footstep(Spot) | soft_step(Spot) | splash(Spot) | handling(Spot)

pub data Frog {
  species: Species,
  at: Spot,
  // The undisturbed turns that it still needs. This is 0 while it's in the chorus.
  hush: Size = 0,
  // The turns since its last call. This is 0 on the turn that it calls.
  pause: Size = 1,
  is_carried: Bool = false,
}

pub fn Frog.is_calling(self) -> Bool { @pause == 0 }

// Footsteps travel through the ground, so a frog that's carried doesn't feel anyone's.
pub fn Frog.feels(self, noise: Noise) -> Bool {
  match noise {
    :footstep(spot) => not @is_carried and spot.is_within(footstep_radius, @at)
    :soft_step(spot) => not @is_carried and spot.is_within(soft_step_radius, @at)
    :splash(spot) => spot.is_within(splash_radius, @at)
    :handling(spot) => spot == @at
  }
}

// The frog a turn later, before the chorus has shared out that turn's calls. A frog that has just
// recovered calls at once, so that its count is exact.
fn Frog.after_turn(self, is_disturbed: Bool) -> Frog {
  if is_disturbed {
    return Frog { ..self, hush: @species.recovery, pause: @pause + 1 }
  }

  Frog { ..self, hush: max(@hush - 1, 0), pause: if @hush == 1 { 0 } else { @pause + 1 } }
}

// A frog takes a breath for one turn after each call.
fn Frog.is_ready(self) -> Bool { @hush == 0 and @pause > 1 }

pub type Chorus { pub readonly frogs: List<Frog> }

pub fn Chorus.new(take frogs: List<Frog>) -> Chorus { Chorus { frogs } }

// Where this turn's calls come from.
pub fn Chorus.calls(self) -> List<Spot> {
  // The warden sees their order too, so that mustn't tell him anything, such as which is carried.
  claim result == @frogs.filter(frog => frog.pause == 0).map(frog => frog.at)
  claim every frog in @frogs {
    if frog.pause == 0 { result.has(frog.at) }
  }

  claim every spot in result {
    any frog in @frogs { frog.pause == 0 and frog.at == spot }
  }

  @frogs.filter(frog => frog.is_calling()).map(frog => frog.at)
}

pub fn Chorus.carried(self) -> read Frog? { @frogs.first_where(frog => frog.is_carried) }

pub fn Chorus.has_sitter_at(self, spot: Spot) -> Bool {
  @frogs.any(frog => not frog.is_carried and frog.at == spot)
}

// Of the frogs that aren't carried, no two share a spot.
pub spec fn sit_apart(frogs: [Frog]) -> Bool {
  every i, one in frogs {
    every j, other in frogs {
      if i != j and not one.is_carried and not other.is_carried { one.at != other.at }
    }
  }
}

pub spec fn is_nearest_beside(frogs: [Frog], index: Int, spot: Spot) -> Bool {
  0 <= index < frogs.size and spot.is_within(1, frogs[index].at) and every other in frogs {
    spot.squared_distance(frogs[index].at) <= spot.squared_distance(other.at)
  }
}

// The position in `frogs` of the nearest frog that's beside this spot, or on it.
pub fn Chorus.find_beside(self, spot: Spot) -> Size? {
  claim match result {
    some(index) => is_nearest_beside(@frogs, index, spot)
    none => every frog in @frogs { not spot.is_within(1, frog.at) }
  }

  nearest = try @frogs.find_min_by(frog => spot.squared_distance(frog.at))
  if spot.is_within(1, @frogs[nearest].at) { nearest } else { none }
}

pub fn Chorus.lift(edit self, index: Size) {
  require index < @frogs.size

  @frogs[index].is_carried = true
}

pub fn Chorus.carry_to(edit self, spot: Spot) {
  for edit frog in @frogs {
    if frog.is_carried { frog.at = spot }
  }
}

pub fn Chorus.set_down(edit self) {
  for edit frog in @frogs { frog.is_carried = false }
}

// The rule for hushing and resuming, over one turn.
pub spec fn keeps_count(before: Frog, after: Frog, is_disturbed: Bool) -> Bool {
  if is_disturbed {
    return after.hush == before.species.recovery and after.pause > 0
  }

  if before.hush > 1 { return after.hush == before.hush - 1 and after.pause > 0 }
  after.hush == 0 and (before.hush == 0 or after.pause == 0)
}

pub spec fn is_same_frog(before: Frog, after: Frog) -> Bool {
  after.species == before.species
    and after.at == before.at
    and after.is_carried == before.is_carried
}

spec fn are_neighbors(one: Frog, other: Frog) -> Bool {
  one.at.is_within(neighbor_radius, other.at)
}

// The rule for sharing out one turn's calls.
pub spec fn take_turns(before: [Frog], after: [Frog]) -> Bool {
  after.size == before.size and every i, frog in after {
    // Neighbors call together only if both were due back on this turn.
    never_overlaps = every j, other in after {
      if i != j and frog.pause == 0 and other.pause == 0 and are_neighbors(frog, other) {
        before[i].hush == 1
      }
    }

    // A frog that isn't hushed or taking a breath is silent only because a neighbor is calling.
    wastes_no_pause = if frog.hush == 0 and before[i].pause > 0 {
      any other in after { other.pause == 0 and are_neighbors(other, frog) }
    }

    never_overlaps and wastes_no_pause
  }
}

pub fn Chorus.advance(edit self, noises: [Noise]) {
  claim @frogs.size == (old @frogs).size
  claim every i, before in old @frogs {
    is_same_frog(before, @frogs[i])
      and keeps_count(before, @frogs[i], noises.any(noise => before.feels(noise)))
  }

  claim take_turns(old @frogs, @frogs)

  @frogs = @frogs.map(frog => frog.after_turn(noises.any(noise => frog.feels(noise))))
  fill_pauses(edit @frogs)
}

// Lets each ready frog call unless a neighbor already is. Those that have waited longest go first,
// so a frog with n neighbors never waits for more than n turns.
fn fill_pauses(edit frogs: [Frog]) {
  claim only_adds_calls(old frogs, frogs), adds_no_overlap(old frogs, frogs)
  claim every frog in frogs {
    if frog.is_ready() { has_call_near(frogs, frog.at) }
  }

  order = List.filled_by(frogs.size, index => index).sorted_by(index => -frogs[index].pause)
  for done, index in order {
    invariant only_adds_calls(old frogs, frogs), adds_no_overlap(old frogs, frogs)
    invariant every i in order[..done] {
      if frogs[i].is_ready() { has_call_near(frogs, frogs[i].at) }
    }

    if frogs[index].is_ready() and not has_call_near(frogs, frogs[index].at) {
      frogs[index].pause = 0
    }
  }
}

fn has_call_near(frogs: [Frog], spot: Spot) -> Bool {
  frogs.any(frog => frog.is_calling() and frog.at.is_within(neighbor_radius, spot))
}

spec fn only_adds_calls(before: [Frog], after: [Frog]) -> Bool {
  after.size == before.size and every i, frog in before {
    after[i] == frog or (frog.is_ready() and after[i] == Frog { ..frog, pause: 0 })
  }
}

spec fn adds_no_overlap(before: [Frog], after: [Frog]) -> Bool {
  after.size == before.size and every i, one in after {
    every j, other in after {
      if i != j and one.pause == 0 and other.pause == 0 and are_neighbors(one, other) {
        before[i].pause == 0
      }
    }
  }
}

// The count as a player would check it: disturb a frog, leave it alone, and listen for its first
// call. Whatever else goes on in the marsh, that comes neither early nor late.
pub proof fn resumes_on_time(history: [Frog]) {
  require history.size >= 2, keeps_count(history[0], history[1], true)
  require every turn in 2..history.size { keeps_count(history[turn - 1], history[turn], false) }

  spec due = 1 + history[0].species.recovery
  claim every turn in 1..min(due, history.size) { history[turn].pause > 0 }
  claim if due < history.size { history[due].pause == 0 }
  claim history[history.size - 1].hush == max(due - (history.size - 1), 0)

  if history.size > 2 { resumes_on_time(history[..history.size - 1]) }
}
