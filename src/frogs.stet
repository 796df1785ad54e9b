// The frogs: when they call, what hushes them and when they resume.
import ./grid { Spot }

// How far a footstep is felt.
pub const footstep_radius = 3

pub const splash_radius = 4

// Frogs this close to each other take turns.
pub const neighbor_radius = 3

// `recovery` is the number of undisturbed turns that a hushed frog needs before it calls again.
pub table Species | recovery: Size | label: Str {
  peeper          | 2              | "peeper"
  green_frog      | 5              | "green frog"
  bullfrog        | 9              | "bullfrog"
}

// A footstep doesn't say whose it is, so the frogs can't treat the warden's differently.
pub type Noise = footstep(Spot) | splash(Spot) | handling(Spot)

pub data Frog {
  species: Species,
  at: Spot,
  // The undisturbed turns that it still needs. This is 0 while it's in the chorus.
  hush: Size = 0,
  // The turns since its last call. This is 0 on the turn that it calls.
  pause: Size = 1,
  is_carried: Bool = false,
}

pub fn Frog.is_calling(self) -> Bool { @pause == 0 }

// Footsteps travel through the ground, so a frog that's carried doesn't feel anyone's.
pub fn Frog.feels(self, noise: Noise) -> Bool {
  match noise {
    :footstep(spot) => not @is_carried and spot.is_within(footstep_radius, @at)
    :splash(spot) => spot.is_within(splash_radius, @at)
    :handling(spot) => spot == @at
  }
}

// The frog a turn later, before the chorus has shared out that turn's calls. A frog that has just
// recovered calls at once, so that its count is exact.
fn Frog.after_turn(self, is_disturbed: Bool) -> Frog {
  if is_disturbed {
    return Frog { ..self, hush: @species.recovery, pause: @pause + 1 }
  }

  Frog { ..self, hush: max(@hush - 1, 0), pause: if @hush == 1 { 0 } else { @pause + 1 } }
}

// A frog takes a breath for one turn after each call.
fn Frog.is_ready(self) -> Bool { @hush == 0 and @pause > 1 }

pub type Chorus { pub readonly frogs: List<Frog> }

pub fn Chorus.new(take frogs: List<Frog>) -> Chorus { Chorus { frogs } }

// Where this turn's calls come from.
pub fn Chorus.calls(self) -> List<Spot> {
  @frogs.filter(frog => frog.is_calling()).map(frog => frog.at)
}

pub fn Chorus.carried(self) -> read Frog? { @frogs.first_where(frog => frog.is_carried) }

// The position in `frogs` of the nearest frog that's beside this spot, or on it.
pub fn Chorus.find_beside(self, spot: Spot) -> Size? {
  nearest = try @frogs.find_min_by(frog => spot.squared_distance(frog.at))
  if spot.is_within(1, @frogs[nearest].at) { nearest } else { none }
}

pub fn Chorus.lift(edit self, index: Size) {
  require index < @frogs.size

  @frogs[index].is_carried = true
}

pub fn Chorus.carry_to(edit self, spot: Spot) {
  for edit frog in @frogs {
    if frog.is_carried { frog.at = spot }
  }
}

pub fn Chorus.set_down(edit self) {
  for edit frog in @frogs { frog.is_carried = false }
}

pub fn Chorus.advance(edit self, noises: [Noise]) {
  @frogs = @frogs.map(frog => frog.after_turn(noises.any(noise => frog.feels(noise))))
  fill_pauses(edit @frogs)
}

// Lets each ready frog call unless a neighbor already is. Those that have waited longest go first,
// so a frog with n neighbors never waits for more than n turns.
fn fill_pauses(edit frogs: [Frog]) {
  order = List.filled_by(frogs.size, index => index).sorted_by(index => -frogs[index].pause)
  for index in order {
    if frogs[index].is_ready() and not has_call_near(frogs, frogs[index].at) {
      frogs[index].pause = 0
    }
  }
}

fn has_call_near(frogs: [Frog], spot: Spot) -> Bool {
  frogs.any(frog => frog.is_calling() and frog.at.is_within(neighbor_radius, spot))
}
