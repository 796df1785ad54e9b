// Draws the marsh and everything in it.
import extra/tui { Color, Frame, Style }
import ./frogs { Frog, Species }
import ./game { Game, Ripple }
import ./grid { Spot }
import ./marsh { Terrain }
import ./warden { Man }

// A lantern shows through the mist from this far. Beyond that, there's only the hole its man makes.
const sight_radius = 9

// A gap is marked once it has lasted longer than the chorus's usual pauses.
const warning_turns = warden.usual_pause + 1

// A terminal with 16 colors goes by hue, so a dim color can vanish on a dark one of the same hue.
pub const dark_color: Color = :rgb(5, 7, 12)
pub const kite_color: Color = :rgb(255, 125, 205)
pub const player_color: Color = :rgb(255, 255, 255)
pub const warning_color: Color = :rgb(225, 160, 60)
pub const alarm_color: Color = :rgb(255, 95, 85)
pub const lantern_color: Color = :rgb(255, 220, 120)
const gate_color: Color = :rgb(225, 190, 140)
pub const ripple_color: Color = :rgb(170, 215, 255)
const splash_glow: Color = :rgb(34, 56, 104)
const water_color: Color = :rgb(75, 125, 210)
pub const reed_color: Color = :rgb(62, 98, 68)

pub table letter(species: Species) -> Str {
  :peeper     => "p"
  :green_frog => "g"
  :bullfrog   => "B"
}

pub table frog_color(species: Species, is_calling: Bool) -> Color {
  :peeper     | true  => :rgb(240, 250, 120)
  :peeper     | false => :rgb(120, 175, 70)
  :green_frog | true  => :rgb(110, 245, 160)
  :green_frog | false => :rgb(70, 155, 105)
  :bullfrog   | true  => :rgb(200, 165, 255)
  :bullfrog   | false => :rgb(150, 112, 180)
}

// What one spot shows, which is always two characters.
data Tile { left: Glyph, right: Glyph, bold: Bool = false }

// One character. Its text is borrowed, since building each one would slow every screen.
data Glyph { text: Str, color: Color }

// A tile that's all in one color.
fn Tile.new(left: Str, right: Str, color: Color, bold: Bool = false) -> Tile {
  Tile { left: Glyph { text: left, color }, right: Glyph { text: right, color }, bold }
}

const crosshair = Tile.new(">", "<", ripple_color, bold: true)

const too_quiet_water = Tile {
  left: Glyph { text: "×", color: alarm_color },
  right: Glyph { text: "≈", color: water_color },
}

pub fn draw(edit frame: Frame, game: Game, aim: Spot?) {
  men = men_in_sight(game)
  for spot in grid.spots {
    mood = mood_at(game, spot)
    tile = if aim == spot {
      crosshair
    } else {
      figure_at(game, men, spot) else ground_at(game, spot, mood)
    }

    is_in_splash = aim is some(target) and target.is_within(frogs.splash_radius, spot)
    background = if is_in_splash { splash_glow } else { glow_color(mood, game.marsh.is_dry(spot)) }
    (column, row) = place_of(frame, aim else game.player, spot)
    for offset, glyph in [tile.left, tile.right] {
      style = Style { color: glyph.color, bold: tile.bold, background }
      frame.put(column + offset, row, glyph.text, style)
    }
  }
}

// The men who are near enough to see, with their letters. The warden comes first, so he's the one
// who shows where the two share a spot.
fn men_in_sight(game: Game) -> List<(Str, Man)> {
  var men: List<(Str, Man)> = [("W", game.watch.warden)]
  if game.watch.apprentice is some(man) { men.push(("A", man)) }
  men.filter(((_, man)) => can_see(game, man))
}

// Those of them whose letters fall outside a frame that follows the player.
pub fn men_out_of_view(frame: Frame, game: Game) -> List<(Str, Man)> {
  men_in_sight(game).filter(((_, man)) => {
    (column, row) = place_of(frame, game.player, man.at)
    not (0 <= column < frame.columns and 0 <= row < frame.rows)
  })
}

// The column and row of a spot's first character, which may be outside the frame.
fn place_of(frame: Frame, focus: Spot, spot: Spot) -> (Int, Int) {
  left = origin(frame.columns, 2 * grid.width, 2 * focus.x)
  top = origin(frame.rows, grid.height, focus.y)
  (left + 2 * spot.x, top + spot.y)
}

// Where the marsh begins along one axis. If it doesn't fit, it scrolls to keep `focus` in view.
fn origin(room: Size, length: Size, focus: Size) -> Int {
  if room >= length { (room - length) / 2 } else { (room / 2 - focus).clamp(room - length, 0) }
}

pub fn can_see(game: Game, man: Man) -> Bool { game.player.is_within(sight_radius, man.at) }

fn is_lit(game: Game, spot: Spot) -> Bool {
  game.watch.any_man(man => can_see(game, man) and man.lights(game.watch.night, spot))
}

// How a spot stands, which decides both the glow behind it and the mark on its ground. A lantern
// that the player can see hides any silence. A spot that's `sung` had a call that many turns ago,
// and one that's `unheard` isn't being listened for.
type Mood = lit | too_quiet | going_quiet | sung(Pause) | unheard

type Pause = u8 where it < warning_turns

fn mood_at(game: Game, spot: Spot) -> Mood {
  if is_lit(game, spot) { return :lit }

  quiet_turns = game.watch.quiet_turns(spot) else return :unheard
  if game.watch.is_too_quiet(spot) { return :too_quiet }
  if quiet_turns >= warning_turns { :going_quiet } else { :sung(u8(quiet_turns)) }
}

// Song lights the marsh, so a hole in the chorus is a hole in the light.
fn glow_color(mood: Mood, is_dry: Bool) -> Color {
  match mood {
    :lit => :rgb(112, 86, 24)
    :too_quiet => :rgb(62, 12, 16)
    :going_quiet => :rgb(30, 20, 8)
    :sung(fade) if is_dry => :rgb(14 - 2 * fade, 44 - 8 * fade, 40 - 6 * fade)
    // Ponds are bluer, so that it's plain which frogs are sitting in one.
    :sung(fade) => :rgb(12 - fade, 36 - 6 * fade, 68 - 9 * fade)
    :unheard => dark_color
  }
}

fn figure_at(game: Game, men: [(Str, Man)], spot: Spot) -> Tile? {
  if spot == game.player { return player_tile(game) }
  for (initial, man) in men {
    if spot == man.at { return man_tile(initial, man) }
  }

  if spot == game.marsh.kite and not game.has_kite {
    return Tile.new("◆", "~", kite_color, bold: true)
  }

  if spot == game.marsh.gate { return Tile.new("╫", "╫", gate_color, bold: true) }
  frog_tile(try game.chorus.frogs.first_where(frog => frog.at == spot))
}

fn man_tile(initial: Str, man: Man) -> Tile {
  Tile.new(initial, if man.is_hunting() { "!" } else { " " }, lantern_color, bold: true)
}

fn player_tile(game: Game) -> Tile {
  load = if game.chorus.carried() is some(frog) {
    mark(frog)
  } else if game.has_kite {
    "◆"
  } else {
    " "
  }

  Tile.new("@", load, player_color, bold: true)
}

const digits: [Str; 10] = ["0", "1", "2", "3", "4", "5", "6", "7", "8", "9"]

// A hushed frog shows the turns that it still needs, and a tile has room for one digit of them.
fn mark(frog: Frog) -> Str {
  if frog.is_calling() { "♪" } else if frog.hush > 0 { digits[frog.hush] } else { " " }
}

fn frog_tile(frog: Frog) -> Tile {
  is_calling = frog.is_calling()
  color = frog_color(frog.species, is_calling)
  Tile.new(letter(frog.species), mark(frog), color, bold: is_calling)
}

fn ground_at(game: Game, spot: Spot, mood: Mood) -> Tile {
  proved require mood == mood_at(game, spot)

  // Whatever its ground, a spot that shows no ripple is marked just when it's too quiet, and isn't
  // in the light of a lantern that the player can see.
  claim if result.left.text != "°" {
    (result.left.text == "×") == (game.watch.counts_as_too_quiet(spot) and not is_lit(game, spot))
  }

  if game.ripples.any(ripple => is_on_ring(ripple, spot)) {
    return Tile.new("°", if game.marsh.is_dry(spot) { " " } else { "≈" }, ripple_color)
  }

  ground_tile(game.marsh.terrain_at(spot), mood, (spot.x + spot.y) % 2 == 1)
}

// Light and silence have marks as well as colors, for a terminal that has none. Water always shows,
// since it decides where the player can go, and reeds show beside a silence's mark. Bare water and
// reeds differ from one spot to the next, which gives them some texture.
table ground_tile(terrain: Terrain, mood: Mood, is_odd: Bool) -> Tile {
  :water | :too_quiet   | _     => too_quiet_water
  :water | _            | true  => Tile.new("~", "≈", water_color)
  :water | _            | false => Tile.new("≈", "~", water_color)
  _      | :lit         | _     => Tile.new(":", ":", lantern_color)
  :reeds | :too_quiet   | _     => Tile.new("×", `"`, alarm_color)
  :reeds | :going_quiet | _     => Tile.new("·", `"`, warning_color)
  :reeds | _            | true  => Tile.new(`"`, ",", reed_color)
  :reeds | _            | false => Tile.new(" ", `"`, reed_color)
  :mud   | :too_quiet   | _     => Tile.new("×", " ", alarm_color)
  :mud   | :going_quiet | _     => Tile.new("·", " ", warning_color)
  :mud   | _            | _     => Tile.new(" ", " ", reed_color)
}

// A ripple starts as a point, grows by one spot a turn to the edge of the splash, and repeats.
fn is_on_ring(ripple: Ripple, spot: Spot) -> Bool {
  radius = u8((ripple.age - 1) % (frogs.splash_radius + 1))
  ripple.at.is_within(radius, spot) and (radius == 0 or not ripple.at.is_within(radius - 1, spot))
}
