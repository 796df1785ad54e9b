// Draws the marsh and everything in it.
import extra/tui { Color, Frame, Style }
import ./frogs { Frog, Species }
import ./game { Game }
import ./grid { Spot }

pub const night: Color = :rgb(5, 7, 12)
pub const kite_color: Color = :rgb(255, 125, 205)
pub const player_color: Color = :rgb(255, 255, 255)
const gate_color: Color = :rgb(225, 190, 140)
const water_color: Color = :rgb(62, 108, 170)
const reed_color: Color = :rgb(62, 98, 68)

pub table letter(species: Species) -> Str {
  :peeper     => "p"
  :green_frog => "g"
  :bullfrog   => "B"
}

pub table frog_color(species: Species, is_calling: Bool) -> Color {
  :peeper     | true  => :rgb(240, 250, 120)
  :peeper     | false => :rgb(150, 158, 78)
  :green_frog | true  => :rgb(110, 245, 160)
  :green_frog | false => :rgb(70, 155, 105)
  :bullfrog   | true  => :rgb(200, 165, 255)
  :bullfrog   | false => :rgb(135, 112, 180)
}

// What one spot shows, which is always two characters wide.
data Tile { text: Text, color: Color, bold: Bool = false }

pub fn draw(edit frame: Frame, game: Game) {
  left = origin(frame.columns, 2 * grid.width, 2 * game.player.x)
  top = origin(frame.rows, grid.height, game.player.y)
  for spot in grid.spots {
    tile = figure_at(game, spot) else scenery_at(game, spot)
    style = Style { color: tile.color, bold: tile.bold, background: night }
    frame.put(left + 2 * spot.x, top + spot.y, tile.text, style)
  }
}

// Where the marsh begins along one axis. If it doesn't fit, it scrolls to keep `focus` in view.
fn origin(room: Size, length: Size, focus: Size) -> Int {
  if room >= length { (room - length) / 2 } else { (room / 2 - focus).clamp(room - length, 0) }
}

fn figure_at(game: Game, spot: Spot) -> Tile? {
  if spot == game.player {
    return Tile { text: if game.has_kite { "@◆" } else { "@ " }, color: player_color, bold: true }
  }

  if spot == game.marsh.kite and not game.has_kite {
    return Tile { text: "◆~", color: kite_color, bold: true }
  }

  if spot == game.marsh.gate { return Tile { text: "╫╫", color: gate_color, bold: true } }
  frog_tile(try game.chorus.frogs.first_where(frog => frog.at == spot))
}

// A hushed frog shows the turns that it still needs.
fn frog_tile(frog: Frog) -> Tile {
  is_calling = frog.is_calling()
  mark = if is_calling { "♪" } else if frog.hush > 0 { "{frog.hush}" } else { " " }
  color = frog_color(frog.species, is_calling)
  Tile { text: "{letter(frog.species)}{mark}", color, bold: is_calling }
}

fn scenery_at(game: Game, spot: Spot) -> Tile {
  is_odd = (spot.x + spot.y) % 2 == 1
  match game.marsh.terrain_at(spot) {
    :water => Tile { text: if is_odd { "~≈" } else { "≈~" }, color: water_color }
    :reeds => Tile { text: if is_odd { "\"," } else { " \"" }, color: reed_color }
    :mud => Tile { text: "  ", color: reed_color }
  }
}
