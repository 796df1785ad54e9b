// The colors and styles of the words on every screen.
import extra/tui { Color, Run, Style }
import ../frogs { Species }
import ../scene

pub const title = "A Hole in the Chorus"
pub const text_color: Color = :rgb(200, 210, 215)
pub const faint_color: Color = :rgb(125, 140, 150)

pub type Line = List<Run>

pub fn plain(text: Str, color: Color = text_color) -> Run {
  Run { text, style: Style { color, background: scene.dark_color } }
}

pub fn bold(text: Str, color: Color = text_color) -> Run {
  Run { text, style: Style { color, background: scene.dark_color, bold: true } }
}

pub fn frog_letter(species: Species) -> Run {
  bold(scene.letter(species), scene.frog_color(species, true))
}

// Keys and what they do, side by side on one line.
pub fn hints(keys: [(Str, Str)]) -> Line {
  keys.flat_map(((key, effect)) => [bold(" {key}"), plain(" {effect}  ", faint_color)])
}
