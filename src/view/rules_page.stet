// The rules page, which a run opens on and `?` brings back.
import ../frogs { Species }
import ../game
import ../nights { Night }
import ../scene
import ./lettering { Line, bold, frog_letter, plain, title }

pub const name = "rules"

pub fn paragraphs(night: Night) -> List<Line> {
  blank: Line = [plain(" ")]
  var lines: List<Line> = [
    [bold(title, scene.lantern_color), plain("    Press Enter to creep in.")],
    blank,
    [
      plain("You "),
      bold("@", scene.player_color),
      plain(" have come to fetch your kite "),
      bold("◆~", scene.kite_color),
      plain(" and slip back out of the gate ╫╫."),
    ],
    [plain("Footsteps hush the frogs, and each needs its own count of calm turns:")],
    blank,
  ]
  for species in Species.all {
    label = species.label.pad_end(12)
    lines.push([plain("    "), frog_letter(species), plain("  {label}{species.recovery} turns")])
  }

  sight = if night.reach == 1 { "beside him" } else { "within {night.reach} spots" }

  // A peeper is quiet for these steps and the first wait, and may have paused for two turns before.
  steps = night.patience - 4
  lines += [
    blank,
    [
      plain("Reeds "),
      bold("\"", scene.reed_color),
      plain(" soften a step, so it hushes only frogs within "),
      plain("{frogs.soft_step_radius}, and not {frogs.footstep_radius}."),
    ],
    [
      plain("The warden "),
      bold("W", scene.lantern_color),
      plain(" sees only what's {sight}, but he listens. When a patch "),
      plain("has had no call for {night.patience} turns "),
      bold("×", scene.alarm_color),
      plain(", he wades over at twice your pace. His boots hush frogs too, so from far off "),
      plain("you can see the hole he makes. A patch that's only going quiet is marked "),
      bold("·", scene.warning_color),
      plain("."),
    ],
  ]
  if night.has_apprentice {
    lines.push([
      plain("His apprentice "),
      bold("A", scene.lantern_color),
      plain(" does the same, and a silence draws the nearer man."),
    ])
  }

  lines + [
    [
      plain(
        "A turn that ends with a too-quiet spot within {game.track_radius} of you leaves a track. "
      ),
      plain("Escape with up to {game.three_star_tracks} tracks for three stars, "),
      plain("or {game.two_star_tracks} for two."),
    ],
    blank,
    instruction("arrows", "Creep. So do wasd and hjkl."),
    instruction("space", "Wait, and let bold frogs fill your gap. Try {steps} steps, 2 waits."),
    instruction("f", "Carry a frog to sing for you. The kite will need both hands."),
    instruction("t", "Aim a pebble, and again to toss it and make a false silence."),
    instruction("q", "Quit."),
  ]
}

fn instruction(key: Str, effect: Str) -> Line { [bold(key.pad_end(8)), plain(effect)] }
