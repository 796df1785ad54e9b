// The card between the crossings of a week, with the score so far and the coming night.
import ../scene
import ../weeks { Week }
import ./lettering { Line, bold, hints, plain }

pub const name = "card"

pub fn paragraphs(week: Week) -> List<Line> {
  blank: Line = [plain(" ")]
  headline = if week.is_won() {
    "You won the week!"
  } else if week.is_over() {
    "The week is lost."
  } else {
    "Press Enter to start night {week.night().number()}."
  }

  var lines: List<Line> = [
    [bold("Week {week.number}", scene.lantern_color), plain("    {headline}")],
    blank,
  ]
  for index, win in week.wins {
    turns = win.turns.with_noun("turn", "turns")
    tracks = win.tracks.with_noun("track", "tracks")
    lines.push([
      plain("Night {index + 1}: marsh {win.marsh_number}, {turns}, {tracks}, "),
      bold(win.stars().with_noun("star", "stars"), scene.kite_color),
    ])
  }

  stars = week.stars().with_noun("star", "stars")
  chances = week.chances.with_noun("chance", "chances")
  lines += [[plain("You have {stars} of {weeks.most_stars}, and {chances} left.")], blank]
  if week.is_over() {
    return lines + [hints([("r", "try this week again"), ("n", "next week"), ("q", "quit")])]
  }

  lines
    + [[plain(forecast(week))], blank, hints([("enter", "start"), ("?", "help"), ("q", "quit")])]
}

fn forecast(week: Week) -> Text {
  night = week.night()
  men = if night.has_apprentice {
    "The warden and his apprentice are both out, and their lanterns reach"
  } else {
    "The warden is out alone, and his lantern reaches"
  }

  "Night {night.number()} is in marsh {week.marsh_number()}, "
    + "where {night.patience} quiet turns will now be too many. "
    + "{men} {Int(night.reach).with_noun("spot", "spots")}."
}
