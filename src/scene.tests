// Compares what's drawn with a plain model, which takes its numbers from NOTES.md and README.md.
import colors
import ./balance { Bot }
import ./nights { Night }

// The color behind a spot, which is all that shows light and silence under a figure.
type Glow = lamplight | red | amber | dark | song | splash

// A spot as a player would read it. All bare water reads as "≈≈", and all bare reeds as `""`.
data Look { text: Text, glow: Glow }

fn squared_distance(one: Spot, other: Spot) -> Int {
  (one.x - other.x).pow(2) + (one.y - other.y).pow(2)
}

// To the nearest whole spot.
fn distance(one: Spot, other: Spot) -> Int { ((4 * squared_distance(one, other)).isqrt() + 1) / 2 }

// The men who are near enough to show, with their letters. The first hides the second.
fn shown_men(game: Game) -> List<(Char, Man)> {
  var men: List<(Char, Man)> = [('W', game.watch.warden)]
  if game.watch.apprentice is some(apprentice) { men.push(('A', apprentice)) }
  men.filter(((_, man)) => distance(game.player, man.at) <= 9)
}

fn expected_glow(game: Game, spot: Spot) -> Glow {
  (patience, reach) = [(7, 1), (6, 1), (7, 1), (6, 1), (6, 2)][Int(game.watch.night)]
  if shown_men(game).any(((_, man)) => distance(man.at, spot) <= reach) { return :lamplight }

  turns = game.watch.quiet_turns(spot) else return :dark
  if turns >= patience { :red } else if turns >= 4 { :amber } else { :song }
}

fn expected_mark(frog: Frog) -> Text {
  if frog.pause == 0 { "♪" } else if frog.hush == 0 { " " } else { "{frog.hush}" }
}

fn expected_text(game: Game, spot: Spot) -> Text {
  if spot == game.player {
    for frog in game.chorus.frogs {
      if frog.is_carried { return "@{expected_mark(frog)}" }
    }

    return if game.has_kite { "@◆" } else { "@ " }
  }

  for (initial, man) in shown_men(game) {
    if spot == man.at {
      return if man.errand is :hunt(_) { "{initial}!" } else { "{initial} " }
    }
  }

  if spot == game.marsh.kite and not game.has_kite { return "◆~" }
  if spot == game.marsh.gate { return "╫╫" }
  for frog in game.chorus.frogs {
    if frog.at == spot {
      return ["p", "g", "B"][Int(frog.species)] + expected_mark(frog)
    }
  }

  has_ring = game.ripples.any(ripple => distance(ripple.at, spot) == (ripple.age - 1) % 5)
  if game.marsh.terrain_at(spot) == :water {
    if has_ring { return "°≈" }
    return if expected_glow(game, spot) == :red { "×≈" } else { "≈≈" }
  }

  if has_ring { return "° " }

  is_reeds = game.marsh.terrain_at(spot) == :reeds
  match expected_glow(game, spot) {
    :lamplight => "::"
    :red => if is_reeds { `×"` } else { "× " }
    :amber => if is_reeds { `·"` } else { "· " }
    else => if is_reeds { `""` } else { "  " }
  }
}

table read_glow(background: Color) -> Glow {
  :rgb(112, 86, 24) => :lamplight
  :rgb(62, 12, 16)  => :red
  :rgb(30, 20, 8)   => :amber
  :rgb(5, 7, 12)    => :dark
  :rgb(34, 56, 104) => :splash
  else              => :song
}

// Draws the marsh, and reads back each of `grid.spots`.
fn read_marsh(game: Game, aim: Spot? = none) -> List<Look> {
  var frame = Frame.new((2 * grid.width, grid.height)), cells = List<(Char, Color)>()
  draw(edit frame, game, aim)
  for row in frame.runs() {
    for run in row {
      for char in run.text.chars { cells.push((char, run.style.background)) }
    }
  }

  List.filled_by(grid.area, index => {
    (left, right) = (cells[2 * index], cells[2 * index + 1])
    text: Text = match "{left.0}{right.0}" {
      "~≈" | "≈~" => "≈≈"
      "\"," | " \"" => `""`
      other => other
    }

    Look { text, glow: read_glow(left.1) }
  })
}

test "every spot shows what's there, on every turn of some whole crossings" {
  set_time_limit(120s)
  var texts = Set<Text>(), squared_distances = Set<Int>()
  later_nights = [Night.second, :third, :fourth, :fifth, :fifth]
  for marsh_number, night in List.filled(6, Night.first) + later_nights {
    var game = Game.new(u32(marsh_number), night)
    bot = Bot.new(game)
    while game.status() == :playing and game.turns < 200 {
      game.play(if game.turns is 30 | 33 { :throw(game.player) } else { bot.choose(game) })
      squared_distances.add(squared_distance(game.player, game.watch.warden.at))
      for index, look in read_marsh(game) {
        spot = grid.spots[index]
        expect look == Look { text: expected_text(game, spot), glow: expected_glow(game, spot) }
        texts.add(look.text)
      }
    }
  }

  // The crossings have to be varied enough to show each of these, and both sides of the mist's
  // edge.
  for text in ["@♪", "@◆", "W ", "W!", "::", "× ", "· ", "° ", "°≈", "p1", "g5", "B9", "◆~"] {
    expect texts.has(text)
  }

  expect texts.has("A ") and texts.has("A!") and texts.has(`×"`) and texts.has(`·"`)
  expect texts.has("×≈")
  expect squared_distances.has(9 * 9 + 3 * 3) and squared_distances.has(9 * 9 + 4 * 4)
}

test "my aim shows just the spots that the splash would reach" (aim: Spot) {
  game = Game.new(1)
  for index, look in read_marsh(game, aim) {
    spot = grid.spots[index]
    expect look.text == if spot == aim { "><" } else { expected_text(game, spot) }
    expect look.glow == if distance(aim, spot) <= 4 { :splash } else { expected_glow(game, spot) }
  }
}

test "reeds beside a mark take its color" {
  var game = Game.new(90), frame = Frame.new((2 * grid.width, grid.height))
  for _ in 0..6 { game.play(:walk(:east)) }
  draw(edit frame, game, none)

  (text, color) = each((`×"`, alarm_color), (`·"`, warning_color))
  runs = frame.runs().flat_map(row => row.filter(run => run.text.contains(text)))
  expect not runs.is_empty() and runs.all(run => run.style.color == color)
}

test "water beside a mark keeps its own color" {
  var game = Game.new(51), frame = Frame.new((2 * grid.width, grid.height))
  for key in "ddddsddwddd".chars {
    direction: grid.Direction = match key {
      'w' => :north
      's' => :south
      else => :east
    }

    // A pond is in the way of some of these steps.
    game.play(:walk(direction)) catch :deep_water {}
  }

  draw(edit frame, game, none)

  styles = frame.runs()[7].flat_map(run => List.filled(run.text.char_count(), run.style))
  (mark_style, water_style) = (styles[2 * 3], styles[2 * 3 + 1])
  expect mark_style.color == alarm_color
  expect water_style == Style { ..mark_style, color: water_color }
}

// The color of the letters and of the background, as a terminal with this palette gets them.
fn shown_as(style: Style, palette: colors.ColorSupport) -> (Color, Color) {
  var pane = tui.Pane.new(1, 1, 0)
  _ = pane.push(tui.format_runs([tui.Run { text: "x", style }], palette))
  shown = pane.frame(0).runs()[0][0].style
  (shown.color, shown.background)
}

test "a bullfrog in a pond shows on a terminal with 16 colors" {
  var frame = Frame.new((2 * grid.width, grid.height))
  draw(edit frame, Game.new(3), none)
  bullfrogs = frame.runs().flat_map(row => row.filter(run => run.text.contains("B")))
  expect not bullfrogs.is_empty()
  for run in bullfrogs {
    (letters, background) = shown_as(run.style, :ansi16)
    expect letters != background
  }
}

test "no color of letters matches a background, however few colors the terminal has" {
  set_time_limit(120s)
  var inks = Set<Color>(), backgrounds = Set<Color>()
  for marsh_number in 0..3 {
    var game = Game.new(u32(marsh_number))
    bot = Bot.new(game)
    while game.status() == :playing and game.turns < 200 {
      game.play(if game.turns == 30 { :throw(game.player) } else { bot.choose(game) })
      var frame = Frame.new((2 * grid.width, grid.height))
      draw(edit frame, game, if game.turns % 2 == 0 { game.player } else { none })
      for row in frame.runs() {
        for run in row {
          inks.add(run.style.color)
          backgrounds.add(run.style.background)
        }
      }
    }
  }

  expect inks.has_all(Set.of([
    ripple_color,
    alarm_color,
    lantern_color,
    frog_color(:bullfrog, false),
  ]))
  expect backgrounds.has(splash_glow)

  // This tries every pair, so it doesn't matter which of them met in those crossings.
  var clashes = List<(Color, Color)>()
  for palette in [colors.ColorSupport.ansi16, :ansi256, :true_color] {
    for color in inks {
      for background in backgrounds {
        shown = shown_as(Style { color, background }, palette)
        if shown.0 == shown.1 { clashes.push((color, background)) }
      }
    }
  }

  expect clashes == []
}
