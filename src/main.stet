// A Hole in the Chorus: a stealth game for the terminal.
import cli
import io
import screen_io { ScreenIo }
import terminal
import extra/term_ui as ui
import ./app { App }
import ./nights
import ./view

// Creep through a night marsh and fetch your kite, without leaving a hole in the frogs' chorus.
data Options {
  week: u32?,             // play the week with this number, and not a random one
  marsh: u32?,            // practice a single night, in the marsh with this number
  night: nights.Number?,  // practice by the rules of this night
}
  where night is none or marsh is not none, "--night needs --marsh",
    week is none or marsh is none, "--week can't go with --marsh"

Options is cli.Cli {
  week as "--week NUMBER", marsh as "-m --marsh NUMBER", night as "--night NUMBER"
}

// A random week has a number that's short enough to pass on to a friend.
const random_weeks = 20_000

// How long the program has to finish after a signal such as SIGTERM.
const time_to_stop = 5s

// Takes over the terminal, runs the view until it ends, and then puts the terminal back.
fn run_on_screen(edit app: App) -> ui.Ending {
  // Without Alt, a quick key after Esc still counts.
  options = ui.Options { uses_mouse: false, uses_alt: false }
  (ending, received) = terminal.full_screen(time_to_stop, screen => with ScreenIo = screen.io() {
    ui.run(edit app, options, (edit draft, edit provider) => with ui.View = edit provider {
      view.show(edit draft)
    })
  })

  // If a signal stopped the program, it exits by that signal once main has returned.
  if received is some(signal) { Signals.exit_with_signal(signal) }
  ending
}

fn main() -> u8 {
  options = cli.read<Options>("chorus") catch e { return cli.report(e) }
  var app = if options.marsh is some(marsh_number) {
    App.for_marsh(marsh_number, nights.numbered(options.night else 1))
  } else {
    App.for_week(options.week else u32(Random.below(random_weeks)))
  }

  ending = run_on_screen(edit app) catch e {
    return io.report(1, "chorus: can't use the terminal: {e}")
  }

  match ending {
    :quit => 0
    :interrupted => 130  // as a shell reports Ctrl-C
  }
}
