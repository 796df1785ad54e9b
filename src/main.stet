// A Hole in the Chorus: a stealth game for the terminal.
import cli
import io
import screen_io { ScreenIo }
import terminal
import extra/term_ui as ui
import ./app { App }
import ./nights
import ./view

// Creep through a night marsh and fetch your kite, without leaving a hole in the frogs' chorus.
data Options {
  marsh: u32?,            // play the marsh with this number, and not a random one
  night: nights.Number?,  // play that marsh by the rules of this night, from 1 to 5
} where night is none or marsh is not none, "--night needs --marsh"

Options is cli.Cli { marsh as "-m --marsh NUMBER", night as "--night NUMBER" }

// A random marsh has a number that's short enough to pass on to a friend.
const random_marshes = 100_000

// How long the program has to finish after a signal such as SIGTERM.
const time_to_stop = 5s

// Takes over the terminal, runs the view until it ends, and then puts the terminal back.
fn run_on_screen(edit app: App) -> ui.Ending {
  // Without Alt, a quick key after Esc still counts.
  options = ui.Options { uses_mouse: false, uses_alt: false }
  (ending, received) = terminal.full_screen(time_to_stop, screen => with ScreenIo = screen.io() {
    ui.run(edit app, options, (edit draft, edit provider) => with ui.View = edit provider {
      view.show(edit draft)
    })
  })

  // If a signal stopped the program, it exits by that signal once main has returned.
  if received is some(signal) { Signals.exit_with_signal(signal) }
  ending
}

fn main() -> u8 {
  options = cli.read<Options>("chorus") catch e { return cli.report(e) }
  night = nights.numbered(options.night else 1)
  var app = App.new(options.marsh else u32(Random.below(random_marshes)), night)
  ending = run_on_screen(edit app) catch e {
    return io.report(1, "chorus: can't use the terminal: {e}")
  }

  match ending {
    :quit => 0
    :interrupted => 130  // as a shell reports Ctrl-C
  }
}
