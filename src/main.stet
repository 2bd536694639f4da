// slingshot
//
// Runs the game on the terminal until the player quits, and then prints the trails and reports.
import cli
import io
import screen_io { ScreenIo }
import terminal
import extra/term_ui as ui
import ./app { App }
import ./report
import ./trail
import ./view

// Fling a birthday card to Neptune along a chain of spinning space tethers.
data Options {
  seed: Int?,  // start each round with the slings at the angles that this number picks
}

Options is cli.Cli { seed as "--seed N" }

// How long the program has to finish after a signal such as SIGTERM.
const time_to_stop = 5s

// Takes over the terminal, runs the view until it ends, and then puts the terminal back.
fn run_on_screen(edit app: App) -> ui.Ending {
  (ending, received) = terminal.full_screen(time_to_stop, screen => with ScreenIo = screen.io() {
    ui.run(edit app, (edit draft, edit provider) => with ui.View = edit provider {
      view.show(edit draft)
    })
  })

  // If a signal stopped the program, it exits by that signal once main has returned.
  if received is some(signal) { Signals.exit_with_signal(signal) }
  ending
}

fn main() -> u8 {
  options = cli.read<Options>("slingshot") catch e { return cli.report(e) }
  var app = App.new(options.seed)
  ending = run_on_screen(edit app) catch e {
    return io.report(1, "slingshot: can't use the terminal: {e}")
  }

  // The game's screen is gone by now, so these stay in the terminal's scrollback.
  for printout in app.printouts {
    match printout {
      :trail(delivery) => Console.print("{trail.text(delivery)}\n")
      :report(ended) => Console.print("{report.text(ended)}\n")
    }
  }

  match ending {
    :quit => 0
    :interrupted => 130  // as a shell reports Ctrl-C
  }
}
