// slingshot
//
// Runs the game on the terminal until the player quits, and then prints the trails and reports.
import cli
import io
import screen_io { ScreenIo }
import system
import terminal
import extra/term_ui as ui
import ./app { App }
import ./outbox { Outbox, Unsent, time_to_stop }
import ./report
import ./save_file { Clash, SaveFile, Tenancy, Tenant }
import ./save_format { Flaw }
import ./trail
import ./view

// Fling a birthday card to Neptune along a chain of spinning space tethers.
data Options {
  seed: Int?,       // pick each new round's angles by this number; without --save, nothing is kept
  save: cli.File?,  // keep the game in this file, and not in the usual place
}

Options is cli.Cli { seed as "--seed N", save as "--save FILE" }

// Practice has no file. A signal doesn't cut a save short.
fn save(edit app: App, file: SaveFile?) {
  app.note_save(if file is some(kept) { as_cleanup(() => kept.save(app.game)) } else { none })
}

fn run_view(edit app: App, file: SaveFile?) -> ui.Ending {
  ending = with ScreenIo = outbox.Queued {} {
    ui.run(edit app, (edit draft, edit provider) => {
      with ui.View = edit provider {
        // Suspending writes to the terminal directly, so a frozen one could keep a signal from
        // saving.
        ui.intercept_keys(event => {
          if event is :key(:char('z'), :ctrl) { save(edit draft, file) }
          false
        })

        view.show(edit draft, outbox.is_frozen())
      }

      // The screen isn't painted until this returns, so it never shows a throw before its save.
      if draft.is_save_due { save(edit draft, file) }
    })
  }

  // Signals are still caught here, and it doesn't matter whether the terminal has gone or frozen.
  save(edit app, file)
  ending
}

// Takes over the terminal, runs the view until it ends, and then puts the terminal back.
fn run_on_screen(edit app: App, file: SaveFile?) -> ui.Ending {
  (ending, received) = terminal.full_screen(time_to_stop, screen => {
    with ScreenIo = screen.io(), Outbox = Unsent.new() {
      outbox.while_sending(() => run_view(edit app, file))
    }
  })

  // If a signal stopped the program, it exits by that signal once main has returned.
  if received is some(signal) { Signals.exit_with_signal(signal) }
  ending
}

fn complain(trouble: Str, file: SaveFile, reason: Str) {
  Log.line(system.unquoted_line("slingshot: {trouble} {file.path.display()}: {reason}"))
}

fn play(take app: App, file: SaveFile?) -> u8 {
  ending = run_on_screen(edit app, file) catch e {
    return io.report(1, "slingshot: can't use the terminal: {e}")
  }

  // The game's screen is gone by now, so these stay in the terminal's scrollback.
  for printout in app.printouts {
    match printout {
      :trail(delivery) => Console.print("{trail.text(delivery)}\n")
      :report(ended) => Console.print("{report.text(ended)}\n")
    }
  }

  if file is some(kept) and app.save_failure is some(reason) {
    complain("the game couldn't be saved in", kept, reason)
  }

  match ending {
    :quit => if app.save_failure is none { 0 } else { 1 }
    :interrupted => 130  // as a shell reports Ctrl-C
  }
}

fn play_from(file: SaveFile, seed: Int?) -> u8 {
  saved = file.open() catch e {
    reason: Text = match e {
      Flaw(flaw) => flaw.reason
      Clash(clash) => clash.reason
      io.Error(error) => "{error.reason}"
    }

    complain("can't open", file, reason)
    return 1
  }

  play(if saved is some(game) { App.resume(game, seed) } else { App.new(seed) }, file)
}

pub fn main() -> u8 {
  options = cli.read<Options>("slingshot") catch e { return cli.report(e) }
  with Tenancy = Tenant.new() {
    if options.save is some(named) { return play_from(SaveFile.named(named), options.seed) }
    if options.seed is some(seed) { return play(App.new(seed), none) }

    usual = SaveFile.usual() catch e {
      return io.report(1, "slingshot: there's nowhere to keep the game, so use --save FILE: {e}")
    }

    play_from(usual, none)
  }
}
