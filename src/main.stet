// slingshot
//
// Runs the game on the terminal until the player quits, and then prints the trails and reports.
// full_screen.stet says how it stops.
import cli
import io
import system
import ./app { App }
import ./full_screen
import ./report
import ./save_file { Clash, SaveFile, Tenancy, Tenant }
import ./save_format { Flaw }
import ./trail

// Fling a birthday card to Neptune along a chain of spinning space tethers.
data Options {
  seed: Int?,       // pick each new round's angles by this number; without --save, nothing is kept
  save: cli.File?,  // keep the game in this file, and not in the usual place
}

Options is cli.Cli { seed as "--seed N", save as "--save FILE" }

fn complain(trouble: Str, file: SaveFile, reason: Str) {
  Log.line(system.unquoted_line("slingshot: {trouble} {file.path.display()}: {reason}"))
}

// Returns the exit code.
fn play_then_print(take app: App, file: SaveFile?) -> u8 {
  ending = full_screen.run(edit app, file) catch e {
    return io.report(1, "slingshot: can't use the terminal: {e}")
  }

  // The game's screen is gone by now, so these stay in the terminal's scrollback.
  for printout in app.printouts {
    match printout {
      :trail(delivery) => Console.print("{trail.text(delivery)}\n")
      :report(ended) => Console.print("{report.text(ended)}\n")
    }
  }

  if file is some(kept) and app.save_failure is some(reason) {
    complain("the game couldn't be saved in", kept, reason)
  }

  match ending {
    :quit => if app.save_failure is none { 0 } else { 1 }
    :interrupted => 130  // as a shell reports Ctrl-C
  }
}

// Plays on from the game in this file, or from a new one if the file is missing.
fn open_then_play(file: SaveFile, seed: Int?) -> u8 {
  saved = file.open() catch e {
    reason: Text = match e {
      Flaw(flaw) => flaw.reason
      Clash(clash) => clash.reason
      io.Error(error) => "{error.reason}"
    }

    complain("can't open", file, reason)
    return 1
  }

  play_then_print(if saved is some(game) { App.resume(game, seed) } else { App.new(seed) }, file)
}

pub fn main() -> u8 {
  options = cli.read<Options>("slingshot") catch e { return cli.report(e) }
  with Tenancy = Tenant.new() {
    if options.save is some(named) { return open_then_play(SaveFile.named(named), options.seed) }
    if options.seed is some(seed) { return play_then_print(App.new(seed), none) }

    usual = SaveFile.usual() catch e {
      return io.report(1, "slingshot: there's nowhere to keep the game, so use --save FILE: {e}")
    }

    open_then_play(usual, none)
  }
}
