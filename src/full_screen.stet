// Runs the game on the terminal's full screen, and stops it without losing the save.
//
// Stopping goes in this order, from the innermost function outward:
// 1. Q or Ctrl-C ends the view. So does SIGTERM, SIGINT, SIGHUP or SIGQUIT, which cancels any wait.
// 2. The game is saved, which needs nothing from the terminal.
// 3. The outbox drains. After a signal it has only `time_to_thaw` for that, and if the terminal is
//    still frozen then, the program ends by that signal on the spot.
// 4. The terminal is put back.
// 5. main prints the trails and the reports. If there was a signal, the program then ends by it.
//
// Two layers catch the same signals. The outer one is `terminal.full_screen`, which does so for
// step 4. But it tells of a signal only after that step, whose write would block on a frozen
// terminal. So step 3 has an inner one, to hear of the signal while it can still skip that write.
import screen_io { ScreenIo }
import sockets
import tasks
import terminal
import extra/term_ui as ui
import ./app { App }
import ./outbox { Outbox, Unsent }
import ./save_file { SaveFile }
import ./view

// How long the program has to finish after a signal, and how much of that it spends waiting for the
// terminal.
const time_to_stop = 5s
const time_to_thaw = 3s

// Takes over the terminal, plays while a second task sends the output, and puts the terminal back.
pub fn run(edit app: App, file: SaveFile?) -> ui.Ending {
  (ending, received) = terminal.full_screen(time_to_stop, screen => {
    with ScreenIo = screen.io(), Outbox = Unsent.new() {
      tasks.all(() => play_then_drain(edit app, file), () => as_cleanup(outbox.send)).0
    }
  })

  // This takes effect only once main has returned.
  if received is some(signal) { Signals.exit_with_signal(signal) }
  ending
}

// Steps 1 to 3, inside the inner layer.
fn play_then_drain(edit app: App, file: SaveFile?) -> ui.Ending {
  (ending, received) = sockets.until_signal([:term, :int, :hup, :quit], time_to_stop, () => {
    played = play_then_save(edit app, file)
    _ = outbox.wait_until_sent()
    played
  })

  if received is some(signal) and not as_cleanup(() => outbox.wait_until_sent(time_to_thaw)) {
    Signals.exit_with_signal(signal)
    tasks.quit(signal.exit_code())
  }

  Outbox.close()
  ending
}

// Steps 1 and 2. The view draws only to the outbox.
fn play_then_save(edit app: App, file: SaveFile?) -> ui.Ending {
  ending = with ScreenIo = outbox.Queued {} {
    ui.run(edit app, (edit draft, edit provider) => {
      with ui.View = edit provider { view.show(edit draft, outbox.is_frozen()) }

      // The screen isn't painted or suspended until this returns, so it never shows a throw before
      // its save.
      if draft.is_save_due { save(edit draft, file) }
    })
  }

  // Signals are still caught here, and it doesn't matter whether the terminal has gone or frozen.
  save(edit app, file)
  ending
}

// Practice has no file. A signal doesn't cut a save short.
fn save(edit app: App, file: SaveFile?) {
  app.note_save(if file is some(kept) { as_cleanup(() => kept.save(app.game)) } else { none })
}
