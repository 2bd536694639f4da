// Stops reading the built program's terminal but leaves it open, as a frozen ssh connection does.
import exec
import io
import tasks
import unix
import extra/tui
import ./pty { Run, launch, program }

fn expect_date(run: Run, first_day: Int, last_day: Int) -> Int {
  shown = run.shown()
  for day in first_day..=last_day {
    if shown.contains("Jan {day} ") { return day }
  }

  panic("it isn't Jan {first_day} to {last_day}: {shown}")
}

// Plays all the output that's coming, which ends only in a pause.
fn settle(edit run: Run) {
  while (run.next_output(2s) catch _ { none }) is some(output) { _ = run.screen.push(output) }
}

fn stop_while_frozen(signal: unix.SignalKind) {
  command: exec.Command = "{program()} --seed 1 --save game{signal.number}"
  var run = launch(command, ".")
  run.wait_for("Enter plays")
  run.press("\rps{".".repeat(300)}")
  run.wait_for("Jan 4 ")
  run.press("p")
  _ = tasks.sleep(8s)
  _ = Exec.signal(run.child, signal, false)
  ending = tasks.limit_waits(20s, () => exec.wait_for_end(run.child))
  if ending != :killed(signal.number) { panic("it didn't end by {signal.name}") }

  var next = launch(command, ".")
  next.wait_for("Paused.")
  _ = expect_date(next, 4, 7)
  next.quit()
  if not io.read_text("game{signal.number}").contains(`"card_seat":{"arm":"second"`) {
    panic("the swap was lost")
  }
}

fn freeze_and_thaw() {
  var run = launch("{program()} --seed 1", ".")
  run.wait_for("Enter plays")
  run.press("\r")
  _ = tasks.sleep(40s)
  run.press("p")
  run.wait_for("Paused.")
  settle(edit run)
  day = expect_date(run, 1, 4)

  // Ctrl-L draws the whole screen again, here on a blank one.
  thawed = run.shown()
  run.screen = tui.Pane.new(80, 24, 0)
  run.press("\x0c")
  settle(edit run)
  if run.shown() != thawed { panic("the screen was drawn wrongly") }

  run.press("p")
  run.wait_for("Jan {day + 1} ")
  run.quit()
}

fn main() {
  signals: List<unix.SignalKind> = [:term, :hup]
  _ = tasks.all(freeze_and_thaw, () => tasks.map(signals, signal => stop_while_frozen(signal)))
}
