// Stops reading the built program's terminal but leaves it open, as a frozen ssh connection does.
import exec
import io
import net
import tasks
import unix
import extra/tui
import ./pty { expect_exit, launch, program, wait_for }

fn expect_date(screen: tui.Pane, first_day: Int, last_day: Int) -> Int {
  shown = screen.frame(0).text()
  for day in first_day..=last_day {
    if shown.contains("Jan {day} ") { return day }
  }

  panic("it isn't Jan {first_day} to {last_day}: {shown}")
}

// Plays all the output that's coming, which ends only in a pause.
fn settle(terminal: net.Conn, edit screen: tui.Pane) {
  while (tasks.limit_waits(2s, () => terminal.next()) catch _ { none }) is some(output) {
    _ = screen.push(output)
  }
}

fn stop_while_frozen(signal: unix.SignalKind) {
  command: exec.Command = "{program()} --seed 1 --save game{signal.number}"
  child = launch(command, ".")
  terminal = Exec.stream(child, :input) else panic("it has no terminal")
  var screen = tui.Pane.new(80, 24, 0)
  wait_for(terminal, edit screen, "Enter plays")
  terminal.add("\rps{".".repeat(300)}".bytes)
  wait_for(terminal, edit screen, "Jan 4 ")
  terminal.add("p".bytes)
  _ = tasks.sleep(8s)
  _ = Exec.signal(child, signal, false)
  ending = tasks.limit_waits(20s, () => exec.wait_for_end(child))
  if ending != :killed(signal.number) { panic("it didn't end by {signal.name}") }

  next = launch(command, ".")
  next_terminal = Exec.stream(next, :input) else panic("it has no terminal")
  screen = tui.Pane.new(80, 24, 0)
  wait_for(next_terminal, edit screen, "Paused.")
  _ = expect_date(screen, 4, 7)
  next_terminal.add("q".bytes)
  expect_exit(next, next_terminal, 0)
  if not io.read_text("game{signal.number}").contains(`"card_seat":{"arm":"second"`) {
    panic("the swap was lost")
  }
}

fn freeze_and_thaw() {
  child = launch("{program()} --seed 1", ".")
  terminal = Exec.stream(child, :input) else panic("it has no terminal")
  var screen = tui.Pane.new(80, 24, 0)
  wait_for(terminal, edit screen, "Enter plays")
  terminal.add("\r".bytes)
  _ = tasks.sleep(40s)
  terminal.add("p".bytes)
  wait_for(terminal, edit screen, "Paused.")
  settle(terminal, edit screen)
  day = expect_date(screen, 1, 4)

  // Ctrl-L draws the whole screen again.
  var redrawn = tui.Pane.new(80, 24, 0)
  terminal.add("\x0c".bytes)
  settle(terminal, edit redrawn)
  if redrawn.frame(0).text() != screen.frame(0).text() { panic("the screen was drawn wrongly") }

  terminal.add("p".bytes)
  wait_for(terminal, edit screen, "Jan {day + 1} ")
  terminal.add("q".bytes)
  expect_exit(child, terminal, 0)
}

fn main() {
  signals: List<unix.SignalKind> = [:term, :hup]
  _ = tasks.all(freeze_and_thaw, () => tasks.map(signals, signal => stop_while_frozen(signal)))
}
