// Types into the built program, PROGRAM, on a terminal of its own, and checks what it draws.
//
// Keep this to starting, a key or two, quitting and going on. Test whole screens with a ui.Session.
import exec
import io
import net
import settings
import system
import tasks
import extra/tui

// Plays the program's output on `screen`, which is a terminal emulator, until that shows `text`.
fn wait_for(terminal: net.Conn, edit screen: tui.Pane, text: Str) {
  while not screen.frame(0).text().contains(text) {
    output = tasks.limit_waits(10s, () => terminal.next()) catch _ { none }
    _ = screen.push(output else panic("it didn't show {text}, but {screen.frame(0).text()}"))
  }
}

fn launch(state_home: Path) -> exec.Child {
  program = settings.program("PROGRAM") else panic("PROGRAM isn't set")
  options = exec.Start {
    input: :terminal,
    output: :terminal,
    error: :terminal,
    rows: 24,
    columns: 80,
    settings: [
      exec.EnvVar { name: "XDG_STATE_HOME", value: system.any_setting(state_home.display()) },
    ],
    input_permit: exec.any_input(),
  }

  :started(child) = exec.start(program, options) else panic("it didn't start")
  child
}

fn expect_exit(child: exec.Child, terminal: net.Conn, code: Int) {
  // Read to the end, since it can't end while the terminal's buffer is full.
  while tasks.limit_waits(10s, () => terminal.next()) is not none {}
  if not (exec.wait_for_end(child) is :exited(found) and found == code) {
    panic("it didn't exit with {code}")
  }
}

fn play_and_quit(state_home: Path) {
  child = launch(state_home)
  terminal = Exec.stream(child, :input) else panic("it has no terminal")
  var screen = tui.Pane.new(80, 24, 0)
  wait_for(terminal, edit screen, "Enter plays")

  // A throw from beside the hub is too slow for any tip, whichever way the slings point.
  terminal.add("\raaaaaaaaaaaaa ".bytes)
  wait_for(terminal, edit screen, "The card missed")
  wait_for(terminal, edit screen, "Earth arm")
  start_on_file_in_use(state_home)
  terminal.add("\t".bytes)
  wait_for(terminal, edit screen, "Mars arm")
  terminal.add("q".bytes)
  expect_exit(child, terminal, 0)
}

fn start_on_file_in_use(state_home: Path) {
  child = launch(state_home)
  terminal = Exec.stream(child, :input) else panic("it has no terminal")
  var screen = tui.Pane.new(400, 24, 0)
  wait_for(terminal, edit screen, "slingshot/game: another run is using it")
  expect_exit(child, terminal, 1)
}

fn go_on(state_home: Path) {
  child = launch(state_home)
  terminal = Exec.stream(child, :input) else panic("it has no terminal")
  var screen = tui.Pane.new(80, 24, 0)
  wait_for(terminal, edit screen, "Paused.")
  wait_for(terminal, edit screen, "Mars arm")
  terminal.add("q".bytes)
  expect_exit(child, terminal, 0)
}

fn main() {
  io.with_temp_folder(state_home => {
    play_and_quit(state_home)
    go_on(state_home)
  })
}
