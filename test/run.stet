// Types into the built program, PROGRAM, on a terminal of its own, and checks what it draws.
//
// Keep this to starting, a key or two, quitting and going on. Test whole screens with a ui.Session.
import io
import extra/tui
import ./pty { expect_exit, launch, program, wait_for }

fn play_and_quit(state_home: Path) {
  child = launch("{program()}", state_home)
  terminal = Exec.stream(child, :input) else panic("it has no terminal")
  var screen = tui.Pane.new(80, 24, 0)
  wait_for(terminal, edit screen, "Enter plays")

  // A throw from beside the hub is too slow for any tip, whichever way the slings point.
  terminal.add("\raaaaaaaaaaaaa ".bytes)
  wait_for(terminal, edit screen, "The card missed")
  wait_for(terminal, edit screen, "Earth arm")
  start_on_file_in_use(state_home)
  terminal.add("\t".bytes)
  wait_for(terminal, edit screen, "Mars arm")
  terminal.add("q".bytes)
  expect_exit(child, terminal, 0)
}

fn start_on_file_in_use(state_home: Path) {
  child = launch("{program()}", state_home)
  terminal = Exec.stream(child, :input) else panic("it has no terminal")
  var screen = tui.Pane.new(400, 24, 0)
  wait_for(terminal, edit screen, "slingshot/game: another run is using it")
  expect_exit(child, terminal, 1)
}

fn go_on(state_home: Path) {
  child = launch("{program()}", state_home)
  terminal = Exec.stream(child, :input) else panic("it has no terminal")
  var screen = tui.Pane.new(80, 24, 0)
  wait_for(terminal, edit screen, "Paused.")
  wait_for(terminal, edit screen, "Mars arm")
  terminal.add("q".bytes)
  expect_exit(child, terminal, 0)
}

fn main() {
  io.with_temp_folder(state_home => {
    play_and_quit(state_home)
    go_on(state_home)
  })
}
