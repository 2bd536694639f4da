// Runs the built program, PROGRAM, on a terminal of its own.
import exec
import net
import system
import tasks
import extra/tui

pub fn program() -> Setting { Env.get("PROGRAM") else panic("PROGRAM isn't set") }

// Plays the program's output on `screen`, which is a terminal emulator, until that shows `text`.
pub fn wait_for(terminal: net.Conn, edit screen: tui.Pane, text: Str) {
  while not screen.frame(0).text().contains(text) {
    output = tasks.limit_waits(10s, () => terminal.next()) catch _ { none }
    _ = screen.push(output else panic("it didn't show {text}, but {screen.frame(0).text()}"))
  }
}

pub fn launch(command: exec.Command, state_home: Path) -> exec.Child {
  options = exec.Start {
    input: :terminal,
    output: :terminal,
    error: :terminal,
    rows: 24,
    columns: 80,
    settings: [
      exec.EnvVar { name: "XDG_STATE_HOME", value: system.any_setting(state_home.display()) },
    ],
    input_permit: exec.any_input(),
  }

  :started(child) = exec.start(command, options) else panic("it didn't start")
  child
}

pub fn expect_exit(child: exec.Child, terminal: net.Conn, code: Int) {
  // Read to the end, since it can't end while the terminal's buffer is full.
  while tasks.limit_waits(10s, () => terminal.next()) is not none {}
  if not (exec.wait_for_end(child) is :exited(found) and found == code) {
    panic("it didn't exit with {code}")
  }
}
