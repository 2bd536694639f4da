// Runs the built program, PROGRAM, on a terminal of its own.
import exec
import system
import tasks
import extra/tui

// `screen` is a terminal emulator, which has played all the output that's been read so far.
pub data Run { child: exec.Child, screen: tui.Pane }

pub fn program() -> Setting { Env.get("PROGRAM") else panic("PROGRAM isn't set") }

// A screen with more than the terminal's 80 columns keeps a long message on one row.
pub fn launch(command: exec.Command, state_home: Path, screen_columns: Size = 80) -> Run {
  options = exec.Start {
    input: :terminal,
    output: :terminal,
    error: :terminal,
    rows: 24,
    columns: 80,
    settings: [
      exec.EnvVar { name: "XDG_STATE_HOME", value: system.any_setting(state_home.display()) },
    ],
    input_permit: exec.any_input(),
  }

  :started(child) = exec.start(command, options) else panic("it didn't start")
  Run { child, screen: tui.Pane.new(screen_columns, 24, 0) }
}

pub fn Run.shown(self) -> Text { @screen.frame(0).text() }

pub fn Run.press(self, keys: Str) {
  terminal = Exec.stream(@child, :input) else panic("it has no terminal")
  terminal.add(keys.bytes)
}

// Returns none at the end of the output, and fails if none comes in time.
pub fn Run.next_output(self, timeout: Duration) -> List<u8>? {
  terminal = Exec.stream(@child, :input) else panic("it has no terminal")
  tasks.limit_waits(timeout, () => terminal.next())
}

// Plays the program's output until the screen shows `text`.
pub fn Run.wait_for(edit self, text: Str) {
  while not @shown().contains(text) {
    output = @next_output(10s) catch _ { none }
    _ = @screen.push(output else panic("it didn't show {text}, but {@shown()}"))
  }
}

pub fn Run.expect_exit(self, code: Int) {
  // Read to the end, since it can't end while the terminal's buffer is full.
  while @next_output(10s) is not none {}
  if not (exec.wait_for_end(@child) is :exited(found) and found == code) {
    panic("it didn't exit with {code}")
  }
}

pub fn Run.quit(self) {
  @press("q")
  @expect_exit(0)
}
