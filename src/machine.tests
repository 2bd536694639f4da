// Helpers for the tests that run the real main on a simulated machine.
import extra/tui
import server/scenarios { HostProcess, becomes_true, read_file_bytes, start_command }
import ./game { Game }
import ./save_format

pub fn screen(run: HostProcess) -> Text {
  var pane = tui.Pane.new(80, 24, 0)
  _ = pane.push(run.terminal_output().bytes)
  pane.frame(0).text()
}

// Types the keys, and returns the screen once it shows the text.
pub fn press(run: HostProcess, keys: Str, expected: Str) -> Text {
  run.type_text(keys)
  _ = becomes_true(1s, () => screen(run).contains(expected))
  shown = screen(run)
  expect shown.contains(expected)
  shown
}

pub const usual_options = "--seed 1 --save game"

pub fn launch(expected: Str, options: Str = usual_options) -> HostProcess {
  run = start_command(options, has_terminal: true)
  _ = press(run, "", expected)
  run
}

pub fn saved(path: Str = "game") -> Game {
  save_format.decode(read_file_bytes(path) else panic("there's no save"))
}

// Returns what was printed once the game's screen had gone.
pub fn scrollback(output: Str) -> Text {
  (_, some(printed)) = output.cut_text("\x1b[?1049l") else panic("the screen wasn't left")
  printed
}
