// Types into the built program, PROGRAM, on a terminal of its own, and checks what it draws.
//
// Keep this to starting, a key or two, quitting and going on. Test whole screens with a ui.Session.
import io
import ./pty { launch, program }

fn play_and_quit(state_home: Path) {
  var run = launch("{program()}", state_home)
  run.wait_for("Enter plays")

  // A throw from beside the hub is too slow for any tip, whichever way the slings point.
  run.press("\raaaaaaaaaaaaa ")
  run.wait_for("The card missed")
  run.wait_for("Earth arm")
  start_on_file_in_use(state_home)
  run.press("\t")
  run.wait_for("Mars arm")
  run.quit()
}

fn start_on_file_in_use(state_home: Path) {
  var run = launch("{program()}", state_home, screen_columns: 400)
  run.wait_for("slingshot/game: another run is using it")
  run.expect_exit(1)
}

fn go_on(state_home: Path) {
  var run = launch("{program()}", state_home)
  run.wait_for("Paused.")
  run.wait_for("Mars arm")
  run.quit()
}

fn main() {
  io.with_temp_folder(state_home => {
    play_and_quit(state_home)
    go_on(state_home)
  })
}
