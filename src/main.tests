// These tests run the real main on a fake terminal. Time is simulated, so waiting takes no time.
import sockets { FakeSignals }
import system { FakeDisk, FakeEnv, FakeLog, FakeStdin, FakeStdout }
import unix { FakeTerminal }
import ./commands { Command }
import ./machine { scrollback }

fn env_with_home() -> FakeEnv {
  var env = FakeEnv.new()
  env.vars["HOME"] = "/home/ann"
  env
}

with Env = env_with_home(),
  Fs, Disk, FileInfo, FileControl = FakeDisk.new(),
  Log = FakeLog.new(),
  Signals = FakeSignals.new(),
  Stdin = FakeStdin { input: [], stays_open: true },
  Stdout, Console = FakeStdout.new(),
  Terminal = FakeTerminal.new()

test "q quits, and the terminal is put back" {
  // If the q were lost, the program would rightly keep running.
  run_as_written()
  Stdin.after(2s, "q")
  expect main() == 0 and Terminal.mode is :normal
  expect Stdout.out.contains("quit")
}

test "Ctrl-C isn't a success" {
  run_as_written()
  Stdin.after(1s, "\x03")
  expect main() == 130
}

test "the terminal is put back after SIGTERM" {
  run_as_written()  // If the signal were lost, the program would rightly keep running.
  Signals.after(1s, :term)
  _ = main()
  expect Terminal.mode is :normal and Signals.exit_signal == :term
}

test "it says so if there's no terminal" {
  Terminal.attached = false
  expect main() == 1 and Log.lines.any(line => line.contains("can't use the terminal"))
}

// Plays the rehearsal until its card is delivered, and returns the keys that do the same. They step
// the clock, so they can all be typed at once.
fn keys_to_deliver(edit rehearsal: App) -> Text {
  var keys = ""
  while rehearsal.game.delivery() is none {
    (mail, window) = (rehearsal.game.line, rehearsal.outlook.timetable.windows.first())
    (command, key): (Command, Str) = match window {
      some(next) if next.notch > mail.card_seat.notch => (:slide(:toward_tip), "d")
      some(next) if next.notch < mail.card_seat.notch => (:slide(:toward_hub), "a")
      some(next) if next.first <= mail.now => (:release, " ")
      else => (:step, ".")
    }

    rehearsal.obey(command)
    keys.add(key)
  }

  keys
}

test "a delivery's trail is printed after the game, however the game is ended" {
  run_as_written()
  set_time_limit(120s)
  var rehearsal = App.new(1)
  Env.arguments = ["--seed", "1"]
  keys = "\r" + keys_to_deliver(edit rehearsal)
  match each("q", "\x03", "SIGTERM") {
    "SIGTERM" => {
      Stdin.after(1s, keys)
      Signals.after(2s, :term)
      _ = main()
      expect Signals.exit_signal == :term
    }
    "q" => {
      Stdin.after(1s, keys + "q")
      expect main() == 0
    }
    else => {
      Stdin.after(1s, keys + "\x03")
      expect main() == 130
    }
  }

  printed = scrollback(Stdout.out.utf8_lossy())
  expect printed.contains("Card 1, for Grandma Thalassa on Neptune\n")
  expect printed.contains("│ NEPTUNE │") and printed.contains("HAPPY BIRTHDAY!")
}

test "every delivery's trail is printed once and in order, and a returned card has none" {
  run_as_written()
  set_time_limit(120s)
  var rehearsal = App.new(1), keys = "\r", trails = ""
  for card in 1..=4 {
    if card == 2 {
      keys.add("ry")
    } else {
      keys.add(keys_to_deliver(edit rehearsal) + "\r")
      trails.add("{trail.text(rehearsal.game.delivery() else panic("it was delivered"))}\n\n")
    }

    rehearsal.obey(:next_card)
  }

  Env.arguments = ["--seed", "1"]
  Stdin.after(1s, keys + "q")
  expect main() == 0
  printed = scrollback(Stdout.out.utf8_lossy())
  expect printed.ends_with(trails) and printed.count("Card ") == 3
  expect ["Card 1, ", "Card 3, ", "Card 4, "].all(title => trails.contains(title))
}

test "trails and reports are printed once each and in order, over several rounds" {
  run_as_written()
  set_time_limit(120s)
  var rehearsal = App.new(1)
  card = keys_to_deliver(edit rehearsal)
  Env.arguments = ["--seed", "1"]
  Stdin.after(1s, "\r{card}\r{"ry".repeat(7)}\r{"ry".repeat(8)}\r{card}q")
  expect main() == 0
  marks = scrollback(Stdout.out.utf8_lossy()).lines().filter_map(row => {
    if row.contains("NEPTUNE") {
      "trail"
    } else if row.contains("this round") {
      row.trim()
    } else {
      none
    }
  })

  expect marks == [
    "trail",
    "Best totals  1.  {rehearsal.game.score()}  ← this round",
    "2.    0  ← this round",
    "trail",
  ]
}

test "a seed has to be a number" {
  Env.arguments = ["--seed", "soon"]
  expect main() == 2
}

test "with no options and no home, it says that there's nowhere to keep the game" {
  Env.vars.clear()
  expect main() == 1
  expect Log.lines.any(
    line => line.contains("there's nowhere to keep the game, so use --save FILE")
  )
}
