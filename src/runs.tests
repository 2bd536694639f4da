// These tests run the real main several times over, on a simulated machine with one disk.
import server/scenarios {
  HostProcess, read_file, read_file_bytes, set_disk_fault, start_command, wait, write_file,
}
import ./controls { Throw, first_card, second_card }
import ./game { Game }
import ./machine { launch, press, saved, screen, scrollback, usual_options }
import ./main
import ./save_format
import ./screen_rows { mark_rows, spin_row }
import ./trail

with scenarios

fn on_machine(settings: [Str] = [], scene: fn()) {
  scenarios.run(main.main, autostart: false, settings: settings, scene: scene)
}

// Returns what was printed once the game's screen had gone.
fn quit(run: HostProcess, exit_code: Int = 0) -> Text {
  run.type_text("q")
  expect run.wait_for_exit(1s) == exit_code
  scrollback(run.terminal_output()).replace("\r", "")
}

fn kill(run: HostProcess) {
  run.signal(:kill)
  expect run.wait_for_exit(1s) is not none
}

// Returns the keys that make these throws, and step the clock from `start` to `end`.
fn keys_for(start: Size, throws: [Throw], end: Size) -> Text {
  var keys = "", now = start
  for (notch, tick) in throws {
    keys.add(".".repeat(tick - now) + "a".repeat(20) + "d".repeat(notch - 1) + " ")
    now = tick
  }

  keys + ".".repeat(end - now)
}

test "a flight goes on in the next run, however the first one ended" {
  set_time_limit(120s)
  ending = each("q", "Ctrl-C", "SIGTERM", "SIGHUP", "SIGKILL", "power")
  on_machine(scene: () => {
    first = launch("Enter plays")
    _ = press(first, "\r" + keys_for(0, [(16, 118)], 300), "Jan 4")
    match ending {
      "q" => first.type_text("q")
      "Ctrl-C" => first.type_text("\x03")
      "SIGTERM" => first.signal(:term)
      "SIGHUP" => first.signal(:hup)
      "SIGKILL" => first.signal(:kill)
      else => scenarios.power_loss()
    }

    expect first.wait_for_exit(1s) is not none
    wait(1h)
    (tick, date) = if ending is "SIGKILL" | "power" { (118, "Jan 2") } else { (300, "Jan 4") }
    second = launch("Paused.")
    wait(1s)
    opening = screen(second)
    expect opening.contains(date)
      and opening.contains(" 87%")
      and not opening.contains("Enter plays")
    expect press(second, ".".repeat(491 - tick), "Jan 5").contains("The card is away")
    _ = press(second, ".", "Mars caught the card, 160 km and 259 km/day off.")
    expect quit(second).count("Card") == 0 and saved().line.now == 492
  })
}

test "a parcel winds once, and a trail is printed once, across two runs" {
  set_time_limit(120s)
  on_machine(scene: () => {
    first = launch("Enter plays")
    _ = press(first, "\r" + keys_for(0, first_card, 2645), "= 194 points")
    _ = press(first, "\r\t" + keys_for(2645, [(19, 3422)], 3500), "The parcel is away")
    _ = press(first, "e", "The round can't be ended")
    printed = quit(first)
    expect printed.count("Card 1, for Grandma") == 1 and printed.contains("= 194 points")

    second = launch("The parcel is away")
    caught = press(second, ".".repeat(309), "Earth caught the parcel")
    expect caught.lines()[spin_row].starts_with(" ━━━━━━━ 100% ━━━━━━─ 83% ")
    _ = press(second, ".".repeat(80), "Earth arm")
    _ = press(second, "\t", "no parcel left")
    expect not quit(second).contains("Card") and saved().line.now == 3889
  })
}

test "a trail and a report show again in the next run, and the total is listed once" {
  set_time_limit(120s)
  on_machine(scene: () => {
    first = launch("Enter plays")
    keys = "\r{keys_for(0, first_card, 2645)}\r{keys_for(2645, second_card, 6300)}"
    shown = press(first, keys, "= 209 points")
    kill(first)

    second = launch("= 209 points")
    for row in trail.text(saved().deliveries[1]).lines() {
      expect shown.contains(row) and screen(second).contains(row)
    }

    _ = press(second, "\rey", "1.  403  ← this round")
    printed = quit(second)
    expect printed.count("1.  403") == 1 and not printed.contains("NEPTUNE")

    third = launch("1.  403  ← this round")
    expect not screen(third).contains(" 2. ") and not quit(third).contains("403")

    fourth = launch("1.  403  ← this round", options: "--seed 2 --save game")
    fresh = press(fourth, "\rp", "Card 1 of 8")
    expect fresh.contains("Jan 1 ") and fresh.contains("score 0") and fresh.count("100%") == 6
    kill(fourth)
    expect saved() == Game.new(2, saved().earlier_best) and saved().earlier_best.totals == [403]
  })
}

test "the next run finds the card on the arm that it was swapped to" {
  on_machine(scene: () => {
    first = launch("Enter plays")
    marks = press(first, "\rps", "in 3.2 days").lines()[mark_rows.0..mark_rows.1].join("\n")
    _ = quit(first)

    second = launch("Paused.")
    expect screen(second).contains(marks)
    caught = press(second, keys_for(0, [(18, 322)], 664), "caught the card, 110 km and 93 km/day")
    expect caught.lines()[spin_row].starts_with(" ━━━━━━─ 83% ")
    _ = quit(second)
  })
}

test "a returned card and an ended round outlast a kill" {
  (keys, expected) = each(("", "Card 1 of 8"), ("\rry", "Card 2 of 8"), ("\rey", "this round"))
  on_machine(scene: () => {
    first = launch("Enter plays")
    _ = press(first, keys, expected)
    kill(first)
    second = launch(expected)
    expect not screen(second).contains("Enter plays")
    _ = quit(second)
  })
}

test "Ctrl-Z saves the game, even in a dialog or on a terminal that's too small" {
  (keys, columns, expected) = each(("", 80, "Paused."), ("?", 80, "Enter plays"), ("", 79, "waits"))
  on_machine(scene: () => {
    run = launch("Enter plays")
    _ = press(run, "\rps..." + keys, if keys == "?" { expected } else { "Paused." })
    run.resize(columns, 24)
    _ = press(run, "", expected)
    expect saved() == Game.new(1)
    run.type_text("\x1a")
    wait(1s)
    expect saved().line.now == 3 and saved().line.card_seat.arm is :second

    set_disk_fault(:full)
    _ = press(run, "\x1a", "The game couldn't be saved")
    kill(run)
  })
}

test "practice neither reads nor changes the usual file, and the plain game uses it" {
  (setting, path) = each(
    ("XDG_STATE_HOME=/state", "/state/slingshot/game"),
    ("XDG_STATE_HOME=", "/home/ann/.local/state/slingshot/game"),
  )
  on_machine([setting, "HOME=/home/ann"], () => {
    practice = launch("Enter plays", options: "--seed 1")
    _ = press(practice, "\r " + "ry".repeat(8), "this round")
    expect quit(practice).count("returned") == 8
    expect read_file(path) is none and read_file("{path}.lock") is none

    plain = launch("Enter plays", options: "")
    _ = press(plain, "\rry", "Card 2 of 8")
    kept = read_file(path)
    _ = quit(launch("Enter plays", options: "--seed 1"))
    expect read_file(path) == kept
    _ = quit(plain)
    expect saved(path).card.number == 2
  })
}

test "a file that's no save, or half of one, is named and left as it was" {
  good = save_format.encode(Game.new(1))
  (contents, reason) = each(
    (copy "hello".bytes, "it isn't a saved game"),
    (List<u8>(), "it isn't a saved game"),
    (copy good[..good.size / 2], "it's damaged"),
  )
  on_machine(scene: () => {
    write_file("game", contents)
    run = start_command(usual_options, has_terminal: true)
    expect run.wait_for_exit(1s) == 1 and run.stderr().contains("can't open game: {reason}")
    expect read_file_bytes("game") == contents and read_file("game.lock") is none
  })
}

test "of runs that start together on one file, just one plays" {
  on_machine(scene: () => {
    runs = List.filled_by(3, _ => start_command(usual_options, has_terminal: true))
    wait(1s)
    [first] = runs.filter(run => run.exit_code() is none) else panic("one run should be left")
    expect runs.count(run => run.exit_code() == 1 and run.stderr().contains("can't open game")) == 2

    _ = press(first, "\r p", "The card is away")
    before = read_file("game")
    late = start_command(usual_options, has_terminal: true)
    expect late.wait_for_exit(1s) == 1 and late.stderr().contains("game: another run is using it")
    expect read_file("game") == before
    _ = press(first, "ry", "Card 2 of 8")
    _ = quit(first)
  })
}

test "a failed save is shown, even over a dialog, until the next one works" {
  on_machine(scene: () => {
    run = launch("Enter plays")
    set_disk_fault(:full)
    expect press(run, "\r p", "couldn't be saved").contains("The card is away")
    expect press(run, "?", "Enter plays").contains("couldn't be saved")
    expect saved() == Game.new(1)
    set_disk_fault(:ok)
    expect not press(run, "\rry", "Card 2 of 8").contains("couldn't be saved")
    expect saved().card.number == 2 and not quit(run).contains("couldn't")
  })
}

test "a failed save is shown on a terminal that's too small, and Q exits with 1" {
  on_machine(scene: () => {
    run = start_command("--seed 1 --save missing/game", has_terminal: true)
    run.resize(79, 24)
    expect press(run, "", "couldn't be saved").lines()[..2].map(row => row.trim()) == [
      "The game waits for a terminal of at least 80 by 20. Q quits.",
      "The game couldn't be saved: no such file or folder.",
    ]
    _ = quit(run, exit_code: 1)
  })
}

test "if the last save fails, that's said after the trails, and Q exits with 1" {
  set_time_limit(120s)
  on_machine(scene: () => {
    run = launch("Enter plays")
    _ = press(run, "\r" + keys_for(0, first_card, 2645), "= 194 points")
    set_disk_fault(:full)
    printed = quit(run, exit_code: 1)
    (_, some(after)) = printed.cut_text("= 194 points") else panic("no trail was printed")
    expect after.contains("the game couldn't be saved in game: ") and saved().score() == 194
  })
}

test "on a slow disk, a throw isn't shown before it's saved, and a signal doesn't take it back" {
  on_machine(scene: () => {
    run = launch("Enter plays")
    _ = press(run, "\rp", "Paused.")
    set_disk_fault(:slow(500ms))
    run.type_text(" ")
    wait(100ms)
    expect not screen(run).contains("is away") and saved().line.is_aiming()
    run.signal(:term)
    expect run.wait_for_exit(5s) is not none
    expect saved().line.activity is :flying(_)
  })
}
