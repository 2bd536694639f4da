// These tests run the real main on a simulated machine, whose terminal can stop taking output.
import tasks
import unix
import server/scenarios { HostProcess, wait }
import ./machine { launch, press, saved, screen, scrollback }
import ./main

shared port Wire = Buffer { limit, accept }

// `room` is the number of bytes that the terminal will still take, if it has stopped reading.
type Buffer { room: Size? = none }

fn Buffer.limit(edit self, room: Size?) { @room = room }

// Returns how many of this many bytes are taken.
fn Buffer.accept(edit self, size: Size) -> Size {
  room = @room else return size
  @room = max(room - size, 0)
  min(size, room)
}

data Freezable {}

Freezable is Stdout {
  forward flush

  // This would block the whole program, which could do nothing more before it was killed.
  fn write(self, data: [u8]) {
    if Wire.accept(data.size) < data.size { tasks.quit(99) }
    Stdout.write(data)
  }

  fn write_unbuffered(self, data: [u8], more_ms: Int) -> Stdout.write_unbuffered {
    var sent = 0
    loop {
      taken = Wire.accept(data.size - sent)
      Stdout.write(data[sent..sent + taken])
      sent += taken
      if sent == data.size { return :done }
      if tasks.sleep(10ms) is :woke { continue }
      if sent == 0 { return :canceled }
      return tasks.uncanceled(Duration.from_ms(more_ms), () => {
        match @write_unbuffered(data[sent..], 0) {
          :done => :done
          :torn(more) => :torn(sent + more)
          else => :torn(sent)
        }
      })
    }
  }
}

with scenarios, Wire = Buffer {}

fn freezable_main() -> u8 {
  with Stdout = Freezable {} { main.main() }
}

// Runs the scene on a game that has been swapped and stepped to tick 300, and is paused.
fn in_play(scene: fn(HostProcess)) {
  scenarios.run(freezable_main, autostart: false, scene: () => {
    run = launch("Enter plays")
    _ = press(run, "\rps" + ".".repeat(300), "Jan 4")
    scene(run)
  })
}

// The terminal stops between two frames, or partway through one.
fn any_room() -> Size { each(0, 7) }

test "every signal saves a frozen game and ends it, whatever the game was waiting to write" {
  set_time_limit(120s)
  signal = each(unix.SignalKind.term, :hup, :int, :quit)
  (room, keys) = (any_room(), each("", "p", "pq", "p\x03", "p\x1a"))
  in_play(run => {
    Wire.limit(room)
    run.type_text(keys)
    wait(8s)
    run.signal(signal)
    exit_code = run.wait_for_exit(5s)
    mail = saved().line
    expect mail.card_seat.arm is :second and 300 <= mail.now <= 400
    expect exit_code == 128 + signal.number
  })
}

test "the game is saved wherever the terminal freezes on the way out of the screen" {
  set_time_limit(120s)
  (room, key) = (each(20, 40, 80, 160), each("q", "\x1a"))
  in_play(run => {
    Wire.limit(room)
    run.type_text(key)
    wait(8s)
    run.signal(:term)
    _ = run.wait_for_exit(5s)
    expect saved().line.card_seat.arm is :second and saved().line.now == 300
  })
}

test "a freeze of any length costs at most a second of play, and leaves the screen right" {
  set_time_limit(120s)
  (room, length) = (any_room(), each(2s, 40s))

  // The card is being aimed, hurried to a window, or on its way to a miss and a tow.
  (keys, ticks_a_second) = each(("p", 100), (".".repeat(200) + "f", 500), (" ", 100))
  in_play(run => {
    Wire.limit(room)
    run.type_text(keys)
    wait(length)
    Wire.limit(none)
    wait(100ms)
    run.type_text("p")
    wait(1s)
    shown = screen(run)
    run.type_text("\x0c")  // Ctrl-L draws the whole screen again.
    wait(1s)
    expect screen(run) == shown and shown.contains("Paused.")
    run.type_text("q")
    expect run.wait_for_exit(1s) == 0
    start = 300 + keys.count(".")
    expect start < saved().line.now <= start + ticks_a_second * 12 / 10
  })
}

test "after a freeze, a day takes a second again" {
  in_play(run => {
    Wire.limit(7)
    run.type_text("p")
    wait(40s)
    Wire.limit(none)
    wait(100ms)
    for day in 4..=7 {
      expect screen(run).contains("Jan {day} ")
      wait(1s)
    }
  })
}

test "a terminal that's only slow doesn't stop the clock" {
  in_play(run => {
    run.type_text("p")
    for _ in 0..300 {
      Wire.limit(100)
      wait(10ms)
    }

    Wire.limit(none)
    run.type_text("q")
    expect run.wait_for_exit(1s) == 0

    // That was room for about 15 frames, of three ticks each.
    expect 340 <= saved().line.now <= 355
  })
}

test "a terminal that thaws soon after Q or a signal is put back, and gets the report" {
  is_signaled = each(false, true)
  in_play(run => {
    Wire.limit(7)
    run.type_text("ey")
    wait(2s)
    if is_signaled { run.signal(:term) } else { run.type_text("q") }
    wait(2s)
    Wire.limit(none)
    expect run.wait_for_exit(1s) == if is_signaled { 143 } else { 0 }
    expect scrollback(run.terminal_output()).count("returned") == 8
  })
}
