import ./controls { Controls }
import ./line { Line }
import ./timetable { Window, matching_notches }

fn started(seed: Int) -> App {
  var app = App.new(seed)
  app.obey(:close_dialog)
  app
}

fn App.run_frames(edit self, count: Size) {
  for _ in 0..count { @next_frame() }
}

// Slides the card to the first window that isn't narrow, and returns that window.
fn App.slide_to_wide_window(edit self) -> Window {
  window =
    @outlook.timetable.windows.first_where(found => not found.is_narrow()) else panic("no window")
  @slide_to(window.notch)
  window
}

test "a player who needs 300 ms to react still hits a window" {
  var app = started(each(0..4))
  window = app.slide_to_wide_window()
  while app.game.line.now < window.first { app.next_frame() }
  app.run_frames(10)
  app.obey(:release)
  app.run_frames(110)
  expect app.game.line.stop == 1
}

test "time stands still in a pause, and a step is one tick" {
  var app = started(1)
  app.obey(:pause)
  app.run_frames(10)
  expect app.game.line.now == 0
  app.obey(:step)
  app.run_frames(10)
  expect app.game.line.now == 1
  app.obey(:pause)
  app.run_frames(10)
  expect app.game.line.now == 31
}

test "a hurry stops before the next window" {
  var app = started(each(0..4))
  window = app.outlook.timetable.windows[0]
  app.obey(:hurry)
  while app.pace is :hurrying(_) { app.next_frame() }
  expect window.first - 200 <= app.game.line.now < window.first
}

test "letting go ends a pause" {
  var app = started(1)
  app.obey(:pause)
  app.obey(:release)
  app.run_frames(1)
  expect app.pace is :running and app.game.line.now > 0
}

test "F just before a window doesn't skip it" {
  var app = started(1)
  window = app.slide_to_wide_window()
  app.wait_until(window.first - 3)
  app.obey(:hurry)
  app.next_frame()
  expect app.game.line.now <= window.first and app.pace is :running
}

fn has_open_window(mail: Line) -> Bool {
  aim = mail.aim() else return false
  matching_notches(aim).any(notch => mail.would_be_caught(notch))
}

// Runs a frame. If it's faster than the usual three ticks, none of them may be in a window.
fn App.check_frame(edit self) {
  var mail = copy @game.line
  @next_frame()
  if @game.line.now - mail.now <= 3 { return }
  while mail.now < @game.line.now {
    expect not has_open_window(mail)
    _ = mail.tick()
  }
}

// A window that opens just as a tow or a flight ends was on no timetable when that frame began.
test "no frame rushes through a window that opens as soon as there's a pouch to aim" {
  set_time_limit(120s)
  var app = started(each(0..3))
  if each(false, true) { app.obey(:switch_pouch) }
  for _ in 0..40 {
    for _ in 0..11 { app.obey(:step) }
    for is_hurried in [false, true] {
      var thrown = copy app
      thrown.obey(:release)
      if is_hurried { thrown.obey(:hurry) }
      while thrown.game.line.aim() is none { thrown.check_frame() }
      thrown.check_frame()
    }
  }
}

test "a hurry ends after 14 days if no window comes" {
  var app = started(1)

  // Three throws from the tip leave Earth too slow for Mars.
  for _ in 0..3 { app.waste_throw() }

  start = app.game.line.now
  app.obey(:hurry)
  while app.pace is :hurrying(_) { app.next_frame() }

  // That's 94 frames of 15 ticks, and then one of the usual three.
  expect app.outlook.timetable.windows.is_empty() and app.game.line.now == start + 1413
}

// Returns the number of frames for which the pouch flies.
fn frames_of_flight(take app: App) -> Int {
  var frames = 0
  while app.game.line.activity is :flying(_) {
    app.next_frame()
    frames += 1
  }

  frames
}

test "F doesn't make a slow flight longer to watch" {
  var app = started(1)
  app.slide_to(2)
  while app.game.line.aim()?.forecast(2, 0) is none { app.obey(:step) }
  app.obey(:release)
  unhurried = frames_of_flight(app)
  app.obey(:hurry)
  expect frames_of_flight(app) <= unhurried
}
