import ./timetable { Window }

fn started(seed: Int) -> App {
  var app = App.new(seed)
  app.obey(:close_dialog)
  app
}

fn App.run_frames(edit self, count: Size) {
  for _ in 0..count { @next_frame() }
}

// Slides the card to the first window that isn't narrow, and returns that window.
fn App.line_up(edit self) -> Window {
  window = @timetable.windows.first_where(found => not found.is_narrow()) else panic("no window")
  while @game.line.card_seat.notch < window.notch { @obey(:slide(:toward_tip)) }
  while @game.line.card_seat.notch > window.notch { @obey(:slide(:toward_hub)) }
  window
}

test "a player who needs 300 ms to react still hits a window" {
  var app = started(each(0..4))
  window = app.line_up()
  while app.game.line.now < window.first { app.next_frame() }
  app.run_frames(10)
  app.obey(:release)
  app.run_frames(110)
  expect app.game.line.stop == 1
}

test "time stands still in a pause, and a step is one tick" {
  var app = started(1)
  app.obey(:pause)
  app.run_frames(10)
  expect app.game.line.now == 0
  app.obey(:step)
  app.run_frames(10)
  expect app.game.line.now == 1
  app.obey(:pause)
  app.run_frames(10)
  expect app.game.line.now == 31
}

test "a hurry stops before the next window" {
  var app = started(each(0..4))
  window = app.timetable.windows[0]
  app.obey(:hurry)
  while app.pace is :hurrying(_) { app.next_frame() }
  expect window.first - 200 <= app.game.line.now < window.first
}

test "letting go ends a pause" {
  var app = started(1)
  app.obey(:pause)
  app.obey(:release)
  app.run_frames(1)
  expect app.pace is :running and app.game.line.now > 0
}

test "F just before a window doesn't skip it" {
  var app = started(1)
  window = app.line_up()
  while app.game.line.now < window.first - 3 { app.obey(:step) }
  app.obey(:hurry)
  app.next_frame()
  expect app.game.line.now <= window.first and app.pace is :running
}
