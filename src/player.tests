// A player for tests, who presses keys and reads the screen. A Session runs the view with no
// terminal.
import random
import extra/term_ui as ui
import extra/tui { Frame }
import ./app { App }
import ./controls { Controls, Throw, watch_flight }
import ./game { Game }
import ./line { Event, Line, Way }
import ./pace { frame_time }
import ./view

pub data Player { state: App, session: ui.Session }

// These moves go straight to the app, since drawing a screen for each would be slow.
pub Player is Controls {
  fn mail(self) -> read Line { @state.game.line }
  fn nudge(edit self, way: Way) { @state.nudge(way) }
  fn let_go(edit self) { @state.let_go() }
  fn step(edit self) { @state.step() }
  fn run_on(edit self) { @state.run_on() }
}

pub fn Player.new(seed: Int? = 1) -> Player {
  var player = Player { state: App.new(seed), session: ui.Session.new((80, 24)) }
  expect player.screen().contains("Get the card ◆ to Neptune")
  _ = player.press("\r")
  player
}

pub fn Player.paused(seed: Int = 1) -> Player {
  var player = Player.new(seed)
  _ = player.press("p")
  player
}

// Opens this game as a later run would, which is paused.
pub fn Player.resume(game: Game, seed: Int? = 1) -> Player {
  var player = Player { state: App.resume(game, seed), session: ui.Session.new((80, 24)) }
  _ = player.screen()
  player
}

pub fn Player.frame(edit self) -> Frame {
  @session.render((edit provider) => with ui.View = edit provider {
    view.show(edit @state, is_frozen: false)
  })
}

pub fn Player.screen(edit self) -> Text { @frame().text() }

pub fn Player.press(edit self, keys: Str) -> Text {
  @session.send_keys(keys)
  @screen()
}

pub fn Player.watch(edit self, frames: Size) -> Text {
  for _ in 0..frames {
    @session.advance(frame_time)
    _ = @screen()
  }

  @screen()
}

// Pauses, and steps to the middle of the next window. Returns the screen at that instant.
pub fn Player.wait_for_mid_window(edit self) -> Text {
  while @state.outlook.timetable.windows.is_empty() { @step() }
  window = @state.outlook.timetable.windows[0]
  _ = @press("a".repeat(20) + "d".repeat(window.notch - 1))
  @wait_until((window.first + window.last) / 2)
  @screen()
}

// Presses Space in the middle of the next window, and lets the flight run to its end.
pub fn Player.throw_mid_window(edit self) {
  _ = @wait_for_mid_window()
  _ = @press(" ")
  while @state.game.line.activity is :flying(_) { @run_on() }
}

pub fn Player.deliver(edit self) {
  while @state.game.delivery() is none { @throw_mid_window() }
}

pub fn Player.expect_catch(edit self, throw: Throw, tick: Size, news: Str) {
  @throw_all([throw])
  expect @state.game.line.now == tick and @screen().contains(news)
}

// Makes one move of a careless player, after which there's a pouch to aim.
pub fn Player.wander(edit self, edit rng: random.Rng) {
  match rng.below(10) {
    0 => @waste_throw()
    1 => if @state.outlook.timetable.windows.first() is some(window) {
      @throw_all([(window.notch, window.first)])
    }
    2 | 3 => _ = @press("\t")
    4 | 5 => _ = @press("s")
    else => @wait_until(@state.game.line.now + rng.below(400))
  }

  if @state.game.delivery() is not none { _ = @press("\r") }
  @wait_for_aim()
}

// Returns a copy of the game, in which to try a key.
pub fn Player.twin(self) -> Player {
  var twin = Player { state: @state, session: ui.Session.new((80, 24)) }
  _ = twin.screen()
  twin
}

// Presses Space in a copy of the game, and returns how that throw ends.
pub fn Player.outcome(self) -> Event {
  var twin = @twin()
  _ = twin.press(" ")
  var mail = copy twin.state.game.line
  watch_flight(edit mail)
}
