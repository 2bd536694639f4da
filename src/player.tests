// A player for tests, who presses keys and reads the screen. A Session runs the view with no
// terminal.
import random
import extra/term_ui as ui
import extra/tui { Frame }
import ./app { App, frame_time }
import ./line { Event }
import ./sling { Notch, tip }
import ./view

pub data Player { state: App, session: ui.Session }

pub fn Player.new(seed: Int? = 1) -> Player {
  var player = Player { state: App.new(seed), session: ui.Session.new((80, 24)) }
  expect player.screen().contains("Get the card ◆ to Neptune")
  _ = player.press("\r")
  player
}

pub fn Player.paused(seed: Int = 1) -> Player {
  var player = Player.new(seed)
  _ = player.press("p")
  player
}

pub fn Player.frame(edit self) -> Frame {
  @session.render((edit provider) => with ui.View = edit provider { view.show(edit @state) })
}

pub fn Player.screen(edit self) -> Text { @frame().text() }

pub fn Player.press(edit self, keys: Str) -> Text {
  @session.send_keys(keys)
  @screen()
}

pub fn Player.watch(edit self, frames: Size) -> Text {
  for _ in 0..frames {
    @session.advance(frame_time)
    _ = @screen()
  }

  @screen()
}

// Pauses, and steps to the middle of the next window. Returns the screen at that instant.
pub fn Player.line_up(edit self) -> Text {
  while @state.timetable.windows.is_empty() { @state.obey(:step) }
  window = @state.timetable.windows[0]
  _ = @press("a".repeat(20) + "d".repeat(window.notch - 1))
  while @state.game.line.now < (window.first + window.last) / 2 { @state.obey(:step) }
  @screen()
}

pub fn Player.deliver(edit self) {
  while @state.game.delivery() is none {
    _ = @line_up()
    _ = @press(" ")
    while @state.game.line.activity is :flying(_) { @state.next_frame() }
  }
}

pub fn Player.slide_to(edit self, notch: Notch) {
  while @state.game.line.aim() is some(aim) and aim.seat.notch != notch {
    @state.obey(:slide(if aim.seat.notch < notch { :toward_tip } else { :toward_hub }))
  }
}

pub fn Player.wait_until(edit self, tick: Size) {
  while @state.game.line.now < tick { @state.obey(:step) }
}

// A throw's notch and tick.
pub type Throw = (Notch, Size)

// With seed 1, these deliver the first two cards, for 194 and 209 points.
pub const first_card: List<Throw> = [(16, 118), (17, 492), (14, 867), (16, 1729), (17, 2200)]
pub const second_card: List<Throw> = [(20, 2895), (15, 3615), (18, 4131), (13, 4535), (19, 5786)]

// Makes each throw, and steps to the end of its flight.
pub fn Player.throw_all(edit self, throws: [Throw]) {
  for (notch, tick) in throws {
    @wait_until(tick)
    @slide_to(notch)
    @state.obey(:release)
    while @state.game.line.activity is :flying(_) { @state.obey(:step) }
  }
}

pub fn Player.expect_catch(edit self, throw: Throw, tick: Size, news: Str) {
  @throw_all([throw])
  expect @state.game.line.now == tick and @screen().contains(news)
}

// Throws the pouch wide from the tip, and waits until there's one to aim again.
pub fn Player.waste_throw(edit self) {
  @slide_to(tip)
  while @state.game.line.aim()?.forecast(tip, 0) is not none { @state.obey(:step) }
  @state.obey(:release)
  while not @state.game.line.is_aiming() { @state.next_frame() }
}

// Makes one move of a careless player, after which there's a pouch to aim.
pub fn Player.wander(edit self, edit rng: random.Rng) {
  match rng.below(10) {
    0 => @waste_throw()
    1 => if @state.timetable.windows.first() is some(window) {
      @throw_all([(window.notch, window.first)])
    }
    2 | 3 => _ = @press("\t")
    4 | 5 => _ = @press("s")
    else => @wait_until(@state.game.line.now + rng.below(400))
  }

  if @state.game.delivery() is not none { _ = @press("\r") }
  while not @state.game.line.is_aiming() { @state.obey(:step) }
}

// Returns a copy of the game, in which to try a key.
pub fn Player.twin(self) -> Player {
  var twin = Player { state: @state, session: ui.Session.new((80, 24)) }
  _ = twin.screen()
  twin
}

// Presses Space in a copy of the game, and returns how that throw ends.
pub fn Player.outcome(self) -> Event {
  var twin = @twin()
  _ = twin.press(" ")
  var mail = copy twin.state.game.line
  expect mail.activity is :flying(_)
  loop {
    if mail.tick() is some(event) { return event }
  }
}
