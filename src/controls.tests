// The moves that tests make, written once for a Line, a Game, an App and a Player.
import ./app { App }
import ./game { Game }
import ./line { Event, Line, Way }
import ./meeting { Meeting }
import ./sling { Notch, tip }
import ./space { ticks_per_day }

pub trait Controls {
  mail(self) -> read Line
  nudge(edit self, way: Way)
  let_go(edit self)
  step(edit self)    // by just one tick
  run_on(edit self)  // by as much as passes by itself, which for an App is a frame
}

pub Line is Controls {
  fn mail(self) -> read Line { self }
  fn nudge(edit self, way: Way) { @slide(way) }
  fn let_go(edit self) { @release() }
  fn step(edit self) { _ = @tick() }
  fn run_on(edit self) { _ = @tick() }
}

pub Game is Controls {
  fn mail(self) -> read Line { @line }
  fn nudge(edit self, way: Way) { @slide(way) }
  fn let_go(edit self) { @release() }
  fn step(edit self) { _ = @tick() }
  fn run_on(edit self) { _ = @tick() }
}

pub App is Controls {
  fn mail(self) -> read Line { @game.line }
  fn nudge(edit self, way: Way) { @obey(:slide(way)) }
  fn let_go(edit self) { @obey(:release) }
  fn step(edit self) { @obey(:step) }
  fn run_on(edit self) { @next_frame() }
}

pub fn Controls.slide_to(edit self, notch: Notch) {
  while @mail().aim() is some(aim) and aim.seat.notch != notch {
    @nudge(if aim.seat.notch < notch { :toward_tip } else { :toward_hub })
  }
}

pub fn Controls.wait_until(edit self, tick: Size) {
  while @mail().now < tick { @step() }
}

// Steps to the end of a flight, a reel or a tow, and of any that follows it.
pub fn Controls.wait_for_aim(edit self) {
  while not @mail().is_aiming() { @step() }
}

// This asks the forecast, which is proved to be what happens, and doesn't use the timetable.
pub fn Controls.would_be_caught(self, notch: Notch, wait: Size = 0) -> Bool {
  @mail().aim()?.forecast(notch, wait) is some(best) and best.gap.allows_catch()
}

// Waits for the first throw from one of these notches that would be caught, slides the pouch there,
// and returns the forecast.
pub fn Controls.wait_for_catch(edit self, notches: [Notch]) -> Meeting {
  for _ in 0..60 * ticks_per_day {
    if notches.first_where(notch => @would_be_caught(notch)) is some(found) {
      @slide_to(found)
      return @mail().aim()?.forecast(found, 0) else panic("a catch has a forecast")
    }

    @step()
  }

  panic("no throw would be caught")
}

// Lets go, and steps to the end of the flight.
pub fn Controls.throw_now(edit self) {
  @let_go()
  while @mail().activity is :flying(_) { @step() }
}

// A throw's notch and tick.
pub type Throw = (Notch, Size)

// With seed 1, these deliver the first two cards, for 194 and 209 points.
pub const first_card: List<Throw> = [(16, 118), (17, 492), (14, 867), (16, 1729), (17, 2200)]
pub const second_card: List<Throw> = [(20, 2895), (15, 3615), (18, 4131), (13, 4535), (19, 5786)]

pub fn Controls.throw_all(edit self, throws: [Throw]) {
  for (notch, tick) in throws {
    @wait_until(tick)
    @slide_to(notch)
    @throw_now()
  }
}

// Throws the pouch wide from the tip, and lets time run until there's one to aim again.
pub fn Controls.waste_throw(edit self) {
  @slide_to(tip)
  while @mail().aim()?.forecast(tip, 0) is not none { @step() }
  @let_go()
  while not @mail().is_aiming() { @run_on() }
}

// Returns how the flight that's under way ends.
pub fn watch_flight(edit mail: Line) -> Event {
  expect mail.activity is :flying(_)
  loop {
    if mail.tick() is some(event) { return event }
  }
}
