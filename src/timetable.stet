// The windows in which a throw would be caught, for every notch, over the next few turns.
import ./line { Aim }
import ./meeting { catch_km_per_day }
import ./sling { Arm, Cargo, Notch, Planet, Spin, tip }
import ./space { ticks_per_day }

pub const horizon = 14 * ticks_per_day

// A pouch at this notch is caught if it's let go at any tick from `first` to `last`.
pub data Window { notch: Notch, first: Size, last: Size }

// A window shorter than five ticks is hard to hit, even in slow motion.
pub fn Window.is_narrow(self) -> Bool { @last - @first < 4 }

// What the windows depend on, apart from the passing of time.
data Basis { cargo: Cargo, planet: Planet, arm: Arm, thrower_spin: Spin, catcher_spin: Spin }

pub type Timetable {
  basis: Basis? = none,
  scanned_to: Size = 0,
  pub readonly windows: List<Window> = [],  // in the order that they open
}

pub fn Timetable.new() -> Timetable { Timetable {} }

// Drops the windows that have closed, and adds those that have come within the horizon.
pub fn Timetable.update(edit self, aim: Aim?, now: Size) {
  some(current) = aim else {
    self = Timetable {}
    return
  }

  basis = Basis {
    cargo: current.cargo,
    planet: current.thrower.planet,
    arm: current.seat.arm,
    thrower_spin: current.thrower.spin,
    catcher_spin: current.catcher.spin,
  }

  if @basis != basis { self = Timetable { basis } }
  notches = matching_notches(current)
  for tick in max(@scanned_to, now)..now + horizon {
    for notch in notches {
      if current.forecast(notch, tick - now) is some(best) and best.gap.allows_catch() {
        @add(notch, tick)
      }
    }
  }

  @scanned_to = now + horizon
  @windows.retain(window => window.last >= now)
}

fn Timetable.add(edit self, notch: Notch, tick: Size) {
  if edit @windows.last_where(window => window.notch == notch and window.last + 1 == tick)
      is some(open) {
    open.last = tick
  } else {
    @windows.push(Window { notch, first: tick, last: tick })
  }
}

// Returns the notches whose speed is near enough to the catching tip's for a catch to be possible.
pub fn matching_notches(aim: Aim) -> List<Notch> {
  var notches = List<Notch>()
  for notch in 1..=tip {
    // Each of the two speeds is rounded, so one that's just outside the limit may still do.
    if speed_surplus(aim, notch).abs() <= catch_km_per_day + 2 { notches.push(notch) }
  }

  notches
}

// How much faster than the catching tip a pouch at this notch moves, in km a day.
pub fn speed_surplus(aim: Aim, notch: Notch) -> Int {
  aim.thrower.km_per_day(notch) - aim.catcher.km_per_day(tip)
}

pub fn Timetable.next_at(self, notch: Notch) -> Window? {
  @windows.first_where(window => window.notch == notch)
}

pub fn Timetable.is_open(self, notch: Notch, tick: Size) -> Bool {
  @windows.any(window => window.notch == notch and window.first <= tick <= window.last)
}

// Groups the windows by the swing of the arm on which they come.
pub fn Timetable.passes(self) -> List<List<Window>> {
  var passes = List<List<Window>>()
  for window in @windows {
    if edit passes.last() is some(pass)
        and pass.any(other => window.first < other.last + ticks_per_day) {
      pass.push(window)
    } else {
      passes.push([window])
    }
  }

  passes
}
