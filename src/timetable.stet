// The windows in which a throw would be caught, for every notch, over the next few turns.
import ./line { Aim }
import ./meeting { catch_km_per_day }
import ./sling { Notch, tip }
import ./space { ticks_per_day }

pub const horizon = 14 * ticks_per_day

// A pouch at this notch is caught if it's let go at any tick from `first` to `last`.
pub data Window { notch: Notch, first: Size, last: Size }

// A window shorter than five ticks is hard to hit, even in slow motion.
pub fn Window.is_narrow(self) -> Bool { @last - @first < 4 }

// The aim that the windows were worked out from, as it was at the tick `since`.
data Basis { aim: Aim, since: Size }

// Whether only the passing of time, and sliding the pouch, have led from the basis to this aim.
fn Basis.still_fits(self, aim: Aim, now: Size) -> Bool {
  now >= @since
    and aim.thrower == @aim.thrower.after(now - @since)
    and aim.catcher == @aim.catcher.after(now - @since)
    and aim.seat.arm == @aim.seat.arm
    and aim.free_arms == @aim.free_arms
}

fn Basis.is_caught(self, notch: Notch, tick: Size) -> Bool {
  tick >= @since and @aim.forecast(notch, tick - @since) is some(best) and best.gap.allows_catch()
}

pub type Timetable {
  basis: Basis? = none,
  scanned_to: Size = 0,
  pub readonly windows: List<Window> = [],  // in the order that they open
}
  claim every window in @windows {
    @basis is some(basis)
      and every tick in window.first..=window.last { basis.is_caught(window.notch, tick) }
  }

// No window has closed, and each of their ticks from now on is one whose throw is forecast to be
// caught.
pub spec fn Timetable.is_true_of(self, aim: Aim?, now: Size) -> Bool {
  if aim is some(current) {
    @basis is some(basis)
      and basis.still_fits(current, now)
      and every window in @windows { window.last >= now }
  } else {
    @windows.is_empty()
  }
}

pub fn Timetable.new() -> Timetable { Timetable {} }

// Drops the windows that have closed, and adds those that have come within the horizon.
pub fn Timetable.update(edit self, aim: Aim?, now: Size) {
  claim @is_true_of(aim, now)

  some(current) = aim else {
    self = Timetable {}
    return
  }

  // A new round may have the same angles as the last, whose early windows have been dropped.
  has_clock_gone_back = now + horizon < @scanned_to
  if has_clock_gone_back or not (@basis is some(kept) and kept.still_fits(current, now)) {
    self = Timetable { basis: Basis { aim: current, since: now } }
  }

  basis = @basis else panic("it has just been set")
  notches = matching_notches(current)
  for tick in max(@scanned_to, now)..now + horizon {
    for notch in notches {
      if basis.is_caught(notch, tick) { @add(notch, tick) }
    }
  }

  @scanned_to = now + horizon
  @windows.retain(window => window.last >= now)
}

fn Timetable.add(edit self, notch: Notch, tick: Size) {
  proved require @basis is some(basis) and basis.is_caught(notch, tick)

  if edit @windows.last_where(window => window.notch == notch and window.last + 1 == tick)
      is some(open) {
    open.last = tick
  } else {
    @windows.push(Window { notch, first: tick, last: tick })
  }
}

// Returns the notches whose speed is near enough to the catching tip's for a catch to be possible.
pub fn matching_notches(aim: Aim) -> List<Notch> {
  var notches = List<Notch>()
  for notch in 1..=tip {
    // Each of the two speeds is rounded, so one that's just outside the limit may still do.
    if speed_surplus(aim, notch).abs() <= catch_km_per_day + 2 { notches.push(notch) }
  }

  notches
}

// How much faster than the catching tip a pouch at this notch moves, in km a day.
pub fn speed_surplus(aim: Aim, notch: Notch) -> Int {
  aim.thrower.km_per_day(notch) - aim.catcher.km_per_day(tip)
}

pub fn Timetable.next_at(self, notch: Notch) -> Window? {
  @windows.first_where(window => window.notch == notch)
}

pub fn Timetable.is_open(self, notch: Notch, tick: Size) -> Bool {
  @windows.any(window => window.notch == notch and window.first <= tick <= window.last)
}

// A throw in an open window is forecast to be caught, however long ago that window was listed.
pub proof fn open_means_caught(
  timetable: Timetable,
  aim: Aim,
  now: Size,
  notch: Notch,
  tick: Size,
) {
  require timetable.is_true_of(aim, now), tick >= now, timetable.is_open(notch, tick)

  claim aim.forecast(notch, tick - now) is some(best) and best.gap.allows_catch()

  if timetable.basis is some(basis) {
    prove basis.is_caught(notch, tick)
    sling.turns_add_up(basis.aim.thrower, now - basis.since, tick - now, tick - basis.since)
    sling.turns_add_up(basis.aim.catcher, now - basis.since, tick - now, tick - basis.since)
  }
}

// Groups the windows by the swing of the arm on which they come.
pub fn Timetable.passes(self) -> List<List<Window>> {
  var passes = List<List<Window>>()
  for window in @windows {
    if edit passes.last() is some(pass)
        and pass.any(other => window.first < other.last + ticks_per_day) {
      pass.push(window)
    } else {
      passes.push([window])
    }
  }

  passes
}
