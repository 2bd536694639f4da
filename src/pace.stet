// How fast time runs: the pause, the hurry, and the slow motion before a window.
import ./line { Line }
import ./space { ticks_per_day }
import ./timetable { Timetable, horizon }

pub const frame_time = 30ms

pub type Pace = running | paused | hurrying(until: Size)

pub fn Pace.toggle_pause(edit self) {
  self = if self is :paused { :running } else { :paused }
}

pub fn Pace.toggle_hurry(edit self, now: Size) {
  self = if self is :hurrying(_) { :running } else { :hurrying(now + horizon) }
}

// A hurry ends early enough for the player to slide the pouch to the window.
pub fn Pace.is_done_hurrying(self, timetable: Timetable, now: Size) -> Bool {
  :hurrying(until) = self else return false
  now >= until or timetable.windows.any(window => window.first <= now + 2 * ticks_per_day)
}

// Speeds are in hundredths of a tick for each frame. The usual one is a day each second.
const usual_speed = 300
const slowest_speed = 45

pub fn Pace.hundredths_per_frame(self, mail: Line, timetable: Timetable) -> Int {
  if self is :paused { return 0 }

  unhurried = match mail.activity {
    :aiming_card | :aiming_parcel(_) => speed_before_window(mail, timetable)
    // Even the slowest flight is over in about three seconds.
    :flying(flight) => max(usual_speed, flight.lost_age())
    :towing(_) => 2 * usual_speed
    :reeling(_) | :delivered => usual_speed
  }

  if self is :hurrying(_) { max(unhurried, 5 * usual_speed) } else { unhurried }
}

// A window lasts about a fifteenth of a day, so time slows down as one comes up at the pouch's
// notch.
fn speed_before_window(mail: Line, timetable: Timetable) -> Int {
  aim = mail.aim() else panic("a pouch is being aimed")
  window = timetable.next_at(aim.seat.notch) else return usual_speed
  min(usual_speed, slowest_speed + 8 * max(window.first - mail.now, 0))
}
