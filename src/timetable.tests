import ./controls { Controls, watch_flight }
import ./line { Line }
import ./sling { Cargo }

fn Timetable.follow(edit self, mail: Line) { @update(mail.aim(), mail.now) }

// Plays the throw out on a copy of the line.
fn is_caught(take mail: Line, notch: Notch) -> Bool {
  mail.slide_to(notch)
  mail.release()
  watch_flight(edit mail) is :caught(_, _)
}

test "a throw is caught exactly when the timetable says so" {
  set_time_limit(120s)
  var mail = Line.new(2), timetable = Timetable.new(), catches = 0
  if each(Cargo.all) is :parcel { mail.switch_pouch() }
  for _ in 0..20 * ticks_per_day {
    timetable.follow(mail)
    for notch in 1..=tip {
      is_open = timetable.is_open(notch, mail.now)

      // Playing out every throw is slow, so it's done around the windows and on a sample.
      is_near = timetable.is_open(notch, mail.now + 2) or mail.now % 97 == 0
      if is_open or is_near { expect is_open == is_caught(mail, notch) }
      expect is_open == mail.would_be_caught(notch)
      if is_open { catches += 1 }
    }

    _ = mail.tick()
  }

  expect catches > 0
}

test "no window is left out, however worn the two slings are" {
  set_time_limit(120s)
  fresh = Line.new(2).aim() else panic("a card is being aimed")
  var aim = copy fresh, timetable = Timetable.new()
  (thrower_wear, catcher_wear) = each((1, 0), (0, 2), (2, 3), (4, 6))
  for _ in 0..thrower_wear { _ = aim.thrower.throw(:card, aim.seat) }
  for _ in 0..catcher_wear { _ = aim.catcher.throw(:card, aim.seat) }
  timetable.update(aim, 0)
  expect not timetable.windows.is_empty()
  for tick in 0..14 * ticks_per_day {
    for notch in 1..=tip {
      is_due = aim.forecast(notch, tick) is some(best) and best.gap.allows_catch()
      expect timetable.is_open(notch, tick) == is_due
    }
  }
}

test "a timetable that's kept up agrees with a fresh one, whatever has happened" {
  var mail = Line.new(2), kept = Timetable.new()
  kept.follow(mail)
  match each(0..6) {
    0 => mail.switch_pouch()
    1 => mail.post_card()
    2 => mail.release()
    3 => mail = Line.new(3)  // The same spins, at other angles.
    4 => mail.swap_arm()
    else => mail.slide(:toward_tip)
  }

  for _ in 0..10 * ticks_per_day { _ = mail.tick() }
  var fresh = Timetable.new()
  kept.follow(mail)
  fresh.follow(mail)
  expect kept.windows == fresh.windows
}

test "a window is narrow if it has fewer than five ticks" {
  expect Window { notch: 1, first: 10, last: 13 }.is_narrow()
  expect not Window { notch: 1, first: 10, last: 14 }.is_narrow()
}

test "windows that come together make one pass" {
  windows = [
    Window { notch: 17, first: 100, last: 106 },
    Window { notch: 18, first: 102, last: 104 },
    Window { notch: 15, first: 500, last: 506 },
  ]

  expect Timetable { windows }.passes().map(pass => pass.size) == [2, 1]
}
