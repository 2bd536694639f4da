// The line of advice under the news, which says what to do next.
import ./line { Aim, Line }
import ./meeting { can_reach, catch_km_per_day }
import ./panel { countdown, marked_passes }
import ./sling { tip }
import ./timetable { Timetable, Window }

pub fn swap_for(window: Window, now: Size) -> Text {
  "Press S to swap the card's arm, for a window {countdown(window, now)}."
}

pub fn next_move(mail: Line, windows: Timetable, is_last_card: Bool = false) -> Text {
  match mail.activity {
    :aiming_card | :aiming_parcel(_) => {
      while_aiming(mail.aim() else panic("a pouch is being aimed"), mail, windows, is_last_card)
    }
    :flying(flight) => "The {flight.cargo.name} is away..."
    :towing(_) => "A tug is towing the card back. That takes days, and the spin is gone."
    :reeling(_) => "Reeling the parcel in..."
    :delivered => "Delivered!"
  }
}

fn while_aiming(aim: Aim, mail: Line, windows: Timetable, is_last_card: Bool) -> Text {
  if windows.windows.is_empty() { return without_window(aim, mail, is_last_card) }
  notch = aim.seat.notch
  if windows.is_open(notch, mail.now) { return "Now! Press Space." }

  best = best_windows(windows)
  if best.any(window => window.notch == notch) {
    return "Lined up. Press Space when the green reaches the bar."
  }

  target = best[0]
  mark = if target.is_narrow() { "△" } else { "▲" }
  if aim.cargo is :card and is_tired(aim) and mail.has_parcel[mail.stop] {
    return "Slide to a {mark}, or press Tab to wind {aim.thrower.planet.title} with a parcel first."
  }

  arrow = if target.notch < notch { "←" } else { "→" }
  "Slide the {aim.cargo.name} {arrow} to a {mark}, to meet {aim.catcher.planet.title}'s tip."
}

// Returns the ▲ windows of the first row of marks that has any, or else the first row's △ ones.
fn best_windows(windows: Timetable) -> List<Window> {
  passes = windows.passes()
  for pass in passes.first_items(marked_passes) {
    wide = pass.filter(window => not window.is_narrow())
    if not wide.is_empty() { return wide }
  }

  passes[0]
}

fn is_tired(aim: Aim) -> Bool { aim.thrower.spin * 100 < 75 * aim.thrower.planet.full_spin }

fn without_window(aim: Aim, mail: Line, is_last_card: Bool) -> Text {
  // Neither a card nor a parcel can cross, so the inner sling will never be wound or passed again.
  if not can_reach(aim.thrower, aim.catcher) and not can_reach(aim.catcher, aim.thrower) {
    (inner, outer) = (mail.slings[mail.stop].planet.title, mail.slings[mail.stop + 1].planet.title)
    return "{inner} and {outer} are too slow to reach each other. E ends the round."
  }

  is_too_slow =
    timetable.speed_surplus(aim, tip) < -catch_km_per_day or not can_reach(aim.thrower, aim.catcher)
  trouble = if is_too_slow {
    "{aim.thrower.planet.title} is too slow for {aim.catcher.planet.title}'s tip."
  } else {
    "No window soon. F hurries time."
  }

  remedy = if aim.cargo is :parcel {
    "Tab goes back to the card."
  } else if mail.has_parcel[mail.stop] {
    "Tab: wind it up with a parcel."
  } else if is_last_card {
    "R returns the card, and ends the round."
  } else {
    "R returns the card, and brings parcels."
  }

  "{trouble} {remedy}"
}
