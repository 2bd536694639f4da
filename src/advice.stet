// The line of advice under the news, which says what to do next.
import ./app { App }
import ./game { Game }
import ./line { Aim, Line }
import ./meeting { can_reach, catch_km_per_day }
import ./panel { countdown, marked_passes }
import ./sling { tip }
import ./timetable { Timetable, Window, speed_surplus }

// Returns none under a trail or a report, where there's no move to make.
pub fn next_move(state: App) -> Text? {
  mail = state.game.line
  if state.game.is_over or mail.activity is :delivered { return none }
  is_hurrying = state.pace is :hurrying(_)

  // A swap is free, so it comes before any talk of waiting or giving up.
  if state.outlook.window_by_swapping() is some(window) {
    swap = "Press S to swap the card's arm, for a window {countdown(window, mail.now)}."
    return if is_hurrying { "Hurrying. {swap}" } else { swap }
  }

  if is_hurrying { return "Hurrying to the next window. F stops." }
  match mail.activity {
    :flying(flight) => "The {flight.cargo.name} is away..."
    :towing(_) => "A tug is towing the card back. That takes days, and the spin is gone."
    :reeling(_) => "Reeling the parcel in..."
    else => while_aiming(state.game, state.outlook.timetable)
  }
}

fn while_aiming(game: Game, timetable: Timetable) -> Text {
  mail = game.line
  aim = mail.aim() else panic("a pouch is being aimed")
  if timetable.windows.is_empty() { return without_window(aim, mail, game.card.is_last()) }
  notch = aim.seat.notch
  if timetable.is_open(notch, mail.now) { return "Now! Press Space." }

  best = best_windows(timetable)
  if best.any(window => window.notch == notch) {
    return "Lined up. Press Space when the green reaches the bar."
  }

  target = best[0]
  mark = if target.is_narrow() { "△" } else { "▲" }
  if aim.cargo is :card and is_tired(aim) and mail.has_parcel[mail.stop] {
    return "Slide to a {mark}, or press Tab to wind {aim.thrower.planet.title} with a parcel first."
  }

  arrow = if target.notch < notch { "←" } else { "→" }
  "Slide the {aim.cargo.name} {arrow} to a {mark}, to meet {aim.catcher.planet.title}'s tip."
}

// Returns the ▲ windows of the first row of marks that has any, or else the first row's △ ones.
fn best_windows(timetable: Timetable) -> List<Window> {
  passes = timetable.passes()
  for pass in passes.first_items(marked_passes) {
    wide = pass.filter(window => not window.is_narrow())
    if not wide.is_empty() { return wide }
  }

  passes[0]
}

fn is_tired(aim: Aim) -> Bool { aim.thrower.spin * 100 < 75 * aim.thrower.planet.full_spin }

fn without_window(aim: Aim, mail: Line, is_last_card: Bool) -> Text {
  // Neither a card nor a parcel can cross, so the inner sling will never be wound or passed again.
  if not can_reach(aim.thrower, aim.catcher) and not can_reach(aim.catcher, aim.thrower) {
    (inner, outer) = (mail.slings[mail.stop].planet.title, mail.slings[mail.stop + 1].planet.title)
    return "{inner} and {outer} are too slow to reach each other. E ends the round."
  }

  is_too_slow =
    speed_surplus(aim, tip) < -catch_km_per_day or not can_reach(aim.thrower, aim.catcher)
  trouble = if is_too_slow {
    "{aim.thrower.planet.title} is too slow for {aim.catcher.planet.title}'s tip."
  } else {
    "No window soon. F hurries time."
  }

  remedy = if aim.cargo is :parcel {
    "Tab goes back to the card."
  } else if mail.has_parcel[mail.stop] {
    "Tab: wind it up with a parcel."
  } else if is_last_card {
    "R returns the card, and ends the round."
  } else {
    "R returns the card, and brings parcels."
  }

  "{trouble} {remedy}"
}
