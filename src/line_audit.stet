// Whether a line that was read from a file is one that the rules allow. The reader has already
// tested the claims on Line and Sling.
part of line

// Play takes thousands of years to get this far, and no sum of ticks overflows before it.
const last_tick = 1 << 48

// No pouch is fast enough to be lost this far from Earth.
const farthest_tow = 100_000 * meters_per_km

pub fn Line.is_possible(self, cards_posted: Size) -> Bool {
  claim if result { @is_on_course_or_old_save_miss() }

  if @now > last_tick or not @are_parcels_possible(cards_posted) { return false }
  match @activity {
    :aiming_card | :aiming_parcel(_) | :delivered => true
    :flying(flight) => @is_from_a_throw(flight) or @is_from_a_swap_in_flight()
    :towing(tow) => tow.ticks_done < tow_ticks
      and -farthest_tow < tow.from.x < farthest_tow
      and -farthest_tow < tow.from.y < farthest_tow
    :reeling(_) => not @has_parcel[@stop]
  }
}

// Each card brings one parcel for each sling, which stays in its bag until the card gets there.
fn Line.are_parcels_possible(self, cards_posted: Size) -> Bool {
  for stop in 0..last_stop {
    is_to_come = @has_parcel[stop] or (stop == @stop and @is_parcel_flying())
    if @parcels_caught[stop] + (if is_to_come { 1 } else { 0 }) > cards_posted { return false }
    if stop > @stop and not @has_parcel[stop] { return false }
  }

  not @has_parcel[last_stop] and @parcels_caught[last_stop] == 0
}

// S once worked while a parcel was on its way to a miss, and a game that was saved then still
// opens.
fn Line.is_from_a_swap_in_flight(self) -> Bool {
  claim if result { @is_on_course_or_old_save_miss() }

  :flying(flight) = @activity else return false
  if flight.cargo is :card or (flight.meeting?.gap.allows_catch() else false) { return false }
  as_thrown = Line { ..self, card_seat: Seat { ..@card_seat, arm: @card_seat.arm.opposite() } }
  as_thrown.is_from_a_throw(flight)
}

// Looks for a throw that leads to exactly this line, with its pouch and its forecast.
fn Line.is_from_a_throw(self, flight: Flight) -> Bool {
  claim if result { @is_on_course() }

  if flight.age > @now or @stop == last_stop { return false }
  thrower = @thrower_of(flight.cargo)
  for notch in 1..=tip {
    if flight.cargo is :card and notch != @card_seat.notch { continue }
    for undrained in @slings[thrower].before(flight.age).before_throw(flight.cargo, notch) {
      var replay = @aiming_again(flight, notch, undrained)
      replay.release()
      while replay.activity is :flying(again) and again.age < flight.age {
        invariant replay.is_on_course()

        _ = replay.tick()
      }

      if replay == self { return true }
    }
  }

  false
}

// Returns the line as it was just before this flight, if that began at this notch of `thrower`.
fn Line.aiming_again(self, flight: Flight, notch: Notch, thrower: Sling) -> Line {
  require flight.age <= @now, @stop < last_stop

  var slings = @slings, has_parcel = @has_parcel
  for stop in 0..6 {
    slings[stop] = if slings[stop].planet == thrower.planet {
      thrower
    } else {
      slings[stop].before(flight.age)
    }
  }

  if flight.cargo is :parcel { has_parcel[@stop] = true }
  activity: Activity = match flight.cargo {
    :card => :aiming_card
    :parcel => :aiming_parcel(Seat { ..loading_seat, notch })
  }

  Line { ..self, slings, now: @now - flight.age, activity, has_parcel }
}
