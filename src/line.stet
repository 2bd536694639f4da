// The mail line: the chain of slings and the pouches on it. Everything that moves or changes a
// sling is here. It knows nothing about the screen or about birthdays.
part line_audit

import json { Json }
import random
import ./meeting { Gap, Meeting, is_within_limits }
import ./sling { Arm, Cargo, Notch, Planet, Seat, Sling, tip }
import ./space { Motion, Vector, full_turn, meters_per_km, ticks_per_day }

// A sling's position in the chain. Earth is 0.
pub const last_stop = 5
pub type Stop = Int where 0 <= it <= last_stop

// `pouch` is where the pouch is now, and `meeting` is the forecast from its release.
pub data Flight { cargo: Cargo, pouch: Motion, age: Size, meeting: Meeting? }

// A tug bringing back a card that was missed.
pub data Tow { from: Vector, ticks_done: Size }
pub const tow_ticks = 4 * ticks_per_day

// One pouch moves at a time, so nothing can change a sling's spin while a pouch is on its way
// there. A parcel is thrown by the next sling out, to the one that holds the card.
pub type Activity =
  | aiming_card
  | aiming_parcel(Seat)
  | flying(Flight)
  | towing(Tow)
  | reeling(Seat)  // A parcel that was caught is drawn in to the hub.
  | delivered

const ticks_to_reel_a_notch = 4

// A miss has no gap if the pouch went wide.
pub type Event = caught(Cargo, Gap) | missed(Cargo, Gap?)

pub type Line {
  pub readonly slings: [Sling; 6],
  pub readonly now: Size = 0,  // in ticks
  // The sling that holds the card or last threw it, and its seat there.
  pub readonly stop: Stop = 0,
  pub readonly card_seat: Seat = loading_seat,
  pub readonly activity: Activity = :aiming_card,
  // For each sling, whether the next one out still has a parcel to throw to it.
  pub readonly has_parcel: [Bool; 6] = full_mailbags,
  // For each sling, the number of parcels that it has ever caught. Only claims read this.
  parcels_caught: [Size; 6] = [0; 6],
}
  claim every stop in 0..6 { Int(@slings[stop].planet) == stop }
  claim (@activity is :delivered) == (@stop == last_stop)
  claim if @activity is :aiming_parcel(_) { @has_parcel[@stop] }

  // No arm holds two pouches. A parcel is on the card's sling only while it's reeled in.
  claim if @activity is :reeling(seat) { seat.arm != @card_seat.arm }

  // Nothing spoils a forecast. The two helpers are called while a tick is half done.
  claim every method except [fly, try_catch] { @has_kept_its_course_since(old self) }

  // A card never changes arms while a parcel is flying or being reeled in.
  claim every method except [post_card] {
    if (old self).is_parcel_flying() or old @activity is :reeling(_) {
      @card_seat == old @card_seat
    }
  }

  // Spin never comes back for free. Only `tick` and its helpers can raise it, as its claims say.
  claim every method { @has_paid_for_spin_since(old self) }
  claim every method except [tick, fly, try_catch] {
    @parcels_caught == old @parcels_caught
      and every stop in 0..6 { @slings[stop].spin <= (old @slings)[stop].spin }
  }

  // Each parcel winds once. Only a new card brings more of them.
  claim every method except [post_card] { @has_no_new_parcels_since(old self) }

pub Line is Json

// A pouch in flight will meet a free tip with just the gap that was forecast. It's still flying
// after that instant only if the forecast was a miss.
pub spec fn Line.is_on_course(self) -> Bool {
  :flying(flight) = @activity else return true
  best = flight.meeting else return true
  if flight.age >= best.ticks { return not best.gap.allows_catch() }

  catcher = @slings[if flight.cargo is :card { @stop + 1 } else { @stop }]
  (flight.cargo is :card or best.arm != @card_seat.arm)
    and best.is_due(best.ticks - flight.age, flight.pouch, catcher)
}

// This says less than `is_on_course`, and is needed only for older saves. One of those may have the
// card on the arm that a parcel was forecast to miss. That flight isn't on course, since the tip
// isn't free, but it still ends as forecast.
pub spec fn Line.is_on_course_or_old_save_miss(self) -> Bool {
  @is_on_course()
    or (@activity is :flying(flight)
      and flight.cargo is :parcel
      and flight.meeting is some(best)
      and not best.gap.allows_catch()
      and best.is_due(best.ticks - flight.age, flight.pouch, @slings[@stop]))
}

// Neither half follows from the other. The first says that play never leads to an old save's miss,
// and the second that a game which opens with one still goes as forecast.
pub spec fn Line.has_kept_its_course_since(self, before: Line) -> Bool {
  (if before.is_on_course() { @is_on_course() })
    and (if before.is_on_course_or_old_save_miss() { @is_on_course_or_old_save_miss() })
}

// No sling has gained more spin than the parcels that it has caught since then can give. This holds
// over any stretch of play, so the game, the app and the view each claim it too.
pub spec fn Line.has_paid_for_spin_since(self, before: Line) -> Bool {
  every stop in 0..6 {
    parcels = @parcels_caught[stop] - before.parcels_caught[stop]
    gain = @slings[stop].spin - before.slings[stop].spin
    parcels >= 0 and gain <= parcels * @slings[stop].planet.winding()
  }
}

// No sling can look forward to more spin than it could then.
pub spec fn Line.has_no_new_parcels_since(self, before: Line) -> Bool {
  every stop in 0..6 { @spin_in_prospect(stop) <= before.spin_in_prospect(stop) }
}

// A sling's spin, plus what it would get from the parcels that are waiting or on their way to it.
spec fn Line.spin_in_prospect(self, stop: Stop) -> Int {
  winding = @slings[stop].planet.winding()
  is_on_its_way = stop == @stop and @activity is :flying(flight) and flight.cargo is :parcel
  waiting = if @has_parcel[stop] { winding } else { 0 }
  @slings[stop].spin + waiting + if is_on_its_way { winding } else { 0 }
}

const full_mailbags = [true, true, true, true, true, false]

// Where a pouch is put on a sling: a new card on Earth's, or a parcel on the next one out.
const loading_seat = Seat { arm: :first, notch: 14 }

// The seed chooses which way the slings point at the start.
pub fn Line.new(seed: Int) -> Line {
  claim every each_sling in result.slings { each_sling.spin == each_sling.planet.full_spin }

  var rng = random.new(seed), slings = [Sling.new(:earth, 0); 6]
  for stop, planet in Planet.all { slings[stop] = Sling.new(planet, rng.below(full_turn)) }
  Line { slings }
}

// Puts a new card on Earth's sling, in place of the last one, and fills the empty mailbags.
pub fn Line.post_card(edit self) {
  claim @slings == old @slings and @now == old @now
  claim @stop == 0 and @activity is :aiming_card and every stop in 0..5 { @has_parcel[stop] }

  (@stop, @card_seat, @activity) = (0, loading_seat, :aiming_card)
  @has_parcel = full_mailbags
}

// Loads the waiting parcel on the next sling out, or puts it back in its bag to aim the card again.
pub fn Line.switch_pouch(edit self) {
  if @activity is :aiming_parcel(_) {
    @activity = :aiming_card
  } else if @activity is :aiming_card and @has_parcel[@stop] {
    @activity = :aiming_parcel(loading_seat)
  }
}

// A pouch that's on an arm.
pub data Rider { cargo: Cargo, stop: Stop, seat: Seat }

pub fn Line.riders(self) -> List<Rider> {
  // Every pouch that's on an arm is listed, and no two of them share one.
  claim result.any(rider => rider.cargo is :card)
    != (@activity is :towing(_) or (@activity is :flying(flight) and flight.cargo is :card))

  claim result.any(rider => rider.cargo is :parcel)
    == (@activity is :aiming_parcel(_) | :reeling(_))

  claim every i in 0..result.size {
    every j in 0..i {
      result[i].stop != result[j].stop or result[i].seat.arm != result[j].seat.arm
    }
  }

  card = Rider { cargo: :card, stop: @stop, seat: @card_seat }
  match @activity {
    :aiming_card | :delivered => [card]
    :aiming_parcel(seat) => [card, Rider { cargo: :parcel, stop: @stop + 1, seat }]
    :reeling(seat) => [card, Rider { cargo: :parcel, stop: @stop, seat }]
    :flying(flight) if flight.cargo is :parcel => [card]
    :flying(_) | :towing(_) => []
  }
}

// A card goes outward from its sling, and a parcel comes inward to it.
fn Line.thrower_of(self, cargo: Cargo) -> Stop {
  if cargo is :card { @stop } else { @stop + 1 }
}

fn Line.catcher_of(self, cargo: Cargo) -> Stop {
  if cargo is :card { @stop + 1 } else { @stop }
}

// The throw that the player is lining up.
pub data Aim { cargo: Cargo, thrower: Sling, seat: Seat, catcher: Sling, free_arms: List<Arm> }

pub fn Line.is_aiming(self) -> Bool { @activity is :aiming_card | :aiming_parcel(_) }

pub fn Line.is_parcel_flying(self) -> Bool {
  @activity is :flying(flight) and flight.cargo is :parcel
}

// Whether a parcel has been thrown, and has yet to be lost or reeled in.
pub fn Line.is_parcel_out(self) -> Bool { @is_parcel_flying() or @activity is :reeling(_) }

pub fn Line.aim(self) -> Aim? {
  (cargo, seat, free_arms): (Cargo, Seat, List<Arm>) = match @activity {
    :aiming_card => (:card, @card_seat, Arm.all)
    :aiming_parcel(loaded) => (:parcel, loaded, Arm.all.filter(arm => arm != @card_seat.arm))
    else => return none
  }

  (thrower, catcher) = (@slings[@thrower_of(cargo)], @slings[@catcher_of(cargo)])
  Aim { cargo, thrower, seat, catcher, free_arms }
}

// Returns how the throw would go from this notch, if it were let go after this many ticks.
pub fn Aim.forecast(self, notch: Notch, wait: Size) -> Meeting? {
  pouch = @thrower.after(wait).motion(Seat { arm: @seat.arm, notch })
  meeting.best_meeting(pouch, @catcher.after(wait), @free_arms)
}

pub type Way = toward_hub | toward_tip

// Moves the pouch by one notch, unless it's at that end of the arm.
pub fn Line.slide(edit self, way: Way) {
  if @activity is :aiming_card { @card_seat = slid(@card_seat, way) }
  if @activity is :aiming_parcel(seat) { @activity = :aiming_parcel(slid(seat, way)) }
}

fn slid(seat: Seat, way: Way) -> Seat {
  notch = match way {
    :toward_hub => max(seat.notch - 1, 1)
    :toward_tip => min(seat.notch + 1, tip)
  }

  Seat { arm: seat.arm, notch }
}

// Moves the card through the hub to the same notch of the opposite arm, while a pouch is being
// aimed.
pub fn Line.swap_arm(edit self) {
  claim @is_swap_of(old self)

  if @is_aiming() { @card_seat.arm = @card_seat.arm.opposite() }
}

pub fn Line.after_swap(self) -> Line {
  var swapped = self
  swapped.swap_arm()
  swapped
}

// Only the card's arm differs from `before`, and it does just when there was a pouch to aim.
pub spec fn Line.is_swap_of(self, before: Line) -> Bool {
  is_free_to_move = before.activity is :aiming_card | :aiming_parcel(_)
  self == Line { ..before, card_seat: Seat { ..before.card_seat, arm: @card_seat.arm } }
    and (@card_seat.arm != before.card_seat.arm) == is_free_to_move
}

// Lets go of the pouch that's being aimed, if there is one.
pub fn Line.release(edit self) {
  // The flight takes with it the forecast that was showing.
  claim if (old self).aim() is some(aim) {
    @activity is :flying(flight)
      and flight.cargo == aim.cargo
      and flight.age == 0
      and flight.meeting == aim.forecast(aim.seat.notch, 0)
  }

  claim if old @activity is :aiming_card {
    @activity is :flying(flight)
      and flight.pouch == (old @slings)[@stop].motion(old @card_seat)
      and is_drained(old @slings[@stop], @slings[@stop])
  }

  claim if old @activity is :aiming_parcel(seat) {
    @activity is :flying(flight)
      and flight.pouch == (old @slings)[@stop + 1].motion(seat)
      and is_drained(old @slings[@stop + 1], @slings[@stop + 1])
  }

  // A throw costs no other sling anything.
  claim every stop in 0..6 {
    @slings[stop] == (old @slings)[stop]
      or ((old self).aim() is some(aim) and Int(aim.thrower.planet) == stop)
  }

  aim = @aim() else return
  forecast = aim.forecast(aim.seat.notch, 0)
  thrower = @thrower_of(aim.cargo)
  pouch = @slings[thrower].throw(aim.cargo, aim.seat)
  if aim.cargo is :parcel { @has_parcel[@stop] = false }
  @activity = :flying(Flight { cargo: aim.cargo, pouch, age: 0, meeting: forecast })
}

spec fn is_drained(before: Sling, after: Sling) -> Bool {
  (after.spin < before.spin or after.spin == 0) and after.angle == before.angle
}

// Moves everything on by one tick.
pub fn Line.tick(edit self) -> Event? {
  // Every sling turns at its spin.
  claim @now == old @now + 1
  claim every stop in 0..6 {
    @slings[stop].angle == ((old @slings)[stop].angle + (old @slings)[stop].spin) % full_turn
  }

  // A pouch flies straight, at the velocity that it left with.
  claim if old @activity is :flying(was) and @activity is :flying(flight) {
    flight.pouch.velocity == was.pouch.velocity
      and flight.pouch.position.x == was.pouch.position.x + was.pouch.velocity.x
      and flight.pouch.position.y == was.pouch.position.y + was.pouch.velocity.y
  }

  // A pouch is caught exactly when that was forecast, at that instant and with that gap.
  claim if (old self).is_on_course_or_old_save_miss() and old @activity is :flying(was) {
    if was.meeting is some(best) and best.gap.allows_catch() {
      if was.age + 1 == best.ticks {
        result == :caught(was.cargo, best.gap)
      } else {
        result is none
          and @activity is :flying(flight)
          and (flight.cargo, flight.age, flight.meeting) == (was.cargo, was.age + 1, was.meeting)
      }
    } else {
      result is not some(:caught(_, _))
    }
  }

  // The card moves on only by coming within the limits of the tip that then holds it.
  claim (@stop != old @stop) == (result is some(:caught(:card, _)))
  claim if @stop != old @stop {
    @stop == old @stop + 1
      and @card_seat.notch == tip
      and old @activity is :flying(was)
      and was.cargo is :card
      and is_within_limits(was.pouch.after(1), @slings[@stop].motion(@card_seat))
  }

  // A sling's spin changes here only if a parcel comes within the limits of its free tip.
  claim every stop in 0..6 {
    if stop == @stop and result is some(:caught(:parcel, _)) {
      planet = @slings[stop].planet
      @parcels_caught[stop] == (old @parcels_caught)[stop] + 1
        and @slings[stop].spin == min((old @slings)[stop].spin + planet.winding(), planet.full_spin)
    } else {
      @parcels_caught[stop] == (old @parcels_caught)[stop]
        and @slings[stop].spin == (old @slings)[stop].spin
    }
  }

  claim if result is some(:caught(:parcel, _)) {
    old @activity is :flying(was)
      and was.cargo is :parcel
      and @activity is :reeling(seat)
      and seat.notch == tip
      and is_within_limits(was.pouch.after(1), (old @slings)[@stop].after(1).motion(seat))
  }

  @now += 1
  @slings = turned(@slings)
  match @activity {
    :flying(flight) =>
      return @fly(Flight { ..flight, pouch: flight.pouch.after(1), age: flight.age + 1 })
    :towing(tow) if tow.ticks_done + 1 < tow_ticks => {
      @activity = :towing(Tow { ..tow, ticks_done: tow.ticks_done + 1 })
    }
    :towing(_) => @activity = :aiming_card
    :reeling(_) if @now % ticks_to_reel_a_notch != 0 => {}
    :reeling(seat) if seat.notch > 1 => @activity = :reeling(slid(seat, :toward_hub))
    :reeling(_) => @activity = :aiming_card
    :aiming_card | :aiming_parcel(_) | :delivered => {}
  }

  none
}

fn turned(slings: [Sling; 6]) -> [Sling; 6] {
  claim every stop in 0..6 { result[stop] == slings[stop].after(1) }

  var later = slings
  for stop in 0..6 { later[stop] = slings[stop].after(1) }
  later
}

// The age at which a pouch that wasn't caught is given up. It sails on a little, to be seen
// missing.
pub fn Flight.lost_age(self) -> Size { (@meeting?.ticks else (2 * ticks_per_day)) + 60 }

fn Line.fly(edit self, flight: Flight) -> Event? {
  require @activity is :flying(was) and was.cargo == flight.cargo

  if flight.meeting is some(planned) and planned.ticks == flight.age {
    if @try_catch(flight, planned.arm) is some(gap) { return :caught(flight.cargo, gap) }
  }

  if flight.age < flight.lost_age() {
    @activity = :flying(flight)
    return none
  }

  @activity = match flight.cargo {
    :card => :towing(Tow { from: flight.pouch.position, ticks_done: 0 })
    :parcel => :aiming_card
  }

  :missed(flight.cargo, flight.meeting?.gap)
}

// The forecast only proposes the instant and the arm. The catch is judged by where they really are.
fn Line.try_catch(edit self, flight: Flight, arm: Arm) -> Gap? {
  require @activity is :flying(was) and was.cargo == flight.cargo

  catcher = @catcher_of(flight.cargo)
  is_taken = catcher == @stop and arm == @card_seat.arm
  seat = Seat { arm, notch: tip }
  gap = Gap.between(flight.pouch, @slings[catcher].motion(seat))
  if is_taken or not gap.allows_catch() { return none }

  match flight.cargo {
    :card => {
      (@stop, @card_seat) = (catcher, seat)
      @activity = if @stop == last_stop { :delivered } else { :aiming_card }
    }
    :parcel => {
      @slings[catcher].wind()
      @parcels_caught[catcher] += 1
      @activity = :reeling(seat)
    }
  }

  gap
}
