// The mail line: the chain of slings and the pouches on it. Everything that moves or changes a
// sling is here. It knows nothing about the screen or about birthdays.
import arrays
import random
import ./meeting { Gap, Meeting, is_within_limits }
import ./sling { Arm, Notch, Planet, Seat, Sling, tip }
import ./space { Motion, Vector, full_turn, ticks_per_day }

// A sling's position in the chain. Earth is 0.
pub const last_stop = 5
pub type Stop = Int where 0 <= it <= last_stop

// `pouch` is where the pouch is now, and `meeting` is the forecast from its release.
pub data Flight { pouch: Motion, age: Size, meeting: Meeting? }

// A tug bringing back a card that was missed.
pub data Tow { from: Vector, ticks_done: Size }
pub const tow_ticks = 4 * ticks_per_day

pub type Activity = aiming_card | flying(Flight) | towing(Tow) | delivered

// A miss has no gap if the pouch went wide.
pub type Event = caught(Gap) | missed(Gap?)

pub type Line {
  pub readonly slings: [Sling; 6],
  pub readonly now: Size = 0,  // in ticks
  // The sling that holds the card or last threw it, and its seat there.
  pub readonly stop: Stop = 0,
  pub readonly card_seat: Seat = posting_seat,
  pub readonly activity: Activity = :aiming_card,
}
  claim (@activity is :delivered) == (@stop == last_stop)

const posting_seat = Seat { arm: :first, notch: 14 }

// The seed chooses which way the slings point at the start.
pub fn Line.new(seed: Int) -> Line {
  var rng = random.new(seed), slings = [Sling.new(:earth, 0); 6]
  for stop, planet in Planet.all { slings[stop] = Sling.new(planet, rng.below(full_turn)) }
  Line { slings }
}

// Puts a new card on Earth's sling, in place of the last one.
pub fn Line.post_card(edit self) {
  claim @slings == old @slings and @now == old @now

  (@stop, @card_seat, @activity) = (0, posting_seat, :aiming_card)
}

// The throw that the player is lining up.
pub data Aim { thrower: Sling, seat: Seat, catcher: Sling, free_arms: List<Arm> }

pub fn Line.aim(self) -> Aim? {
  if @activity is not :aiming_card { return none }
  Aim { thrower: @slings[@stop], seat: @card_seat, catcher: @slings[@stop + 1], free_arms: Arm.all }
}

// Returns how the throw would go from this notch, if it were let go after this many ticks.
pub fn Aim.forecast(self, notch: Notch, wait: Size) -> Meeting? {
  pouch = @thrower.after(wait).motion(Seat { arm: @seat.arm, notch })
  meeting.best_meeting(pouch, @catcher.after(wait), @free_arms)
}

pub type Way = toward_hub | toward_tip

// Moves the pouch by one notch, unless it's at that end of the arm.
pub fn Line.slide(edit self, way: Way) {
  if @activity is :aiming_card { @card_seat = slid(@card_seat, way) }
}

fn slid(seat: Seat, way: Way) -> Seat {
  notch = match way {
    :toward_hub => max(seat.notch - 1, 1)
    :toward_tip => min(seat.notch + 1, tip)
  }

  Seat { arm: seat.arm, notch }
}

// Lets go of the pouch that's being aimed, if there is one.
pub fn Line.release(edit self) {
  claim if old @activity is :aiming_card {
    @activity is :flying(flight)
      and flight.pouch == (old @slings)[@stop].motion(old @card_seat)
      and is_drained(old @slings[@stop], @slings[@stop])
  }

  aim = @aim() else return
  forecast = aim.forecast(aim.seat.notch, 0)
  pouch = @slings[@stop].throw(aim.seat)
  @activity = :flying(Flight { pouch, age: 0, meeting: forecast })
}

spec fn is_drained(before: Sling, after: Sling) -> Bool {
  after.spin < before.spin or after.spin == 0
}

// Moves everything on by one tick.
pub fn Line.tick(edit self) -> Event? {
  // A pouch flies straight, at the velocity that it left with.
  claim if old @activity is :flying(was) and @activity is :flying(flight) {
    flight.pouch.velocity == was.pouch.velocity
      and flight.pouch.position.x == was.pouch.position.x + was.pouch.velocity.x
      and flight.pouch.position.y == was.pouch.position.y + was.pouch.velocity.y
  }

  // The card moves on only by coming within the limits of the tip that then holds it.
  claim if @stop != old @stop {
    @stop == old @stop + 1
      and @card_seat.notch == tip
      and old @activity is :flying(was)
      and is_within_limits(was.pouch.after(1), @slings[@stop].motion(@card_seat))
  }

  @now += 1
  @slings = turned(@slings)
  match @activity {
    :flying(flight) =>
      return @fly(Flight { ..flight, pouch: flight.pouch.after(1), age: flight.age + 1 })
    :towing(tow) if tow.ticks_done + 1 < tow_ticks => {
      @activity = :towing(Tow { ..tow, ticks_done: tow.ticks_done + 1 })
    }
    :towing(_) => @activity = :aiming_card
    :aiming_card | :delivered => {}
  }

  none
}

fn turned(slings: [Sling; 6]) -> [Sling; 6] {
  claim every stop in 0..6 { result[stop] == slings[stop].after(1) }

  arrays.map(slings, turning => turning.after(1))
}

// The age at which a pouch that wasn't caught is given up. It sails on a little, to be seen
// missing.
pub fn Flight.lost_age(self) -> Size { (@meeting?.ticks else (2 * ticks_per_day)) + 60 }

// The forecast only proposes the instant and the arm. The catch is judged by where they really are.
fn Line.fly(edit self, flight: Flight) -> Event? {
  require @stop < last_stop

  if flight.meeting is some(planned) and planned.ticks == flight.age {
    seat = Seat { arm: planned.arm, notch: tip }
    gap = Gap.between(flight.pouch, @slings[@stop + 1].motion(seat))
    if gap.allows_catch() {
      (@stop, @card_seat) = (@stop + 1, seat)
      @activity = if @stop == last_stop { :delivered } else { :aiming_card }
      return :caught(gap)
    }
  }

  if flight.age < flight.lost_age() {
    @activity = :flying(flight)
    return none
  }

  @activity = :towing(Tow { from: flight.pouch.position, ticks_done: 0 })
  :missed(flight.meeting?.gap)
}
