// When a tip catches a pouch, and the forecast of how near a flight comes to that.
import ./sling { Arm, Seat, Sling, tip }
import ./space { Motion, Vector, meters_per_km, ticks_per_day }

// The limits of a catch, which the screen shows.
pub const catch_km = 250
pub const catch_km_per_day = 400

// A pouch that has drifted for this long is out of reach.
pub const longest_flight = 30 * ticks_per_day

// How far a pouch is from a tip, and how fast it moves as seen from there.
pub data Gap { km: Int, km_per_day: Int }

pub fn Gap.between(pouch: Motion, catcher: Motion) -> Gap {
  claim result.allows_catch() == is_within_limits(pouch, catcher)

  Gap {
    km: pouch.position.minus(catcher.position).km(),
    km_per_day: pouch.velocity.minus(catcher.velocity).km_per_day(),
  }
}

pub fn Gap.allows_catch(self) -> Bool { @km <= catch_km and @km_per_day <= catch_km_per_day }

// The rule of a catch in exact terms, with no roots and no rounding. The limits are in meters and
// meters a tick, and are written out so that a slip in a constant can't change the rule with it.
pub spec fn is_within_limits(pouch: Motion, catcher: Motion) -> Bool {
  are_within(pouch.position, catcher.position, 250_000)
    and are_within(pouch.velocity, catcher.velocity, 4000)
}

spec fn are_within(a: Vector, b: Vector, limit: Int) -> Bool {
  (a.x - b.x) * (a.x - b.x) + (a.y - b.y) * (a.y - b.y) <= limit * limit
}

// The worse of the two readings, as a percentage of its limit. Up to 100 is a catch.
pub fn Gap.strain(self) -> Int {
  claim (result <= 100) == @allows_catch()

  max((100 * @km).ceil_div(catch_km), (100 * @km_per_day).ceil_div(catch_km_per_day))
}

// The gentler the catch, the more stars.
pub fn Gap.stars(self) -> Size {
  claim result == if @is_within_quarters(2) { 3 } else if @is_within_quarters(3) { 2 } else { 1 }

  if @strain() <= 50 { 3 } else if @strain() <= 75 { 2 } else { 1 }
}

// Both readings are within this many quarters of their limits.
pub spec fn Gap.is_within_quarters(self, quarters: Int) -> Bool {
  4 * @km <= quarters * 250 and 4 * @km_per_day <= quarters * 400
}

// An instant of a flight, counted from its release, and the gap to one tip at that instant.
pub data Meeting { ticks: Size, arm: Arm, gap: Gap }

// Once the pouch and the catcher have both moved on by `ticks`, they have this meeting's gap.
pub spec fn Meeting.is_due(self, ticks: Int, pouch: Motion, catcher: Sling) -> Bool {
  every pouch_then: Motion, catcher_then: Sling {
    if pouch_then.is_after(pouch, ticks) and catcher_then.is_after(catcher, ticks) {
      @gap == Gap.between(pouch_then, catcher_then.motion(Seat { arm: @arm, notch: tip }))
    }
  }
}

// Whether the thrower is fast enough for a pouch to get near the catcher's tip in time.
pub fn can_reach(thrower: Sling, catcher: Sling) -> Bool {
  // A pouch leaves at right angles to its arm. Its speed is rounded, so this errs toward hope.
  flight_km = (thrower.km_per_day(tip) + 2) * longest_flight / ticks_per_day
  farthest_km = Vector { x: thrower.planet.arm_km, y: flight_km }.length()
  hubs_km = (catcher.planet.hub_km - thrower.planet.hub_km).abs()
  farthest_km >= hubs_km - catcher.planet.arm_km - catch_km
}

// A flight that stays this far outside a tip's circle isn't even a near miss.
const near_miss_km = 2 * catch_km

// Returns the instant at which a pouch that's let go now comes closest to being caught by one of
// these arms, or none if it goes wide.
pub fn best_meeting(pouch: Motion, catcher: Sling, arms: [Arm]) -> Meeting? {
  // The gap is the one that there will really be at that instant.
  claim if result is some(best) {
    best.ticks > 0 and arms.has(best.arm) and best.is_due(best.ticks, pouch, catcher)
  }

  reach = (catcher.planet.arm_km + near_miss_km) * meters_per_km
  (first, last) = try ticks_abreast(pouch, catcher.planet.hub().x, reach)
  (entry_y, exit_y) = (pouch.after(first).position.y, pouch.after(last).position.y)
  if min(entry_y, exit_y) > reach or max(entry_y, exit_y) < -reach { return none }

  var best: Meeting? = none
  for ticks in first..last + 1 {
    for arm in arms {
      gap = Gap.between(pouch.after(ticks), catcher.after(ticks).motion(Seat { arm, notch: tip }))
      if best is some(so_far) and so_far.gap.strain() <= gap.strain() { continue }
      best = Meeting { ticks, arm, gap }
    }
  }

  best
}

// Returns the first and last ticks at which a pouch is within `reach` of `x`. A pouch can't be
// caught in the tick that it's let go.
fn ticks_abreast(pouch: Motion, x: Int, reach: Int) -> (Size, Size)? {
  distance = (x - pouch.position.x).abs()
  closing_speed = pouch.velocity.x * (x - pouch.position.x).sign()
  if closing_speed <= 0 { return none }

  first = max((distance - reach).ceil_div(closing_speed), 1)
  last = min((distance + reach) / closing_speed, longest_flight)
  if first <= last { (first, last) } else { none }
}
