// A sling is a cable that spins clockwise about a fixed hub, which divides it into two arms.
import json { Json }
import ./space { Angle, Motion, Vector, full_turn, meters_per_km, radian, ticks_per_day }

// Neighbors have arms of different lengths, so that they turn at different rates and every pass
// finds the next tip somewhere new. Full spin falls off outward, which leaves room to slide the
// card in and still match the next tip.
pub table Planet | title: Str | hub_km: Int | arm_km: Int | full_spin: Spin {
  earth          | "Earth"    | 0           | 1150        | 15_600
  mars           | "Mars"     | 5400        | 900         | 18_800
  jupiter        | "Jupiter"  | 10_800      | 1150        | 13_900
  saturn         | "Saturn"   | 16_200      | 900         | 16_700
  uranus         | "Uranus"   | 21_600      | 1150        | 12_300
  neptune        | "Neptune"  | 27_000      | 900         | 13_900
}

pub fn Planet.hub(self) -> Vector { Vector { x: @hub_km * meters_per_km, y: 0 } }

// The angle that a sling turns through in one tick.
pub type Spin = Int where 0 <= it <= 20_000

pub type Arm = first | second

pub fn Arm.opposite(self) -> Arm {
  if self is :first { :second } else { :first }
}

// An arm has evenly spaced notches, from the one beside the hub to the tip.
pub const tip = 20
pub type Notch = Int where 1 <= it <= tip

// A place on a sling where a pouch can ride.
pub data Seat { arm: Arm, notch: Notch }

pub type Sling { pub readonly planet: Planet, pub readonly angle: Angle, pub readonly spin: Spin }
  claim @spin <= @planet.full_spin

pub Sling is Json

pub fn Sling.new(planet: Planet, angle: Angle) -> Sling {
  Sling { planet, angle, spin: planet.full_spin }
}

// Returns the sling as it will be after this many ticks, if nothing is thrown or caught.
pub fn Sling.after(self, ticks: Size) -> Sling {
  claim result.is_after(self, ticks)

  Sling { ..self, angle: (@angle + @spin * ticks) % full_turn }
}

// Returns the sling as it was this many ticks ago, if nothing has been thrown or caught since.
pub fn Sling.before(self, ticks: Size) -> Sling {
  Sling { ..self, angle: (@angle - @spin * ticks).floor_mod(full_turn) }
}

// This is `start`, once it has turned at its spin for this many ticks.
pub spec fn Sling.is_after(self, start: Sling, ticks: Int) -> Bool {
  @planet == start.planet
    and @spin == start.spin
    and @angle == (start.angle + start.spin * ticks) % full_turn
}

pub proof fn turns_add_up(start: Sling, first: Size, second: Size, both: Size) {
  require both == first + second

  claim start.after(first).after(second) == start.after(both)
}

// Returns where a seat is, as seen from the hub.
fn Sling.offset(self, seat: Seat) -> Vector {
  along_first = space.pointing(@angle, @planet.arm_km * meters_per_km * seat.notch / tip)
  match seat.arm {
    :first => along_first
    :second => along_first.times(-1)
  }
}

// A seat moves at right angles to its arm, at the spin times its distance from the hub.
pub fn Sling.motion(self, seat: Seat) -> Motion {
  // That holds for the position that's returned, to within the rounding to a meter a tick.
  claim (result.velocity.x * radian - @spin * (result.position.y - @planet.hub().y)).abs() < radian
  claim (result.velocity.y * radian + @spin * (result.position.x - @planet.hub().x)).abs() < radian

  offset = @offset(seat)
  Motion {
    position: @planet.hub().plus(offset),
    velocity: Vector { x: offset.y * @spin / radian, y: -offset.x * @spin / radian },
  }
}

// The speed of a notch, to the km a day below.
pub fn Sling.km_per_day(self, notch: Notch) -> Int {
  @spin * @planet.arm_km * notch * ticks_per_day / (tip * radian)
}

// A card is thrown outward, and a parcel of return mail inward.
pub type Cargo = card | parcel

// Lets go of the pouch on this seat, and returns its motion. The pouch takes spin with it.
pub fn Sling.throw(edit self, cargo: Cargo, seat: Seat) -> Motion {
  claim result == (old self).motion(seat)
  claim @spin < old @spin or @spin == old @spin == 0
  claim @planet == old @planet and @angle == old @angle

  thrown = @motion(seat)
  @spin -= (@spin * @drain_per_mille(cargo, seat.notch)).ceil_div(1000)
  thrown
}

// Returns the slings that such a throw might have drained to this one. A drain is rounded, so there
// can be two.
pub fn Sling.before_throw(self, cargo: Cargo, notch: Notch) -> List<Sling> {
  least = (@spin * 1000).ceil_div(1000 - @drain_per_mille(cargo, notch))
  var found = List<Sling>()
  for spin in least..=min(least + 1, @planet.full_spin) { found.push(Sling { ..self, spin }) }
  found
}

// The share of its spin that the sling loses by a throw, in thousandths. Like angular momentum, it
// grows with the square of the distance from the hub.
pub fn Sling.drain_per_mille(self, cargo: Cargo, notch: Notch) -> Int {
  (drain_at_tip(cargo, @planet) * notch * notch).ceil_div(tip * tip)
}

// No mail comes in to wind Neptune's sling, so it's built far heavier than the rest.
table drain_at_tip(cargo: Cargo, planet: Planet) -> Int {
  :card   | _        => 200
  :parcel | :neptune => 5
  :parcel | _        => 30
}

// What a parcel gives the sling that catches it, as a percentage of full spin.
pub const winding_percent = 40

pub fn Planet.winding(self) -> Int {
  claim result == @full_spin * 40 / 100

  @full_spin * winding_percent / 100
}

// Takes up a parcel's momentum, as far as full spin.
pub fn Sling.wind(edit self) {
  claim @spin == min(old @spin + @planet.winding(), @planet.full_spin)
  claim @planet == old @planet and @angle == old @angle

  @spin = min(@spin + @planet.winding(), @planet.full_spin)
}
