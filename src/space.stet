// Places, velocities and time, in whole numbers so that a forecast can repeat a flight exactly.
//
// Space is flat and has no gravity. x points away from the Sun, and y points up the screen.

pub const ticks_per_day = 100
pub const meters_per_km = 1000

// A position in meters, or a velocity in meters per tick.
pub data Vector { x: Int, y: Int }

pub fn Vector.plus(self, other: Vector) -> Vector { Vector { x: @x + other.x, y: @y + other.y } }

pub fn Vector.minus(self, other: Vector) -> Vector { Vector { x: @x - other.x, y: @y - other.y } }

pub fn Vector.times(self, factor: Int) -> Vector { Vector { x: @x * factor, y: @y * factor } }

// Returns the length, rounded up.
pub fn Vector.length(self) -> Int {
  claim result >= 0 and @x * @x + @y * @y <= result * result
  claim result == 0 or (result - 1) * (result - 1) < @x * @x + @y * @y

  squared = @x * @x + @y * @y
  root = squared.isqrt()
  if root * root < squared { root + 1 } else { root }
}

// These two give a length and a speed in the screen's units. They round up, so that a reading is
// within a limit exactly when the true value is.
pub fn Vector.km(self) -> Int { @length().ceil_div(meters_per_km) }

pub fn Vector.km_per_day(self) -> Int { (@length() * ticks_per_day).ceil_div(meters_per_km) }

// Something that moves in a straight line, or the motion of a seat at one instant.
pub data Motion { position: Vector, velocity: Vector }

pub fn Motion.after(self, ticks: Size) -> Motion {
  claim result.is_after(self, ticks)

  Motion { position: @position.plus(@velocity.times(ticks)), velocity: @velocity }
}

// This is `start`, once it has flown straight for this many ticks.
pub spec fn Motion.is_after(self, start: Motion, ticks: Int) -> Bool {
  @velocity == start.velocity
    and @position.x == start.position.x + start.velocity.x * ticks
    and @position.y == start.position.y + start.velocity.y * ticks
}

// Angles are in millionths of a radian, clockwise from straight up.
pub const radian = 1_000_000
pub const full_turn = 6_283_185

pub type Angle = Int where 0 <= it < full_turn

// Returns the vector of this length that points at this angle, to the nearest meter.
pub fn pointing(angle: Angle, length: Int) -> Vector {
  radians = F64(angle) / F64(radian)
  Vector { x: nearest(F64(length) * radians.sin()), y: nearest(F64(length) * radians.cos()) }
}

fn nearest(meters: F64) -> Int {
  meters.round().to_int() else panic("a length is out of range")
}

test pointing {
  0, 1000                 => Vector { x: 0, y: 1000 }
  full_turn / 4, 1000     => Vector { x: 1000, y: 0 }
  full_turn / 2, 1000     => Vector { x: 0, y: -1000 }
  full_turn * 7 / 8, 1000 => Vector { x: -707, y: 707 }
}
