// Places, velocities and time, in whole numbers so that a forecast can repeat a flight exactly.
//
// Space is flat and has no gravity. x points away from the Sun, and y points up the screen.

pub const ticks_per_day = 100
pub const meters_per_km = 1000

// A position in meters, or a velocity in meters per tick.
pub data Vector { x: Int, y: Int }

pub fn Vector.plus(self, other: Vector) -> Vector { Vector { x: @x + other.x, y: @y + other.y } }

pub fn Vector.times(self, factor: Int) -> Vector { Vector { x: @x * factor, y: @y * factor } }

// Angles are in millionths of a radian, clockwise from straight up.
pub const radian = 1_000_000
pub const full_turn = 6_283_185

pub type Angle = Int where 0 <= it < full_turn

// Returns the vector of this length that points at this angle, to the nearest meter.
pub fn pointing(angle: Angle, length: Int) -> Vector {
  radians = F64(angle) / F64(radian)
  Vector { x: nearest(F64(length) * radians.sin()), y: nearest(F64(length) * radians.cos()) }
}

fn nearest(meters: F64) -> Int {
  meters.round().to_int() else panic("a length is out of range")
}

test pointing {
  0, 1000                 => Vector { x: 0, y: 1000 }
  full_turn / 4, 1000     => Vector { x: 1000, y: 0 }
  full_turn / 2, 1000     => Vector { x: 0, y: -1000 }
  full_turn * 7 / 8, 1000 => Vector { x: -707, y: 707 }
}
