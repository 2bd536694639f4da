import math

const first_tip = Seat { arm: :first, notch: tip }

test "an upright arm moves outward, and the opposite arm moves inward" {
  mars = Sling.new(:mars, 0)
  expect mars.motion(first_tip).position == Vector { x: 5_400_000, y: 900_000 }
  expect mars.motion(first_tip).velocity == Vector { x: 16_920, y: 0 }

  halfway_down = Seat { arm: :second, notch: 10 }
  expect mars.motion(halfway_down).position == Vector { x: 5_400_000, y: -450_000 }
  expect mars.motion(halfway_down).velocity == Vector { x: -8460, y: 0 }
}

// This measures the velocity from the positions alone, so it doesn't share the formula.
test "a seat's velocity is the rate at which it's seen to move" (sling: Sling, seat: Seat) {
  (start, end) = (sling.motion(seat).position, sling.after(2).motion(seat).position)
  velocity = sling.after(1).motion(seat).velocity

  // The chord is up to 2 m a tick shorter than the arc, and both sides are rounded.
  expect ((end.x - start.x) / 2 - velocity.x).abs() <= 3
  expect ((end.y - start.y) / 2 - velocity.y).abs() <= 3
}

test "a seat is on its arm, a twentieth of the way out for each notch" (sling: Sling, seat: Seat) {
  offset = sling.motion(seat).position.minus(sling.planet.hub())
  meters = F64(sling.planet.arm_km * 50 * seat.notch)
  radians = F64(sling.angle) / 1e6 + if seat.arm is :second { math.pi } else { 0.0 }
  expect (F64(offset.x) - meters * radians.sin()).abs() < 0.501
  expect (F64(offset.y) - meters * radians.cos()).abs() < 0.501
}

test "a throw leaves at the speed from before the drain, and costs more from farther out" {
  var from_tip = Sling.new(:mars, 0), from_halfway = Sling.new(:mars, 0)
  expect from_tip.throw(:card, first_tip).velocity == Vector { x: 16_920, y: 0 }
  expect from_halfway.throw(:card, Seat { ..first_tip, notch: 10 }).velocity
    == Vector { x: 8460, y: 0 }
  expect from_tip.spin == 15_040 and from_halfway.spin == 17_860
}

test "a throw's cost falls with the square of its notch, and is rounded up" {
  (cargo, planet) = (each(Cargo.all), each(Planet.all))
  at_tip = if cargo is :card { 200 } else if planet is :neptune { 5 } else { 30 }
  for notch in 1..=tip {
    var thrower = Sling.new(planet, 0)
    per_mille = thrower.drain_per_mille(cargo, notch)
    expect 400 * (per_mille - 1) < at_tip * notch * notch <= 400 * per_mille
    _ = thrower.throw(cargo, Seat { arm: :second, notch })
    expect thrower.spin == planet.full_spin * (1000 - per_mille) / 1000
  }
}

test "a parcel winds a sling by 40% of full spin, and never past it" {
  var mars = Sling { planet: :mars, angle: 0, spin: 10_000 }
  mars.wind()
  expect mars.spin == 17_520
  mars.wind()
  expect mars.spin == 18_800
}

test "a parcel costs little to throw, and least from Neptune" {
  var uranus = Sling.new(:uranus, 0), neptune = Sling.new(:neptune, 0)
  _ = uranus.throw(:parcel, first_tip)
  _ = neptune.throw(:parcel, first_tip)
  expect uranus.spin == 11_931 and neptune.spin == 13_830
}

test "a throw can be traced back to the spin that it had, whatever that was" {
  set_time_limit(120s)
  (planet, cargo) =
    each((Planet.mars, Cargo.card), (Planet.mars, Cargo.parcel), (Planet.neptune, Cargo.parcel))
  for spin in 0..=planet.full_spin {
    for notch in 1..=tip {
      start = Sling { planet, angle: 5, spin }
      var drained = copy start
      _ = drained.throw(cargo, Seat { arm: :first, notch })
      expect drained.after(700).before(700).before_throw(cargo, notch).has(start)
    }
  }
}
