import ./sling { Planet }
import ./space { Angle, full_turn }

fn gap_to_still_tip(x: Int, y: Int, speed_x: Int, speed_y: Int) -> (Int, Int, Bool) {
  zero = Vector { x: 0, y: 0 }
  pouch = Motion { position: Vector { x, y }, velocity: Vector { x: speed_x, y: speed_y } }
  gap = Gap.between(pouch, Motion { position: zero, velocity: zero })
  (gap.km, gap.km_per_day, gap.allows_catch())
}

// A meter over a limit is a miss, and it reads as over the limit too.
test gap_to_still_tip {
  0, 0, 0, 0                    => (0, 0, true)
  150_000, -200_000, 2400, 3200 => (250, 400, true)
  250_000, 1, 0, 0              => (251, 0, false)
  0, 0, -4000, 1                => (0, 401, false)
}

// Returns a pouch that reaches the top of Mars's circle in 300 ticks, if `height_km` is 900.
fn level_flight(height_km: Int, speed: Int) -> Motion {
  position = Vector { x: Planet.mars.hub().x - 300 * speed, y: height_km * 1000 }
  Motion { position, velocity: Vector { x: speed, y: 0 } }
}

// Its first arm is upright in 300 ticks, and its tip moves at 16,920 m a tick.
const timely_mars = Sling.new(:mars, full_turn - 300 * Planet.mars.full_spin)

test "a pouch that arrives with the tip, at its speed, meets it exactly" {
  expect best_meeting(level_flight(900, 16_920), timely_mars, Arm.all)
    == Meeting { ticks: 300, arm: :first, gap: Gap { km: 0, km_per_day: 0 } }
}

test "a pouch isn't caught if it's too high, too slow or on the wrong side" {
  (height_km, speed) = each((1151, 16_920), (900, 12_919), (-900, 16_920))
  meeting = best_meeting(level_flight(height_km, speed), timely_mars, Arm.all)
  expect meeting is some(near) and not near.gap.allows_catch()
}

test "an arm that isn't offered doesn't catch" {
  meeting = best_meeting(level_flight(900, 16_920), timely_mars, [:second])
  expect meeting is some(near) and not near.gap.allows_catch()
}

test "a pouch that goes wide, away or nowhere has no meeting" {
  speed = each(16_920, -16_920, 0)
  pouch = Motion { position: Vector { x: 0, y: 1_500_000 }, velocity: Vector { x: speed, y: 0 } }
  expect best_meeting(pouch, timely_mars, Arm.all) is none
}

// The rule as the spec words it, tried at every tick of the flight.
fn is_ever_within_limits(pouch: Motion, catcher: Sling) -> Bool {
  for ticks in 0..=3000 {
    for arm in Arm.all {
      end = catcher.after(ticks).motion(Seat { arm, notch: tip })
      x = pouch.position.x + pouch.velocity.x * ticks - end.position.x
      y = pouch.position.y + pouch.velocity.y * ticks - end.position.y
      (speed_x, speed_y) = (pouch.velocity.x - end.velocity.x, pouch.velocity.y - end.velocity.y)
      if x * x + y * y <= 250_000.pow(2) and speed_x.pow(2) + speed_y.pow(2) <= 4000.pow(2) {
        return true
      }
    }
  }

  false
}

test "the forecast finds a catch exactly when some tick of the flight allows one" {
  (thrower, catcher, aim) = each((Planet.earth, Planet.mars, 0), (:mars, :earth, full_turn / 2))
  var catches = 0
  for phase in 0..5 {
    for notch in 15..=tip {
      for swing in -4..=5 {
        angle: Angle = (aim + swing * 20_000).floor_mod(full_turn)
        pouch = Sling.new(thrower, angle).motion(Seat { arm: :first, notch })
        target = Sling.new(catcher, phase * 600_000)
        is_caught = best_meeting(pouch, target, Arm.all) is some(best) and best.gap.allows_catch()
        expect is_caught == is_ever_within_limits(pouch, target)
        if is_caught { catches += 1 }
      }
    }
  }

  expect catches > 10
}

test "a pouch is caught on the last tick of 30 days, and no later" {
  (arrival, is_caught) = each((3000, true), (3001, false))
  var still = Sling.new(:mars, 0)
  while still.spin > 0 { _ = still.throw(:card, Seat { arm: :first, notch: tip }) }

  // It comes within 250 km of the upright tip at just that tick.
  position = Vector { x: 5_150_000 - 1000 * arrival, y: 900_000 }
  best = best_meeting(Motion { position, velocity: Vector { x: 1000, y: 0 } }, still, Arm.all)
  expect best?.gap.allows_catch() == is_caught
}

// The game tells the player to give up on the strength of this, so it's tried at its very edge.
test "the fastest sling that's said not to reach its neighbor falls just short, on every leg" {
  inner = each(0..5)
  (from, to) = each((inner, inner + 1), (inner + 1, inner))
  var thrower = Sling.new(Planet.all[from], 0), nearest_km = Int.max_value()
  catcher = Sling.new(Planet.all[to], 0)
  while can_reach(thrower, catcher) { _ = thrower.throw(:card, Seat { arm: :first, notch: 1 }) }
  for wait in 0..=full_turn / thrower.spin {
    pouch = thrower.after(wait).motion(Seat { arm: :first, notch: tip }).after(3000)
    nearest_km = min(nearest_km, pouch.position.minus(catcher.planet.hub()).km())
  }

  expect 250 < nearest_km - catcher.planet.arm_km < 320
}
