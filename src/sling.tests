const first_tip = Seat { arm: :first, notch: tip }

test "an upright arm moves outward, and the opposite arm moves inward" {
  mars = Sling.new(:mars, 0)
  expect mars.position(first_tip) == Vector { x: 5_400_000, y: 900_000 }
  expect mars.velocity(first_tip) == Vector { x: 16_920, y: 0 }

  halfway_down = Seat { arm: :second, notch: 10 }
  expect mars.position(halfway_down) == Vector { x: 5_400_000, y: -450_000 }
  expect mars.velocity(halfway_down) == Vector { x: -8460, y: 0 }
}

// This measures the velocity from the positions alone, so it doesn't share the formula.
test "a seat's velocity is the rate at which it's seen to move" (sling: Sling, seat: Seat) {
  (start, end) = (sling.position(seat), sling.after(2).position(seat))
  velocity = sling.after(1).velocity(seat)

  // The chord is up to 2 m a tick shorter than the arc, and both sides are rounded.
  expect ((end.x - start.x) / 2 - velocity.x).abs() <= 3
  expect ((end.y - start.y) / 2 - velocity.y).abs() <= 3
}
