import math
import ./controls { Controls, watch_flight }

const outer_notches: List<Notch> = [14, 15, 16, 17, 18, 19, 20]

fn Line.spins(self) -> List<Int> { @slings.map(each_sling => Int(each_sling.spin)) }

fn Line.throw_and_watch(edit self) -> Event {
  @release()
  watch_flight(edit self)
}

test "a card goes to Neptune as forecast, and drains each sling that throws it" {
  var line = Line.new(each(0..3))
  for stop in 0..last_stop {
    forecast = line.wait_for_catch(outer_notches)
    (thrown_at, spins) = (line.now, line.spins())
    expect line.throw_and_watch() == :caught(:card, forecast.gap)
    expect line.stop == stop + 1 and line.now == thrown_at + forecast.ticks
    for other, spin in line.spins() {
      expect if other == stop { spin < spins[other] } else { spin == spins[other] }
    }
  }

  expect line.activity is :delivered and line.aim() is none
}

test "a missed card is towed back to its seat, and the spin stays lost" {
  var line = Line.new(1)
  line.slide_to(5)
  expect line.throw_and_watch() is :missed(:card, _)

  for _ in 1..4 * ticks_per_day { _ = line.tick() }
  expect line.activity is :towing(_)
  _ = line.tick()
  expect line.aim()?.seat == Seat { arm: :first, notch: 5 } and line.stop == 0
  expect line.slings[0].spin == 15_397
}

test "the pouch stops at either end of the arm" {
  var line = Line.new(1)
  for _ in 0..30 { line.slide(:toward_tip) }
  expect line.card_seat.notch == tip
  for _ in 0..30 { line.slide(:toward_hub) }
  expect line.card_seat.notch == 1
}

test "a pouch in flight can't be steered or thrown again" {
  var line = Line.new(1)
  line.release()
  before = copy line
  line.slide(:toward_tip)
  line.release()
  expect line == before
}

// Returns a line whose first card has drained Earth's sling, with a second card waiting there.
fn line_with_second_card(seed: Int) -> Line {
  var line = Line.new(seed)
  _ = line.wait_for_catch(outer_notches)
  _ = line.throw_and_watch()
  line.post_card()
  line
}

test "a parcel is caught by the free arm, winds that sling, and is reeled in" {
  var line = line_with_second_card(each(0..3))
  expect line.slings[0].spin < Planet.earth.full_spin
  line.switch_pouch()
  forecast = line.wait_for_catch(outer_notches)
  expect line.throw_and_watch() == :caught(:parcel, forecast.gap)
  expect line.slings[0].spin == Planet.earth.full_spin
  expect line.slings[1].spin < Planet.mars.full_spin
  expect line.riders().map(rider => (rider.stop, rider.seat.arm)) == [(0, :first), (0, :second)]

  for _ in 0..tip * ticks_to_reel_a_notch { _ = line.tick() }
  expect line.riders().size == 1 and line.aim()?.cargo == :card
}

test "the arm that holds the card doesn't catch a parcel that meets its tip" {
  var line = line_with_second_card(1)
  line.switch_pouch()
  forecast = line.wait_for_catch(outer_notches)
  line.release()
  line.card_seat.arm = forecast.arm
  spins = line.spins()
  while line.activity is :flying(_) { expect line.tick() is none | some(:missed(:parcel, _)) }
  expect line.spins() == spins
}

test "a missed parcel winds nothing, and there's no other until the next card" {
  var line = line_with_second_card(1)
  drained = line.slings[0].spin
  line.switch_pouch()
  line.slide_to(2)
  expect line.throw_and_watch() is :missed(:parcel, _) and line.slings[0].spin == drained

  line.switch_pouch()
  expect line.aim()?.cargo == :card
  line.post_card()
  line.switch_pouch()
  expect line.aim()?.cargo == :parcel
}

test "a parcel that's put back is still there to throw" {
  var line = Line.new(1)
  before = copy line
  line.switch_pouch()
  line.slide(:toward_tip)
  expect line.riders()[1]
    == Rider { cargo: :parcel, stop: 1, seat: Seat { arm: :first, notch: 15 } }
  line.switch_pouch()
  expect line == before
}

test "each sling has a parcel for each card, and no throw uses up another sling's" {
  var line = Line.new(1)
  for stop in 0..last_stop {
    expect line.has_parcel[stop..last_stop].all(is_waiting => is_waiting)
    line.switch_pouch()
    expect line.aim()?.thrower.planet == Planet.all[stop + 1]
    line.slide_to(1)
    expect line.throw_and_watch() is :missed(:parcel, _) and not line.has_parcel[stop]
    _ = line.wait_for_catch(outer_notches)
    expect line.throw_and_watch() is :caught(:card, _)
  }

  line.post_card()
  expect line.has_parcel == [true, true, true, true, true, false]
}

// A slow model of a throw, from the rules alone. It's in floats, km and days, and shares none of
// the game's geometry. Returns a seat's x and y, and then its velocity's.
fn modeled_seat(turning: Sling, seat: Seat, ticks: Int) -> [F64; 4] {
  rate = F64(turning.spin) / 10_000.0
  start = F64(turning.angle) / 1e6 + if seat.arm is :second { math.pi } else { 0.0 }
  angle = start + rate * F64(ticks) / 100.0
  radius = F64(turning.planet.arm_km * seat.notch) / 20.0
  (x, y) = (radius * angle.sin(), radius * angle.cos())
  [F64(turning.planet.hub_km) + x, y, rate * y, -rate * x]
}

// Returns the larger of the two readings as a share of its limit, at the gentlest tick in 30 days.
fn modeled_strain(thrower: Sling, seat: Seat, catcher: Sling, arms: [Arm]) -> F64 {
  [x, y, speed_x, speed_y] = modeled_seat(thrower, seat, 0)
  var least = F64.infinity()
  for ticks in 1..=3000 {
    days = F64(ticks) / 100.0
    if (x + speed_x * days - F64(catcher.planet.hub_km)).abs() > 2000.0 { continue }
    for arm in arms {
      end = modeled_seat(catcher, Seat { arm, notch: 20 }, ticks)
      distance = (x + speed_x * days - end[0]).hypot(y + speed_y * days - end[1])
      difference = (speed_x - end[2]).hypot(speed_y - end[3])
      least = min(least, max(distance / 250.0, difference / 400.0))
    }
  }

  least
}

// Returns a full sling at this angle, after this many throws from its tip.
fn worn(planet: Planet, angle: Int, throws: Int) -> Sling {
  var result = Sling.new(planet, angle.floor_mod(full_turn))
  for _ in 0..throws { _ = result.throw(:card, Seat { arm: :first, notch: tip }) }
  result
}

test "a throw is caught, at its gentlest, if a model says so, on every leg and however worn" {
  set_time_limit(120s)
  (stop, cargo) = (each(0..last_stop), each(Cargo.all))
  var rng = random.new(stop), catches = 0, misses = 0
  for _ in 0..200 {
    var line = Line { ..Line.new(0), stop }
    (from, to) = if cargo is :card { (stop, stop + 1) } else { (stop + 1, stop) }
    line.card_seat.arm = Arm.all[rng.below(2)]
    if cargo is :parcel { line.switch_pouch() }
    line.slide_to(12 + rng.below(9))
    seat = line.aim()?.seat else panic("a pouch is being aimed")

    // The pouch is let go at about the top of its circle, or for a parcel the bottom.
    upright = if (cargo is :card) == (seat.arm is :first) { 0 } else { full_turn / 2 }
    wear = rng.below(11)
    line.slings[from] = worn(Planet.all[from], upright + rng.below(200_000) - 100_000, wear)
    line.slings[to] = worn(Planet.all[to], rng.below(full_turn), wear + rng.below(2))

    arms = Arm.all.filter(arm => cargo is :card or arm != line.card_seat.arm)
    strain = modeled_strain(line.slings[from], seat, line.slings[to], arms)

    // The game rounds a velocity to a meter a tick, which adds up to 4.3 km in 30 days. It also
    // rounds each reading up, and ranks instants by whole percents.
    if line.throw_and_watch() is :caught(_, gap) {
      expect strain < 1.02 and (F64(gap.strain()) / 100.0 - strain).abs() < 0.035
      catches += 1
    } else {
      expect strain > 0.98
      misses += 1
    }
  }

  expect catches > 0 and misses > 0
}

test "a line is possible all through a catch, a tow and a lost parcel, however worn" {
  set_time_limit(120s)
  var line = line_with_second_card(1)
  if each(false, true) { line.switch_pouch() }
  match each(0..4) {
    0 => _ = line.wait_for_catch(outer_notches)
    1 => line.slide_to(1)
    2 => line.slide_to(tip)
    else => line.slings[0] = worn(:earth, 0, 60)  // It has stopped.
  }

  line.release()
  var was = copy line
  while not line.is_aiming() {
    // A check replays the flight, so this looks at some ticks, and on both sides of each event.
    if line.now % 23 == 0 or not (line.activity is :flying(_)) { expect line.is_possible(2) }
    was = line
    if line.tick() is not none { expect was.is_possible(2) }
  }

  expect line.is_possible(2)
}

test "a flight that no throw could have led to is impossible" {
  var line = line_with_second_card(1)
  if each(false, true) { line.switch_pouch() }
  best = line.wait_for_catch(outer_notches)
  line.release()
  for _ in 0..100 { _ = line.tick() }
  expect line.is_possible(2)

  :flying(flight) = edit line.activity else panic("it's still flying")
  match each(0..7) {
    0 => flight.pouch.position.x += 1
    1 => flight.pouch.velocity.y = Int.max_value()
    2 => flight.age += 1
    3 => flight.age = 1 << 56
    4 => flight.meeting = none
    5 => flight.meeting = Meeting { ..best, gap: Gap { km: 0, km_per_day: 0 } }
    else => for edit turning in line.slings { turning = Sling.new(turning.planet, turning.angle) }
  }

  expect not line.is_possible(2)
}

test "a card can't have moved to the arm that a parcel is going to be caught by" {
  var line = line_with_second_card(1)
  if each(false, true) { line.swap_arm() }
  line.switch_pouch()
  forecast = line.wait_for_catch(outer_notches)
  line.release()
  expect line.is_possible(2)
  line.card_seat.arm = forecast.arm
  expect not line.is_possible(2)
}

// From notch 20, the parcel goes wide at tick 492, and just misses at 1320. At 1326 it's on course
// for the tip of the arm that holds the card.
test "an older save's card may have swapped behind any kind of miss, which it still is" {
  var line = Line.new(1)
  line.slide_to(16)
  line.wait_until(118)
  expect line.throw_and_watch() is :caught(:card, _)
  line.switch_pouch()
  line.slide_to(tip)
  (tick, swaps_first) = each((492, false), (1320, true), (1326, false))
  if swaps_first { line.swap_arm() }
  line.wait_until(tick)
  line.release()

  var unswapped = copy line, event: Event? = none
  line.card_seat.arm = line.card_seat.arm.opposite()
  while line.is_parcel_flying() {
    if line.now % 20 == 0 { expect line.is_possible(1) }
    event = line.tick()
    expect event == unswapped.tick()
  }

  expect event is some(:missed(:parcel, _)) and line.after_swap() == unswapped
}

test "a spare parcel, an endless tow and the end of time are impossible" {
  var line = Line.new(1)
  expect line.is_possible(1)
  match each(0..7) {
    0 => line.parcels_caught[0] = 1
    1 => line.has_parcel[last_stop] = true
    2 => line.has_parcel[1] = false
    3 => line.activity = :reeling(Seat { arm: :second, notch: tip })
    4 => line.activity = :towing(Tow { from: Vector { x: 0, y: 0 }, ticks_done: tow_ticks })
    5 => line.activity = :towing(Tow { from: Vector { x: Int.min_value(), y: 0 }, ticks_done: 0 })
    else => line.now = 1 << 56
  }

  expect not line.is_possible(1)
}
