fn Line.spins(self) -> List<Int> { @slings.map(each_sling => Int(each_sling.spin)) }

fn Line.slide_to(edit self, notch: Notch) {
  for _ in 0..tip { @slide(:toward_hub) }
  for _ in 1..notch { @slide(:toward_tip) }
}

// Waits for the first throw from an outer notch that would be caught, and returns its forecast.
fn Line.line_up(edit self) -> Meeting {
  for _ in 0..60 * ticks_per_day {
    aim = @aim() else panic("nothing is being aimed")
    for notch in 14..=tip {
      if aim.forecast(notch, 0) is some(best) and best.gap.allows_catch() {
        @slide_to(notch)
        return best
      }
    }

    _ = @tick()
  }

  panic("no throw would be caught")
}

fn Line.throw_and_watch(edit self) -> Event {
  @release()
  loop {
    if @tick() is some(event) { return event }
  }
}

test "a card goes to Neptune as forecast, and drains each sling that throws it" {
  var line = Line.new(each(0..3))
  for stop in 0..last_stop {
    forecast = line.line_up()
    (thrown_at, spins) = (line.now, line.spins())
    expect line.throw_and_watch() == :caught(:card, forecast.gap)
    expect line.stop == stop + 1 and line.now == thrown_at + forecast.ticks
    for other, spin in line.spins() {
      expect if other == stop { spin < spins[other] } else { spin == spins[other] }
    }
  }

  expect line.activity is :delivered and line.aim() is none
}

test "a missed card is towed back to its seat, and the spin stays lost" {
  var line = Line.new(1)
  line.slide_to(5)
  expect line.throw_and_watch() is :missed(:card, _)

  for _ in 1..tow_ticks { _ = line.tick() }
  expect line.activity is :towing(_)
  _ = line.tick()
  expect line.aim()?.seat == Seat { arm: :first, notch: 5 } and line.stop == 0
  expect line.slings[0].spin == 15_397
}

test "the pouch stops at either end of the arm" {
  var line = Line.new(1)
  for _ in 0..30 { line.slide(:toward_tip) }
  expect line.card_seat.notch == tip
  for _ in 0..30 { line.slide(:toward_hub) }
  expect line.card_seat.notch == 1
}

test "a pouch in flight can't be steered or thrown again" {
  var line = Line.new(1)
  line.release()
  before = copy line
  line.slide(:toward_tip)
  line.release()
  expect line == before
}

// Returns a line whose first card has drained Earth's sling, with a second card waiting there.
fn line_with_second_card(seed: Int) -> Line {
  var line = Line.new(seed)
  _ = line.line_up()
  _ = line.throw_and_watch()
  line.post_card()
  line
}

test "a parcel is caught by the free arm, winds that sling, and is reeled in" {
  var line = line_with_second_card(each(0..3))
  expect line.slings[0].spin < Planet.earth.full_spin
  line.switch_pouch()
  forecast = line.line_up()
  expect line.throw_and_watch() == :caught(:parcel, forecast.gap)
  expect line.slings[0].spin == Planet.earth.full_spin
  expect line.slings[1].spin < Planet.mars.full_spin
  expect line.riders().map(rider => (rider.stop, rider.seat.arm)) == [(0, :first), (0, :second)]

  for _ in 0..tip * ticks_to_reel_a_notch { _ = line.tick() }
  expect line.riders().size == 1 and line.aim()?.cargo == :card
}

test "the arm that holds the card doesn't catch a parcel that meets its tip" {
  var line = line_with_second_card(1)
  line.switch_pouch()
  forecast = line.line_up()
  line.release()
  line.card_seat.arm = forecast.arm
  spins = line.spins()
  while line.activity is :flying(_) { expect line.tick() is none | some(:missed(:parcel, _)) }
  expect line.spins() == spins
}

test "a missed parcel winds nothing, and there's no other until the next card" {
  var line = line_with_second_card(1)
  drained = line.slings[0].spin
  line.switch_pouch()
  line.slide_to(2)
  expect line.throw_and_watch() is :missed(:parcel, _) and line.slings[0].spin == drained

  line.switch_pouch()
  expect line.aim()?.cargo == :card
  line.post_card()
  line.switch_pouch()
  expect line.aim()?.cargo == :parcel
}

test "a parcel that's put back is still there to throw" {
  var line = Line.new(1)
  before = copy line
  line.switch_pouch()
  line.slide(:toward_tip)
  expect line.riders()[1]
    == Rider { cargo: :parcel, stop: 1, seat: Seat { arm: :first, notch: 15 } }
  line.switch_pouch()
  expect line == before
}
