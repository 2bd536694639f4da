fn Line.spins(self) -> List<Int> { @slings.map(each_sling => Int(each_sling.spin)) }

fn Line.slide_to(edit self, notch: Notch) {
  for _ in 0..tip { @slide(:toward_hub) }
  for _ in 1..notch { @slide(:toward_tip) }
}

// Waits for the first throw from an outer notch that would be caught, and returns its forecast.
fn Line.line_up(edit self) -> Meeting {
  for _ in 0..60 * ticks_per_day {
    aim = @aim() else panic("nothing is being aimed")
    for notch in 14..=tip {
      if aim.forecast(notch, 0) is some(best) and best.gap.allows_catch() {
        @slide_to(notch)
        return best
      }
    }

    _ = @tick()
  }

  panic("no throw would be caught")
}

fn Line.throw_and_watch(edit self) -> Event {
  @release()
  loop {
    if @tick() is some(event) { return event }
  }
}

test "a card goes to Neptune as forecast, and drains each sling that throws it" {
  var line = Line.new(each(0..3))
  for stop in 0..last_stop {
    forecast = line.line_up()
    (thrown_at, spins) = (line.now, line.spins())
    expect line.throw_and_watch() == :caught(forecast.gap)
    expect line.stop == stop + 1 and line.now == thrown_at + forecast.ticks
    for other, spin in line.spins() {
      expect if other == stop { spin < spins[other] } else { spin == spins[other] }
    }
  }

  expect line.activity is :delivered and line.aim() is none
}

test "a missed card is towed back to its seat, and the spin stays lost" {
  var line = Line.new(1)
  line.slide_to(5)
  expect line.throw_and_watch() is :missed(_)

  for _ in 1..tow_ticks { _ = line.tick() }
  expect line.activity is :towing(_)
  _ = line.tick()
  expect line.aim()?.seat == Seat { arm: :first, notch: 5 } and line.stop == 0
  expect line.slings[0].spin == 15_459
}

test "the pouch stops at either end of the arm" {
  var line = Line.new(1)
  for _ in 0..30 { line.slide(:toward_tip) }
  expect line.card_seat.notch == tip
  for _ in 0..30 { line.slide(:toward_hub) }
  expect line.card_seat.notch == 1
}

test "a pouch in flight can't be steered or thrown again" {
  var line = Line.new(1)
  line.release()
  before = copy line
  line.slide(:toward_tip)
  line.release()
  expect line == before
}
