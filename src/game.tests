import ./controls { Controls }
import ./player { Player }
import ./space { ticks_per_day }
import ./timetable { Timetable }

// Throws the pouch in its next window, and returns false if none comes within the horizon.
fn Game.hop(edit self) -> Bool {
  var timetable = Timetable.new()
  timetable.update(@line.aim(), @line.now)
  window = timetable.windows.first() else return false
  @throw_all([(window.notch, window.first)])
  while @line.activity is :reeling(_) { @step() }
  true
}

fn Game.wait(edit self, days: Size) {
  for _ in 0..days * ticks_per_day { _ = @tick() }
}

// Plays until the card is delivered, or gives up a month after the birthday.
fn Game.deliver(edit self, winds_below_percent: Int = 0) -> Delivery? {
  while @delivery() is none and @today() < @card.birthday + 30 {
    holder = @line.slings[@line.stop]
    if holder.spin * 100 < winds_below_percent * holder.planet.full_spin {
      @switch_pouch()
      if not @hop() { @switch_pouch() }
      if @line.slings[@line.stop].spin != holder.spin or @delivery() is not none { continue }
    }

    if not @hop() { @wait(7) }
  }

  @delivery()
}

test "a delivery has every postmark in order, and the next card finds the slings as they were" {
  var game = Game.new(1)
  delivery = game.deliver() else panic("it wasn't delivered")
  postmarks = delivery.card.postmarks
  expect postmarks.map(postmark => postmark.planet) == Planet.all.map(planet => planet)
  expect postmarks.map(postmark => postmark.day).is_sorted() and postmarks[5].day == delivery.day
  expect delivery.is_on_time() and game.streak == 1

  slings = game.line.slings
  game.wait(3)
  game.post_next_card()
  expect game.line.slings == slings and slings[0].spin < Planet.earth.full_spin
  expect game.card.number == 2 and game.card.birthday == delivery.day + 95
  expect game.card.postmarks == [Postmark { planet: :earth, day: delivery.day, gap: none }]
  expect game.delivery() is none and game.deliveries == [delivery]
}

test "a late card is still delivered, and ends the streak" {
  var game = Game { ..Game.new(1), streak: 3 }
  game.wait(90)  // The five flights alone take longer than the ten days that are left.
  expect game.deliver() is some(delivery) and not delivery.is_on_time()
  expect game.streak == 0
}

test "a card that comes the day before the birthday earns the streak that includes it" {
  var game = Game { ..Game.new(1), streak: 3 }, rehearsal = Game.new(1)
  arrival = rehearsal.deliver() else panic("it wasn't delivered")
  (days_early, points, streak) =
    each((1, 10 * arrival.card.stars() + 1 + 80, 4), (0, 2 * arrival.card.stars(), 0))
  game.card.birthday = arrival.day + days_early
  _ = game.deliver()
  expect game.score() == points and game.streak == streak
}

test "a card that's returned to its sender ends the streak, and isn't a delivery" {
  var game = Game { ..Game.new(1), streak: 3 }
  expect game.hop()
  game.post_next_card()
  expect game.streak == 0 and game.deliveries.is_empty() and game.line.stop == 0
  expect game.card.birthday == game.today() + 100
}

test "a card counts its tows and its parcels" {
  var game = Game.new(1)
  game.release()
  game.wait(20)
  game.switch_pouch()
  while not game.hop() { game.wait(7) }
  expect game.card.tows == 1 and game.card.parcels_caught == 1 and game.card.postmarks.size == 1
}

test "a parcel that misses is neither a tow nor a catch" {
  var game = Game.new(1)
  game.switch_pouch()
  game.slide_to(1)
  game.throw_now()
  expect game.card.tows == 0 and game.card.parcels_caught == 0
}

test days_allowed {
  0  => 100
  4  => 80
  5  => 75
  90 => 75
}

fn cards_on_time_of_eight(winds_below_percent: Int) -> Int {
  var game = Game.new(1)
  for _ in 0..8 {
    _ = game.deliver(winds_below_percent)
    game.post_next_card()
  }

  game.deliveries.count(delivery => delivery.is_on_time())
}

test "the line runs down without return mail, and keeps going with it" {
  set_time_limit(120s)
  expect cards_on_time_of_eight(0) <= 5
  expect cards_on_time_of_eight(72) >= 6
}

test "a round with all eight cards delivered has a total that's the sum of all eight rows" {
  set_time_limit(120s)
  var game = Game.new(1)
  for _ in 0..8 {
    expect game.deliver(winds_below_percent: 72) is not none
    game.post_next_card()
  }

  var player = Player.resume(game)
  screen = player.screen()
  points = screen.lines()
    .filter(row => row.contains(" on time ") or row.contains(" late "))
    .filter_map(row => row.words().filter_map(word => word.to_int()).last())
  expect points.size == 8 and points.all(earned => earned > 0) and not screen.contains("returned")

  words = screen.words().list().join(" ")
  expect words.contains("Total {points.sum()} ")
  expect words.contains("Best totals 1. {points.sum()} ← this round")
}

test "a sling that has all but stopped can still be wound up" {
  set_time_limit(120s)
  var game = Game.new(1)
  while game.line.slings[0].spin > Planet.earth.full_spin / 50 { game.waste_throw() }
  game.switch_pouch()
  expect game.hop() and game.line.slings[0].spin > Planet.earth.full_spin * 40 / 100
}
