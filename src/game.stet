// A round at the post office: cards, their birthdays, postmarks and points, on top of the mail
// line.
part game_snapshot

import json { Json }
import ./best { Best }
import ./calendar { day_of }
import ./line { Event, Line, Way, last_stop }
import ./meeting { Gap }
import ./sling { Planet }

// `gap` is that of the catch. A card is handed in at Earth, so that postmark has none.
pub data Postmark { planet: Planet, day: Size, gap: Gap? }

pub data Card {
  number: Size,
  birthday: Size,  // a day of the calendar
  postmarks: List<Postmark>,
  tows: Size = 0,
  parcels_caught: Size = 0,
}

pub const cards_per_round = 8

const recipients = [
  "Grandma Thalassa",
  "Uncle Proteus",
  "little Despina",
  "Aunt Larissa",
  "Cousin Nereid",
  "Captain Triton",
  "Galatea next door",
  "the twins Sao and Neso",
]

pub fn recipient(card_number: Size) -> Str { recipients[card_number - 1] }

pub fn Card.recipient(self) -> Str { recipient(@number) }

pub fn Card.is_last(self) -> Bool { @number == cards_per_round }

spec fn Card.is_postmarked_to(self, stop: Int) -> Bool {
  @postmarks.size == stop + 1 and every at, postmark in @postmarks { Int(postmark.planet) == at }
}

pub fn Card.stars(self) -> Size { @postmarks.sum(postmark => postmark.gap?.stars() else 0) }

// `streak` includes this card, so it's 0 for a late one.
pub data Delivery { card: Card, day: Size, streak: Size }

// A card has to arrive before the birthday begins.
pub fn Delivery.is_on_time(self) -> Bool { @day < @card.birthday }

pub const points_per_star = 10
pub const late_points_per_star = 2
pub const points_per_streak = 20

pub data Points { for_stars: Size, for_days: Size = 0, for_streak: Size = 0 }

pub fn Points.total(self) -> Size { @for_stars + @for_days + @for_streak }

pub fn Delivery.points(self) -> Points {
  claim result.total()
    == if @day < @card.birthday {
      10 * @card.stars() + (@card.birthday - @day) + 20 * @streak
    } else {
      2 * @card.stars()
    }

  if not @is_on_time() {
    return Points { for_stars: late_points_per_star * @card.stars() }
  }

  Points {
    for_stars: points_per_star * @card.stars(),
    for_days: @card.birthday - @day,
    for_streak: points_per_streak * @streak,
  }
}

// A card that has no delivery here was returned. `place` is this round's position in `best`.
pub data Report { deliveries: List<Delivery>, total: Size, best: Best, place: Size? }

pub type Game {
  pub readonly line: Line,
  pub readonly card: Card,
  pub readonly deliveries: List<Delivery> = [],
  pub readonly streak: Size = 0,  // cards delivered on time since the last that wasn't
  pub readonly is_over: Bool = false,
  // This round isn't among them even when it's over, so there's no step that could add it twice.
  pub readonly earlier_best: Best,
}
  // In every game, even one from an older save, a flight ends as forecast.
  claim @line.is_on_course_or_old_save_miss()

  // A game that's on course, as a new one is, stays so.
  claim every method { @line.has_kept_its_course_since(old @line) }

  // A round has eight cards, and each is delivered at most once.
  claim 1 <= @card.number <= 8
  claim every i, delivery in @deliveries {
    1 <= delivery.card.number <= @card.number
      and (delivery.card.number < @card.number or @line.activity is :delivered)
      and every j in 0..i { @deliveries[j].card.number < delivery.card.number }
  }

  // The report of a round that's over can't change.
  claim every method { @earlier_best == old @earlier_best }
  claim every method {
    if old @is_over { @is_over and @deliveries == old @deliveries }
  }

  // A card has a postmark from each sling that it has reached, so a delivered one has all six.
  claim @card.is_postmarked_to(@line.stop)
  claim every delivery in @deliveries { delivery.card.is_postmarked_to(last_stop) }
  claim if @line.activity is :delivered {
    @deliveries.last() is some(latest) and latest.card == @card
  }

  // Lost spin never returns for free, and no delivery is forgotten.
  claim every method { @line.has_paid_for_spin_since(old @line) }
  claim every method { (old @deliveries).is_prefix_of(@deliveries) }

  // Aiming and throwing change nothing that's written on the card, nor the streak.
  claim every method except [tick, post_next_card, end_round] {
    @card == old @card and @streak == old @streak and @is_over == old @is_over
  }

  // Only a new card brings more parcels.
  claim every method except [post_next_card] { @line.has_no_new_parcels_since(old @line) }

pub fn Game.new(seed: Int, earlier_best: Best = Best.new()) -> Game {
  claim result.is_fresh() and result.earlier_best == earlier_best

  Game { line: Line.new(seed), card: new_card(1, 0, 0), earlier_best }
}

// The first card has just been posted, on Jan 1.
pub spec fn Game.is_fresh(self) -> Bool {
  (@line.now, @line.stop, @card.number, @card.birthday, @streak) == (0, 0, 1, 100, 0)
    and @deliveries.is_empty()
    and not @is_over
    and @line.is_on_course()
    and every each_sling in @line.slings { each_sling.spin == each_sling.planet.full_spin }
}

// The longer the streak, the later people leave it to post their cards.
fn days_allowed(streak: Size) -> Size { max(100 - 5 * streak, 75) }

fn new_card(number: Size, today: Size, streak: Size) -> Card {
  postmark = Postmark { planet: :earth, day: today, gap: none }
  Card { number, birthday: today + days_allowed(streak), postmarks: [postmark] }
}

pub fn Game.today(self) -> Size { day_of(@line.now) }

// The score is never stored, so it can't differ from the cards' points.
pub fn Game.score(self) -> Size { @deliveries.sum(delivery => delivery.points().total()) }

pub fn Game.report(self) -> Report? {
  claim (result is not none) == @is_over
  claim if result is some(report) {
    report.deliveries == @deliveries
      and report.total == @score()
      and report.best == @earlier_best.including(@score())
      and report.place == @earlier_best.place_of(@score())
  }

  if not @is_over { return none }
  total = @score()
  Report {
    deliveries: @deliveries,
    total,
    best: @earlier_best.including(total),
    place: @earlier_best.place_of(total),
  }
}

// Returns the card's delivery, once it has reached Neptune.
pub fn Game.delivery(self) -> Delivery? {
  claim (result is not none) == (@line.stop == last_stop)
  claim if result is some(delivery) { delivery.card == @card }

  if @line.activity is :delivered { @deliveries.last() } else { none }
}

// Starts the next card, or ends the round after the last. If this one hasn't been delivered, it's
// returned to its sender.
pub fn Game.post_next_card(edit self) {
  claim @line.slings == old @line.slings
  claim @deliveries == old @deliveries
  claim @streak == if old @line.activity is :delivered { old @streak } else { 0 }
  claim @is_over == (old @is_over or old @card.number == 8)
  claim if @is_over {
    @line == old @line and @card == old @card
  } else {
    @line.stop == 0
      and @card.number == old @card.number + 1
      and @card.birthday == @line.now / 100 + max(100 - 5 * @streak, 75)
  }

  if @card.is_last() or @is_over { return @end_round() }
  if @line.activity is not :delivered { @streak = 0 }
  @line.post_card()
  @card = new_card(@card.number + 1, day_of(@line.now), @streak)
}

// Every card that hasn't been delivered counts as returned.
pub fn Game.end_round(edit self) {
  claim @is_over and @line == old @line and @card == old @card and @deliveries == old @deliveries
  claim @streak == if @line.activity is :delivered { old @streak } else { 0 }

  if @line.activity is not :delivered { @streak = 0 }
  @is_over = true
}

pub fn Game.slide(edit self, way: Way) { @line.slide(way) }

pub fn Game.swap_arm(edit self) {
  claim @is_swap_of(old self)

  @line.swap_arm()
}

pub spec fn Game.is_swap_of(self, before: Game) -> Bool {
  @line.is_swap_of(before.line) and @snapshot() == Snapshot { ..before.snapshot(), line: @line }
}

pub proof fn two_swaps_cancel(before: Game, between: Game, after: Game) {
  require between.is_swap_of(before), after.is_swap_of(between)

  claim after == before
}

pub fn Game.switch_pouch(edit self) { @line.switch_pouch() }

pub fn Game.release(edit self) { @line.release() }

// Time stands still between a delivery and the next card, and once the round is over.
pub fn Game.tick(edit self) -> Event? {
  claim if old @line.activity is :delivered or old @is_over {
    self == old self
  } else {
    @line.now == old @line.now + 1
  }

  // Each delivery is recorded once, and changes no sling's spin.
  claim if @line.activity is :delivered and old @line.activity is not :delivered {
    @deliveries == old @deliveries + [Delivery { card: @card, day: @today(), streak: @streak }]
      and every stop in 0..6 { @line.slings[stop].spin == (old @line.slings)[stop].spin }
  } else {
    @deliveries == old @deliveries
  }

  // The streak grows with a card that comes before its birthday, and ends with one that doesn't.
  claim @streak
    == if @deliveries.size == old @deliveries.size {
      old @streak
    } else if @line.now / 100 < @card.birthday {
      old @streak + 1
    } else {
      0
    }

  // A postmark has the day and the readings of its catch, and is never changed.
  claim if result is some(:caught(:card, gap)) {
    (old @card.postmarks).is_prefix_of(@card.postmarks)
      and @card.postmarks.last() is some(latest)
      and latest.gap == gap
      and old @line.activity is :flying(flight)
      and flight.meeting?.gap == gap
      and latest.day == @line.now / 100
  } else {
    @card.postmarks == old @card.postmarks
  }

  claim @card.birthday == old @card.birthday and @is_over == old @is_over

  if @line.activity is :delivered or @is_over { return none }
  event = try @line.tick()
  today = day_of(@line.now)
  match event {
    :caught(:card, gap) => {
      @card.postmarks.push(Postmark { planet: @line.slings[@line.stop].planet, day: today, gap })
    }
    :caught(:parcel, _) => @card.parcels_caught += 1
    :missed(:card, _) => @card.tows += 1
    :missed(:parcel, _) => {}
  }

  if @line.activity is :delivered {
    var delivery = Delivery { card: @card, day: today, streak: @streak + 1 }
    if not delivery.is_on_time() { delivery.streak = 0 }
    @streak = delivery.streak
    @deliveries.push(delivery)
  }

  event
}
