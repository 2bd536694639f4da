// A game as it's saved, and whether one that was read from a file is one that the rules allow.
part of game

// This has Game's fields without its claims, which `Game.restore` has to test.
pub data Snapshot {
  line: Line,
  card: Card,
  deliveries: List<Delivery>,
  streak: Size,
  is_over: Bool,
  earlier_best: Best,
}

pub Snapshot is Json { is_saved = true }

pub fn Game.snapshot(self) -> Snapshot {
  Snapshot {
    line: @line,
    card: @card,
    deliveries: @deliveries,
    streak: @streak,
    is_over: @is_over,
    earlier_best: @earlier_best,
  }
}

// Returns none if the rules forbid this state.
pub fn Game.restore(take saved: Snapshot) -> Game? {
  claim every game: Game {
    if game.snapshot() == saved and result is some(restored) { restored == game }
  }

  is_possible = saved.has_cards_in_order()
    and saved.line.is_possible(saved.card.number)
    and saved.has_possible_history()
    and not (saved.is_over and saved.line.is_parcel_flying())
    and saved.earlier_best.totals.all(total => total <= most_points)
  if not is_possible { return none }

  Snapshot { line, card, deliveries, streak, is_over, earlier_best } = take saved
  Game { line, card, deliveries, streak, is_over, earlier_best }
}

// No card has more than 15 stars, 100 days to spare, or a streak longer than the round.
const most_points =
  cards_per_round * (15 * points_per_star + 100 + cards_per_round * points_per_streak)

fn Snapshot.has_cards_in_order(self) -> Bool {
  is_delivered = @line.activity is :delivered
  1 <= @card.number <= cards_per_round
    and @card.has_postmarks_to(@line.stop)
    and (not is_delivered or @deliveries.last()?.card == @card)
    and every i, delivery in @deliveries {
      delivery.card.has_postmarks_to(last_stop)
        and 1 <= delivery.card.number <= @card.number
        and (delivery.card.number < @card.number or is_delivered)
        and every j in 0..i { @deliveries[j].card.number < delivery.card.number }
    }
}

fn Card.has_postmarks_to(self, stop: Size) -> Bool {
  claim result == @is_postmarked_to(stop)

  @postmarks.size == stop + 1 and every at, postmark in @postmarks { Int(postmark.planet) == at }
}

// Whether the dates, birthdays and streaks follow from one another, card by card.
fn Snapshot.has_possible_history(self) -> Bool {
  today = day_of(@line.now)
  var previous: Delivery? = none
  for delivery in @deliveries {
    card = delivery.card
    streak = if delivery.is_on_time() { card.streak_after(previous) + 1 } else { 0 }
    if not card.can_follow(previous, today) or delivery.streak != streak { return false }
    if delivery.day != card.postmarks[last_stop].day { return false }
    previous = delivery
  }

  if @line.activity is :delivered { return previous?.streak == @streak }
  @card.can_follow(previous, today)
    and @streak == if @is_over { 0 } else { @card.streak_after(previous) }
}

// The streak that this card was posted with, given the last delivery before it.
fn Card.streak_after(self, previous: Delivery?) -> Size {
  if previous is some(delivery) and delivery.card.number + 1 == @number {
    delivery.streak
  } else {
    0
  }
}

fn Card.can_follow(self, previous: Delivery?, today: Size) -> Bool {
  posted = @postmarks[0]
  days = [previous?.day else 0] + @postmarks.map(postmark => postmark.day) + [today]
  days.is_sorted()
    and @birthday == posted.day + days_allowed(@streak_after(previous))
    and posted.gap is none
    and @postmarks[1..].all(postmark => postmark.gap is some(gap) and is_of_a_catch(gap))
    and @tows <= today - posted.day
    and @parcels_caught <= @postmarks.size
}

fn is_of_a_catch(gap: Gap) -> Bool { gap.km >= 0 and gap.km_per_day >= 0 and gap.allows_catch() }
