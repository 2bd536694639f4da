import ./game { Card }
import ./sling { Planet }

fn delivered_on(day: Size) -> Delivery {
  var postmarks: List<Postmark> = [Postmark { planet: :earth, day: 0, gap: none }]
  for stop in 1..6 {
    gap = Gap { km: 50 * stop, km_per_day: 10 }
    postmarks.push(Postmark { planet: Planet.all[stop], day: day * stop / 5, gap })
  }

  card = Card { number: 2, birthday: 100, postmarks, tows: 1, parcels_caught: 2 }
  Delivery { card, day, streak: if day < 100 { 2 } else { 0 } }
}

test "a trail has a postmark for every sling" {
  expect text(delivered_on(60)) == """
    Card 2, for Uncle Proteus on Neptune
    ╭─────────╮ ╭─────────╮ ╭─────────╮ ╭─────────╮ ╭─────────╮ ╭─────────╮
    │  EARTH  │≈│  MARS   │≈│ JUPITER │≈│ SATURN  │≈│ URANUS  │≈│ NEPTUNE │
    │  Jan 1  │≈│ Jan 13  │≈│ Jan 25  │≈│  Feb 6  │≈│ Feb 18  │≈│  Mar 2  │
    │ posted  │≈│   ★★★   │≈│   ★★★   │≈│   ★★☆   │≈│   ★☆☆   │≈│   ★☆☆   │
    ╰─────────╯ ╰─────────╯ ╰─────────╯ ╰─────────╯ ╰─────────╯ ╰─────────╯
    60 days on the way, 1 tow, 2 parcels caught
    HAPPY BIRTHDAY! It came 40 days before Apr 11.
    100 (10 stars) + 40 (40 days early) + 40 (streak of 2) = 180 points
    """
}

test "a card is on time only before the birthday" {
  expect text(delivered_on(99)).lines()[7] == "HAPPY BIRTHDAY! It came 1 day before Apr 11."
  expect text(delivered_on(100)).lines()[7] == "BELATED. It came on Apr 11, just after the cake."
  expect text(delivered_on(103)).lines()[7] == "BELATED. It came 3 days after Apr 11."
}

test "a card's points fall to 2 a star on the birthday" {
  var delivery = Delivery { ..delivered_on(99), streak: 4 }
  delivery.card.postmarks[5].gap = Gap { km: 150, km_per_day: 10 }
  expect text(delivery)
    .ends_with("\n110 (11 stars) + 1 (1 day early) + 80 (streak of 4) = 191 points")
  expect text(Delivery { ..delivery, day: 100, streak: 0 })
    .ends_with("\n11 stars × 2 for a late card = 22 points")
}

test stars {
  Gap { km: 125, km_per_day: 200 } => "★★★"
  Gap { km: 126, km_per_day: 0 }   => "★★☆"
  Gap { km: 0, km_per_day: 201 }   => "★★☆"
  Gap { km: 187, km_per_day: 300 } => "★★☆"
  Gap { km: 188, km_per_day: 0 }   => "★☆☆"
  Gap { km: 0, km_per_day: 301 }   => "★☆☆"
}
