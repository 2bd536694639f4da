import ./game { Card }
import ./sling { Planet }

fn delivered_on(day: Size) -> Delivery {
  var postmarks: List<Postmark> = [Postmark { planet: :earth, day: 0, gap: none }]
  for stop in 1..6 {
    gap = Gap { km: 50 * stop, km_per_day: 10 }
    postmarks.push(Postmark { planet: Planet.all[stop], day: day * stop / 5, gap })
  }

  Delivery { card: Card { number: 2, birthday: 100, postmarks, tows: 1, parcels_caught: 2 }, day }
}

test "a trail has a postmark for every sling" {
  expect text(delivered_on(60)) == """
    Card 2, for Uncle Proteus on Neptune
    ╭─────────╮ ╭─────────╮ ╭─────────╮ ╭─────────╮ ╭─────────╮ ╭─────────╮
    │  EARTH  │≈│  MARS   │≈│ JUPITER │≈│ SATURN  │≈│ URANUS  │≈│ NEPTUNE │
    │  Jan 1  │≈│ Jan 13  │≈│ Jan 25  │≈│  Feb 6  │≈│ Feb 18  │≈│  Mar 2  │
    │ posted  │≈│   ★★★   │≈│   ★★★   │≈│   ★★☆   │≈│   ★☆☆   │≈│   ★☆☆   │
    ╰─────────╯ ╰─────────╯ ╰─────────╯ ╰─────────╯ ╰─────────╯ ╰─────────╯
    60 days on the way, 1 tow, 2 parcels caught
    HAPPY BIRTHDAY! It came 40 days before Apr 11.
    """
}

test "a card is on time only before the birthday" {
  expect text(delivered_on(99)).ends_with("HAPPY BIRTHDAY! It came 1 day before Apr 11.")
  expect text(delivered_on(100)).ends_with("BELATED. It came on Apr 11, just after the cake.")
  expect text(delivered_on(103)).ends_with("BELATED. It came 3 days after Apr 11.")
}

test stars {
  Gap { km: 125, km_per_day: 200 } => "★★★"
  Gap { km: 126, km_per_day: 0 }   => "★★☆"
  Gap { km: 0, km_per_day: 201 }   => "★★☆"
  Gap { km: 187, km_per_day: 300 } => "★★☆"
  Gap { km: 188, km_per_day: 0 }   => "★☆☆"
  Gap { km: 0, km_per_day: 301 }   => "★☆☆"
}
