import ./best { Best }
import ./game { Card, Postmark }
import ./meeting { Gap }
import ./sling { Planet }

// The card has three stars from each catch, and the birthday is day 100.
fn delivery_of(number: Size, day: Size, streak: Size) -> Delivery {
  postmarks = Planet.all.map(planet => {
    Postmark {
      planet,
      day,
      gap: if planet is :earth { none } else { Gap { km: 1, km_per_day: 1 } },
    }
  })

  Delivery { card: Card { number, birthday: 100, postmarks }, day, streak }
}

test "a report has every card, the total and the best totals" {
  var best = Best.new()
  for total in [1900, 210, 210, 7] { best = best.including(total) }
  deliveries = [delivery_of(2, 90, 1), delivery_of(8, 100, 0)]
  expect text(Report { deliveries, total: 210, best, place: 2 }) == """
    Card  For                       Outcome   Stars   Points
       1  Grandma Thalassa          returned      0        0
       2  Uncle Proteus             on time      15      180
       3  little Despina            returned      0        0
       4  Aunt Larissa              returned      0        0
       5  Cousin Nereid             returned      0        0
       6  Captain Triton            returned      0        0
       7  Galatea next door         returned      0        0
       8  the twins Sao and Neso    late         15       30
          Total                                          210
    Best totals  1. 1900
                 2.  210
                 3.  210  ← this round
                 4.    7
    """
  expect not text(Report { deliveries, total: 210, best, place: none }).contains("this round")
}
