// The keys that are refused, and what the screen says then.
import ./advice
import ./controls { Controls, Throw }
import ./player { Player }
import ./screen_rows { marks_on, news_on }
import ./sling { Notch }

test "Tab says so when there's no parcel left" {
  var player = Player.new()
  expect not player.press("\t\t\t").contains("no parcel left")
  player.waste_throw()
  before = copy player.state.game
  expect player.press("\t").contains("There's no parcel left") and player.state.game == before
}

test "a parcel that was promised a catch gets it, even if R or E, and Y, are pressed as it flies" {
  var player = Player.new()
  player.waste_throw()
  _ = player.press("\t")
  expect player.screen().contains(" 80%") and player.wait_for_mid_window().contains("NOW")
  expect player.press(" ry").contains("The card can't be returned while a parcel is on its way.")
  expect player.press("ey").contains("The round can't be ended while a parcel is on its way.")
  expect player.watch(110).contains("Earth caught the parcel")
  expect player.state.game.line.slings[0].spin == 15_600
  expect player.press("ry").contains("Card 2")
}

const no_swap = "The card can't swap until the parcel is lost or reeled in."

test "S is refused from the throw of a parcel that will be caught until it has been reeled in" {
  var player = Player.paused()
  player.throw_all([(16, 118)])
  _ = player.press("\tdddddds")
  player.wait_until(1326)
  expect player.screen().contains("NOW")
  _ = player.press(" p")

  // The refusal lasts to the end of the reel and no longer, whether or not S is pressed again.
  last_try = each(1669, 1743)
  for tick in 1326..1744 {
    game = copy player.state.game
    expect news_on(player.press(if tick <= last_try { "s" } else { "" })) == no_swap
    expect player.state.game == game and player.state.pace is :paused
    expect player.press(".").contains("Mars caught the parcel, 53 km") == (tick == 1666)
  }

  expect player.mail().is_aiming() and news_on(player.screen()).is_empty()
  arm = player.mail().card_seat.arm
  expect news_on(player.press("s")).is_empty()
  expect player.mail().card_seat.arm != arm and player.state.game.card.parcels_caught == 1
}

// From Jupiter's notch 20, the parcel goes wide at tick 492, and just misses at 1320. At 1326 it's
// on course for the tip of the arm that holds the card, as it is from Mars's notch 19 at 1995.
test "S is refused while a parcel is on its way to any kind of miss, and works once it's lost" {
  (card_throws, notch, tick, keys): (List<Throw>, Notch, Size, Str) = each(
    ([(16, 118)], 20, 492, " "),
    ([(16, 118)], 20, 1320, "s "),
    ([(16, 118)], 20, 1326, " "),
    ([], 19, 1995, " "),
  )
  var player = Player.paused()
  player.throw_all(card_throws)
  _ = player.press("\t")
  player.slide_to(notch)
  player.wait_until(tick)
  _ = player.press(keys + "p")
  while player.mail().is_parcel_flying() {
    game = copy player.state.game
    expect news_on(player.press("s")) == no_swap and player.state.game == game
    player.step()
  }

  (missed, arm) = (player.screen(), player.mail().card_seat.arm)
  swapped = player.press("s")
  expect missed.contains("The parcel missed") and player.mail().card_seat.arm != arm
  if tick == 1995 {
    expect player.mail().now == 2388 and marks_on(missed)[0].starts_with("in 1.4 days:")
    expect marks_on(swapped)[0].starts_with("in 3.5 days:")
  }
}

// If a key puts up a message and changes nothing else, it has been refused.
fn Player.refusal_of(self, key: Str) -> Text? {
  var twin = Player.resume(@state.game)
  news = news_on(twin.press(key))
  if news.is_empty() or twin.state.game != @state.game { none } else { news }
}

// Steps to the end of a flight, a reel or a tow.
fn Player.wait_for_change(edit self) {
  doing = advice.next_move(@state)
  while advice.next_move(@state) == doing { @state.obey(:step) }
}

test "a refusal stays on the screen only while its key would be refused again" {
  set_time_limit(120s)
  var player = Player.paused(), refusals = Set<Text>()
  player.throw_all([(16, 118)])

  // The parcel is caught at tick 1667 and reeled in by 1744, or else it's lost.
  _ = player.press("\tdddddd" + each("s", ""))
  player.wait_until(1326)
  player.state.obey(:release)
  next_keys = each(" ", "ry")
  for tick in [1326, 1666, 1667, 1743, 1800] {
    player.wait_until(tick)
    for key in ["s", "\t", "r", "e", " ", "a", "d", "f"] {
      refusal = player.refusal_of(key) else continue
      refusals.add(refusal)
      var later = player.twin()
      expect news_on(later.press(key)) == refusal

      // Time runs until there's a pouch to aim, and then the card is thrown or returned.
      for keys in ["", next_keys] {
        _ = later.press(keys)
        loop {
          if news_on(later.screen()) == refusal { expect later.refusal_of(key) == refusal }
          if later.state.game.line.is_aiming() { break }
          later.wait_for_change()
        }
      }
    }
  }

  expect refusals.size == 4
}
