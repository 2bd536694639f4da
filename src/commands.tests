// The keys that are refused, and what the screen says then.
import ./advice
import ./controls { Controls }
import ./player { Player }
import ./screen_rows { news_on }

test "Tab says so when there's no parcel left" {
  var player = Player.new()
  expect not player.press("\t\t\t").contains("no parcel left")
  player.waste_throw()
  before = copy player.state.game
  expect player.press("\t").contains("There's no parcel left") and player.state.game == before
}

test "a parcel that was promised a catch gets it, even if R or E, and Y, are pressed as it flies" {
  var player = Player.new()
  player.waste_throw()
  _ = player.press("\t")
  expect player.screen().contains(" 80%") and player.wait_for_mid_window().contains("NOW")
  expect player.press(" ry").contains("The card can't be returned while a parcel is on its way.")
  expect player.press("ey").contains("The round can't be ended while a parcel is on its way.")
  expect player.watch(110).contains("Earth caught the parcel")
  expect player.state.game.line.slings[0].spin == 15_600
  expect player.press("ry").contains("Card 2")
}

// If a key puts up a message and changes nothing else, it has been refused.
fn Player.refusal_of(self, key: Str) -> Text? {
  var twin = Player.resume(@state.game)
  news = news_on(twin.press(key))
  if news.is_empty() or twin.state.game != @state.game { none } else { news }
}

// Steps to the end of a flight, a reel or a tow.
fn Player.wait_for_change(edit self) {
  doing = advice.next_move(@state)
  while advice.next_move(@state) == doing { @state.obey(:step) }
}

test "a refusal stays on the screen only while its key would be refused again" {
  set_time_limit(120s)
  var player = Player.paused(), refusals = Set<Text>()
  player.throw_all([(16, 118)])

  // The parcel is caught at tick 1667 and reeled in by 1744, or else it's lost.
  _ = player.press("\tdddddd" + each("s", ""))
  player.wait_until(1326)
  player.state.obey(:release)
  next_keys = each(" ", "ry")
  for tick in [1326, 1666, 1667, 1743, 1800] {
    player.wait_until(tick)
    for key in ["s", "\t", "r", "e", " ", "a", "d", "f"] {
      refusal = player.refusal_of(key) else continue
      refusals.add(refusal)
      var later = player.twin()
      expect news_on(later.press(key)) == refusal

      // Time runs until there's a pouch to aim, and then the card is thrown or returned.
      for keys in ["", next_keys] {
        _ = later.press(keys)
        loop {
          if news_on(later.screen()) == refusal { expect later.refusal_of(key) == refusal }
          if later.state.game.line.is_aiming() { break }
          later.wait_for_change()
        }
      }
    }
  }

  expect refusals.size == 4
}
