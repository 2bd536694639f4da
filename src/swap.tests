// These tests press S, and read the screen as a player does. Its refusal is in commands.tests.
import ./controls { Controls }
import ./player { Player }
import ./screen_rows { marks_on, scene_on, spin_on }
import ./timetable { Timetable }

test "S moves the card to the other arm, which has windows of its own, and the pause goes on" {
  var player = Player.paused()
  before = player.screen()
  screen = player.press(each("s", "S"))
  expect screen.contains("Jan 1 ") and screen.contains("Paused.") and screen.count("100%") == 6
  expect player.state.game.line.card_seat.notch == 14
  expect marks_on(screen)[0] == "in 3.2 days: △17 ▲18"
  expect scene_on(screen).lines().find_where(row => row.contains("◆"))
    != scene_on(before).lines().find_where(row => row.contains("◆"))

  player.expect_catch((18, 322), 664, "Mars caught the card, 110 km and 93 km/day off.")
  expect spin_on(player.screen(), 0) == "83%"
}

test "NOW, the gauges and the advice follow a swap at once, and a caught card can be swapped" {
  var player = Player.paused()
  player.slide_to(16)
  player.wait_until(118)
  expect player.screen().contains("NOW")
  away = player.press("s")
  expect not away.contains("NOW") and not away.contains("Now!") and away.contains("distance wide")
  back = player.press("s")
  expect ["NOW", "Now!", " 160 / 250 km", " 259 / 400 km/day"].all(words => back.contains(words))
  player.expect_catch((16, 118), 492, "Mars caught the card")

  _ = player.press("s")
  player.expect_catch((15, 657), 1089, "Jupiter caught the card, 124 km and 331 km/day off.")
  expect spin_on(player.screen(), 1) == "88%"
}

test "a parcel stays in hand through a swap, and is aimed at the arm that the card has left" {
  var player = Player.paused()
  player.throw_all([(16, 118)])
  expect marks_on(player.press("\tdddddd"))[0].starts_with("in 12.8 days:")
  parcel = player.state.game.line.activity
  expect marks_on(player.press("s"))[0] == "in 8.3 days: △19 ▲20"
  expect player.state.game.line.activity == parcel
  expect parcel is :aiming_parcel(seat) and seat.notch == 20
  player.expect_catch((20, 1326), 1667, "Mars caught the parcel, 53 km and 94 km/day off")
}

test "S leaves a flying or a towed card alone, and it comes back to the arm that threw it" {
  var player = Player.paused()
  _ = player.press("s ")
  expect spin_on(player.screen(), 0) == "90%"
  (tick, doing) = each((100, "The card is away"), (400, "A tug is towing"))
  player.wait_until(tick)
  (screen, game) = (player.screen(), copy player.state.game)
  expect screen.contains(doing) and player.press("s") == screen and player.state.game == game

  player.wait_until(659)
  expect not player.state.game.line.is_aiming()
  player.wait_until(660)
  expect player.state.game.line.is_aiming() and player.screen().contains("never came near a tip")
  player.expect_catch((19, 805), 1168, "Mars caught the card, 130 km and 183 km/day off.")
}

test "a new card starts on the usual arm, wherever the last one was" {
  var player = Player.paused()
  expect player.press("sry").contains("Card 2 of 8")
  player.expect_catch((16, 118), 492, "Mars caught the card, 160 km and 259 km/day off.")
}

test "two swaps leave the game and the whole screen as they were, even late in a window" {
  var player = Player.paused()
  _ = player.press(each("dd", "sdddd", "\tddddd"))
  window = player.state.outlook.timetable.windows.first_where(found => not found.is_narrow())
    else panic("there's no wide window")
  for tick in window.first - 1..=window.last + 1 {
    player.wait_until(tick)
    (screen, game) = (player.screen(), copy player.state.game)
    expect player.press("ss") == screen and player.state.game == game
  }
}

test "the windows after a swap are the true ones, whatever has happened since the last swap" {
  var player = Player.paused()
  player.wait_until(600)
  _ = player.press("ss" + each("", " ", "\t", "\t ", "ry", "sry", "ey\r"))
  player.wait_until(player.state.game.line.now + each(0, 1000, 3000))
  _ = player.press("s")
  var fresh = Timetable.new()
  fresh.update(player.state.game.line.aim(), player.state.game.line.now)
  expect player.state.outlook.timetable.windows == fresh.windows
}
