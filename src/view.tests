import ./controls { Controls, first_card, second_card }
import ./line
import ./player { Player }
import ./screen_rows { news_on, scene_on }

test "two slings are on the screen, and they turn" {
  var player = Player.new()
  start = player.screen()
  expect scene_on(start).count("●") == 2 and player.watch(1) != start
}

test "the arrows and letters slide the card, and Space lets it go" {
  var player = Player.new()
  _ = player.press("\x1b[C\x1b[CdD\x1b[Da")
  expect player.state.game.line.card_seat.notch == 16
  _ = player.press(" ")
  expect player.state.game.line.activity is :flying(_)
}

test "Tab loads the parcel, and puts it back" {
  var player = Player.new()
  _ = player.press("\t")
  expect player.state.game.line.activity is :aiming_parcel(_)
  _ = player.press("\t")
  expect player.state.game.line.activity is :aiming_card
}

test "Tab says so when there's no parcel left" {
  var player = Player.new()
  expect not player.press("\t\t\t").contains("no parcel left")
  player.waste_throw()
  before = copy player.state.game
  expect player.press("\t").contains("There's no parcel left") and player.state.game == before
}

test "a pause leaves the advice on the screen" {
  var player = Player.new()
  player.session.resize((80, 20))
  screen = player.press("p")
  expect screen.contains(paused_line) and screen.contains("Slide the card → to a ▲")
}

test "both lines of keys name S, and fit the smallest screen" {
  var player = Player.new()
  player.session.resize((80, 20))
  _ = player.screen()
  keys = player.press(each("", "p")).lines()[19]
  expect keys.contains("  S swap  ") and keys.ends_with("? help  Q quit")
}

test "the screen shows the birthday, each sling's spin, the throw's cost and the limits of a catch" {
  var player = Player.new()
  screen = player.screen()
  expect screen.contains("Card 1 of 8 for Grandma Thalassa  birthday in 100 days")
  expect screen.count("100%") == 6 and screen.contains("Earth ◆") and screen.contains("Mars ■")
  expect screen.contains("1255 km/day -9.8% spin")
  expect screen.contains("/ 250 km") and screen.contains("/ 400 km/day")
  expect player.press(" ").contains(" 90%")
}

test "the gauges show the gap that the catch then has" {
  var player = Player.new()
  screen = player.wait_for_mid_window()
  expect screen.contains("NOW █")
  _ = player.press(" ")
  expect player.watch(110).contains("Mars caught the card")
  gap = player.state.game.card.postmarks[1].gap else panic("a catch has a gap")
  expect screen.contains(" {gap.km} / 250 km") and screen.contains(" {gap.km_per_day} / 400 km/day")
}

test "a delivery shows its trail, and Enter posts the next card to the same slings" {
  var player = Player.new()
  player.deliver()
  expect player.state.game.card.tows == 0

  slings = player.state.game.line.slings
  player.session.resize(each((80, 24), (80, 20)))
  screen = player.watch(10)
  for row in trail.text(player.state.game.deliveries[0]).lines() { expect screen.contains(row) }
  expect player.press(" r").contains("HAPPY BIRTHDAY!")
  delivered = copy player.state.game
  expect player.press("s") == screen and player.state.game == delivered
  expect player.press("\r").contains("Card 2 of 8 for Uncle Proteus")
  expect player.state.game.line.slings == slings
}

test "a later delivery shows its own trail, and counts its days from its own posting" {
  var player = Player.new()
  player.deliver()
  posted = player.state.game.today()
  screen = player.press("\r")
  expect screen.contains("streak 1") and not screen.contains("caught the card")
  player.deliver()
  expect player.screen().contains("Card 2, for Uncle Proteus on Neptune")
  expect player.screen().contains(" {player.state.game.today() - posted} days on the way")
  expect player.press("\rry").contains("streak 0")
}

test "each trail adds up its points, and the score is their sum" {
  var player = Player.new()
  player.session.resize(each((80, 20), (131, 40)))
  expect player.screen().contains(" score 0")
  player.throw_all(first_card)
  expect player.state.game.line.now == 2645
  expect player.screen()
    .contains("100 (10 stars) + 74 (74 days early) + 20 (streak of 1) = 194 points")
  expect player.press("\r").contains(" score 194")
  player.throw_all(second_card)
  expect player.screen()
    .contains("110 (11 stars) + 59 (59 days early) + 40 (streak of 2) = 209 points")
  expect player.press("\r").contains(" score 403")
}

test "a key that has no job changes nothing" {
  var player = Player.new()
  before = copy player.state.game
  for key in "bcghijklmnotuvwxyzY0123456789,/\r".chars {
    _ = player.press("{key}")
    expect player.state.game == before and player.state.pace is :running
    expect player.state.dialog is none and not player.session.has_quit()
  }
}

test "the picture follows the card to the next leg" {
  var player = Player.new()
  for _ in 0..2 { player.throw_mid_window() }
  expect player.state.game.line.stop == 2
  picture = scene_on(player.watch(40))
  expect picture.count("●") == 2 and picture.count("◆") == 1
}

test "Q quits from a dialog, and from a terminal that's too small" {
  var player = Player.new()
  (size, keys) = each(((80, 24), "?"), ((80, 24), "r"), ((80, 24), "e"), ((40, 10), ""))
  player.session.resize(size)
  _ = player.screen()
  _ = player.press(keys + "q")
  expect player.session.has_quit()
}

test "the help fits, and stops the clock" {
  var player = Player.new()
  player.session.resize(each((80, 24), (80, 20)))
  screen = player.press("?")
  expect ["10 points a star", "save the game", "E  end the round", "Enter plays"].all(
    words => screen.contains(words)
  )
  expect screen.contains("S           swap the card's arm")
    and screen.contains("? brings this help")
  for row in help_text.lines() { expect screen.contains(row) }
  expect screen.contains("within 250 km, and 400 km/day") and screen.contains("win back 40%")
  _ = player.watch(10)
  expect player.state.game.line.now == 0
}

test "neither time nor the game's keys change anything in a dialog, and play goes on after it" {
  (opens, closes) =
    each(("?", "\r"), ("?", "\x1b"), ("r", "n"), ("R", "\x1b"), ("e", "N"), ("E", "\x1b"))
  var player = Player.new()
  _ = player.press(each("", "f", " "))  // While aiming, hurrying or flying.
  _ = player.press(opens)
  before = copy player.state.game
  for key in ["", ".", " ", "a", "d", "s", "\t", "f", "p"] {
    _ = player.press(key)
    _ = player.watch(2)
    expect player.state.game == before
  }

  _ = player.press(closes)
  expect player.state.game == before
  _ = player.watch(1)
  expect player.state.game.line.now > before.line.now
}

test "P stops the clock, a dot steps it, and F hurries it until it's pressed again" {
  var player = Player.new()
  _ = player.press("p")
  expect player.watch(10).contains("Paused.") and player.state.game.line.now == 0
  _ = player.press("..")
  expect player.watch(10).contains("Paused.") and player.state.game.line.now == 2

  // A hurry ends when a window is near, so this one starts after the first has passed.
  player.wait_until(200)
  _ = player.press("f")
  expect player.watch(1).contains("Hurrying") and player.state.game.line.now == 215
  _ = player.press("f")
  expect not player.watch(1).contains("Hurrying") and player.state.game.line.now == 218
}

test "R asks before it returns the card" {
  var player = Player.new()
  expect player.press("r").contains("Return to sender?")
  expect player.press("n").contains("Card 1")
  expect player.press("ry").contains("Card 2")
}

test "returning a card keeps the lost spin, the date and the angles, whatever the card is doing" {
  var player = Player.new()
  _ = player.press("dddddd ")
  player.wait_until(each(0, 300, 2000))
  left = copy player.state.game.line
  screen = player.press("ry")
  expect screen.contains("Card 2") and screen.contains(" 80%") and screen.count("100%") == 5
  expect player.state.game.line.slings == left.slings and player.state.game.line.now == left.now
}

test "a parcel that was promised a catch gets it, even if R or E, and Y, are pressed as it flies" {
  var player = Player.new()
  player.waste_throw()
  _ = player.press("\t")
  expect player.screen().contains(" 80%") and player.wait_for_mid_window().contains("NOW")
  expect player.press(" ry").contains("The card can't be returned while a parcel is on its way.")
  expect player.press("ey").contains("The round can't be ended while a parcel is on its way.")
  expect player.watch(110).contains("Earth caught the parcel")
  expect player.state.game.line.slings[0].spin == 15_600
  expect player.press("ry").contains("Card 2")
}

test "the game waits while the terminal is too small" {
  var player = Player.new()
  player.session.resize(each((79, 24), (80, 19)))
  _ = player.screen()  // A resize is drawn at once, before the next frame is due.
  expect player.watch(10).contains("at least 80 by 20") and player.state.game.line.now == 0
  player.session.resize((80, 20))
  expect player.watch(10).contains("Card 1") and player.state.game.line.now > 0
}

type Choices = List<u8> where it.size <= 40

test "no keys and no size of terminal bring the game down" (
  choices: Choices,
  columns: u8,
  rows: u8,
) {
  set_time_limit(120s)
  var player = Player.new()
  player.session.resize((70 + columns % 60, 18 + rows % 30))
  _ = player.screen()
  for choice in choices {
    events = player.session.active_events()
    player.session.send_event(events[choice % events.size])
    _ = player.watch(1)
    for _ in 0..choice / 4 { player.state.next_frame() }
  }

  expect not player.screen().is_blank()
}

test "the calendar counts down to the birthday" {
  var player = Player.new()
  while player.state.game.today() < 99 { player.state.next_frame() }
  expect player.screen().contains("birthday in 1 day ")
  while player.state.game.today() < 100 { player.state.next_frame() }
  expect player.screen().contains("missed the birthday") and player.screen().contains("Apr 11")
}

test "eight returned cards end the round, and the widest title fits before that" {
  var player = Player.new()
  player.session.resize((80, 20))
  screen = player.press("ry".repeat(7))
  expect screen.contains("Card 8 of 8 for the twins Sao and Neso  birthday in 100 days  ")
  expect screen.contains("Jan 1  streak 0") and screen.contains("score 0")
  expect player.press("r").contains("the round will be over")
  ended = player.press("y")
  expect ended.count("returned") == 8 and ended.contains("1.    0  ← this round")
}

test "the last card's trail comes before the report, where only Enter changes anything" {
  var player = Player.new()
  _ = player.press("ry".repeat(7))
  player.throw_all(first_card)
  expect player.screen().contains("= 194 points") and not player.screen().contains("Total")
  expect player.press("\r").contains("the twins Sao and Neso    on time      10      194")
  ended = copy player.state.game
  _ = player.press("ads \t.fprye?")
  expect player.watch(5).contains("1.  194  ← this round") and player.state.game == ended
}

test "a trail says what Enter will do, and E what the round's total would be" {
  var player = Player.paused()
  player.throw_all(first_card)
  expect player.screen().contains("Enter posts the next card. Q quits.")
  expect player.press("\re").contains("The round's total will be 194 points.")

  player = Player.paused()
  _ = player.press("ry".repeat(7))
  player.throw_all(first_card)
  expect player.screen().contains("Enter shows the round's report. Q quits.")
}

test "a new round keeps only the best totals, and five of them fit the smallest screen" {
  var player = Player.new()
  player.session.resize((80, 20))
  player.throw_all(first_card)
  screen = player.press("\r" + "ry".repeat(7) + "\r")
  expect screen.contains("Card 1 of 8") and screen.contains("Jan 1  streak 0")
  expect screen.contains("score 0") and screen.count("100%") == 6
  expect player.state.game.line == line.Line.new(1)

  ended = player.press(("ry".repeat(8) + "\r").repeat(3) + "ry".repeat(8))
  expect ended.contains("1.  194  ") and ended.contains("5.    0  ← this round")
  expect ended.contains("Outcome") and ended.contains("Enter starts a new round")
  expect not player.press("\r" + "ry".repeat(8)).contains("this round")
}

test "a new round has all its marks, even after one with the same angles and no throw" {
  var player = Player.new()
  opening = player.screen()
  player.wait_until(600)
  expect player.press("ey\r") == opening
}

test "without a seed, a new round has new angles" {
  var player = Player.new(none)
  first = player.state.game.line.slings
  expect player.press("ry".repeat(8) + "\r").contains("Card 1 of 8")
  expect player.state.game.line.slings != first
}

test "E asks, and then counts the undelivered cards as returned" {
  var player = Player.new()
  player.throw_all(first_card)
  _ = player.press("\r")
  player.throw_all(second_card)
  _ = player.press("\r" + each("", " ", "\t"))  // With the card aimed or flying, or a parcel aimed.
  before = copy player.state.game
  expect player.press("e").contains("End the round?")
  expect player.press("n").contains("Card 3 of 8") and player.state.game == before

  ended = player.press("ey")
  expect ended.contains("Grandma Thalassa          on time      10      194")
  expect ended.contains("Uncle Proteus             on time      11      209")
  expect ended.count("returned      0        0") == 6
  expect ended.contains("Total                                          403")
  expect ended.contains("1.  403  ← this round") and not ended.contains(" 2. ")
  expect player.watch(5) == ended
}

test "the advice and the keys are hidden under a report or a trail, and come back after Enter" {
  var player = Player.new()
  rows = each(20, 24, 40)
  player.session.resize((80, rows))
  _ = player.screen()
  if each(false, true) { player.throw_all(first_card) } else { _ = player.press("pey") }

  // A run that opens here is paused, and so would have the other line of keys.
  if each(false, true) { player.state = App.resume(player.state.game, 1) }
  (screen, game) = (player.screen(), copy player.state.game)
  expect ["Slide", "Delivered!", "←→", "Paused", "? help"].all(words => not screen.contains(words))
  expect player.press("s") == screen and player.state.game == game

  next = player.press("\r").lines()
  expect next[rows - 2].contains("Slide the card") and next[rows - 1].contains(key_line)
}

// If a key puts up a message and changes nothing else, it has been refused.
fn Player.refusal_of(self, key: Str) -> Text? {
  var twin = Player.resume(@state.game)
  news = news_on(twin.press(key))
  if news.is_empty() or twin.state.game != @state.game { none } else { news }
}

// Steps to the end of a flight, a reel or a tow.
fn Player.wait_for_change(edit self) {
  doing = advice.next_move(@state)
  while advice.next_move(@state) == doing { @state.obey(:step) }
}

test "a refusal stays on the screen only while its key would be refused again" {
  set_time_limit(120s)
  var player = Player.paused(), refusals = Set<Text>()
  player.throw_all([(16, 118)])

  // The parcel is caught at tick 1667 and reeled in by 1744, or else it's lost.
  _ = player.press("\tdddddd" + each("s", ""))
  player.wait_until(1326)
  player.state.obey(:release)
  next_keys = each(" ", "ry")
  for tick in [1326, 1666, 1667, 1743, 1800] {
    player.wait_until(tick)
    for key in ["s", "\t", "r", "e", " ", "a", "d", "f"] {
      refusal = player.refusal_of(key) else continue
      refusals.add(refusal)
      var later = player.twin()
      expect news_on(later.press(key)) == refusal

      // Time runs until there's a pouch to aim, and then the card is thrown or returned.
      for keys in ["", next_keys] {
        _ = later.press(keys)
        loop {
          if news_on(later.screen()) == refusal { expect later.refusal_of(key) == refusal }
          if later.state.game.line.is_aiming() { break }
          later.wait_for_change()
        }
      }
    }
  }

  expect refusals.size == 4
}
