import random
import ./controls { Controls }
import ./player { Player }
import ./screen_rows { advice_on, arm_row, column_of, marks_on, news_on }
import ./sling { Notch, Seat, Sling }
import ./space { full_turn, ticks_per_day }

// Wearing slings down is much quicker on a bare game, which is then opened to read its screen.
fn advice_for(game: Game) -> Text {
  var player = Player.resume(game)
  advice_on(player.screen())
}

fn Player.advice_at(edit self, notch: Notch) -> Text {
  @slide_to(notch)
  advice_on(@screen())
}

test "the advice leads to a window" {
  var player = Player.paused()
  expect player.advice_at(14) == "Slide the card → to a ▲, to meet Mars's tip."
  expect player.advice_at(16).starts_with("Lined up.")
  expect player.advice_at(17) == "Slide the card ← to a ▲, to meet Mars's tip."
}

// The first window has two ticks, at the tip. Notches 15 and 16 have five on the next swing.
test "the advice points to a ▲, and not to a narrow window that comes before it" {
  var player = Player.paused(7)
  expect player.advice_at(18) == "Slide the card ← to a ▲, to meet Mars's tip."
}

test "a sling that's too slow points to its parcel, and then to a fresh start" {
  (cards_returned, remedy) = each((0, "brings parcels."), (7, "ends the round."))
  var game = Game.new(1)
  for _ in 0..cards_returned { game.post_next_card() }
  for _ in 0..3 { game.waste_throw() }
  expect advice_for(game) == "Earth is too slow for Mars's tip. Tab: wind it up with a parcel."
  game.switch_pouch()
  game.waste_throw()
  game.waste_throw()
  expect advice_for(game).ends_with("R returns the card, and {remedy}")
}

// Returns a game with a card on Earth's sling, once Earth and Mars have each wasted these throws.
fn worn_game(by_earth: Int, by_mars: Int) -> Game {
  var game = Game.new(1)
  game.throw_all([(16, 118)])
  for _ in 0..by_mars { game.waste_throw() }
  game.post_next_card()
  for _ in 0..by_earth { game.waste_throw() }
  game
}

test "the player is told when two neighbors are past reviving" {
  var game = worn_game(12, 12)
  if each(false, true) { game.switch_pouch() }
  expect advice_for(game) == "Earth and Mars are too slow to reach each other. E ends the round."
}

// A slow model: whether a pouch from the tip, let go at any degree of a turn, comes within 250 km
// of the other's circle in 30 days.
fn ever_reaches(thrower: Sling, catcher: Sling) -> Bool {
  for degree in 0..360 {
    turned = thrower.after(degree * full_turn / 360 / thrower.spin)
    pouch = turned.motion(Seat { arm: :first, notch: tip })
    for day in 1..=30 {
      from_hub = pouch.after(100 * day).position.minus(catcher.planet.hub())
      if from_hub.km() <= catcher.planet.arm_km + 250 { return true }
    }
  }

  false
}

test "the advice says to wait only if that can help, and to give up only if nothing can" {
  set_time_limit(120s)
  var game = worn_game(each(10, 11, 14), each(0, 11, 12, 14))
  if each(false, true) { game.switch_pouch() }
  aim = game.line.aim() else panic("a pouch is being aimed")
  (out, back) = (ever_reaches(aim.thrower, aim.catcher), ever_reaches(aim.catcher, aim.thrower))
  words = advice_for(game)
  expect out or not words.contains("F hurries")
  expect words.contains("E ends the round") == (not out and not back)
}

test "a tired sling suggests its parcel, and the catch is reported" {
  var player = Player.paused()
  for _ in 0..2 { player.waste_throw() }
  player.wait_until(player.mail().now + 2000)
  expect marks_on(player.screen()).is_empty()
  expect player.advice_at(1) == "Earth is too slow for Mars's tip. Tab: wind it up with a parcel."
  _ = player.press("\t")
  while not player.state.outlook.timetable.is_open(14, player.mail().now) { player.step() }
  expect advice_on(player.screen()) == "Now! Press Space."
  player.throw_now()
  expect news_on(player.screen()).starts_with("Earth caught the parcel")
  expect advice_on(player.screen()) == "Reeling the parcel in..."
}

test "the advice suggests a parcel below 75% of full spin, and not at it" {
  var player = Player.paused()
  (first_notch, keys, spin, words) = each(
    (11, "", "75%", "Slide the card → to a ▲, to meet Mars's tip."),
    (12, "s", "74%", "Slide to a ▲, or press Tab to wind Earth with a parcel first."),
  )
  player.throw_all([(first_notch, 0), (20, 660)])
  player.wait_until(1320)
  expect player.press(keys).contains(" {spin} ") and player.advice_at(19) == words
}

test "with no marks, the advice names the swap that saves the card" {
  var player = Player.paused()
  _ = player.press("\t")
  player.throw_all([(14, 0), (12, 653), (17, 1313)])
  player.wait_until(1973)
  screen = player.screen()
  expect screen.contains(" 79%") and marks_on(screen).is_empty()
  expect advice_on(screen) == "Press S to swap the card's arm, for a window in 1.8 days."
  expect marks_on(player.press("s"))[0].starts_with("in 1.8 days:")
  player.expect_catch((19, 2154), 2531, "Mars caught the card, 240 km and 374 km/day off.")
}

test "the advice names a swap for a parcel too" {
  var player = Player.paused()
  screen = player.press("\ts")
  expect marks_on(screen).is_empty()
  expect advice_on(screen) == "Press S to swap the card's arm, for a window in 9.9 days."
}

test "the advice names a swap during a hurry too" {
  var player = Player.paused()
  _ = player.press("\tsf")
  expect advice_on(player.watch(3))
    .starts_with("Hurrying. Press S to swap the card's arm, for a window in")
  expect player.state.game.line.now == 45
}

test "the advice is to wait if neither arm has marks" {
  var player = Player.paused()
  player.throw_all([(20, 0)])
  player.wait_until(660)
  for keys in ["", "s"] {
    screen = player.press(keys)
    expect marks_on(screen).is_empty()
    expect advice_on(screen) == "No window soon. F hurries time. Tab: wind it up with a parcel."
  }
}

fn keys_named(words: Str) -> List<Str> {
  words.words().filter(word => word is "S" | "F" | "R" | "E")
}

test "wherever play leads, the advice names S alone just when only S would show marks" {
  set_time_limit(120s)
  var would_help = List<Bool>()
  for seed in 0..4 {
    var player = Player.paused(seed), rng = random.new(seed)
    for _ in 0..60 {
      player.wander(edit rng)
      var twin = player.twin()
      screen = twin.press(if rng.below(4) == 0 { "f" } else { "" })
      words = advice_on(screen)
      if not marks_on(screen).is_empty() {
        expect not keys_named(words).has("S")
        continue
      }

      swapped = marks_on(twin.press("s"))
      if swapped.first() is some(row) {
        (days, _) = row.cut(':')
        expect keys_named(words) == ["S"] and words.ends_with("{days}.")
      } else {
        expect not keys_named(words).has("S")
      }

      would_help.push(not swapped.is_empty())
    }
  }

  expect would_help.count(it => it) >= 10 and would_help.count(it => not it) >= 10
}

test "a △ beside a ▲ isn't lined up, and nor is a ▲ that comes after another" {
  var player = Player.paused()
  player.slide_to(16)
  player.wait_until(118)
  expect marks_on(player.press("s")) == ["in 2.0 days: △17 ▲18", "in 10.0 days: ▲16 △17"]
  expect player.advice_at(each(16, 17)) == "Slide the card → to a ▲, to meet Mars's tip."
  expect player.advice_at(18).starts_with("Lined up.")
}

test "a card that's caught at a △ is led to the ▲" {
  var player = Player.paused()
  _ = player.press("s")
  player.throw_all([(18, 322)])
  expect player.state.game.line.now == 664 and marks_on(player.screen())[0].ends_with("△20")
  expect advice_on(player.screen()) == "Slide the card ← to a ▲, to meet Jupiter's tip."
  expect player.advice_at(19).starts_with("Lined up.")
}

// Returns the best mark on the screen, and the notches that have it in the first row that does.
fn best_marks(screen: Str) -> (Text, List<Int>)? {
  for mark in ["▲", "△"] {
    row = marks_on(screen).first_where(shown => shown.contains(mark)) else continue
    return (mark, row.words().filter_map(word => word.strip_prefix(mark)?.to_int()))
  }

  none
}

// Checks the advice at every notch against the marks. Adds to `kinds` the best mark, with how each
// piece of advice begins.
fn Player.check_advice(edit self, edit kinds: Set<(Text, Text)>) {
  shown = best_marks(@screen())
  for notch in 1..=tip {
    @slide_to(notch)
    screen = @screen()
    words = advice_on(screen)
    expect screen.lines()[arm_row].char_list()[column_of(notch)] is '◆' | '■'
    some((mark, best)) = shown else {
      expect not words.contains("▲") and not words.contains("△")
      continue
    }

    if @would_be_caught(notch) {
      expect words == "Now! Press Space."
    } else if best.has(notch) {
      expect words.starts_with("Lined up.")
    } else {
      expect words.starts_with("Slide to a {mark}, or press Tab")
        or (words.contains("← to a {mark}") and best.any(other => other < notch))
        or (words.contains("→ to a {mark}") and best.any(other => other > notch))
    }

    kinds.add((mark, words.first_bytes(3)))
  }
}

test "wherever play leads, the advice rests only at the best marks, and leads there from the rest" {
  set_time_limit(120s)
  var kinds = Set<(Text, Text)>()
  for seed in 4..8 {
    var player = Player.paused(seed), rng = random.new(seed)
    for _ in 0..30 {
      player.wander(edit rng)
      var twin = player.twin()
      if rng.below(4) == 0 and twin.state.outlook.timetable.windows.first() is some(window) {
        twin.wait_until(window.first)
      }

      twin.check_advice(edit kinds)
    }
  }

  expect kinds.size == 6  // Each of the three kinds of advice, with a ▲ and without.

  // The same goes for a player who only waits, at a sling that's fresh or worn.
  kinds = Set()
  for (seed, throws) in [(0, 0), (7, 0), (7, 1), (1, 1), (2, 2), (3, 2)] {
    var player = Player.new(seed)
    for _ in 0..throws { player.waste_throw() }
    for _ in 0..12 {
      player.wait_until(player.mail().now + 2 * ticks_per_day)
      player.check_advice(edit kinds)
    }
  }

  expect kinds.has(("▲", "Sli")) and kinds.has(("△", "Sli"))
}
