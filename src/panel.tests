// These tests read the whole screen, as a player does, so they also cover what the view passes in.
import ./controls { Controls, Throw }
import ./player { Player }
import ./screen_rows {
  arm_row, calendar_row, gauge_row, mark_rows, only_in, planet_row, scene_rows, spin_on, spin_row,
  timing_row,
}
import ./sling { Cargo, Seat }

// Returns a player who is aiming this pouch, and has two swings with windows coming up.
fn aiming(cargo: Cargo) -> Player {
  var player = Player.new()
  if cargo is :parcel { _ = player.press("\t") }
  while player.state.outlook.timetable.passes().size < 2 { player.step() }
  player
}

test "the screen promises a catch exactly when letting go would give one" {
  set_time_limit(120s)
  var player = aiming(each(Cargo.all)), kinds = Set<(Bool, Bool)>()
  start = player.state.game.line.now
  for tick in start..start + 30 * ticks_per_day {
    player.wait_until(tick)
    for notch in 1..=tip {
      // Drawing is slow, so this looks only at throws that are caught or nearly so.
      near = player.state.game.line.aim()?.forecast(notch, 0) else continue
      if near.gap.strain() > 200 { continue }

      player.slide_to(notch)
      (is_caught, gap) = match player.outcome() {
        :caught(_, real) => (true, real)
        :missed(_, real) => (false, real else panic("it's a near miss"))
      }

      frame = player.frame()
      (rows, green) = (frame.text().lines().map(row => "{row}"), only_in(palette.good, frame))
      expect rows[timing_row].contains("NOW") == is_caught
      expect frame.text().contains("Now! Press Space.") == is_caught
      expect green[scene_rows.0..scene_rows.1].any(row => not row.is_blank()) == is_caught
      expect rows[gauge_row].contains(" {gap.km} / 250 km ")
      expect rows[gauge_row].contains(" {gap.km_per_day} / 400 km/day")
      expect (green[gauge_row].words().count() == 2) == is_caught
      kinds.add((gap.km <= 250, gap.km_per_day <= 400))
    }
  }

  expect kinds.size == 4  // Each limit has been met and missed, with and without the other.
}

test "a reading is green up to its limit, and red above it" {
  for reading in 0..=1000 {
    var frame = Frame.new((width, aiming_rows))
    draw_gauges(edit frame, Gap { km: reading, km_per_day: reading })
    within = if reading <= 250 { 2 } else if reading <= 400 { 1 } else { 0 }
    expect only_in(palette.good, frame)[4].words().count() == within
    expect only_in(palette.bad, frame)[4].words().count() == 2 - within
    expect frame.text().count(" {reading} / ") == 2
  }
}

test "the gauges show the gap that the catch then has" {
  var player = Player.new()
  screen = player.wait_for_mid_window()
  expect screen.contains("NOW █")
  _ = player.press(" ")
  expect player.watch(110).contains("Mars caught the card")
  gap = player.state.game.card.postmarks[1].gap else panic("a catch has a gap")
  expect screen.contains(" {gap.km} / 250 km") and screen.contains(" {gap.km_per_day} / 400 km/day")
}

test "the gauges keep their readings while the pouch flies" {
  var player = aiming(:card)
  before = player.wait_for_mid_window()
  _ = player.press(" ")
  expect player.watch(20).lines()[gauge_row] == before.lines()[gauge_row]
  expect player.state.game.line.activity is :flying(_)
}

// Returns the waits after which some notch's throw is caught, with a list for each swing.
fn swings(mail: Line) -> List<List<Size>> {
  var found = List<List<Size>>()
  for wait in 0..14 * ticks_per_day {
    if not notches.any(notch => mail.would_be_caught(notch, wait)) { continue }
    if edit found.last() is some(swing) and wait - swing[0] < ticks_per_day {
      swing.push(wait)
    } else {
      found.push([wait])
    }
  }

  found
}

const notches: List<Notch> = List.filled_by(tip, at => at + 1)

test "the pouch is above a mark exactly if its notch has a window on that swing" {
  set_time_limit(120s)
  cargo = each(Cargo.all)
  var player = aiming(cargo)
  player.wait_until(player.state.game.line.now + each(30, 77))
  mail = copy player.state.game.line
  coming = swings(mail)
  expect coming.size >= 2
  for at, swing in coming.first_items(2) {
    var marks = 0
    for notch in 1..=tip {
      player.slide_to(notch)
      screen = player.screen()
      (arm, row) = (screen.lines()[arm_row], screen.lines()[mark_rows.0 + at])
      column = arm.char_list().find(if cargo is :card { '◆' } else { '■' }) else panic("no pouch")
      ticks = swing.count(wait => mail.would_be_caught(notch, wait))
      expect (row.char_list().get(column) else ' ')
        == if ticks >= 5 { '▲' } else if ticks > 0 { '△' } else { ' ' }
      expect row.starts_with(" in {swing[0] / 100}.{swing[0] / 10 % 10} days")
      if ticks > 0 { marks += 1 }
      if notch == tip { expect row.count("▲") + row.count("△") == marks }
    }
  }
}

fn marks_of(pass: [Window]) -> List<Char> {
  var frame = Frame.new((width, 1))
  draw_pass(edit frame, 0, pass, 0)
  row = frame.text().lines()[0].char_list()
  notches.map(notch => row.get(notch_column(notch)) else ' ')
}

test "a notch keeps its ▲ when a narrow window follows on the same swing" {
  var aim = Line.new(55).aim() else panic("a card is being aimed"), timetable = Timetable.new()
  for _ in 0..3 {
    _ = aim.thrower.throw(:card, Seat { arm: :first, notch: tip })
  }

  for _ in 0..7 {
    _ = aim.catcher.throw(:card, Seat { arm: :first, notch: tip })
  }

  timetable.update(aim, 0)
  pass = timetable.passes()[0]
  expect pass.filter(window => window.notch == 6).map(window => (window.first, window.last))
    == [(470, 482), (486, 488)]
  expect marks_of(pass)[6 - 1] == '▲'
}

// The windows are on few notches, so that they often share one.
data Opening { notch: FewNotches, ticks: FewTicks }
type FewNotches = Int where 1 <= it <= 3
type FewTicks = Int where 1 <= it <= 9

test "a notch's mark is that of its widest window on the swing" (
  first: Opening,
  later: List<Opening>,
) {
  openings = [first] + later
  var pass = List<Window>()
  for at, opening in openings {
    pass.push(Window { notch: opening.notch, first: 10 * at, last: 10 * at + opening.ticks - 1 })
  }

  for at, mark in marks_of(pass) {
    ticks = openings.filter(found => found.notch == at + 1).map(found => found.ticks).max() else 0
    expect mark == if ticks >= 5 { '▲' } else if ticks > 0 { '△' } else { ' ' }
  }
}

test "each half of a block on the timing strip is a tick whose throw is caught" {
  var player = aiming(each(Cargo.all))
  window = player.state.outlook.timetable.windows[0]
  player.slide_to(window.notch)
  for tick in max(window.first - 130, 0)..=window.last + 1 {
    if tick < window.first - 4 and tick % 15 != 0 { continue }
    player.wait_until(tick)
    frame = player.frame()
    strip = frame.text().lines()[timing_row].char_list()
    green = only_in(palette.good, frame)[timing_row].char_list()
    bar = " Let go       ".size
    expect strip[bar] == if player.would_be_caught(window.notch) { '█' } else { '┃' }
    expect strip.size == 79
    for at, block in strip[bar + 1..] {
      expect (green[bar + 1 + at] == block) == (block != '·')
      expect (block is '█' | '▌') == player.would_be_caught(window.notch, 1 + 2 * at)
      expect (block is '█' | '▐') == player.would_be_caught(window.notch, 2 + 2 * at)
    }
  }
}

test "the route shows each sling's own spin, and where the card and the parcels are" {
  var player = aiming(:card)
  player.throw_mid_window()

  // Jupiter wastes its parcel, and Mars two throws from the tip.
  for keys in ["\t" + "a".repeat(20), "d".repeat(20), ""] {
    _ = player.press(keys)
    while player.outcome() is :caught(_, _) { player.step() }
    _ = player.press(" ")
    player.wait_for_aim()
  }

  screen = player.screen()
  expect screen.lines()[planet_row..spin_row + 1].join("\n") == """
     Earth        Mars ◆ ■     Jupiter      Saturn ■     Uranus ■     Neptune ■
     ━━━━━━─ 87%  ━━━━─── 64%  ━━━━━━━ 99%  ━━━━━━━ 100% ━━━━━━━ 100% ━━━━━━━ 100%
    """
}

test "a sling's bar is green from 80% of full spin, orange from 65%, and red below that" {
  var player = Player.paused()
  (throws, spin, style): (List<Throw>, Str, Style) = each(
    ([(20, 0)], "80%", palette.good),
    ([(20, 0), (1, 660)], "79%", palette.wary),
    ([(20, 0), (19, 660)], "65%", palette.wary),
    ([(20, 0), (20, 660)], "64%", palette.bad),
  )
  player.throw_all(throws)
  frame = player.frame()
  expect spin_on(frame.text(), 0) == spin
  expect only_in(style, frame)[spin_row].starts_with(" ━━━━")
}

test "the calendar counts down to the birthday" {
  var player = Player.new()
  while player.state.game.today() < 99 { player.state.next_frame() }
  expect player.screen().contains("birthday in 1 day ")
  while player.state.game.today() < 100 { player.state.next_frame() }
  expect player.screen().contains("missed the birthday") and player.screen().contains("Apr 11")
}

test "the birthday turns red when it's 15 days off" {
  var player = Player.paused()
  player.wait_until(8499)
  expect player.screen().contains("birthday in 16 days")
  expect only_in(palette.bad, player.frame())[calendar_row].is_blank()
  player.wait_until(8500)
  expect only_in(palette.bad, player.frame())[calendar_row].trim() == "birthday in 15 days"
}

test "the arm shows the speed and the cost of the pouch that's being aimed, at its notch" {
  var player = Player.new()
  expect player.press("dddddd").lines()[arm_row].ends_with("◆┤ 1794 km/day -20.0% spin")
  expect player.press("\tdddddd").lines()[arm_row].ends_with("■┤ 1692 km/day -3.0% spin")
}
