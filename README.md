# Slingshot Birthday Mail

This is a terminal game about timing and thrift. You fling a birthday card from Earth to Neptune
along a chain of six spinning cables, called slings, and try to get it there before the birthday.
Every throw drains its sling, and catching return mail winds it up again. The next card finds the
slings as you left them. A round has eight cards, and the goal is a high total.

## Your first catch
You need Stet, and a UTF-8 terminal of at least 80 by 20. Build the game, and start a new one:

    stet build
    rm -f tmp/example
    tmp/main --seed 1 --save tmp/example

The help is showing. Read it, and press Q. Then open the same game again, which starts it paused:

    tmp/main --seed 1 --save tmp/example

1. Press → twice. The card ◆ is now above the ▲ in the row "in 1.1 days", and the advice at the
   bottom begins "Lined up."
2. Press the `.` key until the row "Let go" first says NOW. That takes 117 presses, so hold it down
   until the green block is near the bar, and then tap it.
3. Press Space. After about three seconds, the screen says:

       ★☆☆ Mars caught the card, 245 km and 275 km/day off.

Time is running now, and Jupiter is next. P pauses, and Q saves and quits.

There are four ways to start the game:

| Command | What it does |
|-|-|
| `tmp/main` | It goes on with your usual game, or starts one. |
| `tmp/main --save FILE` | It keeps the game in another file. |
| `tmp/main --seed 5` | It's practice. Every round starts at the same angles, and nothing is kept. |
| `tmp/main --seed 5 --save FILE` | Each new round starts at those angles, and the game is kept. |

## How to play
### The words
- A **pouch** is anything that you throw. The card ◆ goes outward, and a parcel ■ of return mail
  goes inward.
- A **notch** is a place where a pouch can ride. A sling has two opposite arms, and each has 20
  notches, from the one beside the hub to the tip.
- A **tick** is the game's smallest step of time. A day has 100 ticks, and usually takes a second.
- A **window** is a run of ticks in which a throw from one notch would be caught. The screen marks
  that notch with a ▲, or with a △ if its windows on that swing of the arm are all narrow, which
  means fewer than five ticks.
- A **star** rewards a gentle catch. Each catch of the card stamps a postmark with one to three.
- Your **streak** is the number of cards in a row that have come on time. A late or a returned card
  ends it.

### Throwing
A pouch flies straight off, with the velocity of its place on the arm. The next sling catches it only
if it comes within 250 km of an empty arm's tip, and within 400 km/day of that tip's velocity. Two
gauges show what those readings would be if you let go now.

Slide the card to a ▲. Time slows as the window comes up, and you let go when the aim turns green.
If you miss, a tug takes four days to tow the card back, and the spin is still gone.

If the card's arm has just swung past, press S to move the card to the other one. That's free, and it
works while you aim a parcel too, but not from that parcel's throw until it's lost or reeled in.

Outer notches are faster, but they drain more spin. When a sling gets slow, press Tab, and throw the
next sling's parcel to it in the same way. That takes days, so spread it over several cards.

| Key | What it does |
|-|-|
| ← → or A D | Slide the pouch toward the hub or the tip. |
| S | Swap the card to the same notch of the opposite arm. |
| Space | Let go. |
| Tab | Aim the parcel in place of the card, or go back. |
| F | Hurry to the next window. |
| P and . | Pause, and step one tick, for play without reflexes. |
| R | Return the card to its sender, and start the next. |
| E | End the round early, returning every undelivered card. |
| ? and Q | Show the help, and quit. |

### Scoring
A card that arrives before the birthday is on time. It earns 10 points a star, 1 for each day before
the birthday, and 20 times the streak that includes it. A late card earns 2 a star, and a returned
one nothing.

Each delivery shows its trail of postmarks, which adds up its points. A round ends with a report and
the five best totals, and Enter there starts a new round at full spin. This run's trails and reports
are printed again when you quit.

### Saving
The game is kept in `slingshot/game` under XDG_STATE_HOME, or else under `~/.local/state`. It's saved
at each throw, whenever a card or a round ends or begins, and on Q, Ctrl-C, Ctrl-Z, SIGTERM,
SIGHUP, SIGINT and SIGQUIT. Those signals save even if the terminal is frozen. The next run opens
paused, just where the last save was.

If the file can't be read, is damaged, breaks the rules or is in use, the program leaves it alone,
says why, and exits with 1. If a save fails, the screen says so and play goes on. If the last one
fails, that's said after the trails, and Q exits with 1.

## Known limits
- A file that's moved onto the save during a run is overwritten.
- Pressing Tab twice late in a window can show its ▲ as a △.
- NOW is for the tick that's on the screen, so unless you've paused, Space may come a tick too late.
- Someone who edits a save and recomputes its checksum can give themselves spin.
- Days can pass behind a frozen terminal. Time stands still from when it has refused output for a
  second until it takes output again, but the game can't know of a freeze until the buffers on the
  way have filled. That takes about a day on a local terminal, and can take many more through ssh.
  Under a tmux or screen that keeps reading, they never fill.

## What's proved, and what's only tested
`stet prove` checks the proofs, and `stet test --scripts` runs the tests.

The proofs cover the game's rules during one run of the program. Which key does what, what's drawn
where, and carrying a game over to the next run are only tested, except where it says so below.

It isn't proved that the program never panics. Overflow and indexes are checked as it runs, and the
proofs say nothing of a key or a tick that fails such a check.

### Letting go
These are **proved**:
- A pouch leaves with exactly the position and velocity of its place on the arm, and flies straight.
- That velocity is the spin times the distance from the hub, at right angles to the arm, to within
  one meter a tick.
- Each sling's angle moves on by its spin.

Where a notch is at that angle, and how far from the hub, is **only tested**, since it takes a sine.

### Catching
These are **proved**:
- A pouch is caught only within 250 km and 400 km/day of a free tip.
- Rounding the readings never turns a catch into a miss, or a miss into a catch.
- A gauge is never green for a reading above its limit.
- No two pouches are ever on one arm.

It's **only tested** that the gauges and the help show the right readings and limits, and that every
throw which comes within the limits is caught, at its gentlest instant.

### The forecast
Before you let go, the game works out how the throw would end.

These are **proved**:
- A throw is caught exactly when its forecast says so, at that instant and with those readings,
  unless you return the card in flight, by R or E.
- The aim is green exactly when the forecast is a catch.
- A throw at any tick of a window that the game has listed is caught.

It's **only tested** that no window is left out, that NOW, the marks, the "Let go" row and the
advice show them rightly, and where the aim and its ring are drawn.

### Swapping
These are **proved**:
- A swap changes nothing in the game but the card's arm, and it doesn't end a pause.
- In a round that isn't over, it moves the card exactly when a pouch is being aimed.
- Nothing moves the card to the other arm while a parcel is flying or being reeled in.
- Two swaps in a row leave the game as it was.
- A pouch in flight is always headed for the readings that were forecast, at a free tip. The one
  exception is an older save from after a swap behind a parcel, where the tip may hold the card, and
  that parcel misses.

It's **only tested** that the screen follows at once and is the same again after two swaps, which
arm a towed or a new card has, and that older saves open and go on as they did.

### Spin
These are **proved**:
- Every throw slows its own sling, unless that has already stopped, and no other.
- Within a round, whatever keys are pressed, a sling gains spin only by catching a parcel, and at
  most 40% of full spin for each.
- A parcel winds once, and only a new card brings more.
- A delivery changes no spin, and posting or returning a card leaves the slings just as they were.

How much a throw costs is **only tested**.

### Deliveries
These are **proved**:
- Each is recorded once, with all six postmarks in order, and no key makes the round forget one.
- A postmark has the day and the readings of its catch.
- The stars for those readings, each card's birthday and the streak follow the rules above and in
  NOTES.md.

The trail's text is **only tested**, and so is that each trail is shown at its delivery and printed
once after Q, Ctrl-C or SIGTERM.

### The round
These are **proved**:
- It has at most eight cards, and a card's points follow the rule above, given its stars.
- Nothing changes a round that's over.
- A new round starts only from a report, on Jan 1 at full spin, with just that report's best totals.
- Those totals are the earlier ones with this round's score put in at most once, in order and after
  any that it ties with.

Adding up a card's stars and the round's points is **only tested**, and so are the report's text and
that it's printed once.

### The save
These are **proved**:
- The game asks for a save at each throw, and whenever a card or a round ends or begins.
- If a save is unchanged and is accepted, it gives exactly the game that was saved.
- Going on from that game starts paused.

It's **only tested** that the file is really written, before the screen shows the throw, and that
the next run reads it, accepts it and goes on from it. So are the save at each way of quitting, a
kill or a power cut, the lock, failed saves, and refusing a file that's damaged or breaks the rules.

### Time
These are **proved**:
- Time doesn't pass by itself during a pause, in a dialog, after a delivery or on a report.
- While you aim, it never runs faster than usual into a listed window.
- F never slows it down.

It's **only tested** that the game's keys do nothing in a dialog, that it waits while the terminal
is too small or frozen, and that no window is rushed through just after a flight or a tow. So are
the slow motion, the tow, when a hurry ends, and putting the terminal back.

## Where things are
NOTES.md has the rules that must always hold, and the smaller ones. The code is in src/.

- **The rules** are in space, sling, meeting, line and game, each built on the last. best ranks the
  totals.
- **A sitting** is app, which obeys the commands and runs the frames. commands says which are
  refused, pace how fast time runs, and camera where the picture looks. timetable finds one arm's
  windows, and outlook keeps them for both.
- **The screen** is view, which has the keys and the layout. It holds scene, panel, news, advice,
  trail and report.
- **The terminal** is taken over by full_screen, whose first comment says how the program stops.
  outbox writes to it, and knows when it's frozen.
- **The save's** file and lock are in save_file, and its bytes in save_format. game_snapshot and
  line_audit check what's read, and the folder saved/ records the layout.
- **The tests** of x.stet are in x.tests. Those in keys, dialogs, swap and rounds follow a subject
  from the keyboard to the screen. Those in runs and frozen quit, kill and freeze the whole program
  on a simulated machine, and the scripts in test/ run it on a real terminal.
- **The tests' helpers** are in four .tests files. controls makes moves, player presses keys,
  screen_rows reads the screen, and machine runs the whole program.
