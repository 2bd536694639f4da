# Reviews

## 2027-01-09, at d32c02b
One small bug, in a message. No lost game, wrong catch, wrong score or panic was found.

### Bug: the screen goes on saying that the card can't swap, even as it swaps
- **Input.** Start with `--seed 1`, paused at tick 0, and play the ticket's case 4: throw the card
  from 16 at 118, press Tab and S at 492, and throw the parcel from 20 at 1326. Mars catches it at
  1667. Press S while it's being reeled in, which is refused. Step to tick 1767, where the card is
  being aimed again, and press S.
- **Right answer.** The card swaps, and the screen doesn't say that it can't. NOTES.md refuses S only
  until the parcel has been reeled in, and by now there's no parcel.
- **What it did.** The card swapped and the marks changed, but the line under the gauges still read
  "The card can't swap while the parcel needs the other arm." It was still there ten days later. A
  player who believes it will think that S was refused again.

### For the owner to decide
Each of these was seen, and may be meant.
1. **A file that's replaced during a run is overwritten without a word.** With a game open on
   `--save FILE`, move another file onto FILE, as in restoring a backup, and then throw and quit. The
   other file is gone, and the exit code is 0. That was so even for a file that was no save, which
   would have been left alone at the start (rule 9).
2. **"Lined up" can lead to a worse window than one that's on the screen.** At the end of case 1, the
   card is at a △ and there's a ▲ one notch in, on the same swing. In case 2, after the first S, the
   card's ▲ is 10 days off, and there's another in 2 days. Both times the advice is "Lined up", though
   NOTES.md says that it points to the next ▲. Following it in case 2 means eight more days of waiting.
3. **A parcel can pass a free tip within the limits, and be lost** (the second question in NOTES.md).
   With `--seed 1`, press Tab, throw from 19 at 1995, and press S. At tick 2330 the parcel is drawn at
   Earth's empty tip, 55 km and 188 km/day off. The screen then says that it missed by "2105 km too
   far", which is measured to the arm that now holds the card.
4. **Space can come too late for the NOW that was on the screen,** as README.md says. With `--seed 1`
   at notch 16, NOW shows at tick 123, and a throw one tick later misses. There's no grace, so rule 3
   is exact only in a pause.
5. **A kill takes back the days since the last throw.** After a throw at tick 118 and a wait until
   1018, a kill went back to 118. The throw stands, but a player can undo a missed window this way,
   and days are points.
6. **An edited save opens if its checksum is recomputed,** as README.md says. The spins that were
   written in by hand were all accepted.

### What was tried
- The ticket's cases 1 to 5 and 7, and a report, on the built program at 80 by 20. All the numbers
  matched. Also a tiny and a huge terminal, Ctrl-Z and `fg`, and closing the terminal.
- 36,000 random moves over 24 seeds, with 295 deliveries and 48 reports. After each, the save opened
  as the same game, and the advice fitted its line. After one in ten, the windows were compared with
  a fresh list. Three whole rounds were played with a save and a reload after every throw.
- Four saves from the build before swaps: a flying card, a tow, and a parcel on its way to a catch
  and to a miss. After 700 more ticks, both builds wrote the same bytes.
- Saves that were empty, cut short, in use, a folder, a pipe or in a missing folder, and ones reached
  by a link, a dangling link, a loop or a hard link. An empty, relative or missing XDG_STATE_HOME and
  HOME, the lowest seed and one that's too large, and input or output that's no terminal.
- Slings worn to between 40% and nothing. At worst, a start took 0.3 s and a Tab about 0.15 s.

## 2027-01-09, at 85aad77
A second look at the same code, where the review above didn't go. Two bugs, both seen on the built
program. No lost throw, wrong catch, wrong score or panic was found.

### Bug: the advice is to wait or to give the card up, when S has a ▲ in two days
- **Input.** Start with `--seed 1`, paused at tick 0, and miss three times: press Tab and throw the
  parcel from 14 at 0, and then throw the card from 12 at 653 and from 17 at 1313. Step to tick 1973,
  where Earth is at 79% and the birthday is 81 days off.
- **Right answer.** The advice points to S, or at least not to R. S is free, and shows ▲ at notches
  19 and 20 "in 1.8 days". After it, Mars catches a throw from 19 at 2154. No written rule says what
  this advice must be, but both of the moves that it names cost the card its birthday and the streak.
- **What it did.** It said "No window soon. F hurries time. R returns the card, and brings parcels."
  After each of eight presses of F it said the same, with no marks, and by then the birthday had gone.
- **How often.** A scripted player who never missed or swapped met "No window soon" 184 times in
  about 125 rounds. In 125 of those the other arm had a window within 14 days. That player still had
  the parcel, so the advice named Tab in place of R. It never names S.

### Bug: SIGTERM and SIGHUP don't save while the terminal is stalled
- **Input.** Run with `--seed 1 --save FILE` on an 80 by 24 terminal, paused at tick 0. Press S, step
  to tick 300 and press P. Stop reading the terminal's output but leave it open, as a frozen ssh
  connection does. After 8 seconds, send SIGTERM or SIGHUP. Read the terminal again 12 seconds later.
- **Right answer.** FILE has the swap, and a tick of 300 or more. README.md says that the game is
  saved on both signals, and NOTES.md's rule 7 that quitting changes nothing. It is saved if the
  terminal is being read, or is closed.
- **What it did.** It ended by the signal, with FILE still at tick 0 and the card on the first arm.
  It printed a dump of the runtime's stacks, and nothing about the save. So everything since the last
  throw is lost. SIGINT and SIGQUIT did the same.

### For the owner to decide
Each of these was seen, and may be meant.
1. **Days go on passing while the terminal is stalled,** though they don't while it's too small. After
   two minutes with a frozen screen the terminal was closed, and the game was saved at tick 11982. The
   next run opened on Apr 30, with "missed the birthday".
2. **Tab twice turns an open ▲ into a △.** With `--seed 1`, slide to notch 16, step to tick 121, and
   press Tab twice. The window is the same, but it's now marked as narrow. Two swaps do keep the ▲.

### What was tried
- The ticket's case 6, as far as its marks, and case 8. A failed save under the help, and under a
  report with five totals, at 80 by 20.
- The advice whenever no window was listed, against a search of both arms for up to 1,000 days.
- 120 runs in a row on one save, with random keys and sizes of terminal. Each was ended by SIGKILL,
  SIGTERM, SIGHUP or SIGINT just after a Space, and the next run always opened the save.
- A paste, Alt and Ctrl with a key, other encodings of keys, the mouse, bytes that aren't UTF-8, and
  keys typed after Q. A dumb terminal, NO_COLOR, the C locale, and a stop by SIGSTOP.
- A lock's name that's taken by a file, a folder, a pipe or a link. The lock removed with a second run
  starting, and the whole folder removed in play. A limit on file size, a private save's mode, and
  names that are very long, aren't UTF-8 or hold control characters. Each failed save was reported.
