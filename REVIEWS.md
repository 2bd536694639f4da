# Reviews

## 2027-01-09, at d32c02b
One small bug, in a message. No lost game, wrong catch, wrong score or panic was found.

### Bug: the screen goes on saying that the card can't swap, even as it swaps
- **Input.** Start with `--seed 1`, paused at tick 0, and play the ticket's case 4: throw the card
  from 16 at 118, press Tab and S at 492, and throw the parcel from 20 at 1326. Mars catches it at
  1667. Press S while it's being reeled in, which is refused. Step to tick 1767, where the card is
  being aimed again, and press S.
- **Right answer.** The card swaps, and the screen doesn't say that it can't. NOTES.md refuses S only
  until the parcel has been reeled in, and by now there's no parcel.
- **What it did.** The card swapped and the marks changed, but the line under the gauges still read
  "The card can't swap while the parcel needs the other arm." It was still there ten days later. A
  player who believes it will think that S was refused again.

### For the owner to decide
Each of these was seen, and may be meant.
1. **A file that's replaced during a run is overwritten without a word.** With a game open on
   `--save FILE`, move another file onto FILE, as in restoring a backup, and then throw and quit. The
   other file is gone, and the exit code is 0. That was so even for a file that was no save, which
   would have been left alone at the start (rule 9).
2. **"Lined up" can lead to a worse window than one that's on the screen.** At the end of case 1, the
   card is at a △ and there's a ▲ one notch in, on the same swing. In case 2, after the first S, the
   card's ▲ is 10 days off, and there's another in 2 days. Both times the advice is "Lined up", though
   NOTES.md says that it points to the next ▲. Following it in case 2 means eight more days of waiting.
3. **A parcel can pass a free tip within the limits, and be lost** (the second question in NOTES.md).
   With `--seed 1`, press Tab, throw from 19 at 1995, and press S. At tick 2330 the parcel is drawn at
   Earth's empty tip, 55 km and 188 km/day off. The screen then says that it missed by "2105 km too
   far", which is measured to the arm that now holds the card.
4. **Space can come too late for the NOW that was on the screen,** as README.md says. With `--seed 1`
   at notch 16, NOW shows at tick 123, and a throw one tick later misses. There's no grace, so rule 3
   is exact only in a pause.
5. **A kill takes back the days since the last throw.** After a throw at tick 118 and a wait until
   1018, a kill went back to 118. The throw stands, but a player can undo a missed window this way,
   and days are points.
6. **An edited save opens if its checksum is recomputed,** as README.md says. The spins that were
   written in by hand were all accepted.

### What was tried
- The ticket's cases 1 to 5 and 7, and a report, on the built program at 80 by 20. All the numbers
  matched. Also a tiny and a huge terminal, Ctrl-Z and `fg`, and closing the terminal.
- 36,000 random moves over 24 seeds, with 295 deliveries and 48 reports. After each, the save opened
  as the same game, and the advice fitted its line. After one in ten, the windows were compared with
  a fresh list. Three whole rounds were played with a save and a reload after every throw.
- Four saves from the build before swaps: a flying card, a tow, and a parcel on its way to a catch
  and to a miss. After 700 more ticks, both builds wrote the same bytes.
- Saves that were empty, cut short, in use, a folder, a pipe or in a missing folder, and ones reached
  by a link, a dangling link, a loop or a hard link. An empty, relative or missing XDG_STATE_HOME and
  HOME, the lowest seed and one that's too large, and input or output that's no terminal.
- Slings worn to between 40% and nothing. At worst, a start took 0.3 s and a Tab about 0.15 s.
