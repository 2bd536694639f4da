# Notes

## Open questions about the spec
- Does "leaves the slings as they are for the next card" reach across runs? It's taken to mean one
  sitting. Nothing is saved, and each run starts with the slings at full spin.
- Does throwing return mail drain a sling too? The spec says both "each throw" and "outbound
  throws". Every throw does, but an inbound one costs much less.
- Is the "speed difference" of a catch a difference of speeds or of velocities? It's taken as the
  pouch's speed as seen from the tip, so a pouch that meets a tip head on is never caught.
- Should there be a way out when two neighbors are both worn below about 7% of full spin? It takes
  some twelve wasted throws from each. Today the game says so, and the player has to quit. Flights
  of over 30 days would put that off, and a key that starts a new game would save the quitting.
- Should returning a card bring new parcels? It does, at once, and costs nothing if there's no
  streak, so a patient player can wind the slings without limit. Each parcel still has to be thrown
  and caught. Only bringing them after a delivery would be stricter, but could strand a card.
- Should anything wind Neptune's sling? Nothing does, so it only slows: to about 70% after 400
  cards, which still arrive. Mail could come in to it from farther out.

## Rules that must always hold
1. A pouch that I let go leaves with exactly the velocity of its place on the arm, and flies straight.
2. A pouch is caught only within the distance and the speed difference that the screen shows.
3. When the screen says that a throw will be caught, it is, unless I return that card to its sender.
4. No arm ever holds two pouches.
5. Every throw slows its sling, and spin comes back only by catching a parcel, once for each parcel.
6. Each delivery prints its postmark trail, and the next card finds the slings just as I left them.

## Other rules
- Space is flat, with no gravity, and the hubs don't move. Sizes are a toy's, not the solar system's.
- A sling has two opposite arms of 20 notches each. Only a tip catches, and only an empty arm's.
- Sliding takes no time and no spin. Catching the card gives no spin either.
- A throw from the tip costs 20% of the sling's spin for a card, and 3% for a parcel. The cost falls
  with the square of the distance from the hub, and is rounded up.
- Nothing winds Neptune's sling. It's heavy, so a parcel from its tip costs only 0.5%.
- A parcel gives 40% of full spin, but never winds a sling past full.
- Each sling beyond Earth has one parcel for each card, for the next sling in. It can be thrown only
  while that sling holds the card. One that misses is gone, and unused ones don't pile up.
- One pouch flies at a time. It's caught at the gentlest instant of its approach.
- A window of fewer than five ticks is narrow. A notch is marked △ if all its windows on that swing
  are narrow. A day has 100 ticks.
- A pouch that would take over 30 days to reach a tip is a miss. So two neighbors that have both been
  worn almost to a stop can't be revived, and the game tells the player to start afresh.
- A card can be returned to its sender at any time, except while a parcel is in flight.
- A missed card is towed back to its seat, which takes four days.
- A card has 100 days, less 5 for each card in the streak, and at least 75. It's on time only if it
  arrives before the birthday. A late card can still be delivered, but ends the streak, as does
  returning a card to its sender. There's no last card.
- A postmark has three stars if both readings were within half of their limits, and two if they were
  within three quarters.
- Time stands still in a pause, in a dialog, after a delivery and while the terminal is too small.
  Letting go ends a pause.
- F hurries time until any notch's window is within two days, or for 14 days if none comes. With one
  that near already, it only ends a pause. Time never runs faster than usual through a window.
- The advice points to the next ▲ on the screen, and to a △ only if there's no ▲.
