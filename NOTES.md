# Notes

## Open questions about the spec
- Does "leaves the slings as they are for the next card" reach across runs? It's taken to mean one
  sitting. Nothing is saved, and each run starts with the slings at full spin.
- Does throwing return mail drain a sling too? The spec says both "each throw" and "outbound
  throws". Every throw does, but an inbound one costs much less.
- Is the "speed difference" of a catch a difference of speeds or of velocities? It's taken as the
  pouch's speed as seen from the tip, so a pouch that meets a tip head on is never caught.

## Rules that must always hold
1. A pouch that I let go leaves with exactly the velocity of its place on the arm, and flies straight.
2. A pouch is caught only within the distance and the speed difference that the screen shows.
3. When the screen says that a throw will be caught, it is.
4. No arm ever holds two pouches.
5. Every throw slows its sling, and spin comes back only by catching a parcel, once for each parcel.
6. Each delivery prints its postmark trail, and the next card finds the slings just as I left them.
