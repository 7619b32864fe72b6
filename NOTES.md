# Notes

## Open questions about the spec
- **Is a gap in the very corner of a room a doorway?** Taken as no, since the wall doesn't go on
  beyond it, and another wall's double can fill such a gap. README.md has the rule for doorways.
- **What if a ghost fills an open doorway from side to side?** The scan is the same as for a shut
  door, so rule 8 is taken to win over rule 9.
- **What if a doubled wall has under 6 squares in all, beside its doors?** It looks just like boxes,
  so it's taken for objects, which can cut a trip. That's safer for the robot, but is against rule 9.
- **May unseen squares affect the verdict on a square that was seen?** Taken as yes. A ghost that's
  mostly unseen leaves scraps, which are objects and can cut a trip. If a ghost could skip unseen
  squares, they could hide real boxes instead. Rule 1 is read as about the unseen square itself.
- **Should a trip count as cut if only a ghost or a rough edge is in its way?** Taken as no, so it's
  "same" and "unconfirmed". But real things can look like those: a box that's one square deep in an
  aisle that the robot just fits, the front of a long pallet within `--drift` of a wall, or a
  barrier in line with two racks. Each can really stop the trip, and none is ranked as doing so.
- **May an open route touch a square that's only partly free?** Taken as no, since the spec promises
  room. So in a turned scan, a station or a tight gap beside an object is often unconfirmed.
- **Should what the scan shows beyond the plan count against the fit?** Taken as yes, since that's
  also how a wrong alignment looks. A perfect scan of twice the plan's area gets a warning, and a
  larger one may be refused and need `--pose`.

## Rules that must always hold
1. A square that the robot didn't see is never reported as added or removed, and never makes a trip
   longer, shorter or impossible.
2. Every square where the scan and the plan differ is in exactly one patch, and no other square is
   in any.
3. A route reported as open has room for the robot's whole footprint at every step, on squares that
   the robot saw to be free.
4. Nothing that the robot saw blocked is lost when the scan is turned and shifted onto the plan.
5. A trip is called impossible only if there's no route, and its length is that of the shortest.
6. Every trip that became longer or impossible names a change that cuts it, and no change is
   blamed for more than clearing it could save.
7. If the scan doesn't fit the plan, or fits it in two ways, I'm told so.
8. A doorway that was seen shut is never a ghost or a rough edge, and no trip goes through it.
9. A doubled wall with its doors open is never taken for a shut door that cuts a trip.

## Other rules
- The fit is the share of the scan's wall edges that lie on the plan's solids, beyond what chance
  gives. Below 35% the alignment is refused, and below 70% the report warns. `--pose` is never
  refused.
- The search tries each place that puts the middle of the scan's walls on the plan, or within 200
  squares of it. Unseen squares have no say in it.
- If a pose more than 3 squares away scores within 1%, the report warns and names it. For a scan
  with under 625 edges that's 25% over the root of their number, so 5% for 25. Of poses that tie,
  the one with the smaller turn is used, and then the smaller shift.
- A square of the scan lands on the plan's square that's under its center. If two land on one,
  blocked wins over unseen, and unseen over free. If two blocked squares that meet at a corner land
  apart, the square under that corner is blocked too.
- What the scan shows outside the building, or off the plan, is no difference.
- A patch's squares are of one kind and touch at a side or a corner. A ghost's may skip a square.
- A ghost is at least 6 squares long, and at least twice `--drift`. It may skip its wall's doorways,
  which don't count toward that length. It's mostly at most 2 thick, and it's the same whether or
  not the wall behind it was seen.
- A single blocked square in open floor is an object. So is a shut door, however narrow.
- A door is shut if blocked squares inside the doorway, touching at a side or a corner, join its two
  sides. In a thick wall they needn't keep to one row, and what's behind them doesn't matter.
  The rest of a door may be one square outside the doorway, if most of its width is inside, and at
  least 3 squares of it.
- A line that stands only in front of a shut door is no double of its wall.
- A square of the plan is only partly free if a blocked or unseen square of the scan, or the space
  beyond the scan's edge, covers any of it. A blocked square that lands on a planned solid doesn't
  count against the floor beside it.
- The robot's footprint is lined up with the plan, so it also holds a round robot of that diameter.
  A long robot should be given its diagonal.
- The robot is at a station when any part of its footprint is over it.
- A diagonal step needs the whole square that it sweeps, so it can't cut a corner.
- An object that helps alone gets what clearing it would save. Of those that have to be cleared
  together, each gets what it would still cost once the rest had gone, scaled down if that's more
  than the detour in all. So two shut doors in a row get half each, and the figures needn't add up.
- Rough edges are only counted, unless they leave a trip unconfirmed. `--details` lists them all.
- Blank lines, and spaces around a row, are ignored. Rows of different lengths are refused.
