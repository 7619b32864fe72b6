# Notes

## Rules that must always hold
1. A square that the robot didn't see is never reported as added or removed, and never itself makes
   a trip longer, shorter or impossible, though it may affect the verdict on a square that was seen.
   A scan has no say about a square that it didn't see, and adding one that saw nothing changes no
   patch and no trip.
2. Every square whose last sighting differs from the plan is in exactly one patch, and no other
   square is in any.
3. A route reported as open has room for the robot's whole footprint at every step, on squares that
   some scan saw wholly free, and that no later scan saw anything blocked on.
4. Nothing that the robot saw blocked is lost when a scan is turned and shifted onto the plan.
5. A trip is called impossible only if there's no route, and its length is that of the shortest.
6. Every trip that became longer or impossible names a change that cuts it, and no change is
   blamed for more than clearing it could save.
7. If a scan doesn't fit the plan, I'm told so. If another place, more than 3 squares away, has at
   least as high a fit as the one used, I'm told of such a place, within README.md's limits.
8. A doorway that's shut by its squares' last sightings is a new object, even if no one scan saw all
   of it, and no trip goes through it. That includes a doorway with a frame or a step in its sides.
9. A doubled wall that has at least 6 squares beside its doors, and whose doors are open by their
   last sightings, is never taken for a shut door that cuts a trip. If it fills a doorway from side
   to side, rule 8 wins.
10. A speck never makes a trip longer or impossible. With the same poses, no trip's `now` is worse
    than if the scan that shows a speck had seen its squares free. Open routes avoid specks.
11. A later scan that sees free squares where a rack or a wall was found gone never puts them back.
    That holds even if they were found gone beside a speck which later turns out to be a post.
12. A solid block of at least 3 by 3 that doesn't touch a double is an object, just as it is without
    the double, whatever `--drift` is. The double stays a ghost.

## Other rules
These are the rules that neither SPEC.md nor README.md gives.

### Files and options
- Blank lines, and spaces around a row, are ignored. Rows of different lengths are refused.
- A `--pose` whose number is no scan's is a bad option.
- Every file is read before any scan is aligned, so a bad file is reported before a scan that
  doesn't fit. Of several scans that don't fit, the first is named.

### Alignment
- The fit is the share of the scan's wall edges that lie on the plan's solids, beyond what chance
  gives. Fits are compared as they're printed, in whole percents. Below 35% the alignment is
  refused, and below 70% the report warns. `--pose` is never refused.
- Unseen squares have no say in the search, so a scan that saw nothing can't be aligned without a
  `--pose`.
- Places are ranked by a score, which unlike the fit counts free squares on solids heavily against
  one. The best is used, and of those that tie, the one with the smaller turn, and then the smaller
  shift. But another place is used if its fit falls short of 100% by at most a quarter as much, and
  gains more than a third of what its score loses.
- If no other place fits as well, the report still warns of one that scores within 1% of the best.
  For a scan with under 625 edges that's 25% over the root of their number, so 5% for 25.
- Two places are as far apart as the wall square that moves most between them.

### Laying a scan
- A square of the scan lands on the plan's square that's under its center. If two land on one,
  blocked wins over unseen, and unseen over free. If two blocked squares that meet at a corner land
  apart, the square under that corner is blocked too.
- What the scan shows outside the building, or off the plan, is no difference.
- The space beyond a scan's edge is unseen, so it can leave a square only partly free. A partly free
  square is still a sighting: it replaces an earlier blocked reading, and can deny a patch.
- A scan hasn't seen a square that it lays as unseen, even if something blocked covers a part of it.
  But that part closes the square to open routes, until a later scan sees it wholly free.

### Patches
- A patch's squares are of one kind and touch at a side or a corner. A ghost's may skip a square.
- A single blocked square in open floor is an object.
- A ghost is at least 6 squares long, and at least twice `--drift`. It may skip its wall's doorways,
  which don't count toward that length. It can't skip a stretch that's unseen, so one that's mostly
  unseen leaves scraps. It's mostly at most 2 thick, and it's the same whether or not the wall
  behind it was seen. A line that stands only in front of a shut door is no ghost.
- If the last scan sees only a scrap of a ghost, earlier scans that saw the whole ghost neither show
  that object nor deny it.
- A door is shut if blocked squares inside the doorway, touching at a side or a corner, join its two
  sides. They may meet a step at just a corner. In a thick wall they needn't keep to one row, and
  what's behind them doesn't matter. The rest of a door may be one square outside the doorway, if
  most of its width is inside, and at least 3 squares of it.
- A doorway takes in the floor between its posts only as far as both stand out. Its width is that of
  its narrowest part.
- With `--speck`, a scan's walls and racks are also judged without each of its objects that's a
  speck in that scan alone, or of which later scans ever left a scrap that small. What's gone either
  way is gone.
- A speck or a rough edge that isn't listed still has its number, so the table's numbers can skip
  some.

### Trips
- The robot's footprint is lined up with the plan, so it also holds a round robot of that diameter.
  A long robot should be given its diagonal.
- The robot is at a station when any part of its footprint is over it.
- A diagonal step needs the whole square that it sweeps, so it can't cut a corner.
- An object that helps alone gets what clearing it would save. Of those that have to be cleared
  together, each gets what it would still cost once the rest had gone, scaled down if that's more
  than the detour in all. So two shut doors in a row get half each, and the figures needn't add up.
