# mapcheck

mapcheck tells you what has changed in a warehouse since its plan was drawn, and whether a robot can
still get around. You give it the building's plan and a grid that the robot scanned, both as text.

It lays the scan over the plan, and groups the differences into patches. A robot that drifts often
draws a wall twice, so mapcheck tells such "ghosts" from new objects and removed shelving. It then
reports which trips between stations became longer or impossible for a robot of a given width. Given
several scans of one site, it goes by what was seen last, and tells passers-by from what stays.

Before you rely on a report, read [Limits](#limits) and
[What's proved, and what's tested](#whats-proved-and-whats-tested).

## Running it
From the top of the project, build the program and run it on the example:

    stet build
    tmp/main example/plan.txt example/scan.txt --width 2 --map

```
Alignment
Turn the scan 90 degrees clockwise, and put its top left square at 40,-3. The fit is 88%.

Patches
patch  kind              squares  where           effect
P1     new object              4  26,3 to 27,4    stops 3 trips
P2     new object              8  10,12 to 12,14  lengthens 1 trip by 5.4
P3     removed shelving       12  23,9 to 28,10   helps 1 trip
P4     likely ghost           12  20,13 to 31,13  -

Trips for a robot 2 squares wide
trip    plan   now  change          route       why
A to D  34.4     -  impossible      none        cut by P1
B to D  39.0     -  impossible      none        cut by P1
C to D  33.8     -  impossible      none        cut by P1
B to C  34.0  39.4  longer by 5.4   open, 39.4  cut by P2
A to B   9.0   9.0  same            open, 9.8   shortest way crosses unseen floor
A to C  40.4  38.6  shorter by 1.8  open, 38.6  -

Map
########################################
#........................#.......??????#
#.A......................#.......??????#
#.........................++.........D.#
#....==============.......++...........#
#....==============......#.............#
#........................###############
#??....................................#
#??....................................#
#....==============....------=====.....#
#....==============....------=====.....#
#......................................#
#.B.......+++..........................#
#.........+?+.......~~~~~~~~~~~~.....C.#
#.........+++..........................#
########################################
+ new object   - removed shelving   / opening   ~ likely ghost   , rough edge
# wall   = shelving   . floor   ? unseen floor   @ station with a longer name
```

Here a box outside D's doorway stops every trip to D, and a pallet makes B to C longer. A part of
one rack has gone, and the line along the bottom wall is most likely just drift.

| Option | What it does |
|-|-|
| `--width SQUARES` | Gives the robot's width, and is required. Its footprint is a square with that side. |
| `--drift SQUARES` | Says how far a ghost may be from its wall. It's 3 by default. With 0, every difference is real. |
| `--speck SQUARES` | Sets aside an object of this many squares or fewer as a speck. It's 0 by default. |
| `--pose DEGREES,X,Y` | Uses this alignment, as the report words it, and doesn't search for one. |
| `--pose N:DEGREES,X,Y` | Does the same for scan N alone, counting from 1. A pose with no number is for the rest. If one is repeated, the last wins. |
| `--map` | Draws the plan with the patches marked on it. |
| `--details` | Lists each patch's squares, and where each open route turns. |

It exits with 0 after a report, 1 if a scan can't be aligned, 2 for a bad option or file, and 3 if
the output was lost.

## The maps
Each map is a rectangle of characters, one for each square, and all have the same scale. A square is
named `X,Y`, counting right and down from `0,0`.

- A **plan** has `.` for floor, `#` for a wall, `=` for shelving, and `?` for what's outside the
  building. A letter or a digit is a station on the floor. A line such as `station dock 3,14` adds
  one with any name.
- A **scan** has `.` for free, `#` for blocked and `?` for unseen. It may be turned by any angle,
  and may cover only part of the building.

## Where a scan lies
A scan can't always settle where it lies. If another place, more than 3 squares away, has at least
as high a fit as the one used, the report warns and names such a place. It also warns of one that
matches the walls and the free floor about as well. The place that's used needn't have the highest
fit, since a wrong one can gain by laying new objects on racks.

If you know where a scan lies, give `--pose`. No other place is then looked for.

## Reading the report
| Patch | What it is | Trips treat it as |
|-|-|-|
| new object | floor that was seen blocked | blocked |
| passing object | an object that just one of several scans shows, and at least two deny | planned, but in doubt |
| removed shelving | shelving that was seen free | free |
| opening in a wall | a wall that was seen free, perhaps glass | free, but in doubt |
| likely ghost | a long, thin line beside a wall or rack, or missing from one that seems to have moved | planned, but in doubt |
| speck | an object of `--speck` squares or fewer, that just one scan shows | planned, but in doubt |
| rough edge | a bump or a dent that's one square deep | planned, but in doubt |

Patches are ranked by the trips that they stop, and then by the distance that they add. An object
cuts a trip if clearing it alone would help, or if it's one of several that have to go together.

`plan` and `now` are the shortest lengths in squares, where a diagonal step is 1.4. `now` takes
unseen squares to be as planned. `route` takes nothing on trust: it's **open**, with its own length,
only if there's a way that avoids everything unseen or in doubt, and **unconfirmed** if there isn't.

A turned scan is rounded to the plan's squares, so a square can be **partly free**: it's laid as
free, but something blocked or unseen covers a part of it. `now` may cross it, and no open route
does. Where the scan shows a planned wall or rack, the plan says just where its edge is.

A **doorway** is floor, along a row or a column, that goes right through a wall (`#`) which lies in
that line on both sides. A piece of wall lies in the line if it's longer than it's thick, joins
another wall, or is a post that lines up with such a piece or with its frame.

A doorway may have a **frame:** posts that stand out from one face of the wall or both, or steps in
its sides. The floor between the two sides is all part of the doorway, so a door may be shut
anywhere in it. A frame may go on for 3 squares beyond the wall, or beyond a step, and each side may
step in or out by 2 squares at a time.

A doorway that the robot saw blocked from one side to the other is always a new object, whatever its
width, the wall's thickness, `--drift` or `--speck`. A doubled wall beside it is still a ghost.

A solid block of at least 3 by 3 that doesn't touch a doubled wall is always an object, whatever
`--drift` is, and the double is still a ghost. That goes by the squares as they're laid on the plan.

## Specks
With `--speck 4`, an object of 4 squares or fewer, new or passing, is a **speck**. It cuts no trip,
but no open route crosses it. One that two or more scans show stays a new object, since it's
probably a post, and so does one that holds part of a shut door.

Everything else is judged as if the scan that shows a speck had seen its squares free. So a gap in a
rack is still a gap with a speck beside it, and stays one whatever later scans see of that speck.

Specks are reported like rough edges, and come just before them. One is in the table only if it
leaves a trip unconfirmed, and that trip gives its number under `why`. A trip with an open route
just says `specks`. The rest share a line, such as `Not listed: 2 specks of 5 squares in all.`
`--details` lists them all, and the map marks them `:`.

## Several scans
Give any number of scans after the plan, oldest first. Here the second pass saw the whole building,
and the third only its left half. By then the pallet had gone, and somebody was in an aisle.

    tmp/main example/plan.txt example/scan.txt example/scan2.txt example/scan3.txt --width 2 --map

```
Alignment
Scan 1: Turn the scan 90 degrees clockwise, and put its top left square at 40,-3. The fit is 88%.
Scan 2: Turn the scan 0 degrees clockwise, and put its top left square at 0,0. The fit is 94%.
Scan 3: Turn the scan 0 degrees clockwise, and put its top left square at 0,0. The fit is 97%.

Patches
patch  kind              squares  where          seen    effect
P1     new object              4  26,3 to 27,4   2 of 2  stops 3 trips
P2     passing object          4  17,7 to 18,8   1 of 3  -
P3     removed shelving       12  23,9 to 28,10  2 of 2  helps 1 trip

Trips for a robot 2 squares wide
trip    plan   now  change          route       why
A to D  34.4     -  impossible      none        cut by P1
B to D  39.0     -  impossible      none        cut by P1
C to D  33.8     -  impossible      none        cut by P1
A to B   9.0   9.0  same            open, 9.0   -
A to C  40.4  38.6  shorter by 1.8  open, 38.6  -
B to C  34.0  34.0  same            open, 34.0  -

Map
########################################
#........................#.............#
#.A......................#.............#
#.........................++.........D.#
#....==============.......++...........#
#....==============......#.............#
#........................###############
#................**....................#
#................**....................#
#....==============....------=====.....#
#....==============....------=====.....#
#......................................#
#.B....................................#
#....................................C.#
#......................................#
########################################
+ new object   - removed shelving   / opening   ~ likely ghost   , rough edge   * passing object
# wall   = shelving   . floor   ? unseen floor   @ station with a longer name
```

Each scan is aligned and judged by itself. Then each square takes its reading and its kind from the
last scan that saw it, free or blocked, and those squares form the patches. A doorway that's shut by
its squares' last sightings is a new object, even if no one scan saw all of it. A square that a scan
judged to be removed shelving or an opening keeps that kind until a later scan sees it blocked.

In `seen`, `1 of 3` means that one scan shows the patch and two deny it.

- A scan **shows** a patch if it gave the last sighting of one of its squares, or by itself has a
  square of that kind within `--drift` of one, both across and down.
- Otherwise, it **denies** the patch if it saw more than half of its squares to be as planned.
- Otherwise, it has no say.

An object that just one scan shows, and at least two deny, is a **passing object**, unless it holds
part of a shut door. It cuts no trip, but no open route crosses it. Among patches that cut no trip,
it ranks just after new objects.

An open route may use floor or removed shelving that some scan saw wholly free, unless a later scan
has something blocked on any of it. So scans of two halves can make one open route, and the border
of a later scan closes no route.

## Limits
### Finding where a scan lies
- **A mirrored scan usually gets no warning,** though its report is wrong. A map whose rows count
  upward is mirrored.
- Finding a turn that isn't a right angle takes some straight walls.
- What a scan shows beyond the plan lowers the fit, so a scan of much more than the plan may need
  `--pose`.
- The search tries the four quarter turns, and the turns that lay a main wall of the scan along one
  of the plan. At each, it tries every whole shift that puts the middle of the scan's walls on the
  plan or within 200 squares of it. Only the most promising places are then nudged by parts of a
  square or of a degree. So a place that fits as well only at some other turn or shift can be
  missed.
- If the scan has over 500 free squares, or over 500 blocked ones beside them, the shifts may be
  compared on a sample. A place that fits at most a few percent better can then be missed.
- If much has changed on the site, the right place may fit worse than a wrong one, and needn't be
  named.

### Ghosts and real changes
- **Ghosts are judged by shape, so an unconfirmed trip may really be impossible.** A long, thin
  object along a wall looks like one. So does a rack that's cut back a little, a barrier in line
  with two racks, or the front of a pallet whose inside wasn't seen.
- A solid pallet can be taken for part of a ghost if it touches one, if scraps join the two, or if
  turning has left it with no whole 3 by 3.
- Scraps of a faint ghost are listed as small objects, and can cut a trip, unless `--speck` sets
  them aside. So can the double of a wall that has under 6 squares beside its doors, or a ghost that
  turning has bent.
- **A real way through can be lost, so an impossible trip may really be possible.** A lane 1 or 2
  wide through a rack can be taken for a ghost or a rough edge. So can a gap in a rack 1 deep that
  has an object beside it, even a passing one.
- If the wall behind a ghost is unseen, a real gap nearby can become a ghost too.

### Doors
- An open door 2 or 3 wide can look shut on a turned scan. Drift along a wall narrows its doors,
  which can stop a wide robot.
- A ghost that happens to fill a doorway or its frame from side to side is reported as a shut door.
  In front of a shut door more than 6 wide, some of a doubled wall may join the object.
- Some gaps are no doorways, so a door there can still pass for a ghost or a speck:
  - a gap in the very corner of a room, with no stub of wall on one side
  - one between racks, or in a row of nothing but pillars
  - one with another wall standing across either end of its mouth
  - one beside a lone post that stands out differently from every frame in its wall
  - one in a corridor that's less than its own width from the corridor's end
- Posts that both stand out by over 3 squares make a corridor, and the floor between them is no part
  of the doorway. Nor is the floor beyond a step of over 2, between posts with a rack among them, or
  in a frame that widens while one of its sides runs on for over 3. A door that's shut only there is
  missed too, and so is one that slants from a single post to the wall across the doorway.
- A passage between two solid blocks counts as a doorway in a thick wall.
- If the alignment puts much of a door outside its doorway, it can pass for a ghost, a speck or a
  rough edge. A trip that needs that door is then unconfirmed, and not impossible.

### Specks and several scans
- **A small real thing looks the same as a speck,** and so does a large one of which little was
  seen. A trip that it really stops is then unconfirmed, and not impossible. With `--speck 4`, that
  happens to the box just outside D's doorway in the first example. Another scan of the spot settles
  it.
- **Something that was put down just before the last scan looks like a passing object.** A trip that
  it really stops is then "same" and unconfirmed. Another scan of the spot settles that too.
- A passer-by is a new object if fewer than two scans deny it, or if another scan has any object
  within `--drift` of it. In the same way, unrelated scraps in two scans count as a post if they're
  within `--drift` of each other.
- The same file given twice counts as two scans, so its specks become new objects.
- On blocked floor, a later scan's verdict wins, even if it saw less. If it saw just a scrap of a
  ghost, that's an object, or with `--speck` perhaps a speck.
- A scrap where a rack was removed counts as shelving again, and is never a speck.
- A rack that's put back is still reported as removed on the inside, where it wasn't seen.

### Routes, time and memory
- An open route leaves no margin, so add to the width if the robot needs one.
- On four cores, a noisy 1,000 by 600 plan with 20 stations takes about 2 seconds, and a 4,000 by
  2,400 one takes about a minute and 750 MB. It can take several times as long if the racks are
  slanted, or if most trips are cut by several objects together.
- Time and memory grow in step with the number of scans, and with many of them `--speck` can nearly
  double both.

## What's proved, and what's tested
The proofs start from the maps as they were read and the alignments that were chosen, and end
before the report is worded. They're about runs that finish, and don't rule out a crash.

Two steps that they rely on are only tested. One is **finding the alignment:** if that's wrong, even
an open route can't be trusted. The other is **judging** whether a difference is a real change, a
ghost or a rough edge. What's proved of a trip takes each patch's kind as given.

**Proved**
- **Laying a scan.** Every square that the robot saw blocked lands blocked, even off the plan, and
  no unseen square lands free. A square is laid as free or blocked only if the scan has that reading
  there, which may be at a corner where two blocked squares meet. The arithmetic that says where a
  square lands is only tested.
- **Last sightings.** Each square has the reading of the last scan that saw it, and is unseen only
  if none did. It counts as wholly free just if some scan laid it so, and no later scan laid it as
  blocked or partly blocked. What follows goes by those readings.
- **Patches.** Every square whose last sighting differs from the plan is in exactly one patch, and
  no other square is in any. So no unseen square is reported as added or removed. Which squares go
  together in a patch is only tested.
- **Shut doors and passing objects.** The blocked floor of each door that was found shut is in a new
  object. An object is passing only if one scan is counted as showing it, and at least two as
  denying it. Finding the doors and counting the scans are only tested.
- **Which objects are specks.** An object is a speck exactly when it has no more squares than
  `--speck`, at most one scan is counted as showing it, and it's no part of a door that was found
  shut.
- **Specks and trips.** A speck should never make a trip longer or impossible. What's proved is that
  its own squares count as floor in the length for now, and that no open route covers them. That it
  sways no verdict on other squares is only tested.
- **What was found gone.** If a scan judged a square to be removed shelving or an opening, and no
  later scan laid it as blocked, it's still in a patch of that kind.
- **Trips.** Each pair of stations has a trip. Its lengths on the plan, now and by an open route are
  each the shortest for the robot's whole footprint, and one is missing only if there's no such way.
  src/ways.stet and `is_clear` in src/floor.stet say what a way is.
- **Unseen squares.** In the length for now, an unseen square counts just as the plan has it, and no
  open route covers one. A trip that's longer or impossible names at least one object that was seen
  blocked. One is shorter or newly possible only if the robot saw some solid to be free. What went
  unseen can still affect whether a difference beside it is judged a ghost.
- **Turning points.** Driving straight from each to the next gives back exactly the open route.

**Checked on every run**

An open route leads from one station to the other, and at every step the whole footprint is on
squares that count as wholly free and aren't planned walls. The check is proved right, and can't be
skipped.

**Only tested**
- **Input and output.** Reading the maps and the options, ranking the patches, and wording and
  printing the report are tested mostly on written cases.
- **Alignment and its warnings.** Generated symmetric buildings, and small parts of others up to
  3,000 squares long, are turned by any angle, and must be put in the right place or get a warning.
  With a rack gone or a grid half a square off, a true place that fits as well must be used, or else
  one that fits as well must be named. On small maps, every quarter turn and whole shift is tried,
  and none may fit as well without such a warning.
- **Turned scans.** Blocked squares that touch must still be joined once the scan is turned. Which
  squares are only partly free or partly blocked is tested too, and open routes on generated maps
  are compared with the turned scans themselves.
- **Several scans.** Each square's kind, the `seen` counts and which objects are passing are
  compared with a slow model on generated passes. Adding a scan that saw nothing must change no
  patch and no trip, and a later one that sees some of the free squares again must close no route.
- **Specks.** On generated passes, no trip may be worse than with their squares seen free, and a
  later scan of free squares must put back no rack that was found gone beside one.
- **Telling ghosts from changes.** This is tried in generated halls with doubled walls, pallets and
  moved racks. A solid block that's clear of a double must be an object, and the double a ghost,
  with any drift.
- **Doors.** These are tried in generated buildings of up to six rooms, both in place and turned by
  any angle. A shut door must stop every trip that needs it, with or without `--speck`, and a
  doubled wall with its doors open must cut none. If the alignment is up to half a square off, the
  test is only that no open route passes a shut door. Doorways with posts and steps are generated
  between two rooms.
- **Blame.** The objects that are blamed for a trip are compared with a slow model on generated
  maps. Clearing them all must mend the trip, and each must be able to save what it's charged. No
  speck may be blamed.
