# Notes

## Open questions about the spec
- **What shape is the robot?** The spec gives only a width. The footprint is taken to be a square
  of that width, lined up with the plan, which also holds a round robot of that diameter. A long
  robot should be given its diagonal.
- **Is a route open if it crosses unseen squares, or a likely ghost?** Taken as no. Neither makes a
  trip longer or impossible, but a trip that can't avoid them is "unconfirmed" and not "open".
- **Do the two grids have the same scale?** Taken as yes, since the spec asks only for a rotation
  and a shift. Every length is in squares.

## Rules that must always hold
1. A square that the robot didn't see is never reported as added or removed, and never makes a trip
   longer, shorter or impossible.
2. Every square where the scan and the plan differ is in exactly one patch, and no other square is
   in any.
3. A route reported as open has room for the robot's whole footprint at every step, on squares that
   the robot saw to be free.
4. Nothing that the robot saw blocked is lost when the scan is turned and shifted onto the plan.
5. A trip is called impossible only if there's no route, and its length is that of the shortest.
6. Every trip that became longer or impossible names a change that cuts it.
7. If the scan doesn't fit the plan, or fits it in two ways, I'm told so.
