# Notes

## Open questions
- Where a street becomes one-way at a junction, and another street runs on between the one-way part
  and the curb, may a car in that part stop for it? The ticket makes no exception, but the passenger
  would cross the other street to get in, which rule 2 forbids. So for now it may not, unless
  the two-way part is just as cut off.

## Rules that must always hold
1. I'm never sent to a curb where stopping is forbidden when either of us gets there, or in between.
2. My walk never crosses a road except at a mapped crossing, even on the way from my pin, which
   may pass over a tunnel. If I'm at our agreed spot, there's no way from my pin.
3. If I ask to avoid steps, my walk has none.
4. If I ask to avoid steps, I'm never given a walk that skips over mapped steps on the ground
   between my pin and its start, unless I'm at our agreed spot, where the walk then begins.
5. A path without steps that leads to no curb never changes my answer, so long as the map's first
   node stays the same.
6. My driver is never sent against a one-way street.
7. No other permitted curb nearby would let us meet sooner, and if there's one, I'm given one. That
   leaves out the curbs that rule 9 keeps me from. If our agreed spot is kept, none would be sooner
   by more than our patience.
8. No datagram stops the server, and nobody can use it to flood someone else.
9. If I avoid steps, I'm never sent to a curb that has mapped steps between it and my car, as
   README.md defines them.
10. My driver is never placed on a stray street.
11. One address, within its rate, can't turn my short request's answer into `busy`.
12. Our agreed spot is never replaced without the reply saying so, and the reason that it gives is
    true.
13. Keeping a spot, or being there, never gets round a restriction, a crossing, avoided steps or a
    one-way street.
14. My driver is never told to back up more than 20 m, or to any curb but our agreed one.
15. A valid request without `may_back_up`, or with it false, gets the reply that it would if no car
    could back up.
16. The order of the map's streets never costs me a curb where a street becomes one-way, or where
    two share a stretch.
17. I'm never told `no_footpath` for want of a path while half a meter of a usable one is in sight
    within 100 m.
18. While there's a usable curb that we can both reach soon, one that can't be driven to doesn't
    make my answer take longer as the map grows, unless it's our agreed one.

## Other rules
- No time is added for boarding, and nobody is told to wait for a restriction to end.
- "Nearby" is the operator's longest walk. Unless a spot is kept, the soonest meeting wins, however
  small the gain.
- The pin's side of the road is trusted, unless the passenger is there. If it's across a divided
  road from the driver, then either the passenger crosses or the driver comes round, whichever is
  sooner.
- Both are taken to set off at the next whole second, and travel times are rounded up to a second.
- A tie goes to the shorter walk, then to the shorter drive, and then to the map's first curb.
- People walk at 4.5 km/h, and at half of that on steps. A path's wait is shared among its links.
- The way from the pin to the walk's start is timed as a straight line, which touches no street at
  level 0 or above.
- So a pin between the halves of a divided road, or exactly on a center line, is usually refused.
  We don't guess its side.
- A walk's start is rounded to a centimeter, and never so that it's on or over a street from the pin
  or from its path. So a gap between streets that's under about a centimeter wide shows nothing.
- The globe is flattened around the map's first node, which may be on a stray path. Changing that
  node shifts lengths slightly, and could tip a close choice.
- Whether steps are nearer than a walk's start is judged to the centimeter, and for each straight
  part of a flight by itself. A crossing with steps counts as steps, and a flyover can put steps
  across a street.
- Steps at exactly 45° to the line from a curb to the car count. A flight that runs through the
  curb's node leaves it both ways, even if the two share no id. A curb that's passed over for steps
  or restrictions still keeps its paths and streets from being stray.
- Cars lose no time at junctions.
- On a two-way street, a car stops only at a curb on its own side. On a one-way street it may stop
  on either side. A curb that's outside a corner is on the outer side of both streets. One that's
  dead in line with the end of a two-way street is served by the lane that leaves that end.
- A curb that's nearest to a bend or a junction is served by a lane of its own street that leaves
  the node, if there's one on the curb's side, so a car from a side street can stop there too. If
  there's none, the car has to come along the curb's street.
- A curb that's as near to a two-way part of its street as to a one-way part has a stop on each,
  whichever way the one-way part runs. If both are as quick, or the driver is there, it's the
  one-way part's, unless that part ends at the curb and the other leads on.
- Steps on the way to either of those stops count against the curb.
- A driver who's level with a junction is taken to be arriving at it, and may still turn.
- A drive that stays on a shared stretch is described by the curb's street. Otherwise either street
  may be named. A one-way street that doubles back on its own nodes isn't refused.
- If two lanes are equally good for a driver or a stop in every other way, the map's first is used.
- Restrictions repeat every week. There are none for single dates, and holidays aren't special.
- A turn of 35° or more gets an instruction, unless it's a bend in one street or path with no other
  way on.
- A passenger is told to "go" a distance in one direction only if the path keeps within 35° of how
  it sets off. Otherwise they're told to "follow" it, and which way to start.
- A part of a walk that's under half a meter isn't mentioned, unless it's steps or a crossing.
- A description has at most 12 instructions for the passenger and 6 for the driver, or fewer if the
  reply wouldn't fit. "..." marks a gap. A walk's start, crossings and steps are the last to be left
  out, and so are a drive's start and its last two turns. A walk's other parts are left out sooner
  if they're on the ground than if they're off it.
- A `null` for `keep`, or for anything in it, is `bad_request`. A `name` that no curb could have,
  such as an empty one, is just `unknown`.
- The 1 m and 50 m around a kept curb's node are measured on the flat map, to the centimeter, and
  include their edges. A position beyond the map's 200 km is near no curb.
- Patience is compared with the whole seconds that a reply would give.
- Someone who's there gets there at the next whole second, as far as restrictions go.
- A passenger who's there may leave by any path that has the curb's node, whatever its level. If
  they avoid steps and all of those are steps, they can still be picked up where they are.
- A driver who's there, at a curb by a junction, is already in the lane that serves it. If that lane
  leaves the junction, they can't take another turn there.
- Backing up is compared with driving round in the whole seconds that a reply would give, so nobody
  backs up to save part of a second. The quicker is the arrival even if the curb is closed then, and
  would be open after the slower.
- The distance backed is the straight line from the driver's place on the lane to the stop. A driver
  who's level with the node at the lane's end hasn't passed it, and may back up.
- Nobody backs up to another curb, even one whose cars stop at the same place as the agreed one's.
- A new spot that's at the very place where someone is waiting is still "New spot.", with a walk or
  a drive of 0 m.
- The server holds 8,192 requests at once, and reads no more until one ends. An address that already
  has half of those is told `busy` at once, which takes a `--rate` far above the default.
