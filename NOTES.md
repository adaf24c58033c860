# Notes

## Rules that must always hold
Keeping a spot, or being there, never gets round any of the first four.

1. I'm never sent to a curb where stopping is forbidden when either of us gets there, or in between.
2. My walk never crosses a road except at a mapped crossing, even on the way from my pin, which
   may pass over a tunnel. If I'm at our agreed spot, the walk begins there and not at my pin.
3. If I ask to avoid steps, my walk has none, any way from my pin skips over no mapped steps on the
   ground, and no mapped steps are between the curb and my car, as README.md defines those.
4. My driver is never sent against a one-way street.
5. My driver is never told to back up without `may_back_up`, or for more than 20 m, or to any curb
   but our agreed one, even another whose cars stop at the same place.
6. If there's a permitted curb nearby that rule 3 allows, I'm given one, and no other would let us
   meet sooner. If our agreed spot is kept, none would be sooner by more than our patience.
7. Our agreed spot is never replaced without the reply saying so, and the reason that it gives is
   true.
8. My driver is never placed on a stray street, and a stray path without steps never changes my
   answer, so long as the map's first node stays the same.
9. I'm never told `no_footpath` for want of a path while half a meter of a usable one is in sight
   within 100 m.
10. The order of the map's streets never costs me a curb where a street becomes one-way, or where
    two share a stretch.
11. No datagram stops the server, and nobody can use it to flood someone else.
12. One address, within its rate, can't turn my short request's answer into `busy`.
13. While there's a usable curb that we can both reach soon, one that can't be driven to doesn't
    make my answer take longer as the map grows, unless it's our agreed one.

## Other rules

### Times and ties
- Both are taken to set off at the next whole second, which is also when someone who's there gets
  there. Travel times are rounded up to a second, and the patience is compared with those.
- People walk at 4.5 km/h, and at half of that on steps. The way from the pin is timed as a straight
  line, and a path's wait is shared among its links.
- No time is added for junctions or for boarding, and nobody is told to wait for a restriction to
  end.
- Restrictions repeat every week. There are none for single dates, and holidays aren't special.
- A tie between curbs goes to the shorter walk, then to the shorter drive, and then to the map's
  first. If two lanes are equally good for a driver or a stop, the map's first is used.

### Walks
- The pin's side of the road is trusted. So a pin between the halves of a divided road, or exactly
  on a center line, is usually refused.
- A walk's start is rounded to a centimeter, and never so that it's on or over a street from the pin
  or from its path. So a gap between streets that's under about a centimeter wide shows nothing.
- Whether steps are nearer than a walk's start is judged to the centimeter, and for each straight
  part of a flight by itself. A crossing with steps counts as steps.
- Steps at exactly 45° to the line from a curb to the car count. A flight that runs through the
  curb's node leaves it both ways, even if the two share no id.
- A curb that's passed over for steps or restrictions still keeps its paths and streets from being
  stray.

### Stops and drives
- A curb that's outside a corner is on the outer side of both streets. One that's dead in line with
  the end of a two-way street is served by the lane that leaves that end.
- A curb that's nearest to a bend or a junction is served by a lane of its own street that leaves
  the node, if there's one on the curb's side, so a car from a side street can stop there too. If
  there's none, the car has to come along the curb's street.
- If a curb's two stops are as quick, or the driver is there, the one-way part's is used, unless
  that part ends at the curb and the other leads on.
- A driver who's level with a node hasn't passed it, so they may still turn there, or back up. But
  one who's there, at a stop in a lane that leaves a junction, can't take another turn at it.
- The distance backed is the straight line from the driver's place on the lane to the stop. The
  quicker of backing up and driving round is the arrival, even if the curb is closed then and would
  be open after the slower.
- A one-way street that doubles back on its own nodes isn't refused.

### Keeping a spot
- A `null` for `keep`, or for anything in it, is `bad_request`. A `name` that no curb could have,
  such as an empty one, is just `unknown`.
- The 1 m and 50 m around a kept curb's node are measured on the flat map, to the centimeter, and
  include their edges. A position beyond the map's 200 km is near no curb.
- A passenger who's there may leave by any path that has the curb's node, whatever its level. If
  they avoid steps and all of those are steps, they can still be picked up where they are.
- A new spot that's at the very place where someone is waiting is still "New spot.", with a walk or
  a drive of 0 m.

### Descriptions
- A turn of 35° or more gets an instruction, unless it's a bend in one street or path with no other
  way on.
- A passenger is told to "go" a distance in one direction only if the path keeps within 35° of how
  it sets off. Otherwise they're told to "follow" it, and which way to start.
- A part of a walk that's under half a meter isn't mentioned, unless it's steps or a crossing.
- A drive that stays on a shared stretch is described by the curb's street. Otherwise either street
  may be named.
- A description has at most 12 instructions for the passenger and 6 for the driver, or fewer if the
  reply wouldn't fit. "..." marks a gap. A walk's start, crossings and steps are the last to be left
  out, and so are a drive's start and its last two turns. A walk's other parts are left out sooner
  if they're on the ground than if they're off it.

### The server
- The map's first node counts as the first even if it's on a stray path. Changing that node shifts
  lengths slightly, and could tip a close choice.
- The server holds 8,192 requests at once, and reads no more until one ends. An address that already
  has half of those is told `busy` at once, which takes a `--rate` far above the default.
