# Notes

## Open questions
- **When does the curb have to be open?** "When both are expected to arrive" could mean at each
  one's arrival, or only once both are there. We take the safer reading: stopping has to be
  permitted from the first arrival to the second. No time is added for boarding, and nobody is
  told to wait for a restriction to end.
- **Which side of the road is the passenger really on?** We trust the pin. If it's across a divided
  road from the driver, then either the passenger crosses or the driver comes round, whichever is
  sooner. The description says where the walk begins, so that a passenger can see a wrong pin.
- **How near is "nearby"?** We take a walk of ten minutes at most, and the operator can change that.
- **Is a small gain worth a long walk?** The spec says soonest, so a passenger whose driver is far
  off may be sent on a walk of ten minutes to save one.

## Rules that must always hold
1. I'm never sent to a curb where stopping is forbidden when either of us gets there, or in between.
2. My walk never crosses a road except at a mapped crossing, even on the way from my pin.
3. If I ask to avoid steps, my walk has none.
4. My driver is never sent against a one-way street.
5. No other permitted curb nearby would let us meet sooner, and if there's one, I'm given one.
6. No datagram stops the server, and nobody can use it to flood someone else.

## Other rules
- Both are taken to set off at the next whole second, and travel times are rounded up to a second.
- A tie goes to the shorter walk, then to the shorter drive, and then to the map's first curb.
- People walk at 4.5 km/h, and at half of that on steps. A path's wait is shared among its links.
- A walk starts at the nearest point of a path that's on the ground and isn't a crossing, or steps
  that are to be avoided. The way there from the pin isn't mapped: it's timed as a straight line,
  and all that's known of it is that it touches no street, at any level.
- So a pin between the halves of a divided road, or exactly on a center line, is usually refused.
  We don't guess its side.
- Cars lose no time at junctions, and may take any turn, except that they turn back only where
  there's no other way on. The map has no turn restrictions.
- On a two-way street, a car stops only at a curb on its own side. On a one-way street it may stop
  on either side.
- Restrictions repeat every week. There are none for single dates, and holidays aren't special.
- A description has at most 12 instructions for the passenger and 6 for the driver, or fewer if the
  reply wouldn't fit. "..." marks a gap. A walk's start, crossings and steps are the last to be left
  out, and so are a drive's start and its last two turns.
- The rate limit counts a whole IPv6 /64 as one address.
