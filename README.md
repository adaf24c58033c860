# Legal Pickup Spot

A UDP server that turns a passenger's rough position into a permitted curb where they can meet
their driver. It compares walking and driving times to the curbs near the pin, and returns the one
where they can meet soonest, with short directions for both.

## Running it

    stet build
    tmp/main --listen 127.0.0.1:9400 --map example/town.json

`--max-walk 10m` sets the longest walk, and `--rate 100` how many datagrams one address may send in
a second. A map that can't be used is reported, and the exit code is 2. To change the map, restart.
Nothing is encrypted and callers aren't identified, so on an open network others can read where
your passengers are.

## Asking

A request is one datagram of JSON, **padded with spaces to between 400 and 1,200 bytes**. That keeps
a reply within three times the size of its request, in case the sender's address is forged. In bash:

    exec 3<>/dev/udp/127.0.0.1/9400
    printf '%-400s' '{"id":1,"passenger":{"lat":40.00027,"lon":-74.99988},"driver":{"lat":39.99995,"lon":-75.00646,"heading":90},"avoid_steps":false}' >&3
    dd bs=1200 count=1 status=none <&3

Every field is needed, and no others are allowed. `id` is any 64-bit integer, which comes back in
the reply. `heading` is the car's direction in degrees clockwise from north. The reply is one
datagram of at most 1,200 bytes, shown here on several lines:

    {"id":1,"status":"ok",
     "spot":{"name":"the bakery","lat":39.999874,"lon":-75},
     "meet_at":"2027-01-07T08:17:42.000Z",
     "passenger":{"seconds":66,"meters":54,"description":"Walk 54 m (2 min) to the bakery. Start on Harbor Avenue's north side, 16 m south of your pin; go 10 m west on Harbor Avenue's north side; take the steps south at the footbridge."},
     "driver":{"seconds":50,"meters":550,"description":"Drive 550 m (1 min) to the bakery, on the right of Harbor Avenue. Head east on Harbor Avenue."}}

With `"avoid_steps":true`, the passenger stays at the library and the driver comes round. Any other
reply has just the `id` and one of these as its `status`:

| Status | Meaning |
|-|-|
| `no_footpath` | No usable footpath that leads to a curb is within 100 m of the pin without crossing a road, or steps that are to be avoided may be in the way. Move the pin. |
| `no_street` | No street within 50 m of the driver may be driven within 60° of the heading. |
| `no_spot` | There's no curb nearby that both can reach while stopping is permitted. |
| `too_short` | The request wasn't padded. |
| `bad_request` | A field is wrong, and `detail` says which. |
| `busy` | The search wasn't done within a second. Ask again later. |

Datagrams get lost, so ask again if there's no reply in two seconds. There's none to a datagram
that's too long, over the rate, or not a JSON object with an `id`, or that has a `status`.

## Where a walk begins

A walk begins at the nearest point of a path that's on the ground, within 100 m of the pin and not
across a street from it. It doesn't begin on a crossing, or on steps that are to be avoided.

It never begins on a stray path, from which no curb can be reached by mapped paths at all, whatever
the distance, the hour or the steps. The nearest other path is used, and if there's none the answer
is `no_footpath`. A map with stray paths still loads. A path that leads to a curb only by steps, or
by too long a walk, isn't passed over, so the answer there may be `no_spot`.

With `avoid_steps`, the answer is `no_footpath` if steps on the ground are nearer to the pin than
the walk's start, since a pin can't say whether someone is above or below a flight. Stray steps
count too. Steps that are exactly as near don't, so a ramp that begins at the top of a flight is
still used. Nor do steps whose nearest point is across a street from the pin, unless the straight
line to the start meets them.

**The way from the pin to the first path is unmapped, and the pin is taken to be on the ground.** So
that stretch may have a wall or steps that the map doesn't show, and steps at another level don't
count, even for a passenger who is really on a bridge.

## The map

[example/town.json](example/town.json) is a small one. An unknown field is an error.

- `time_zone` is an IANA name, and `drives_on` is `right` or `left`.
- `nodes` gives each id a `lat` and a `lon`, within 200 km north, south, east or west of the first.
  Streets join streets, and paths join paths, only where they share a node.
- `streets` are center lines, with a `name`, `nodes` and `one_way`, which runs in the nodes' order.
  `speed_kmh` is the usual speed, and is 30 if it's left out. A divided road is two one-way streets.
- `paths` have a `name` and `nodes`, and may have `"crossing": true`, `"steps": true` and
  `wait_seconds`. A path that touches a street at its own level has to be a crossing.
- `curbs` have a `name`, the `node` on a path where the passenger waits, and the name of their
  `street`, which has to be the nearest at their level, and within 30 m. Each entry in `no_stopping`
  begins at `from` on each of its `days`, and lasts until the clock next shows `to`. So 22:00 to
  06:00 is overnight, and 00:00 to 00:00 is all day.
- A street, path or curb may have a `level`, which is 0 on the ground, 1 on a bridge or -1 in a
  tunnel. A name has at most 80 bytes.

A city of 90,000 blocks and 180,000 curbs (80 MB) loads in 3 s and takes 650 MB. On four cores, it
answers about 1,000 requests a second for a driver 3 km away, and 50 for one 60 km away.

## How sure it is

**Proved**
- The chosen curb's restrictions permit stopping at both expected arrivals and all the time between,
  by the local clock, even if the clocks change.
- Of the curbs that the searches found for both, no permitted one has a sooner meeting, and one is
  chosen if any is permitted. Finding them, and their travel times, is only tested.
- No part of a drive uses a one-way street's links backward. From its start on a path, no part of a
  walk is on steps if they're to be avoided. **That doesn't include the first stretch, from the pin
  to the path,** which is only tested. So is making the links from the map's nodes.
- The test of whether a path touches a street never misses a point that they share. Finding the
  streets to test it against is only tested.
- A datagram gets one reply at most, which goes to its sender and is at most three times its size.

**Checked on every request:** each part of a route begins where the one before ends.

**Only tested**
- Walks cross roads only at crossings: a map that breaks this is refused, and the line from a pin to
  its footpath touches no street.
- The line from a pin to its footpath skips over no mapped steps on the ground, if they're to be
  avoided.
- A path without steps that leads to no curb doesn't change a reply.
- Where a walk begins, the whole choice and both routes agree with a slow model on 2,400 trips in
  random towns.
- Placing the driver and the curbs, the directions, the JSON, and behavior under overload.
