# Legal Pickup Spot

This is a UDP server for a ride app. It tells a passenger and their driver at which curb to meet.

A passenger's pin on the map often lands inside a building, or on the wrong side of a divided road.
The app sends that pin, the driver's position and whether steps must be avoided. The server has your
map of streets, footpaths and curbs. It compares the walk and the drive to each nearby curb where
stopping is permitted, and replies with the one where they can meet soonest, which is their *spot*.
The reply has short directions for both. The walk crosses roads only at mapped crossings, and the
drive never goes against a one-way street. Once they've agreed on a spot, the app can ask the server
to keep it for as long as it's good enough.

## Try it

Run these commands in one bash shell, from the project's folder. The first ones build the server,
start it on a small example town, and define a function that sends a request and prints the reply.

    stet build
    tmp/main --listen 127.0.0.1:9400 --map example/town.json &
    sleep 1
    exec 3<>/dev/udp/127.0.0.1/9400
    ask() { printf '%-400s' "$1" >&3; dd bs=1200 count=1 status=none <&3; echo; }

Now ask for a pickup. The passenger is in the library, on the north side of Harbor Avenue, and the
driver is coming east on the south side. Leave each request on one line, or bash will split it.

    ask '{"id":1,"passenger":{"lat":40.00027,"lon":-74.99988},"driver":{"lat":39.99995,"lon":-75.00646,"heading":90},"avoid_steps":false}'

The reply sends the passenger over the footbridge to the bakery. It's shown here on several lines,
and your `meet_at` will differ.

    {"id":1,"status":"ok",
     "spot":{"name":"the bakery","lat":39.999874,"lon":-75},
     "meet_at":"2027-01-07T08:17:42.000Z",
     "passenger":{"seconds":66,"meters":54,"description":"Walk 54 m (2 min) to the bakery. Start on Harbor Avenue's north side, 16 m south of your pin; go 10 m west on Harbor Avenue's north side; take the steps south at the footbridge."},
     "driver":{"seconds":50,"meters":550,"description":"Drive 550 m (1 min) to the bakery, on the right of Harbor Avenue. Head east on Harbor Avenue."}}

With `"avoid_steps":true`, the passenger would stay at the library and the driver would come round.

A little later, both have moved. The app asks again with their new positions, and copies the reply's
`spot` into `keep`.

    ask '{"id":2,"passenger":{"lat":40.00012,"lon":-75},"driver":{"lat":39.99995,"lon":-75.0025,"heading":90},"avoid_steps":false,"keep":{"spot":{"name":"the bakery","lat":39.999874,"lon":-75}}}'

The reply says that the bakery is kept, and has fresh times and directions.

    {"id":2,"status":"ok","kept":true,
     "spot":{"name":"the bakery","lat":39.999874,"lon":-75},
     "meet_at":"2027-01-07T08:17:42.000Z",
     "passenger":{"seconds":46,"meters":29,"description":"Walk 29 m (1 min) to the bakery. Start on Harbor Avenue's north side, 1 m north of your pin; take the steps south at the footbridge."},
     "driver":{"seconds":20,"meters":213,"description":"Drive 213 m (1 min) to the bakery, on the right of Harbor Avenue. Head east on Harbor Avenue."}}

When you're done, shut the server down.

    kill $!

## Running the server

- `--listen` gives the address where requests arrive, and `--map` gives the map's file. A map that
  can't be used is reported, and the exit code is 2. To change the map, restart the server.
- `--max-walk` sets the longest walk, and a curb counts as nearby if it's within that. **It's a
  time, so `500m` is 500 minutes and not 500 meters.** The default is `10m`.
- `--rate` sets how many datagrams one address may send in a second. The default is 100.

Nothing is encrypted and callers aren't identified, so on an open network others can read where your
passengers are.

A city of 90,000 blocks and 180,000 curbs (80 MB) loads in 3 s and takes 680 MB. On four cores, it
answers about 1,000 requests a second for a driver 3 km away, and 50 for one 60 km away.

## The map

A map is one JSON file, and [example/town.json](example/town.json) is a small one. It has these six
fields, and an unknown field anywhere in it is an error.

- `time_zone` is an IANA name, such as `America/New_York`.
- `drives_on` is `right` or `left`.
- `nodes` gives each id a `lat` and a `lon`, within 200 km north, south, east or west of the first.
  Streets join streets, and paths join paths, only where they share a node.
- `streets` are center lines, and have a `name`, `nodes` and `one_way`. A one-way street runs in its
  nodes' order. `speed_kmh` is the usual speed, and is 30 if it's left out. A divided road is two
  one-way streets.
- `paths` have a `name` and `nodes`, and may have `"crossing": true`, `"steps": true` and
  `wait_seconds`. A path that touches a street at its own level has to be a crossing.
- `curbs` have a `name`, the `node` on a path where the passenger waits, and the name of their
  `street`, which has to be the nearest at their level, and within 30 m. A curb may have a list of
  restrictions, as in `"no_stopping":[{"days":["mon","tue"],"from":"07:00","to":"09:30"}]`. Each
  begins at `from` on each of its `days`, and lasts until the clock next shows `to`. So 22:00 to
  06:00 is overnight, and 00:00 to 00:00 is all day.

A street, path or curb may also have a `level`, which is 0 on the ground, 1 on a bridge or -1 in a
tunnel. A name has at most 80 bytes.

### Lanes, stops and strays

- A *lane* is one direction of a street, from one of its nodes to the next. So a two-way street has
  two lanes between each pair, and a one-way street has one, however wide the real road is.
- A *stop* is the point on a lane where a car pulls up for a curb. The server works it out from the
  curb's node. A curb has one stop, or two where its street changes between two-way and one-way.
- A path is *stray* if no curb can be reached from it by mapped paths, whatever the distance, the
  hour or the steps. A street is stray if no chain of streets, whichever way they run, joins it to
  any stop. A map with stray paths or streets still loads.

### Drawing a good map

- **Put the first node near the map's middle.** The globe is flattened around that node, so lengths
  east and west are off in places that are far north or south of it.
- **Put a bridge's ramps at level 0.** Otherwise a sidewalk may pass over their foot with no
  crossing, and the passenger isn't told that they cross a road.
- **Put open cuttings and a tunnel's open ramps at level 0.** A street below that is taken to be
  covered, so a passenger may be sent straight over it from their pin.
- **Give curbs that share a place different names,** such as one on a bridge and one below it. If
  two of one name are within 1 m of each other, neither can be kept. Renaming a curb, or moving it
  by over 1 m, gives `unknown` to those who had agreed on it.
- Streets that directly join the same two nodes, at the same level, share a stretch, and are one
  road there. A car on it can stop at a curb of either, and back up to it. If they differ in speed,
  or in which ways may be driven, the map is refused. **Streets that are drawn over one another
  through different nodes stay separate roads,** so a driver who's placed on one may be sent round
  to a curb of the other.
- **The time zones' rules are built into the program,** and the machine's own aren't read. If your
  zone changes its rules, restrictions go by the old ones until you rebuild with a Stet that has the
  new ones.

## Requests and replies

A request is one datagram of JSON, **padded with spaces to between 400 and 1,200 bytes**. That keeps
a reply within three times the size of its request, in case the sender's address is forged. It needs
all of these fields, and the only other that's allowed is `keep`.

- `id` is a **signed** 64-bit integer, which comes back in the reply. A request with a larger one,
  from 2^63 up, gets no reply.
- `passenger` has the `lat` and `lon` of their pin.
- `driver` has a `lat`, a `lon` and a `heading`, in degrees clockwise from north. **The heading is
  the way that the car faces, even in reverse.**
- `avoid_steps` is true or false.

The reply is one datagram of at most 1,200 bytes. If it isn't `ok`, it has the `id` and one of these
as its `status`.

| Status | Meaning |
|-|-|
| `no_footpath` | No usable footpath that leads to a curb is within 100 m of the pin without crossing a road, or steps that are to be avoided may be in the way. Move the pin. |
| `no_street` | No street within 50 m of the driver may be driven within 60° of the heading, apart from stray ones. |
| `no_spot` | There's no curb nearby that both can reach while stopping is permitted, or each has steps to the car that are to be avoided. |
| `too_short` | The request wasn't padded. |
| `bad_request` | A field is wrong, and `detail` says which. |
| `busy` | The search wasn't done within a second, or your address has too many waiting. Ask again later. |

Datagrams get lost, so ask again if there's no reply in two seconds. There's none to a datagram
that's too long, over the rate, or not a JSON object with an integer `id`. Nor is there to one that
repeats a name, or that has a string for a `status`, as a reply does.

## Keeping a spot

A pickup takes minutes, so an app keeps asking, for fresh times and to see that stopping is still
permitted. Without `keep`, each answer starts from scratch, and goes to another curb however little
that saves. Here is the rest of the example's pickup, with only each request's `keep` shown.

1. While both are on their way, each request has their new positions, and a copy of the `spot`.

       "keep":{"spot":{"name":"the bakery","lat":39.999874,"lon":-75}}

2. The passenger gets there, and says so. Their pin may drift across the road, but their trip is now
   0 seconds and 0 meters, and they're told "Wait at the bakery."

       "keep":{"spot":{...},"passenger_there":true}

3. The driver pulls up, and says so too. The car's position may be just past the curb, but they're
   told "Wait at the bakery, on the right of Harbor Avenue." Both trips are now 0 seconds.

       "keep":{"spot":{...},"passenger_there":true,"driver_there":true}

`keep` may also have `patience_seconds`, which is how much sooner another curb may be before it
replaces the spot. That's a whole number from 0 to 3600, and is 120 if it's left out. The only other
field that's allowed is `may_back_up`, below, and anything else is `bad_request`. `spot` means the
curb of exactly that name whose node is within 1 m of that position. The server remembers nothing,
so this works after a restart or an edit of the map.

### When it isn't kept

The reply has `"kept":false`, and the first of these that applies as its `why`:

| `why` | Meaning |
|-|-|
| `unknown` | No curb matches, or several do. |
| `steps` | It's passed over for steps between it and the car. |
| `no_walk` | The passenger has no allowed way there within the longest walk. |
| `no_drive` | The driver has no way there. |
| `forbidden` | Stopping is forbidden at either new arrival, or in between. |
| `sooner` | Another permitted curb gives a meeting that's sooner by more than the patience. |

The answer is then the soonest curb, and both descriptions begin "New spot. ". **Tell both people,
send the new `spot` from then on, and stop sending `passenger_there` and `driver_there`** until each
says so again. Otherwise they'd be believed to be at the new curb, if it's within 50 m of them, even
across a road.

If there's no other curb, the status is `no_spot`, with `kept` and `why` too. Tell both that the
spot won't do for now, and ask again. Other refusals have neither field, and say nothing about the
spot, so go on sending it.

### Being there

Positions are too rough to show that someone has arrived, so send `passenger_there` or
`driver_there` only once that person says so. It's believed if their position is within 50 m of the
kept curb's node. Otherwise, or if the curb is `unknown`, it's ignored.

- A passenger who's there is at that node, at its level, whichever side of the road the pin is on.
  They never get `no_footpath`, and a walk to another curb begins at that node.
- A driver who's there is at that curb's stop, facing along its lane, whatever their heading. They
  never get `no_street`, and a drive to another curb begins there.
- **Where a curb has two stops, a driver who's there is always taken to be at the same one,**
  whichever they came to. So "Wait at" may give the wrong side.

### Backing up

If the vehicle can back up, add `"may_back_up":true` to `keep`. It's false if it's left out, and
anything but true or false is `bad_request`. A driver who has overshot the agreed curb may then back
up to its stop. This is their whole description:

    "driver":{"seconds":10,"meters":10,"description":"Back up 10 m to the cafe, on the right of Main Street."}

- The driver is placed as usual. They've overshot if that puts them in the lane that serves the
  curb, past the stop by at most 20 m, measured along the lane to the centimeter.
- Nobody backs past a node of the street, since it may be a bend or a junction. A stop that's at the
  node itself is fine.
- **Nobody backs up on a one-way street,** since that's going against it. There the reply is the
  same as without `may_back_up`.
- It takes a second for each meter, so `meters` and `seconds` are both the distance, rounded up. If
  driving round is as quick in whole seconds, they drive round.
- That time is the driver's arrival at the agreed curb, and `kept` and `why` follow from it. A drive
  to any other curb goes forward, and a driver who's believed to be there is still told to wait.
- **Backing up takes no notice of crossings, of the street's speed or of what's behind the car.**

## Where a walk begins

This section is about a passenger who isn't at the agreed spot.

A walk begins at the nearest point of a path that's on the ground, within 100 m of the pin and not
across a street from it. That may be anywhere along the path: if a street hides the nearer part, the
walk begins within half a meter of where the path comes into sight. It doesn't begin on a crossing,
or on steps that are to be avoided. Here, "across a street" counts streets at level 0 and above, and
not tunnels.

It never begins on a stray path. The nearest other path is used, and if there's none the answer is
`no_footpath`. A path that leads to a curb only by steps, or by too long a walk, isn't passed over,
so the answer there may be `no_spot`.

With `avoid_steps`, the answer is `no_footpath` if steps on the ground are nearer to the pin than
the walk's start, since a pin can't say whether someone is above or below a flight. Stray steps
count too. Steps that are exactly as near don't, so a ramp that begins at the top of a flight is
still used. Steps are measured to their nearest point that isn't across a street from the pin, as
paths are. But if a hidden part is nearer than the start, and the straight line to the start meets
that flight, the answer is `no_footpath` too.

**The way from the pin to the first path is unmapped, and the pin is taken to be on the ground.** So
that stretch may have a wall or steps that the map doesn't show, and steps at another level don't
count, even for a passenger who is really on a bridge. A flight at level 1 isn't on the ground, so
a pin at its top is told to start on the sidewalk below. To have it count, draw it at level 0.

## Where a drive begins

This section is about a driver who isn't at the agreed spot.

A driver is placed on the nearest lane that's within 50 m of them and 60° of their heading, but
never on a stray street, though that's still a road to people on foot. A street that's joined is
never passed over, even if it's one-way and leads only off the map, so the answer there may be
`no_spot`.

**The lane may be at any level,** so a joined flyover or tunnel can be mistaken for the street.

Cars don't turn back in the street, but only where there's no other way on. So a curb just across a
two-way street can mean a long way round, or `no_spot`. The map has no banned turns, so a route may
take one that signs forbid.

## Where a car stops

On a two-way street, a car stops only at a curb on its own side. On a one-way street it may stop on
either side.

Where a street changes between two-way and one-way, a curb that's as near to both parts has a stop
on each, and the driver takes the quicker. So a car that drives into the one-way part, or comes out
of it, may stop there on either side. Both parts need to have the name that the curb gives. A part
that's across another street from the curb is a last resort, which is used only if the other part is
just as cut off.

**A curb that's exactly as near to two one-way parts of its street, or to two two-way parts, is
served by just one of them.** The map's order may choose which.

With `avoid_steps`, a curb is passed over if steps at its own level meet the straight line from its
node to any of its stops, or leave its node within 45° of that line. Steps that only touch the node,
and lead elsewhere, don't count. Stray steps do. The soonest of the other curbs is chosen, or else
the answer is `no_spot`. **Other steps near the curb go unnoticed.**

## How the server is shared

One address may have as many searches running as the server has cores, so it can use all of an idle
server. The rest of its requests wait behind its own, and are `busy` if their second runs out.
Another address's search begins without joining that line, and the cores take turns among all that
have begun. So an address that asks for too much gets the `busy` replies itself, and others are
still answered. There's no longest drive.

A search stops once no curb that it hasn't reached could be sooner, so a curb that can't be driven
to doesn't slow a pickup at another. But showing that there's no way to a curb takes a search of the
whole map. **So if the agreed curb can't be driven to, or no nearby curb is usable, a very large map
may give `busy` every time,** even on an idle server. An app that keeps getting `busy` can try
without `keep`, or with another pin.

An address is what the rate limit counts as one: all the ports of an IPv4 address or an IPv6 /64.
**Many addresses together can still overload the server,** and so can one sender who forges them.

## What's proved and what's only tested

`stet prove` proves the program's claims for every map and request, and `stet test --scripts` runs
its tests. [src/promises.stet](src/promises.stet) and
[src/promises_about_keep.stet](src/promises_about_keep.stet) state the rules, in terms of the map's
file. The proofs are about the flattened map, in whole centimeters, and about requests that finish.
None rules out a panic, which would lose that one reply.

**The proofs take three places as given:** where the walk begins, where the driver is placed, and
where a car stops for each curb. Choosing those is only tested. So "soonest", a reply's `why`, the
street that a driver is on and the distance that they back up are proved from those places, and a
driver may really be up to 50 m from theirs. The proofs are also about the routes, and not the words
that describe them.

### Proved

These are proved of every `ok` reply that a search writes.

- The curb's restrictions permit stopping at both expected arrivals and all the time between, by the
  map's local clock, even if the clocks change.
- The line from the pin to the walk's start meets no street at level 0 or above. A passenger who's
  there has no such line. The start is on a mapped path, to the centimeter. From there the walk
  keeps to mapped paths, and only a crossing meets a street at its own level.
- With `avoid_steps`, no path of the walk has steps. Any line from the pin meets no mapped steps on
  the ground, except in its last 2 cm, where a ramp may begin at the top of a flight.
- With `avoid_steps`, no mapped steps at the curb's level meet the line from its node to any of
  its stops, except at the node itself.
- The drive never goes against a one-way street, forward or in reverse.
- A driver backs up only with `may_back_up`, only to the kept curb, and for at most 20 m, within one
  straight part of a two-way street. Within those limits they do so whenever it's quicker than
  every way round, and only then. Their `meters` and `seconds` are the distance, rounded up.
- The walk ends at the curb's node, and the drive at one of the curb's stops. Each takes the time
  that's reported, rounded up to a second. No other allowed route to the node, or to any of those
  stops, is quicker, given that a car turns back only where there's no other way on. A stop that's
  ahead on a shared stretch is driven straight to, whichever street it's on.
- No usable curb gives a sooner meeting or, if the spot is kept, one that's sooner by more than the
  patience. A usable curb is within the longest walk, and is permitted when their quickest routes
  would get them there. With `avoid_steps`, it also has no steps in the way to the car, and only
  steps at its level that meet the line to one of its stops can count.
- With `keep`, the reply has `"kept":true` just when it gives the agreed curb, which is the only one
  with that name within 1 m of that position. Otherwise it has `"kept":false`, and its `why` is the
  first that's true.
- Someone is taken to be there just when they say so within 50 m of that curb's node. Their route
  then begins at the node or the stop, and takes 0 seconds if the spot is kept.
- The reply's `id`, `spot`, `meet_at` and both `seconds` are those of that pickup.

These are proved too.

- Once the passenger and the driver are placed, the search's reply is `ok` if there's a usable curb,
  and `no_spot` if there's none. With `keep`, `no_spot` has the first true `why` too.
- In a map that loads, streets that share a stretch agree on its speed and its directions.
- The search is for just what the datagram asks, by the server's map, longest walk and clock.
- A datagram gets one reply at most, which goes to its sender and is at most three times its size.

### Checked on every request

The server checks that each part of a route begins at the node where the one before ends. The proof
that routes have no gaps relies on that. It checks a reply's size too, and one that's too large
isn't sent.

### Only tested

- The choice of the three places is only tested. The walk's start is proved to be safe, but not to
  be the nearest, and `no_footpath` and `no_street` aren't proved to be deserved. Nor is the car
  proved to stop on the curb's own street and side.
- Random corners check that side, and that every car can stop where its street becomes one-way.
  Redrawn towns check that the map's order doesn't change a meeting, where there's no exact tie.
  Random streets check that a driver is never placed on a stray one. Random flyovers check that a
  walk begins within half a meter of the nearest path in sight, unless steps in sight are nearer.
- Tests of time and of memory check that a curb which can't be driven to doesn't slow a pickup.
- Tests check which steps at a curb's node are within 45° of the line to the car. The proofs take
  that as given.
- Tests turn latitudes and longitudes into points and back, and check that a reply's `spot` is
  recognized when it's sent back.
- Tests check that the map's JSON is read rightly, that a good map or request is accepted, and that
  `may_back_up` is false if it's left out.
- Tests check that the search's reply comes back unchanged from the core that made it, and is sent.
- Random towns check that a stray path without steps doesn't change a reply, and that an unused
  tunnel doesn't either.
- Ties, the other `meters` and the descriptions are only tested. Random routes check a description's
  compass directions, turns, steps and crossings, and what's left out last. Examples check "New
  spot.", "Wait at" and "Back up".
- Tests cover the rate limit and junk datagrams, and force `busy` by pausing the server and by
  flooding it. They also check that a second address is answered while one overloads the server.

All three places, the choice and both routes agree with a slow model on 3,900 trips in random towns.
Of those, 1,500 are among slanting streets and bends, with curbs at corners. On 2,400 more, which
ask to keep a spot, so do `kept`, `why` and who's there. On another 2,000, with the driver near that
spot, so does whether they back up. They also agree in 60 towns whose streets change between two-way
and one-way under one name, half of which have shared stretches.
