# Reviews

The five bugs below have been fixed since, and a map like that of the second review's gap 2 is now
refused. The other gaps stand.

## 2027-01-07, of commit 0aa1bfd

One bug was found. Places are in meters east and north of the map's first node, and times are the
passenger's and then the driver's.

### What was tried

All of it was on the built server, over UDP.

- Backing up at its edges (1 cm, 20 m, 20.01 m, past a node), and with restrictions that begin or
  end during it, by the real clock in three time zones.
- 30,000 random trips in 150 slanting towns, each also without `may_back_up`, and in a mirror image
  that drives on the left. The only surprises were the second gap below, and four pins that were
  within about a centimeter of being equally near to two paths.
- Odd requests (sizes, numbers, repeated names, bad UTF-8, the poles, a reply sent back), the
  longest names, and maps that were cut short, doubled, linked or replaced while in use.
- A city of 90,000 blocks: a drive of 89 km, one address overloading it beside another, junk,
  130,000 senders, and a restart while busy on the example town.

### Bug: a sidewalk is passed over if a street hides just its nearest point

Main Street is two-way, through (-500,0), (30,0) and (500,0). Hotel Drive, a two-way dead end, runs
through (30,0), (30,-18) and (-10,-18). The sidewalk runs through (-200,-8), (0,-8) and (27,-8), and
after a crossing, from (33,-8) to (200,-8). The only curb is the cafe at (0,-8), on Main Street. The
pin is at (0,-28), the driver is at (-100,0), heading 90, and `avoid_steps` is false.

- **Right answer:** the cafe. A straight line of 29 m from the pin to the sidewalk at (-21,-8)
  passes the end of Hotel Drive and touches no street. README.md says that a walk begins at the
  nearest point of a path that's "not across a street", and keeps `no_footpath` for when no path "is
  within 100 m of the pin without crossing a road".
- **What it did:** `no_footpath`. With one more node in the same straight sidewalk, at (-25,-8), it
  gives the cafe, 46 s and 12 s.

It can also give a wrong spot, with no warning. Add Back Lane, two-way through (500,0), (500,-128),
(-500,-128) and (-500,0), a path through (-200,-120), (0,-120) and (200,-120), and the depot at
(0,-120), on Back Lane. The answer is the depot, 74 s and 148 s, against rule 7. Asked to keep the
cafe, it says "New spot." with `"why":"no_walk"`, which is untrue, against rule 12.

A flyover does the same. Take Main Street, a sidewalk through (-200,-8), (0,-8) and (200,-8), the
cafe, and a street at level 1 from (-200,-218) to (200,182). The same request gets `no_footpath`,
though the sidewalk east of (10,-8) is on the pin's side, from 23 m away. With a node at (15,-8), it
gives the cafe, 32 s and 12 s.

### Gaps for the owner to decide

These follow the ticket, README.md or NOTES.md, but each could hurt a user. Unless one says
otherwise, the map and the request are those of the ticket "Let a driver back up to the spot": Main
Street along y = 0, the cafe at (0,-8), the gate at (41,-8), and `may_back_up`.

1. **Backing up takes no notice of what's behind the car.** A driver at (15,0) is told
   "Back up 15 m" over a mapped crossing at x = 5, and also on a street of 110 km/h.
2. **It's measured from where the driver is placed, which may be 50 m from where they are.** If Main
   Street ends at a T junction at (15,0), with no gate, a driver who has gone on to (45,0) is told
   "Back up 15 m", though the curb is 45 m back, across the junction. A driver at (10,1), on a
   one-way flyover along y = 3 that joins Main Street's ends, is told "Back up 10 m".
3. **A car that's backing may report the way that it moves as its heading.** At (6,0), heading 270,
   it's told to drive 1.0 km, or both get a new spot if there's one across the street. README.md
   says "the car's direction". Should it say "the way that the car faces"?
4. **Nobody backs up on a one-way street,** as NOTES.md asks. At (9.6,0) both are sent to the gate,
   with `no_drive`, or get `no_spot` if there's no gate and no way round.
5. **A driver under a flyover can be put on it.** At (-30,2), with gap 2's flyover, the answer is
   `no_spot` and `no_drive`, 30 m short of the cafe.
6. **Levels can hide steps and roads from a walk.** With `avoid_steps`, a pin at the top of a flight
   at level 1, or on a deck that only that flight leads to, is told to start on the sidewalk below.
   A pin is sent straight over a street at level -1, which may be an open cutting.
7. **A stale `passenger_there` is believed across the road.** A passenger at the cafe whose app
   keeps a new spot at (0,8) is told to wait there, and the driver is sent to the other side.
8. **A lift that's drawn under half a meter long isn't mentioned,** even with `avoid_steps`, though
   its 60 s wait is counted.
9. **A nearer path with no short way to a curb hides the sidewalk.** A pin 3 m from such a path and
   4 m from the cafe gets `no_spot`.
10. **Apps behind one address share its fate.** At 95 requests a second, most of them for 89 km,
    24 of its 95 short ones were `busy`. Four such addresses made 4 of a fifth's 200 `busy`.
11. **An `id` of 2^63 or more gets no reply at all.** README.md says "any 64-bit integer", so an app
    that draws unsigned ones would lose half of its requests.

## 2027-01-07, a second review, of commit 8b90783

Four more bugs were found. The code hasn't changed since the review above, so its bug is still open.
Places and times are given as they are there. Traffic keeps right, streets are two-way and 30 km/h
unless it says otherwise, and `avoid_steps` is false.

### What was tried

All of it was on the built server, over UDP.

- 12,000 random trips in 120 towns, each asked again of four redrawings of the same town: in another
  order, with more nodes, cut into short ways, and with ways listed twice. That was done again
  without the curbs of bug 1's kind. Then only three answers changed, at a curb where two one-way
  streets meet head on, which is a tie that NOTES.md allows.
- Streets that share a stretch, fork or become one-way, and walks with too many parts to describe.
- Maps with odd times, days, nulls, names and repeated ids, or with no curbs; odd `--max-walk`s; IPv6.
- A restriction around the present minute in 598 time zones, compared with another tz database.
  They agreed but for gap 5.
- Maps of up to 3.5 million nodes, idle and overloaded from 1, 100 and 1,000 addresses. One address
  never made another's short request `busy`.

### Bug 1: no car can reach a curb at the node where its street becomes one-way

Mill Lane runs from (-500,0) to (0,0), and then, as a one-way street of the same name, from (0,0) to
(0,-500). The sidewalk goes round the outside of that corner, through (-200,8), (4,7), (7,4) and
(8,-200). The cafe is at (4,7), on Mill Lane. The pin is at (6,9), and the driver is at (-100,0),
heading 90.

- **Right answer:** the cafe, 3 s and 12 s, on the left. The car goes round that very corner into the
  one-way part. NOTES.md says that there it "may stop on either side", and that a curb outside a
  corner "is on the outer side of both streets".
- **What it did:** `no_spot`, whichever part the map lists first. It gives the right answer if the
  first part is one-way too, though that only takes a lane away. With the cafe at (7,4), which is
  beside the same node, it gives the cafe, 6 s and 12 s.

With the depot at (8,-200) as a second curb, the answer is the depot, 169 s and 36 s, against rule 7.
Asked to keep the cafe, it says "New spot." with `"why":"no_drive"`, against rule 12.

It needs no corner. Let Main Street run from (-500,0) to (0,0), and one-way on to (500,0), with the
cafe at (0,8) on a sidewalk along y = 8, and the pin at (0,10). The answer is `no_spot` if the
two-way part is listed first, and the cafe, 2 s and 12 s, if it's listed second. README.md says that
"a tie at a node doesn't go by the map's order". NOTES.md allows that for lanes that are "equally
good", but here no car can enter one of the two.

### Bug 2: where two streets share a stretch, a driver is sent past the curb and round again

Route 9 runs through (-300,400), (-300,0), (300,0) and (300,400). Main Street, listed after it, runs
through (-500,0), (-300,0), (300,0) and (500,0), so they share two nodes and the road between. The
sidewalk runs through (-200,-8), (0,-8) and (200,-8), and the cafe is at (0,-8), on Main Street. The
pin is at (0,-10), and the driver is at (-100,0), heading 90. The map loads with no complaint.

- **Right answer:** the cafe, 2 s and 12 s, since it's 100 m straight ahead, on the driver's right.
  That's what it gives if Main Street is listed first. If such a map isn't allowed, it should be
  refused, and README.md should say so.
- **What it did:** the cafe, 2 s and 252 s, with "Drive 2.1 km", which passes the cafe twice. If both
  streets are one-way, it's `no_spot`, with `"why":"no_drive"` if the cafe was to be kept. On the
  two-way map, a driver at (9.6,0) who may back up to the cafe is told "Drive 2.0 km".

### Bug 3: on a large map, one curb that can't be driven to makes pickups near it `busy` every time

The map is a grid of 300 by 300 blocks of 200 m, with a node every 10 m along each street. That's
60 km square, 3.5 million nodes and 284 MB, and it loads in 22 s. From a junction in its middle,
Garage Exit is one-way from (100,80) to the street at (100,0), and nothing leads into it. A path runs
through (20,8), (50,8), (92,8) and (92,60). The cafe is at (50,8), on the grid's street, and the
garage is at (92,60), on Garage Exit. The pin is at (50,10), and the driver is at (150,0),
heading 270.

- **Right answer:** the cafe, 2 s and 12 s. Without the garage's curb, which no answer here could
  use, it gives that in 0.04 s.
- **What it did:** `busy`, ten times out of ten, on an idle server with four cores. So "Ask again
  later" doesn't help. It's the same when they keep the cafe and both are there.

With a node every 20 m (139 MB), two of eight such requests were `busy`. With one every 100 m
(23 MB), they're answered, but take 0.23 s in place of 0.002 s.

### Bug 4: a long walk off the ground is described without its steps or its crossing

Main Street runs along y = 0. The forecourt runs from (0,-118) to (0,-108). From there, twelve paths
at level -1, Hall 1 to Hall 12, each go 10 m, east and north by turns, to (60,-48). Then come steps
to (60,-8), a crossing to (60,8), and a sidewalk to the cafe at (80,8). The pin is at (0,-118), and
the driver is at (200,0), heading 270.

- **Right answer:** a description that has the steps and the crossing. NOTES.md says that "a walk's
  start, crossings and steps are the last to be left out". It has both if the halls are at level 0.
- **What it did:** "Start on the forecourt; ...; go 10 m east on Hall 1;" and so on to "go 10 m east
  on Hall 11; ...". The passenger isn't told of the steps, or that the cafe is across Main Street, or
  where to cross.

### More gaps for the owner to decide

1. **A ramp that's drawn at level 1 can be walked over at its foot.** With one from Main Street's
   node at (0,0) to (0,-100), a sidewalk along y = -8 needs no crossing, and the passenger is told
   just "go 61 m east". README.md warns of a tunnel's ramps, but not a bridge's.
2. **A two-way street that's drawn as two one-way streets on the same nodes loads.** A westbound
   driver may then be told to stop for the cafe at (0,-8) "on the left", across the oncoming lane.
3. **A fork of under 35° between streets of one name isn't mentioned.** A driver who has to bear
   right by 27°, while the other Main Street goes straight on, is told only "Head east on Main Street."
4. **`--max-walk 10m` is minutes, which README.md never says.** `--max-walk 500m`, meant as meters,
   is accepted, and a passenger was told "Walk 8.0 km (107 min)".
5. **The time zones' rules are built into the program** (version 2026f), which README.md doesn't say.
   If a place changes its clocks, restrictions are read an hour off until a rebuild with newer rules.
   In 13 zones, such as Vancouver's, that copy already differs from version 2025b.
6. **On bug 3's map, an overload outlasts its cause.** After 100 addresses sent 200 requests a second
   between them for 6 s, another's replies came up to 25 s late, and an `ok` came 16 s late. It took
   10 to 27 s more to recover, and once over 34 s. On the 23 MB map, it took about a second.
