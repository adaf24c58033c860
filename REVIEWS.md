# Reviews

## 2027-01-07, of commit 0aa1bfd

One bug was found. Places are in meters east and north of the map's first node, and times are the
passenger's and then the driver's.

### What was tried

All of it was on the built server, over UDP.

- Backing up at its edges (1 cm, 20 m, 20.01 m, past a node), and with restrictions that begin or
  end during it, by the real clock in three time zones.
- 30,000 random trips in 150 slanting towns, each also without `may_back_up`, and in a mirror image
  that drives on the left. The only surprises were the second gap below, and four pins that were
  within about a centimeter of being equally near to two paths.
- Odd requests (sizes, numbers, repeated names, bad UTF-8, the poles, a reply sent back), the
  longest names, and maps that were cut short, doubled, linked or replaced while in use.
- A city of 90,000 blocks: a drive of 89 km, one address overloading it beside another, junk,
  130,000 senders, and a restart while busy on the example town.

### Bug: a sidewalk is passed over if a street hides just its nearest point

Main Street is two-way, through (-500,0), (30,0) and (500,0). Hotel Drive, a two-way dead end, runs
through (30,0), (30,-18) and (-10,-18). The sidewalk runs through (-200,-8), (0,-8) and (27,-8), and
after a crossing, from (33,-8) to (200,-8). The only curb is the cafe at (0,-8), on Main Street. The
pin is at (0,-28), the driver is at (-100,0), heading 90, and `avoid_steps` is false.

- **Right answer:** the cafe. A straight line of 29 m from the pin to the sidewalk at (-21,-8)
  passes the end of Hotel Drive and touches no street. README.md says that a walk begins at the
  nearest point of a path that's "not across a street", and keeps `no_footpath` for when no path "is
  within 100 m of the pin without crossing a road".
- **What it did:** `no_footpath`. With one more node in the same straight sidewalk, at (-25,-8), it
  gives the cafe, 46 s and 12 s.

It can also give a wrong spot, with no warning. Add Back Lane, two-way through (500,0), (500,-128),
(-500,-128) and (-500,0), a path through (-200,-120), (0,-120) and (200,-120), and the depot at
(0,-120), on Back Lane. The answer is the depot, 74 s and 148 s, against rule 7. Asked to keep the
cafe, it says "New spot." with `"why":"no_walk"`, which is untrue, against rule 12.

A flyover does the same. Take Main Street, a sidewalk through (-200,-8), (0,-8) and (200,-8), the
cafe, and a street at level 1 from (-200,-218) to (200,182). The same request gets `no_footpath`,
though the sidewalk east of (10,-8) is on the pin's side, from 23 m away. With a node at (15,-8), it
gives the cafe, 32 s and 12 s.

### Gaps for the owner to decide

These follow the ticket, README.md or NOTES.md, but each could hurt a user. Unless one says
otherwise, the map and the request are those of the ticket "Let a driver back up to the spot": Main
Street along y = 0, the cafe at (0,-8), the gate at (41,-8), and `may_back_up`.

1. **Backing up takes no notice of what's behind the car.** A driver at (15,0) is told
   "Back up 15 m" over a mapped crossing at x = 5, and also on a street of 110 km/h.
2. **It's measured from where the driver is placed, which may be 50 m from where they are.** If Main
   Street ends at a T junction at (15,0), with no gate, a driver who has gone on to (45,0) is told
   "Back up 15 m", though the curb is 45 m back, across the junction. A driver at (10,1), on a
   one-way flyover along y = 3 that joins Main Street's ends, is told "Back up 10 m".
3. **A car that's backing may report the way that it moves as its heading.** At (6,0), heading 270,
   it's told to drive 1.0 km, or both get a new spot if there's one across the street. README.md
   says "the car's direction". Should it say "the way that the car faces"?
4. **Nobody backs up on a one-way street,** as NOTES.md asks. At (9.6,0) both are sent to the gate,
   with `no_drive`, or get `no_spot` if there's no gate and no way round.
5. **A driver under a flyover can be put on it.** At (-30,2), with gap 2's flyover, the answer is
   `no_spot` and `no_drive`, 30 m short of the cafe.
6. **Levels can hide steps and roads from a walk.** With `avoid_steps`, a pin at the top of a flight
   at level 1, or on a deck that only that flight leads to, is told to start on the sidewalk below.
   A pin is sent straight over a street at level -1, which may be an open cutting.
7. **A stale `passenger_there` is believed across the road.** A passenger at the cafe whose app
   keeps a new spot at (0,8) is told to wait there, and the driver is sent to the other side.
8. **A lift that's drawn under half a meter long isn't mentioned,** even with `avoid_steps`, though
   its 60 s wait is counted.
9. **A nearer path with no short way to a curb hides the sidewalk.** A pin 3 m from such a path and
   4 m from the cafe gets `no_spot`.
10. **Apps behind one address share its fate.** At 95 requests a second, most of them for 89 km,
    24 of its 95 short ones were `busy`. Four such addresses made 4 of a fifth's 200 `busy`.
11. **An `id` of 2^63 or more gets no reply at all.** README.md says "any 64-bit integer", so an app
    that draws unsigned ones would lose half of its requests.
