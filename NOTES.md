# Notes

## Open questions
- **When does the curb have to be open?** "When both are expected to arrive" could mean at each
  one's arrival, or only once both are there. We take the safer reading: stopping has to be
  permitted from the first arrival to the second. No time is added for boarding, and nobody is
  told to wait for a restriction to end.
- **Which side of the road is the passenger really on?** We trust the pin. If it's across a divided
  road from the driver, then either the passenger crosses or the driver comes round, whichever is
  sooner. The description says where the walk begins, so that a passenger can see a wrong pin.
- **How near is "nearby"?** We take a walk of ten minutes at most, and the operator can change that.

## Rules that must always hold
1. I'm never sent to a curb where stopping is forbidden when either of us gets there, or in between.
2. My walk never crosses a road except at a mapped crossing, even on the way from my pin.
3. If I ask to avoid steps, my walk has none.
4. My driver is never sent against a one-way street.
5. No other permitted curb nearby would let us meet sooner, and if there's one, I'm given one.
6. No datagram stops the server, and nobody can use it to flood someone else.
