# Notes

## Open questions
- **Does an outage lower the number of stations that a quake needs?** SPEC.md says both that too
  few stations refuse a quake and that an offline station never counts against one. Here the
  minimum stays as it is, so with too much of the network down, nothing is accepted.
- **Does each arrival say which wave it is?** Here it has to be marked P (fast) or S (slow), and
  the mark is believed.

## Rules that must always hold
1. No arrival is used for two quakes.
2. No quake has two P arrivals, or two S arrivals, from one station.
3. No quake is accepted with too few stations. A station that gave both waves counts once.
4. A station that was offline never counts against a candidate.
5. Nothing goes missing: each arrival is in a quake or is left over, and each quake is in the
   catalog once.
6. Every arrival in a quake came when that quake's wave was due, within the tolerance.
7. The order of the rows in my files doesn't change the catalog.
