# Notes

## Rules that must always hold
1. No arrival is used for two quakes.
2. No quake has two P arrivals, or two S arrivals, from one station.
3. No quake is accepted with too few stations. A station that gave both waves counts once.
4. A station that was offline never counts against a candidate, by its silence or by where it stands,
   whichever file says so, and even if it's named by `--require`.
5. Nothing goes missing: each arrival is in a quake or is left over, and each quake is in the
   catalog once. `--quakes` has each quake once too, and agrees with the catalog.
6. Every arrival in a quake came when that quake's wave was due, within the tolerance, and while its
   station was online. None is a repeat trigger.
7. The order of the rows in the input files doesn't change the catalog.
8. Terrain never takes away ground that would be searched without it.
9. Each quake of a swarm is in exactly one of its legs, in order of time, and no leg of a divided
   swarm has fewer than `--min-leg` quakes. Legs never change a quake, its arrivals, its swarm or that
   swarm's own drift.
10. `--require` removes every quake that a required station missed, and never adds, moves or changes one.
11. Every crowded minute is reported, and no other.

## Other rules

### Input
- Any bad row, or an unknown station in a file, refuses the whole run. Station names are case-sensitive.
- Numbers that look like the wrong unit are refused: an elevation outside -12 to 9 km, any two stations
  or spot heights over 1,000 km apart, and a speed outside 0.01 to 20 km/s.
- Rows with the same station, wave and time are one arrival. Rows that differ at all are two.
- Each arrival's label of P (fast) or S (slow) is believed.
- If an option that takes one value is given twice, the last one counts.
- `--quakes` is refused with `--assignments`, and so is a `--min-leg` below 3.

### Arrivals that aren't usable
- An arrival is usable unless it came during its station's outage, which includes both of its ends, or is
  a repeat trigger. That's one that comes `--dead-time` or less after the latest usable arrival of the same
  wave at the same station, and not during an outage.
- An arrival that isn't usable is left over, takes no part in the search or the stray rate, and is still
  listed by `--assignments`. The catalog's first line counts each of the two kinds, unless there are none.

### Accepting a quake
- A quake needs more arrivals where the stray rate is high, so that strays would do as well for only about
  one starting arrival in 1,000 (`--max-chance`). The stray rate of a wave at a station counts the usable
  arrivals that no quake has yet, including the candidate's own, so no chance is ever 0. It's averaged
  before and after the starting arrival, over the time that a slow wave takes to go across and down the
  ground that's searched around their two stations. That's about 13 seconds for the example.
- A candidate is refused if more stations were silent than half of those that heard it. It's then
  tried again without the farthest that heard it, whose arrivals may be strays, and are left over.
- Only a candidate with 14 arrivals or fewer gets a closer look on the fine grid. What's found there wins
  if it has other arrivals, and is better supported.
- Between candidates with equal support, the one that was found from the earlier arrival wins. An
  accepted quake never gives an arrival back.

### Offline and required stations
- A station that gave a quake nothing is excused if it was offline at any moment within the tolerance of
  when either wave was due, whether it's required or not. Its stray rate for a wave is left out if it was
  offline when that wave was due, and gave none. The minimums of stations and arrivals still apply, so with
  too much of the network down, nothing is accepted.
- A station that's offline at the time of a starting arrival doesn't shape the search from it. The
  ground that it adds, by being higher or farther out, is searched as well, and a quake there is
  taken only if it's better supported. That holds even if the station never works, so listing one can
  add a quake out there, real or not, which competes for arrivals like any other.
- A required station that isn't excused missed a quake if none of that quake's own arrivals is from it. A
  repeat trigger, an arrival that another quake took, and one that was dropped as the farthest aren't the
  quake's own. A removed quake's arrivals count toward a crowded minute, so `--require` can add that caution.

### The ground
- Waves go in straight lines. A quake inside the cone, above sea level, has a negative depth.
- The surface is as high as the nearest station. One that's offline or buried can only raise it. A
  station is taken to be buried if it's farther below another, or a spot height, than it's away on the map.
- The ground is at least as high as a spot height, and is searched up to there, wherever no other spot
  height or online, unburied station is nearer on the map. A spot height isn't a station: it's never
  silent, doesn't widen the search on the map, and doesn't change how the stray rate is averaged.
- `--max-depth` has to be below every station, even an offline one, but needn't be below a spot height.

### Marks, swarms and legs
- A quake is marked `in line` if the stations that gave it arrivals are all at one spot, or all within
  a twentieth of the farthest pair's distance of the line on the map through that pair. If pairs tie,
  it's marked if any of them would do.
- A swarm's caution about offline stations counts those that gave any of its quakes an arrival, and were
  offline at the origin times of some of its quakes but not all. So an outage that holds no origin time isn't
  counted, even if it cost a quake an arrival.
- A leg's quakes can't all be at one moment, and a swarm of any size may be a single leg. Quakes at one
  moment are in order of number, and a leg may end between them.
- A swarm gets the division into legs that costs least, or any one of those that tie. Each leg costs
  the sum of its quakes' squared distances from where its line is at their times, marked or not, plus a
  price. For a swarm of n quakes, that's 2 × ln(n) × the mean squared distance from each quake to the next,
  but at least 4 km².
- The catalog prints legs only if there are two or more, each with the drift and the cautions that a swarm
  of just its quakes would get. In `--quakes`, an undivided swarm is leg 1.
