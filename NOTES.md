# Notes

## Open questions
None.

## Rules that must always hold
1. No arrival is used for two quakes.
2. No quake has two P arrivals, or two S arrivals, from one station.
3. No quake is accepted with too few stations. A station that gave both waves counts once.
4. A station that was offline never counts against a candidate, by its silence or by where it stands,
   whichever file says so, and even if it's named by `--require`.
5. Nothing goes missing: each arrival is in a quake or is left over, and each quake is in the
   catalog once.
6. Every arrival in a quake came when that quake's wave was due, within the tolerance, and while its
   station was online.
7. The order of the rows in my files doesn't change the catalog.
8. Terrain never takes away ground that would be searched without it.
9. No quake has a repeat trigger.
10. Each quake of a swarm is in exactly one of its legs, in order of time, and no leg of a divided
    swarm has fewer than `--min-leg` quakes.
11. Legs never change a quake, its arrivals, its swarm or that swarm's own drift.
12. `--quakes` has each quake once, and agrees with the catalog.
13. No quake is listed that a required station missed.
14. `--require` never adds, moves or changes a quake.
15. Every crowded minute is reported, and no other.

## Other rules
- By default a quake needs 4 stations and 6 arrivals, each within 150 ms of when it's due.
- An outage doesn't lower those minimums, so with too much of the network down, nothing is accepted.
- Each arrival has to be marked P (fast) or S (slow), and the mark is believed.
- A quake needs more arrivals where they're crowded, so that strays would do as well for only about one
  starting arrival in 1,000 (`--max-chance`). A station's crowding is averaged before and after the
  starting arrival, over the time that a slow wave takes to go across and down the ground that's
  searched around their two stations. That's about 13 seconds for the example. A station's
  crowding is left out if it was offline when the quake's wave was due, and gave nothing.
- A candidate's own arrivals count toward the crowding, so no chance is ever 0. A low enough
  `--max-chance` refuses even a lone, clean quake: 1e-9 refuses one of 6 arrivals on the example's stations.
- A burst of noise that's much shorter than that average isn't refused, so it can give false quakes.
- A candidate is refused if more stations were silent than half of those that heard it. It's then
  tried again without the farthest that heard it, whose arrivals may be strays, and are left over.
- A station that's named by `--require` missed a quake if none of that quake's own arrivals is from it,
  however far away it is. A repeat trigger, an arrival that another quake took, and one that was dropped
  as the farthest aren't the quake's own.
- A required station is excused, as any silent one is, if it was offline at any moment within the tolerance
  of when either wave was due. The quake gets no mark, and the other required stations still have to hear it.
- Only a candidate with 14 arrivals or fewer gets a closer look, on a grid with eight steps for each of
  `--spacing`'s. What's found there wins if it has other arrivals, and is better supported.
- Between candidates with equal support, the one that was found from the earlier arrival wins. An
  accepted quake never gives an arrival back.
- Rows with the same station, wave and time are one arrival. Rows that differ at all are two.
- An arrival is a repeat trigger if it comes `--dead-time` or less after the latest usable arrival of
  the same wave at the same station. A usable arrival is neither a repeat trigger nor during an outage,
  and one during an outage is never a repeat trigger.
- A repeat trigger is left over, takes no part in the search or the crowding, and is still listed by
  `--assignments`. The first line counts them, unless there are none.
- The arrivals of a quake that `--require` removed count toward a crowded minute, like any that are left
  over. So the option can add that caution.
- An outage includes both of its ends. It's believed even if the station reports an arrival during it,
  so that arrival is left over, and the catalog's first line counts it.
- The ground is uniform, so waves go in straight lines. Depths are below sea level, so a quake inside
  the cone has a negative depth.
- The surface is as high as the nearest station. One that's offline or buried can only raise it. A
  station is taken to be buried if it's farther below another, or a spot height, than it's away on the map.
- The ground is at least as high as a spot height, and is searched up to there, wherever no other spot
  height or online, unburied station is nearer on the map. A spot height isn't a station: it's never
  silent, doesn't widen the search on the map, and doesn't change how crowding is averaged.
- A station that's offline at the time of a starting arrival doesn't shape the search from it. The
  ground that it adds, by being higher or farther out, is searched as well, and a quake there is
  taken only if it's better supported. That holds even if the station never works, so listing one can
  add a quake out there, real or not, which competes for arrivals like any other.
- A quake that's far outside the searched ground is listed, marked `at edge`, and may be listed twice:
  once for its P waves and once for its S.
- `--max-depth` has to be below every station, even an offline one, but needn't be below a spot height.
- A quake is marked `in line` if the stations that gave it arrivals are all at one spot, or all within
  a twentieth of the farthest pair's distance of the line on the map through that pair. If pairs tie,
  it's marked if any of them would do. The mark moves no quake, and refuses none.
- A swarm is a chain of at least 3 quakes, each within 2 km and an hour of another. Options change all
  three. Two clusters that come that close are one swarm.
- A leg is a run of a swarm's consecutive quakes: at least `--min-leg` (10 by default, and refused
  below 3), not all at one moment. Any swarm may also be a single leg. Quakes at one moment are in
  order of number, and a leg may end between them.
- A swarm gets the division into legs that costs least, or any one of those that tie. Each leg costs
  the sum of its quakes' squared distances from where its line is at their times, plus a price. For a
  swarm of n quakes, that's 2 × ln(n) × the mean squared distance from each quake to the next, but at
  least 4 km². Marked quakes count like any others.
- Legs are printed only if there are two or more. Each gets the drift and the cautions that a swarm of
  just its quakes would.
- A swarm's last caution counts the stations that gave any of its quakes an arrival, and were offline at
  the origin times of some of its quakes but not all. So an outage that holds no origin time isn't
  counted, even if it cost a quake an arrival.
- `--quakes` counts legs from 1 within each swarm, even an undivided one, and is refused with
  `--assignments`.
- Numbers that look like the wrong unit are refused: an elevation outside -12 to 9 km, any two stations
  or spot heights over 1,000 km apart, and a speed outside 0.01 to 20 km/s.
- Any bad row, or an unknown station in a file or in `--require`, refuses the whole run. Station names are
  case-sensitive.
- If an option is given twice, the last one counts, but every `--outages`, `--terrain` and `--require`
  does. Requiring a station twice is the same as once.
