# quakeswarm

Sorts the wave arrivals from a volcano's stations into earthquakes, even where their waves
interleave, and prints them as swarms, with each swarm's drift in position and depth. A swarm that
stalls, turns or takes off is divided into legs.

    stet build -o tmp/quakeswarm
    tmp/quakeswarm examples/stations.csv examples/arrivals.csv --outages examples/outages.csv -p 5 -s 2.8

```text
9 quakes from 156 arrivals, with 20 left over

Swarm 1: 8 quakes in 1:44:27
  from      east 0.02, north 0.01, depth 5.95 km
  to        east 1.31, north 0.92, depth 2.96 km
  position  1.58 ± 0.63 km to the NE (055°), at 0.909 km/h
  depth     2.99 ± 0.69 km upward, at 1.719 km/h
  caution   the drift may be wrong, with 1 station offline for part of it

quake  origin time               east km  north km  depth km  stations  arrivals  rms s
    1  2027-01-08T00:00:12.017Z    -0.01      0.04      5.90        10        18  0.021
    2  2027-01-08T00:00:12.903Z     0.12      0.13      6.04         9        15  0.029
    3  2027-01-08T00:24:50.283Z     0.39      0.15      5.46         9        16  0.043
    4  2027-01-08T00:24:51.054Z     0.25      0.04      4.90         8        11  0.010
    5  2027-01-08T00:50:20.509Z     0.52      0.47      4.58         9        17  0.024
    7  2027-01-08T01:13:30.172Z     1.08      0.72      3.89        10        14  0.027
    8  2027-01-08T01:13:31.579Z     0.77      0.73      3.91         9        14  0.028
    9  2027-01-08T01:44:39.999Z     1.37      0.88      2.89         9        15  0.030

In no swarm: 1 quake
quake  origin time               east km  north km  depth km  stations  arrivals  rms s
    6  2027-01-08T00:50:21.058Z    -4.08     -2.94      8.15         9        16  0.030
```

`--assignments` prints each arrival's quake as CSV instead, or `--quakes` prints each quake, for
plotting. `--help` lists the other options. It exits with 2 for bad input, and with 3 if the output
couldn't be written.

## Crowded minutes
Quakes can come too fast to sort, and a swarm's peak would then read as a lull. So directly under the
catalog's first line, there's a line for each run of consecutive crowded minutes, earliest first:

      caution   quakes may be missing for 2 minutes from 2027-03-01T00:20:00.000Z, with too many arrivals to sort

A minute of the UTC clock is crowded if at least `--min-stations` stations each have 30 or more arrivals
left over in it, P and S together. It includes its start but not its end. Repeat triggers and arrivals
during an outage don't count. With `--quakes` or `--assignments`, these lines go to standard error. The
exit is still 0.

## Legs
One straight line can hide a change, so each leg has its own drift and cautions. This swarm sat at
8 km for nine hours, and then rose at 5 km/h:

    Swarm 1: 22 quakes in 10:24:00, with 2 legs
      from      east 0.00, north 0.00, depth 9.06 km
      to        east 0.00, north 0.00, depth 5.64 km
      position  no clear drift (0.00 ± 0.00 km)
      depth     3.42 ± 2.41 km upward, at 0.329 km/h

      Leg 1: 12 quakes in 9:10:00, starting 2027-03-01T00:00:10.000Z
        from      east 0.00, north 0.00, depth 8.00 km
        to        east 0.00, north 0.00, depth 8.00 km
        position  no clear drift (0.00 ± 0.00 km)
        depth     no clear drift (0.00 ± 0.00 km)

      Leg 2: 10 quakes in 0:54:00, starting 2027-03-01T09:30:10.024Z
        from      east 0.00, north 0.00, depth 7.50 km
        to        east 0.00, north 0.00, depth 3.00 km
        position  no clear drift (0.00 ± 0.00 km)
        depth     4.50 ± 0.00 km upward, at 5.000 km/h

A leg has at least `--min-leg` consecutive quakes (10 by default). A swarm is divided only where that
fits it better than its scatter would explain, and NOTES.md has the exact rule. **A small change, or one
with fewer than `--min-leg` quakes so far, may be missed or understated.**

`--quakes` has the table's cells, each mark as 1 or 0, and the quake's swarm and leg. Legs count from 1
within each swarm, and both cells are blank for a quake that's in no swarm.

    quake,time,east_km,north_km,depth_km,stations,arrivals,rms_s,at_edge,in_line,swarm,leg
    1,2027-03-01T00:00:10.000Z,0.00,0.00,8.00,7,14,0.000,0,0,1,1

## Requiring a station
Gusts can shake open stations enough to give false quakes. `--require STATION` names one, such as a
sheltered one, that has to hear every quake. One P or S among a quake's own arrivals is enough. The
option only removes quakes: you get exactly those that are found without it, with the same arrivals,
places and times, less those that the station missed. A removed quake's arrivals are left over, and no
other quake gets them. Numbers, swarms and legs come from what remains.

The option may be given more than once, and a quake is removed if any of those stations missed it. It
lowers no minimum, and a name that isn't in the stations' file refuses the run.

**A required station removes nothing while it's offline,** since an offline station never counts against
a candidate. So gusts can be listed during its outage, unless another required station is online.

## Input
The files are CSV with a header row. `-p` and `-s` are the two waves' speeds, in km/s.

| File | Columns | |
|-|-|-|
| stations | `station,east_km,north_km,elevation_km` | on any flat map, such as UTM in km |
| arrivals | `station,wave,time` | the wave is P or S, and a time is like `2027-01-08T14:05:09.25Z` |
| outages | `station,from,to` | optional, and a blank time leaves that end open |
| terrain | `east_km,north_km,elevation_km` | optional spot heights, on the stations' map |

`--outages` and `--terrain` may be given more than once, and every file counts.

**Give `--terrain` if there's ground that's higher than the station nearest to it,** such as a summit
with no station, or the surface over a borehole. Otherwise that ground isn't searched. A quake in it is
put too deep, often with no mark, and a rising swarm can be printed as sinking. One row for the summit
may do, and a few hundred are fine. Stations at nearly one height can't tell a quake above them from
its mirror image below, even with terrain.

A detector may trigger twice on one wave. So an arrival that comes within `--dead-time` (20ms by
default, from 0s to 60s) of a usable one of the same wave at the same station is a repeat trigger, and
is left over. **A long dead time costs real overlapping quakes,** whose waves are then taken for repeats.

## How it works
Each arrival is tried against the origins on a coarse underground grid, and the best is refined off
the grid. That can mix two quakes or take in a stray, so a few of a small quake's arrivals are tried
again on a grid that's eight times as fine. A candidate gains support from each arrival that's on time,
and loses some for each station that was online and silent though a farther one heard it. The best
supported quakes are accepted first, and the leftovers are searched again until they give nothing new.

Drift is the straight line that best fits a swarm, and ± is its 99% margin from the quakes' scatter.
A quake that's marked `at edge` is at the surface or the limit of the search, and may be beyond it.
One that's marked `in line` was heard only by stations that stand nearly in one line on the map. They
can't tell which side of them it's on, or its depth from its distance, so it may be kilometers off.
A swarm gets a `caution` line for each kind of mark, since its drift may be wrong by more than the ±.
It also gets one if a station that it used was offline at some of its origin times but not all, since
losing a station shifts the positions.

A day with a quake every 5 seconds (337,000 arrivals at 10 stations) takes about 30 seconds on four
cores. Many false detections, a fine `--spacing` or a very wide `--margin` make it much slower.
While a station is offline, the ground around it is searched separately, which takes about 40% longer,
or twice as long if it stands far outside the others. Terrain of 500 rows takes 10 to 20% longer.
Dividing a swarm of 17,000 quakes into legs adds about a second. That grows with the square of its
size, to about 25 seconds for 85,000.

## Limits
The counts are for made-up quakes under the example's stations.
- **A busy swarm loses small quakes.** At two a second, heard by five stations, nearly all are lost, and
  the minutes are crowded. But a minute with fewer leftovers gets no caution: at one every 2 seconds,
  heard by four stations, about one in seven is lost or mixed without one.
- **Two small quakes that overlap can still be mixed,** if the mixture is better supported or nearly so.
  Of 4,000 pairs that were 0.2 to 2 s and under 1 km apart, each heard exactly by four stations, about 10
  gave an unmarked quake over 2 km off, and about 80 were listed as one. With picking errors of 20 ms for
  P and 40 ms for S, about 55 were that far off. With six stations, hardly any were.
- **A stray that nearly fits can be taken into a small quake, and move it.** Of 20,000 quakes, each heard
  exactly by four stations and with one stray, about 200 moved over 0.5 km. None was lost, or put over
  2 km off with no mark. More strays make that likelier, and so does ground that's only searched for an
  offline station, since the finer grid isn't used there.
- **`--max-chance` is an estimate, for steady noise.** That gave about a fifth of the quakes that it allows
  at the default options, half with `--tolerance 500ms`, and 1.5 times as many with `--tolerance 2s`. A
  very low value refuses real, small quakes too, and so may a small searched box when they're frequent.
- Legs may miss or understate a change that's small, or has fewer than `--min-leg` quakes so far.
- Losing a station can shift the positions enough to start a leg. Only the swarm gets the caution then,
  if the network didn't change within either leg.
- A burst of noise can give false quakes. The stray rate is averaged over many seconds, so 30 false
  detections within one second can give two or three, and a spike on every station at once a deep one.
- `--require` also removes a real quake that its station missed, even one that faded before it got there,
  or whose only arrival there went to an overlapping quake. A stray at that station can let a gust through.
- A quake that's far outside the searched ground is listed `at edge`, and perhaps twice: once for its
  P waves and once for its S.
- `--max-depth` has to be below every station, but needn't be below a spot height.

## What's proved, and what's tested
**Proved,** of the list of accepted quakes, whatever the search proposes:
- No arrival is in two quakes, and the leftovers are exactly those that are in none.
- No quake has two arrivals of one wave from one station.
- Every quake has at least the minimum number of different stations.

These hold because each quake is checked as it's added to the list. That the search only offers
quakes that pass is tested, and the run would stop if it didn't.

**Proved,** of the search:
- It keeps the arrivals that it was given, unchanged, and its minimum of stations is `--min-stations`.
- Every quake has at least `--min-arrivals` arrivals, each within the tolerance of when it was due.
- No quake has a repeat trigger, or an arrival that came while its station was offline.
- A station that was offline when either wave was due, give or take the tolerance, isn't counted as
  silent when a candidate's support is added up.
- `--require` leaves exactly the quakes of the search that have an arrival from each required station,
  unchanged and in order. A station that had an outage when either wave was due, give or take the
  tolerance, is excused. The search itself isn't told which stations are required.

Those proofs rely on when a wave is due, and working that out is only tested. **They don't show that a
real quake is found, or that a listed one is real or in the right place.**

**Proved,** of the command:
- Sorting the arrivals that were read loses none, keeps one of any that are identical, and gives the
  same list whatever their order.
- An arrival is marked as a repeat trigger exactly when its station was online, and it came within
  `--dead-time` after a usable one of that wave at that station. A usable arrival is neither a repeat
  trigger nor during an outage. Marking loses no arrival.
- The search is given your speeds, tolerance, minimums and `--max-chance`, and the report is given your
  `--min-leg` and swarm options. A run that succeeds prints the report of that search, less the quakes
  that `--require` removed, and nothing else on standard output.
- The required stations are just those that `--require` named, and a run succeeds only if each is in the
  stations' file.
- Every crowded minute is in one of the runs that are found, and no other minute is. The runs are in
  order, with a gap after each, and the catalog has a line for each under its first. How that line words
  its run, and that it gets to standard error with CSV, are only tested.
- `--assignments` has each arrival once, with the number of the quake that has it, or a blank if none
  does.
- The catalog's tables are given each quake once, with that same number, its time, and its counts of
  stations and arrivals. Quakes are numbered in order of time. Laying out a table is only tested.
- Dividing a swarm puts each of its quakes in exactly one leg, in order of time. No leg of a divided
  swarm has fewer quakes than the minimum, or has them all at one moment. That the report uses your
  `--min-leg` as that minimum is only tested.
- Legs don't change which quakes are in a swarm's table.
- `--quakes` has each quake once, in order, with the same first eight cells as the table. Its swarm is
  the one whose table has it, its leg is the one that dividing put it in, and both are blank if it's in
  no swarm. That the catalog prints those same swarm numbers, legs and marks is only tested.

The proofs say nothing of a run that panics.

**Only tested:**
- Reading the files, that every one counts, and that the order of the stations' and outages' rows has
  no effect.
- That `--outages`, `--terrain`, `--spacing`, `--margin`, `--max-depth`, `--max-chance` and the swarm
  options take effect, and the defaults.
- The grid search (against trying every node), locations, and which of two candidates wins.
- That listing a dead station, wherever it stands, leaves each starting arrival with the same
  candidate or a better supported one.
- That an offline station doesn't raise the number of arrivals that a quake needs, and that an outage
  lowers it only if one of the quake's waves fell in it.
- That a small quake is seldom lost or misplaced when another overlaps it, or a farther station has a stray.
- That steady noise gives at most twice the quakes that `--max-chance` allows, and that a clean quake in
  quiet surroundings is listed.
- That a station in a borehole under another doesn't hide the quakes above it.
- That repeat triggers don't affect the search or the stray rate.
- That terrain is searched, takes away no ground, and doesn't widen the search.
- That the quakes under a summit or an outlying station are still found while it's offline.
- Which quakes make a swarm, its drift, the printed positions and residuals, the marks, the
  cautions and the first line.
- That the division into legs costs least (against trying every one), how legs are printed, and that
  they leave the swarm's own drift as it was.

On made-up swarms with a quake every 2 to 20 seconds, the tests require that at least 95% of the
quakes are found, and that at most 4% of those printed are false. Those runs don't use `--require`.
It hasn't been tried on real data.
