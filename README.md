# quakeswarm

During a volcanic swarm, small earthquakes come so quickly that their waves reach the stations
interleaved. quakeswarm is a command for the analyst who has to sort them out. You give it the stations'
positions and the times at which each station detected a wave, which are called arrivals. It works out
which arrivals belong to which quake, and where and when each quake began. Then it prints a catalog of the
quakes, grouped into swarms, with how each swarm drifted in position and depth.

It has only been tried on made-up data. Read the [limits](#limits) before you rely on a catalog.

## What you give it
The input files are CSV with a header row. Columns are found by name, and any others are ignored.

| File | Columns | What it holds |
|-|-|-|
| stations | `station,east_km,north_km,elevation_km` | Each row places a station on any flat map, such as UTM in km. |
| arrivals | `station,wave,time` | Each row is one detection. The wave is P (fast) or S (slow), and the time is like `2027-01-08T14:05:09.25Z`. |
| outages (optional) | `station,from,to` | Each row says when a station was offline. A blank time leaves that end open. |
| terrain (optional) | `east_km,north_km,elevation_km` | Each row is a spot height, which is the ground's height at one place on the stations' map. |

You also give the speeds of the P and S waves, in km/s, with `-p` and `-s`. `--outages` and `--terrain` may
each be given more than once, and every file counts. To read the arrivals from standard input, give `-` as
their file.

## Running it
From the top of this project, build the command and run it on the files in examples/:

    stet build -o tmp/quakeswarm
    tmp/quakeswarm examples/stations.csv examples/arrivals.csv --outages examples/outages.csv -p 5 -s 2.8

It prints this catalog:

```text
9 quakes from 156 arrivals, with 20 left over

Swarm 1: 8 quakes in 1:44:27
  from      east 0.02, north 0.01, depth 5.95 km
  to        east 1.31, north 0.92, depth 2.96 km
  position  1.58 ± 0.63 km to the NE (055°), at 0.909 km/h
  depth     2.99 ± 0.69 km upward, at 1.719 km/h
  caution   the drift may be wrong, with 1 station offline for part of it

quake  origin time               east km  north km  depth km  stations  arrivals  rms s
    1  2027-01-08T00:00:12.017Z    -0.01      0.04      5.90        10        18  0.021
    2  2027-01-08T00:00:12.903Z     0.12      0.13      6.04         9        15  0.029
    3  2027-01-08T00:24:50.283Z     0.39      0.15      5.46         9        16  0.043
    4  2027-01-08T00:24:51.054Z     0.25      0.04      4.90         8        11  0.010
    5  2027-01-08T00:50:20.509Z     0.52      0.47      4.58         9        17  0.024
    7  2027-01-08T01:13:30.172Z     1.08      0.72      3.89        10        14  0.027
    8  2027-01-08T01:13:31.579Z     0.77      0.73      3.91         9        14  0.028
    9  2027-01-08T01:44:39.999Z     1.37      0.88      2.89         9        15  0.030

In no swarm: 1 quake
quake  origin time               east km  north km  depth km  stations  arrivals  rms s
    6  2027-01-08T00:50:21.058Z    -4.08     -2.94      8.15         9        16  0.030
```

`--help` lists every option. The command exits with 0 if it printed its answer, with 2 if the input was
bad, and with 3 if the output couldn't be written.

## Reading the catalog
The first line counts the quakes, the arrivals, and the arrivals that are left over because no quake has them.

Each row of a table is a quake, and quakes are numbered in order of time. Depth is measured below sea
level. By default a quake needs 6 arrivals from 4 stations, and each has to come within a tolerance of
150 ms of when it was due. `rms s` says how far they typically were from that, in seconds. A row may end
with one or both of these marks:
- `at edge` means that the quake is at the surface or at the limit of the searched ground, and may really
  be beyond it. By default the search reaches 5 km past the stations (`--margin`) and 20 km below sea level
  (`--max-depth`).
- `in line` means that the stations that heard it stand nearly in one line on the map. They can't tell which
  side of them it's on, or its depth from its distance, so it may be kilometers off.

A swarm is a chain of at least 3 quakes, each within 2 km and an hour of another, and options change all
three numbers. So two clusters that come that close are one swarm.

A swarm's drift is the straight line that best fits its quakes over time, and ± is the 99% margin from
their scatter. A `caution` line says that the drift may be wrong by more than that. A swarm gets one for
each kind of mark on its quakes. It also gets one if a station that it used was offline as some of its quakes
began but not all, since losing a station shifts the positions.

### Legs
One straight line can hide a change. So a swarm that stalls, turns or takes off is divided into legs, each
with its own drift and cautions. This swarm sat at 8 km for nine hours, and then rose at 5 km/h:

    Swarm 1: 22 quakes in 10:24:00, with 2 legs
      from      east 0.00, north 0.00, depth 9.06 km
      to        east 0.00, north 0.00, depth 5.64 km
      position  no clear drift (0.00 ± 0.00 km)
      depth     3.42 ± 2.41 km upward, at 0.329 km/h

      Leg 1: 12 quakes in 9:10:00, starting 2027-03-01T00:00:10.000Z
        from      east 0.00, north 0.00, depth 8.00 km
        to        east 0.00, north 0.00, depth 8.00 km
        position  no clear drift (0.00 ± 0.00 km)
        depth     no clear drift (0.00 ± 0.00 km)

      Leg 2: 10 quakes in 0:54:00, starting 2027-03-01T09:30:10.024Z
        from      east 0.00, north 0.00, depth 7.50 km
        to        east 0.00, north 0.00, depth 3.00 km
        position  no clear drift (0.00 ± 0.00 km)
        depth     4.50 ± 0.00 km upward, at 5.000 km/h

A leg has at least `--min-leg` consecutive quakes, which is 10 by default. A swarm is divided only where that
fits it better than its scatter would explain, and NOTES.md has the exact rule.

### Crowded minutes
Quakes can come too fast to sort, and a swarm's peak would then read as a lull. So directly under the
catalog's first line, there's a line for each run of consecutive crowded minutes, earliest first:

      caution   quakes may be missing for 2 minutes from 2027-03-01T00:20:00.000Z, with too many arrivals to sort

A minute of the UTC clock is crowded if at least `--min-stations` stations each have 30 or more arrivals
left over in it, P and S together. It includes its start but not its end. Repeat triggers, which are
described below, and arrivals during an outage don't count. The command still exits with 0.

## Getting CSV instead
`--quakes` prints a row for each quake, for plotting. It has the table's cells, each mark as 1 or 0, and the
quake's swarm and leg. Legs count from 1 within each swarm, and both cells are blank for a quake that's in no
swarm. For the example, it begins:

    quake,time,east_km,north_km,depth_km,stations,arrivals,rms_s,at_edge,in_line,swarm,leg
    1,2027-01-08T00:00:12.017Z,-0.01,0.04,5.90,10,18,0.021,0,0,1,1

`--assignments` prints a row for each arrival, with its quake's number and how many seconds late it came.
Both cells are blank for an arrival that's left over. For the example, it begins:

    station,wave,time,quake,residual_s
    RIM,P,2027-01-08T00:00:13.575Z,1,-0.020

With either option, the lines about crowded minutes go to standard error.

## Fitting it to your network
**Give `--terrain` if there's ground that's higher than the station nearest to it,** such as a summit
with no station, or the surface over a borehole. Otherwise that ground isn't searched. A quake in it is
put too deep, often with no mark, and a rising swarm can be printed as sinking. One row for the summit
may do, and a few hundred are fine. Stations at nearly one height can't tell a quake above them from
its mirror image below, even with terrain.

**Set `--dead-time` if your detectors trigger twice on one wave.** An arrival that comes that soon after
another of the same wave at the same station is a repeat trigger, and is left over. The default is 20ms, and
it can be from 0s to 60s. A long dead time costs real overlapping quakes, whose waves are then taken for repeats.

**Use `--require STATION` if gusts shake the open stations enough to give false quakes.** It names a
station, such as a sheltered one, that has to hear every quake. One P or S among a quake's own arrivals is
enough. The option only removes quakes: you get exactly those that are found without it, with the same
arrivals, places and times, less those that the station missed. A removed quake's arrivals are left over, and
no other quake gets them. Numbers, swarms and legs come from what remains.

You may require several stations, and a quake is removed if any of them missed it. Requiring a station twice
is the same as once, and a name that isn't in the stations' file refuses the run. A required station removes
nothing while it's offline, but the other required stations still do.

## How it works
Each arrival is tried against the origins on a coarse underground grid, and the best origin is refined off
the grid. That gives a candidate for a quake. It can mix two quakes, or take in a stray, which is an arrival
that has nothing to do with it. So a few of a small candidate's arrivals are tried again on a grid that's
eight times as fine.

A candidate gains support from each arrival that's on time, and loses some for each station that was online
and silent though a farther one heard it. It needs more arrivals where the stray rate is high, so that
strays rarely pass for a quake, and `--max-chance` says how rarely. The best supported candidates are accepted
first, and the leftovers are searched again until they give nothing new. NOTES.md has the exact rules.

A day with a quake every 5 seconds (337,000 arrivals at 10 stations) takes about 30 seconds on four
cores. Many false detections, a fine `--spacing` or a very wide `--margin` make it much slower.
While a station is offline, the ground around it is searched separately, which takes about 40% longer,
or twice as long if it stands far outside the others. Terrain of 500 rows takes 10 to 20% longer.
Dividing a swarm of 17,000 quakes into legs adds about a second. That grows with the square of its
size, to about 25 seconds for 85,000.

## Limits
The counts are for made-up quakes, under the example's stations unless others are named.

### Real quakes can be lost
- **A busy swarm loses small quakes.** At two a second, heard by five stations, nearly all are lost, and
  the minutes are crowded. But a minute with fewer leftovers gets no caution. At one every 2 seconds,
  heard by four stations, about one in seven is lost or mixed without one.
- **Steady strays cost small quakes, with no caution.** With 7,200 strays in an hour, 137 of 360 quakes that
  four stations heard were found. With `--max-chance 0.01`, which also lets in more false quakes, 309 were.
- **A very low `--max-chance` refuses real, small quakes.** At 1e-9 it refuses a lone, clean quake of 6
  arrivals. Searching only a little ground may refuse small quakes too, when they're frequent.
- **Stations that stand close together lose small quakes.** With stations 1 km apart, picking errors lose a
  fifth to a third of the quakes that only four hear. A station that's barely nearer than those counts as silent.
- **`--require` removes a real quake that its station missed,** even one that faded before it got there,
  or whose only arrival there went to an overlapping quake.

### Quakes can be put in the wrong place
- **A quake outside the searched ground is often listed twice,** once for its P waves and once for its S,
  even if it's only 2 km outside. Its rows are usually marked `at edge`. Rarely, it gets an unmarked row
  inside the searched ground, or isn't listed at all.
- **Two small quakes that overlap can still be mixed,** if the mixture is better supported or nearly so.
  Of 4,000 pairs that were 0.2 to 2 s and under 1 km apart, each heard exactly by four stations, about 10
  gave an unmarked quake over 2 km off, and about 80 were listed as one. With picking errors of 20 ms for
  P and 40 ms for S, about 55 were that far off. With six stations, hardly any were.
- **A stray that nearly fits can be taken into a small quake, and move it.** Of 20,000 quakes, each heard
  exactly by four stations and with one stray, about 200 moved over 0.5 km. None was lost, or put over
  2 km off with no mark. More strays make that likelier, and so does ground that's only searched for an
  offline station, since the finer grid isn't used there.

### False quakes can be listed
- **An S that's also reported as a P can give a second quake,** which is shallower and unmarked. If your P
  detectors trigger on S waves too, a swarm can get a shallow twin.
- **A burst of noise can give false quakes.** The stray rate is averaged over many seconds, so 30 false
  detections within one second can give two or three. A spike on every station at once gives a deep,
  unmarked one, which `--require` can't remove.
- **`--max-chance` is an estimate, for steady noise.** Such noise gave about a fifth of the quakes that it
  allows at the default options, half with `--tolerance 500ms`, and about twice as many with `--tolerance 2s`.
- **`--require` can let a gust through, with no mark.** That happens if the required station has a stray that
  fits, or was offline, even for an instant, when either wave was due.

### Legs can mislead
- **A change can be missed or understated** if it's small, or has fewer than `--min-leg` quakes so far.
- **A few badly placed quakes can make legs.** The program takes each wave to have one speed everywhere.
  Where speed grew with depth, a steady rise got five legs.
- **Losing a station can shift the positions enough to start a leg.** Only the swarm gets the caution then,
  if the network didn't change within either leg.

## What's proved, and what's only tested
The compiler proves some rules for every possible input. The rest are tested, on chosen and random examples.
**No proof shows that a real quake is found, or that a listed one is real or in the right place.** The proofs
also say nothing of a run that crashes.

### What's proved
These three rules hold because each quake is checked as it's accepted, and the run would stop if one failed.
It's only tested that this never happens.
- No arrival is in two quakes, and the arrivals that are left over are exactly those that are in none.
- No quake has two P arrivals, or two S arrivals, from one station.
- Every quake has arrivals from at least `--min-stations` different stations.

These are proved of the arrivals, once they've been read from the file:
- Putting them in order loses none, counts identical ones once, and gives the same list however the rows
  were ordered. No later step loses one, or changes its station, wave or time.
- An arrival is taken for a repeat trigger exactly when its station was online, and it came within
  `--dead-time` after a usable one of that wave at that station. A usable arrival is one that's neither a
  repeat trigger nor during an outage.

These are proved of the quakes. They rely on when a wave is due, and working that out is only tested.
- Every quake has at least `--min-arrivals` arrivals. Each is usable, and came within `--tolerance` of when
  it was due.
- A station that was offline when either wave was due, give or take the tolerance, never lowers a
  candidate's support by its silence.
- `--require` keeps exactly the quakes that have an arrival from each station that you named, unchanged and in
  order of time. A station is excused if it was offline when either wave was due, give or take the tolerance.
  The quakes are found without regard to `--require`, and a run succeeds only if each name is a station's.

These are proved of what's printed:
- A run that succeeds prints the catalog or the CSV that you asked for, and nothing else on standard output.
  The search is given your speeds, tolerance, minimums and `--max-chance`, and the code that prints its
  quakes is given your swarm options and `--min-leg`.
- Each quake goes into the catalog's tables once, with its number, its time, and its counts of stations and
  arrivals. Quakes are numbered in order of time. Lining up a table's columns is only tested.
- The catalog has a caution under its first line for each run of crowded minutes, earliest first. The runs
  hold every crowded minute and no other, and no two of them touch. The caution's wording, and that it goes to
  standard error with CSV, are only tested.
- Each quake of a swarm is in exactly one of its legs, in order of time, and legs don't change which quakes
  are in the swarm. No leg of a divided swarm has fewer quakes than the minimum, or has them all at one
  moment. It's only tested that this minimum is your `--min-leg`.
- `--assignments` has each arrival once, with the number of the quake that has it, or a blank if none does.
- `--quakes` has each quake once, in order, with the same first eight cells as in the catalog. Its swarm is
  the one whose table has it, its leg is the one that it was put in, and both are blank if it's in no swarm.
  It's only tested that the catalog prints those same swarm numbers, legs and marks.

### What's only tested
On made-up swarms with a quake every 2 to 20 seconds, the tests require that at least 95% of the quakes are
found, and that at most 4% of those printed are false. Those runs don't use `--require`. Other tests check these:
- The files are read correctly, every one counts, and the order of the stations' and outages' rows has no effect.
- The options have their defaults, and `--outages`, `--terrain`, `--spacing`, `--margin`, `--max-depth`,
  `--max-chance` and the swarm options take effect.
- The search finds as good an origin as trying every one on the grid would. Quakes are put in the right
  place, and the better supported of two candidates wins.
- A small quake is seldom lost or misplaced when another overlaps it, or a farther station has a stray.
- With a tolerance of 150ms or 500ms, steady noise gives at most twice the quakes that `--max-chance` allows.
  A clean quake in quiet surroundings is listed.
- Listing a station that never works, wherever it stands, leaves each arrival leading to the same candidate
  or a better supported one. The quakes under a summit or an outlying station are still found while it's offline.
- An offline station doesn't raise the number of arrivals that a quake needs, and an outage lowers that number
  only if one of the quake's waves fell in it.
- Repeat triggers don't affect the search or the stray rate.
- Terrain is searched, takes away no ground, and doesn't widen the search. A station in a borehole under
  another doesn't hide the quakes above it.
- The right quakes make a swarm, and its drift is right. So are the printed positions and timing errors, the
  marks, the cautions and the first line.
- A swarm gets the best of all its possible divisions into legs. The legs are printed correctly, and leave the
  swarm's own drift as it was.

To run the proofs and all of the tests, run `stet prove --thorough` and then `stet test --thorough --scripts`.
