# Reviews

## 2027-01-09, of 31279a8
Three bugs were found, two of them in `--require`. No proved rule was broken.

**Tried on the built program,** with nothing wrong but what's below:
- The 23 given cases. `--require` with gusts on top of quakes, overlapping pairs, busy swarms, strays at
  the required station, outages and odd names.
- Legs against a separate model, and shuffled rows, on 30 random sequences of quakes with outages.
- Files that are empty, cut short, doubled, linked or piped; CR LF and a byte-order mark; time zones,
  a leap second and the years 0 and 9999; `--assignments` fed back in; a full disk.
- Extreme values for most options. Quakes outside the searched ground. 100 stations (20,000 arrivals in
  14 s), and as many strays as real arrivals.

Each input below uses examples/stations.csv and `-p 5 -s 2.8`. A place is (east, north, depth) in km, and
a time is in seconds after 2027-01-08T00:00:00Z. Where no arrivals are given, each station that hears a
quake gives its exact P and S, rounded to the millisecond.

### Bug 1: `--require` turns a quake that it should refuse into false ones, and loses a real one
**Input:** quake A at (0, 0, 5) at 10 s is heard by every station but PEAK. Quake B, at the same place at
11 s, is heard by PEAK, RIM, LAVA and HUT. Run with `--require PEAK`.

**Right answer:** B alone, with A's 18 arrivals left over. PEAK missed A, so A "isn't a quake" and "takes
no arrivals" (TICKET.md), and PEAK gave B both waves. Without the option, both are listed exactly.

**It printed** two quakes that never happened, each over 5 km from the truth and unmarked, and no B:

    quake  origin time               east km  north km  depth km  stations  arrivals  rms s
        1  2027-01-08T00:00:09.098Z     0.94     -0.84     10.36         9        11  0.083
        2  2027-01-08T00:00:10.636Z     3.23     -4.39      4.93         6         6  0.016

The first has 7 of A's arrivals and 4 of B's. README.md only warns that freed arrivals can shift an
overlapping quake. It isn't a rare fit, with picking errors of 20 ms for P and 40 ms for S:
- In 400 such pairs, up to 2 s apart, the option lost 91 of the 387 Bs that were found without it. The
  quakes listed over 2.5 km from the swarm's center went from 0 to 269.
- In 1,000 quakes, one every 5 s on average, of which PEAK missed 30%, the unmarked ones that far out
  went from 1 to 21.

One stray is enough too. Give A alone, and a P at PEAK at 10.720 s, which is 0.7 s before A's was due.
Nothing should be listed, but it printed an unmarked quake at (0.43, 0.02, -1.19), 6 km too shallow.

### Bug 2: a refused candidate hides a quake that the required station heard
**Input:** a quake at (0.4, -0.3, 4.9) at 10 s is heard by every station but PEAK. Another, at
(-0.7, -0.4, 5.5) at 9.5 s, is heard by PEAK, RIM, LAVA and HUT. Run with `--require PEAK`.

**Right answer:** the second quake, with its 8 arrivals, two of them PEAK's. It's listed so, exactly,
without the option, and it shares no arrival with the refused one.

**It printed** no quake, and left all 26 arrivals over. That happened to 76 of 6,000 random pairs that
were up to 0.6 s apart. README.md's limits give no such way to lose a quake.

### Bug 3: a quake far outside the searched ground can be listed inside it, with no mark
**Input:** a quake at (-26, -20, 10) at 10 s, with ordinary picking errors, and no other option:

| | PEAK | RIM | LAVA | HUT | ASH | FARM | LAKE | BAY | MILL | CAPE |
|-|-|-|-|-|-|-|-|-|-|-|
| P | 17.006 | 17.390 | 17.124 | 16.190 | 16.891 | 18.150 | 16.259 | 15.965 | 18.086 | 17.897 |
| S | 22.462 | 23.123 | 22.645 | 21.141 | 22.164 | 24.556 | 21.202 | 20.659 | 24.467 | 24.074 |

**Right answer:** it's listed once or twice, "marked `at edge`" (NOTES.md and README.md).

**It printed** one row that's `at edge`, and a second with no mark, at (-10.18, -9.96, 3.48) with an rms of
0.010 s. That reads as a well-located, shallow quake, and is 20 km from the truth. Of 2,337 quakes
outside the searched ground, 15 such rows were printed. With exact times there were none.

### For the owner to decide
README.md or NOTES.md names each of these gaps. Each was tried, and could mislead.
- **Should a quake be marked if a required station was excused for it?** A gust of 30 detections during
  PEAK's outage gave two unmarked quakes under `--require PEAK`. Even an outage of one instant, as P was
  due, lets in a quake whose S it was online for and missed.
- **Should a quake just outside the searched ground be listed twice?** The limit says "far outside", but
  one at (0, 0, 22), 2 km below `--max-depth`, already is. So were about 80% of the 2,337 above. Both rows
  are `at edge`, but the count of quakes nearly doubles.
- **Should a spike on every station be refused or marked?** One P at the same moment at all ten gives an
  unmarked quake 18.51 km deep, and `--require` can't stop it.

## 2027-01-09, second review, of 1cf6b7d
Four more bugs were found, none with `--require`. No proved rule was broken. The code hasn't changed since
the review above, so its three are still open.

**Tried on the built program,** with nothing wrong but what's below:
- Lone quakes on networks of 4 to 60 stations, 1 to 100 km across, and on a UTM map. P alone, S alone, one
  bad pick, `--spacing` from 0.25 to 10, `--tolerance` from 10ms to 2s, and four kinds of terrain.
- Small quakes that only their nearest stations hear: alone, with strays, in pairs, and in swarms with a
  quake every 0.5 to 20 s, at random or like a drumbeat.
- Pure noise at five rates on five networks, against `--max-chance`.
- An offline station against an unlisted one, on 6,000 quakes. The numbers of quakes and of marks agreed.
- 2,015 swarms that stood still. Under 1% got a clear drift in position or depth, and none got legs.
- 50,000 outages (1 s), 40,000 spot heights (6 s), a station 360 km off, and one that chatters.
- Short and long rows, stray quotes, repeated columns, CR alone, and times with no zone or 12 decimals.

Inputs are written as in the review above, and use the default options unless one is named.

### Bug 4: two clean, overlapping quakes are listed as two that never happened
**Input:** quake A at (2, -1, 6) at 10 s is heard by its six nearest stations: ASH, RIM, PEAK, FARM, HUT and
CAPE. Quake B at (2, -1, 5.5) at 10.8 s is heard by its six: the same, with LAVA for CAPE. There are no strays.

**Right answer:** A and B, each with 12 arrivals and an rms of 0.000 s. SPEC.md has overlapping shocks
separated, and arrivals go to "the best supported quakes". Each is listed exactly when it's given alone, and
so are both with `--spacing 0.5`.

**It printed** two unmarked quakes that mix A's and B's arrivals, each about 4 km from the truth. Both have
fewer arrivals and a worse fit than either real one, and 4 arrivals are left over:

    quake  origin time               east km  north km  depth km  stations  arrivals  rms s
        1  2027-01-08T00:00:09.168Z     3.87     -0.37      9.96         7        11  0.060
        2  2027-01-08T00:00:11.360Z     1.47     -1.42      1.81         6         9  0.076

It's commoner for smaller quakes. Of 8,000 exact pairs, 0.2 to 2 s and under 1 km apart, an unmarked quake
was listed over 2 km from both in 114 where four stations heard each, 18 with five, 3 with six and none with seven.

### Bug 5: one stray at a farther station loses a small quake, or moves it 3 km
**Input:** a quake at (1, 0, 7) at 10 s is heard by its four nearest stations: RIM, ASH, LAVA and PEAK. MILL,
which is farther, has a stray S at 13.000 s. That's 0.78 s before the quake's would be due.

**Right answer:** the quake, with its 8 arrivals, and the stray left over. README.md says "a small quake is
still found when a farther station has a stray arrival". It's listed exactly without the stray.

**It printed** `0 quakes from 9 arrivals, with 9 left over`.

More often the quake is moved. Give one at (1, 1, 5) at 10 s, heard by RIM, LAVA, PEAK and FARM, and a stray S
at MILL at 12.100 s. It printed an unmarked quake at (-0.15, 4.10, 3.98), with an rms of 0.015 s. That has 7
arrivals, with the stray in place of both of LAVA's, though the real 8 fit exactly. Of 20,000 such quakes, each
with one stray in the next 5 s, 4 were lost, and 84 were put over 2 km off with no mark.

### Bug 6: strays make quakes more often than `--max-chance` allows, however low it's set
**Input:** 200,000 arrivals of pure noise, which is one every 30 s for each wave at each station. In Python,
after `random.seed(1)`, each is `random.choice(names), random.choice("PS"), random.uniform(0, 300000)`, with
the names in the file's order.

**Right answer:** at most about 200,000 × `--max-chance` quakes, so none at 1e-9. `--help` says that it
refuses "what stray arrivals would match more often than this", and NOTES.md gives it as a rate for each
starting arrival. README.md's limits only except a burst, and this noise is steady.

**It printed** 36 quakes by default, which is within the rate. But it printed 19 at 1e-6, and 16 at each of
1e-9, 1e-12 and 1e-300. Of those 16, 14 are unmarked.

The default rate is broken too, once other options change. Six hours of such noise, at one every 10 s (43,200
arrivals), should give about 43 quakes, and gave 44 and no swarm. It gave 199 and 3 swarms with
`--tolerance 500ms`, and 188 and 13 swarms with `--max-depth 3 --margin 0`.

### Bug 7 (minor): a quake far outside the searched ground may not be listed at all
**Input:** a quake at (-3, 50, 10) at 10 s, heard by every station.

**Right answer:** it "is listed, marked `at edge`" (NOTES.md, and README.md's limits).

**It printed** `0 quakes from 20 arrivals, with 20 left over`. That happened to 2 of 300 quakes that were 50 km
out, and 22 of 300 at 100 km. If the owner doesn't want such quakes, it's the two sentences that are wrong.

### For the owner to decide
Each of these follows a rule in NOTES.md. Each was tried, and could mislead.
- **Should the catalog say when a swarm was too busy to sort?** Crowding counts other quakes' arrivals too.
  Small quakes, heard exactly by five stations, came every 10 s, then twice a second for ten minutes, then every
  10 s again. It listed 244 of the 245 slow ones, and 5 of the 1,186 at the peak. So the peak reads as a lull,
  with no caution, and the only sign is the count of leftovers. A network of just PEAK, FARM, LAKE and BAY
  listed 4 of 400 at one a second.
- **Should an S that's also reported as a P give a second quake?** "The mark is believed", and a P detector
  may trigger on the S wave too. If every station does that for a quake at (0, 0, 5), a second, unmarked one is
  listed at (-0.29, -0.09, 1.61). It happened to 295 of 300 quakes, so a swarm could get a shallow twin.
- **Should a station that's barely nearer count as silent?** On a flat grid of 5 × 5 stations, 1 km apart, lone
  quakes at 1 to 8 km deep were heard by just their four nearest. All 1,000 were found with exact times, but
  336 were lost with picking errors of 20 ms for P and 40 ms for S. With five stations, 127 were.
