# Reviews

## 2027-01-09, of 31279a8
Three bugs were found, two of them in `--require`. No proved rule was broken.

**Tried on the built program,** with nothing wrong but what's below:
- The 23 given cases. `--require` with gusts on top of quakes, overlapping pairs, busy swarms, strays at
  the required station, outages and odd names.
- Legs against a separate model, and shuffled rows, on 30 random sequences of quakes with outages.
- Files that are empty, cut short, doubled, linked or piped; CR LF and a byte-order mark; time zones,
  a leap second and the years 0 and 9999; `--assignments` fed back in; a full disk.
- Extreme values for most options. Quakes outside the searched ground. 100 stations (20,000 arrivals in
  14 s), and as many strays as real arrivals.

Each input below uses examples/stations.csv and `-p 5 -s 2.8`. A place is (east, north, depth) in km, and
a time is in seconds after 2027-01-08T00:00:00Z. Where no arrivals are given, each station that hears a
quake gives its exact P and S, rounded to the millisecond.

### Bug 1: `--require` turns a quake that it should refuse into false ones, and loses a real one
**Input:** quake A at (0, 0, 5) at 10 s is heard by every station but PEAK. Quake B, at the same place at
11 s, is heard by PEAK, RIM, LAVA and HUT. Run with `--require PEAK`.

**Right answer:** B alone, with A's 18 arrivals left over. PEAK missed A, so A "isn't a quake" and "takes
no arrivals" (TICKET.md), and PEAK gave B both waves. Without the option, both are listed exactly.

**It printed** two quakes that never happened, each over 5 km from the truth and unmarked, and no B:

    quake  origin time               east km  north km  depth km  stations  arrivals  rms s
        1  2027-01-08T00:00:09.098Z     0.94     -0.84     10.36         9        11  0.083
        2  2027-01-08T00:00:10.636Z     3.23     -4.39      4.93         6         6  0.016

The first has 7 of A's arrivals and 4 of B's. README.md only warns that freed arrivals can shift an
overlapping quake. It isn't a rare fit, with picking errors of 20 ms for P and 40 ms for S:
- In 400 such pairs, up to 2 s apart, the option lost 91 of the 387 Bs that were found without it. The
  quakes listed over 2.5 km from the swarm's center went from 0 to 269.
- In 1,000 quakes, one every 5 s on average, of which PEAK missed 30%, the unmarked ones that far out
  went from 1 to 21.

One stray is enough too. Give A alone, and a P at PEAK at 10.720 s, which is 0.7 s before A's was due.
Nothing should be listed, but it printed an unmarked quake at (0.43, 0.02, -1.19), 6 km too shallow.

### Bug 2: a refused candidate hides a quake that the required station heard
**Input:** a quake at (0.4, -0.3, 4.9) at 10 s is heard by every station but PEAK. Another, at
(-0.7, -0.4, 5.5) at 9.5 s, is heard by PEAK, RIM, LAVA and HUT. Run with `--require PEAK`.

**Right answer:** the second quake, with its 8 arrivals, two of them PEAK's. It's listed so, exactly,
without the option, and it shares no arrival with the refused one.

**It printed** no quake, and left all 26 arrivals over. That happened to 76 of 6,000 random pairs that
were up to 0.6 s apart. README.md's limits give no such way to lose a quake.

### Bug 3: a quake far outside the searched ground can be listed inside it, with no mark
**Input:** a quake at (-26, -20, 10) at 10 s, with ordinary picking errors, and no other option:

| | PEAK | RIM | LAVA | HUT | ASH | FARM | LAKE | BAY | MILL | CAPE |
|-|-|-|-|-|-|-|-|-|-|-|
| P | 17.006 | 17.390 | 17.124 | 16.190 | 16.891 | 18.150 | 16.259 | 15.965 | 18.086 | 17.897 |
| S | 22.462 | 23.123 | 22.645 | 21.141 | 22.164 | 24.556 | 21.202 | 20.659 | 24.467 | 24.074 |

**Right answer:** it's listed once or twice, "marked `at edge`" (NOTES.md and README.md).

**It printed** one row that's `at edge`, and a second with no mark, at (-10.18, -9.96, 3.48) with an rms of
0.010 s. That reads as a well-located, shallow quake, and is 20 km from the truth. Of 2,337 quakes
outside the searched ground, 15 such rows were printed. With exact times there were none.

### For the owner to decide
README.md or NOTES.md names each of these gaps. Each was tried, and could mislead.
- **Should a quake be marked if a required station was excused for it?** A gust of 30 detections during
  PEAK's outage gave two unmarked quakes under `--require PEAK`. Even an outage of one instant, as P was
  due, lets in a quake whose S it was online for and missed.
- **Should a quake just outside the searched ground be listed twice?** The limit says "far outside", but
  one at (0, 0, 22), 2 km below `--max-depth`, already is. So were about 80% of the 2,337 above. Both rows
  are `at edge`, but the count of quakes nearly doubles.
- **Should a spike on every station be refused or marked?** One P at the same moment at all ten gives an
  unmarked quake 18.51 km deep, and `--require` can't stop it.
