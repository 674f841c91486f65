"""Makes up a swarm with known answers, runs the built program on it, and checks what it prints."""
import csv
import io
import math
import os
import subprocess
from collections import Counter, defaultdict, namedtuple
from datetime import datetime, timedelta, timezone
from types import MappingProxyType

SPEEDS = {"P": 5.0, "S": 2.8}
START = datetime(2027, 1, 8, tzinfo=timezone.utc)

# Kilometers east, north and below sea level. A script with another network passes its own `stations`.
STATIONS = MappingProxyType({
    "PEAK": (0.0, 0.0, -2.1), "RIM": (1.8, 1.1, -1.7), "LAVA": (-1.4, 3.2, -1.2),
    "HUT": (-3.1, -2.0, -1.0), "ASH": (2.4, -4.2, -0.8), "FARM": (6.1, 2.9, -0.4),
    "LAKE": (-6.5, 2.2, -0.3), "BAY": (-1.0, -7.4, -0.1), "MILL": (2.0, 7.7, -0.2),
    "CAPE": (8.2, -3.5, 0.0),
})

# Times are in seconds after START. An arrival is (station, wave, stamp), and an outage (station, from, to).
Quake = namedtuple("Quake", "time position")
Printed = namedtuple("Printed", "time position stations arrivals")
Score = namedtuple("Score", "found false error catalog")


def stamp(seconds):
    moment = START + timedelta(milliseconds=round(seconds * 1000))
    return moment.isoformat(timespec="milliseconds").replace("+00:00", "Z")


def seconds_of(text):
    return (datetime.fromisoformat(text.replace("Z", "+00:00")) - START).total_seconds()


def due(quake, station, wave, stations=STATIONS):
    return quake.time + math.dist(quake.position, stations[station]) / SPEEDS[wave]


def nearest_first(quake, stations=STATIONS):
    return sorted(stations, key=lambda name: due(quake, name, "P", stations))


def swarm(rng, count, span, start, end, scatter=0.3):
    """Returns quakes at random times, around a center that moves from `start` to `end`."""
    shares = sorted(rng.random() for _ in range(count))
    return [
        Quake(share * span, tuple(rng.gauss(a + share * (b - a), scatter) for a, b in zip(start, end)))
        for share in shares
    ]


def exact_arrivals(quakes, station_count):
    """Returns both waves of each quake, exactly on time, at its nearest stations."""
    return [
        (station, wave, stamp(due(quake, station, wave)))
        for quake in quakes for station in nearest_first(quake)[:station_count] for wave in "PS"
    ]


def draw_arrivals(rng, quakes, false_count, span, outages=(), fading=False, stations=STATIONS):
    """Returns arrivals in order of time, each with its true quake, or None for a false one.
    A quake that fades reaches only the nearest 5 to 7 stations, and they miss nothing."""
    truth = {}
    for index, quake in enumerate(quakes):
        reached = nearest_first(quake, stations)[:rng.randint(5, 7)] if fading else stations
        for station in reached:
            for wave, chance, error in (("P", 0.9, 0.02), ("S", 0.75, 0.04)):
                time = rng.gauss(due(quake, station, wave, stations), error)
                is_offline = any(name == station and a <= time <= b for name, a, b in outages)
                if (fading or rng.random() < chance) and not is_offline:
                    truth[station, wave, stamp(time)] = index
    for _ in range(false_count):
        truth[rng.choice(list(stations)), rng.choice("PS"), stamp(rng.random() * span)] = None
    return {row: truth[row] for row in sorted(truth, key=lambda row: row[2])}


def write_inputs(arrivals, outages=(), stations=STATIONS):
    """Writes the three files that `run` gives to the program."""
    write("stations.csv", "station,east_km,north_km,elevation_km",
          [(name, x, y, 0.0 - z) for name, (x, y, z) in stations.items()])
    write("arrivals.csv", "station,wave,time", arrivals)
    write("outages.csv", "station,from,to", [(name, stamp(a), stamp(b)) for name, a, b in outages])


def write(name, header, rows):
    with open(name, "w") as file:
        file.write(header + "\n")
        file.writelines(",".join(map(str, row)) + "\n" for row in rows)


def run(*options):
    command = [os.environ["PROGRAM"], "stations.csv", "arrivals.csv", "--outages", "outages.csv",
               "-p", str(SPEEDS["P"]), "-s", str(SPEEDS["S"]), *options]
    return subprocess.run(command, check=True, stdout=subprocess.PIPE, text=True).stdout


def run_and_check(truth, *options, stations=STATIONS):
    """Runs the program and checks its output against the rules. Returns the catalog, the printed
    quakes and their arrivals."""
    catalog, assignments = run(*options), run("--assignments", *options)
    printed = {}
    for words in map(str.split, catalog.splitlines()):
        if len(words) >= 8 and words[1].endswith("Z"):
            assert words[0] not in printed, f"quake {words[0]} is listed twice"
            position = tuple(map(float, words[2:5]))
            printed[words[0]] = Printed(seconds_of(words[1]), position, int(words[5]), int(words[6]))

    rows = list(csv.reader(io.StringIO(assignments)))[1:]
    assert sorted(tuple(row[:3]) for row in rows) == sorted(truth), "an arrival is lost or repeated"
    picks = defaultdict(list)
    for row in rows:
        if row[3]:
            picks[row[3]].append(tuple(row[:3]))

    assert picks.keys() == printed.keys(), "the catalog and the assignments have different quakes"
    for number, quake in printed.items():
        assert len({pick[:2] for pick in picks[number]}) == len(picks[number]) == quake.arrivals
        assert len({pick[0] for pick in picks[number]}) == quake.stations >= 4
        for station, wave, time in picks[number]:
            # Rounding the printed origin can add up to 5 ms to the tolerance.
            assert abs(seconds_of(time) - due(quake, station, wave, stations)) <= 0.155, (number, station)
    return catalog, printed, picks


def run_and_score(quakes, truth, *options, stations=STATIONS):
    """Runs and checks the program. Prints and returns the share of the real quakes that were found,
    the share of the printed ones that aren't real, and the median error in km. A printed quake is a
    real one if most of its arrivals are that one's, and no other printed quake is."""
    catalog, printed, picks = run_and_check(truth, *options, stations=stations)
    errors = {}
    for number, quake in printed.items():
        index, count = Counter(truth[pick] for pick in picks[number]).most_common(1)[0]
        if index is not None and 2 * count > len(picks[number]):
            errors.setdefault(index, math.dist(quake.position, quakes[index].position))
    median = sorted(errors.values())[len(errors) // 2]
    score = Score(len(errors) / len(quakes), 1 - len(errors) / len(printed), median, catalog)
    print(f"{len(truth)} arrivals: {score.found:.1%} found, {score.false:.1%} false, {score.error:.2f} km off")
    return score
