#!/usr/bin/env python3
"""Runs the built program on real threads, and checks its printed report against the input."""
import itertools
import os
import random
import re
import resource
import subprocess
import time

RIVALS = re.compile(r"^(\S+) and (\S+) share ", re.MULTILINE)
TRIP = re.compile(r"(\S+) from (\S+) over (.*): arrives (\d+), enters (\d+), clears (\d+) ")
WAIT = re.compile(r" +(\d+) to +(\d+)  (.*)")
RELEASE = re.compile(r"(\S+) at (\d+)")


def write_layout(entrances, sections, trains, last_arrival, is_sectional=False):
    """Writes the file `layout`, and returns each train's entrance, path and times."""
    rng = random.Random(1)
    routes = [
        (f"e{entrance}", [f"S{(2 * entrance + step) % sections}" for step in rng.sample(range(8), 3)])
        for entrance in range(entrances)
        for _ in range(3)
    ]
    expected = {}
    with open("layout", "w") as file:
        print("sections", *(f"S{section}" for section in range(sections)), file=file)
        for number, (entrance, crossed) in enumerate(routes):
            print(f"route r{number} from {entrance} over", *crossed, file=file)
        for train in range(trains):
            route = rng.randrange(len(routes))
            arrives, times = rng.randrange(last_arrival), [rng.randint(5, 40)]
            if is_sectional and train % 4:
                times = [rng.randint(1, 5), rng.randint(1, 5), *times]
            print(f"train T{train} on r{route} at {arrives} for", *times, file=file)
            expected[f"T{train}"] = (*routes[route], arrives, times)
    return expected


def place_tokens(pairs):
    with open("layout", "a") as file:
        for holder, rival in pairs:
            print(f"tokens with {holder} not {rival}", file=file)


def run(*options, open_files=None):
    """Returns the report, and the most threads that were seen, if this system shows them."""

    def limit_files():
        if open_files:
            resource.setrlimit(resource.RLIMIT_NOFILE, (open_files, open_files))

    command = [os.environ["PROGRAM"], "layout", *options]
    most_threads = None
    with open("report", "w") as file:
        process = subprocess.Popen(command, stdout=file, preexec_fn=limit_files)
        tasks = f"/proc/{process.pid}/task"
        while process.poll() is None:
            if os.path.isdir(tasks):
                most_threads = max(most_threads or 0, len(os.listdir(tasks)))
            time.sleep(0.002)
    assert process.returncode == 0, process.returncode
    with open("report") as file:
        return file.read(), most_threads


def check(report, expected):
    trips_part, totals_part = report.split("\nTRIPS\n")[1].split("\nTOTALS\n")
    trips = []
    for line in trips_part.splitlines():
        if wait := WAIT.match(line):
            trips[-1][1].append((int(wait[1]), int(wait[2]), wait[3]))
        elif line.startswith("    releases "):
            trips[-1][2].extend((name, int(at)) for name, at in RELEASE.findall(line))
        else:
            trips.append((TRIP.match(line).groups(), [], []))
    assert sorted(trip[0] for trip, _, _ in trips) == sorted(expected), "each train runs once"

    stays, yields = {}, {}
    for (name, entrance, crossed, *times), waits, releases in trips:
        arrives, enters, clears = map(int, times)
        origin, path, due, given = expected[name]
        assert (origin, set(path), due, sum(given)) == (entrance, set(crossed.split()), arrives, clears - enters), name
        ends = [enters + total for total in itertools.accumulate(given)]
        assert releases == (list(zip(path, ends)) if len(given) > 1 else []), name
        explained = arrives
        for start, end, cause in waits:
            assert start <= explained, f"{name} has no reason to wait at {explained}"
            explained = max(explained, end)
            yields[entrance] = yields.get(entrance, 0) + (" yields " in cause)
        assert explained == enters, f"{name} has no reason to wait at {explained}"
        for section in crossed.split():
            stays.setdefault(section, []).append((enters, dict(releases).get(section, clears)))

    for section, spans in stays.items():
        spans.sort()
        assert all(a[1] <= b[0] for a, b in zip(spans, spans[1:])), f"two trains hold {section}"
    for entrance, *_, counted, _ in map(str.split, totals_part.splitlines()[1:-2]):
        assert int(counted) == yields.get(entrance, 0), f"the yields of {entrance}"


# The second layout has more entrances than there can be threads.
for entrances, sections, trains, last_arrival in [(8, 16, 100_000, 2_000_000), (300, 600, 20_000, 10_000)]:
    expected = write_layout(entrances, sections, trains, last_arrival)
    report, most_threads = run()
    check(report, expected)
    assert most_threads is None or most_threads >= min(entrances, 256), most_threads
    assert run("--threads", "1")[0] == report, "the report depends on the threads"

# Most of these trains release section by section.
expected = write_layout(8, 16, 20_000, 300_000, is_sectional=True)
report = run()[0]
check(report, expected)
assert run("--threads", "1")[0] == report, "the report depends on the threads"

whole = run("--whole-routes", "--timeline", "--threads", "1")[0]
with open("layout") as file:
    summed = re.sub(r" for (.*)", lambda times: f" for {sum(map(int, times[1].split()))}", file.read())
with open("layout", "w") as file:
    file.write(summed)
assert run("--timeline", "--threads", "1")[0] == whole, "--whole-routes isn't the summed layout"

# Every pair of rivals has a `tokens` line, first as it would start anyway, and then reversed.
expected = write_layout(300, 600, 5_000, 2_500)
usual = run("--timeline", "--threads", "1")[0]
pairs = RIVALS.findall(usual)
place_tokens(pairs)
assert run("--timeline", "--threads", "1")[0] == usual, "repeating the usual start changes the run"

write_layout(300, 600, 5_000, 2_500)
reversed_pairs = [(second, first) for first, second in pairs]
place_tokens(reversed_pairs)
report = run()[0]
check(report, expected)
assert pairs and RIVALS.findall(report) == reversed_pairs, "RIVALS doesn't follow the tokens lines"

# A thread takes two open files, so this system can't give each entrance its own.
expected = write_layout(150, 300, 1_000, 1_000)
report = run(open_files=256)[0]
check(report, expected)

# Wherever the threads run out, and whether or not a file is left over, the report is the same.
for open_files in [*range(8, 24), *range(296, 316)]:
    assert run(open_files=open_files)[0] == report, open_files
