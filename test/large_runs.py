#!/usr/bin/env python3
"""Runs the built program on real threads, and checks its printed report against the input."""
import collections
import itertools
import os
import pathlib
import random
import re
import resource
import subprocess
import tempfile
import time

RIVALS = re.compile(r"^(\S+) and (\S+) share ", re.MULTILINE)
TRIP = re.compile(r"(\S+) from (\S+) over (.*): arrives (\d+), enters (\d+), clears (\d+) ")
WAIT = re.compile(r" +(\d+) to +(\d+)  (.*)")
RELEASE = re.compile(r"(\S+) at (\d+)")

# `most_threads` is the most that were seen, or None if this system doesn't show them.
Run = collections.namedtuple("Run", "report most_threads")


def draw_layout(entrances, sections, trains, last_arrival, is_sectional=False):
    """Returns a layout's text, and each train's entrance, path, arrival and times."""
    rng = random.Random(1)
    routes = [
        (f"e{entrance}", [f"S{(2 * entrance + step) % sections}" for step in rng.sample(range(8), 3)])
        for entrance in range(entrances)
        for _ in range(3)
    ]
    lines = ["sections " + " ".join(f"S{section}" for section in range(sections))]
    for number, (entrance, crossed) in enumerate(routes):
        lines.append(f"route r{number} from {entrance} over {' '.join(crossed)}")
    expected = {}
    for train in range(trains):
        route = rng.randrange(len(routes))
        arrives, times = rng.randrange(last_arrival), [rng.randint(5, 40)]
        if is_sectional and train % 4:
            times = [rng.randint(1, 5), rng.randint(1, 5), *times]
        lines.append(f"train T{train} on r{route} at {arrives} for {' '.join(map(str, times))}")
        expected[f"T{train}"] = (*routes[route], arrives, times)
    return "\n".join(lines) + "\n", expected


def tokens_lines(pairs):
    return "".join(f"tokens with {owner} not {rival}\n" for owner, rival in pairs)


def run(layout, *options, open_files=None):
    """Runs the program on this text, in a folder of its own."""

    def limit_files():
        if open_files:
            resource.setrlimit(resource.RLIMIT_NOFILE, (open_files, open_files))

    with tempfile.TemporaryDirectory(dir=".") as folder:
        layout_path, report_path = pathlib.Path(folder, "layout"), pathlib.Path(folder, "report")
        layout_path.write_text(layout)
        command = [os.environ["PROGRAM"], layout_path, *options]
        most_threads = None
        with report_path.open("w") as file:
            process = subprocess.Popen(command, stdout=file, preexec_fn=limit_files)
            tasks = f"/proc/{process.pid}/task"
            while process.poll() is None:
                if os.path.isdir(tasks):
                    most_threads = max(most_threads or 0, len(os.listdir(tasks)))
                time.sleep(0.002)
        assert process.returncode == 0, process.returncode
        return Run(report_path.read_text(), most_threads)


def report_with_timeline(layout, *options):
    return run(layout, *options, "--timeline", "--threads", "1").report


def check_report(report, expected):
    trips_part, totals_part = report.split("\nTRIPS\n")[1].split("\nTOTALS\n")
    trips = []
    for line in trips_part.splitlines():
        if wait := WAIT.match(line):
            trips[-1][1].append((int(wait[1]), int(wait[2]), wait[3]))
        elif line.startswith("    releases "):
            trips[-1][2].extend((name, int(at)) for name, at in RELEASE.findall(line))
        else:
            trips.append((TRIP.match(line).groups(), [], []))
    assert sorted(trip[0] for trip, _, _ in trips) == sorted(expected), "each train runs once"

    stays, yields = {}, {}
    for (name, entrance, crossed, *times), waits, releases in trips:
        arrives, enters, clears = map(int, times)
        origin, path, due, given = expected[name]
        assert (origin, set(path), due, sum(given)) == (entrance, set(crossed.split()), arrives, clears - enters), name
        ends = [enters + total for total in itertools.accumulate(given)]
        assert releases == (list(zip(path, ends)) if len(given) > 1 else []), name
        explained = arrives
        for start, end, cause in waits:
            assert start <= explained, f"{name} has no reason to wait at {explained}"
            explained = max(explained, end)
            yields[entrance] = yields.get(entrance, 0) + (" yields " in cause)
        assert explained == enters, f"{name} has no reason to wait at {explained}"
        for section in crossed.split():
            stays.setdefault(section, []).append((enters, dict(releases).get(section, clears)))

    for section, spans in stays.items():
        spans.sort()
        assert all(a[1] <= b[0] for a, b in zip(spans, spans[1:])), f"two trains hold {section}"
    for entrance, *_, counted, _ in map(str.split, totals_part.splitlines()[1:-2]):
        assert int(counted) == yields.get(entrance, 0), f"the yields of {entrance}"


def check_on_threads(entrances, **shape):
    """The entrances get their threads, and the report is true and is the same as on one thread."""
    layout, expected = draw_layout(entrances, **shape)
    report, most_threads = run(layout)
    check_report(report, expected)
    assert most_threads is None or most_threads >= min(entrances, 256), most_threads
    assert run(layout, "--threads", "1").report == report, "the report depends on the threads"


def test_many_trains():
    check_on_threads(entrances=8, sections=16, trains=100_000, last_arrival=2_000_000)


def test_more_entrances_than_threads():
    check_on_threads(entrances=300, sections=600, trains=20_000, last_arrival=10_000)


def test_sectional_release():
    check_on_threads(entrances=8, sections=16, trains=20_000, last_arrival=300_000, is_sectional=True)


def test_whole_routes_is_the_summed_layout():
    layout, _ = draw_layout(entrances=8, sections=16, trains=20_000, last_arrival=300_000, is_sectional=True)
    summed = re.sub(r" for (.*)", lambda times: f" for {sum(map(int, times[1].split()))}", layout)
    assert report_with_timeline(layout, "--whole-routes") == report_with_timeline(summed)


def test_a_tokens_line_for_every_pair():
    layout, expected = draw_layout(entrances=300, sections=600, trains=5_000, last_arrival=2_500)
    usual = report_with_timeline(layout)
    pairs = RIVALS.findall(usual)
    assert report_with_timeline(layout + tokens_lines(pairs)) == usual, "the usual start changes the run"

    reversed_pairs = [(second, first) for first, second in pairs]
    report = run(layout + tokens_lines(reversed_pairs)).report
    check_report(report, expected)
    assert pairs and RIVALS.findall(report) == reversed_pairs, "RIVALS doesn't follow the tokens lines"


def test_a_system_that_refuses_threads():
    # A thread takes two open files, so this system can't give each entrance its own.
    layout, expected = draw_layout(entrances=150, sections=300, trains=1_000, last_arrival=1_000)
    report = run(layout, open_files=256).report
    check_report(report, expected)

    # Wherever the threads run out, and whether or not a file is left over, the report is the same.
    for open_files in [*range(8, 24), *range(296, 316)]:
        assert run(layout, open_files=open_files).report == report, open_files


test_many_trains()
test_more_entrances_than_threads()
test_sectional_release()
test_whole_routes_is_the_summed_layout()
test_a_tokens_line_for_every_pair()
test_a_system_that_refuses_threads()
