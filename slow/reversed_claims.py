#!/usr/bin/env python3
"""Fails if a claim is still proved with its conclusion reversed, which shows that it says nothing.

Run it by hand, with `stet` on the PATH. It works on a copy of the project.
"""
import pathlib
import shutil
import subprocess
import sys
import tempfile

PROJECT = pathlib.Path(__file__).resolve().parent.parent


def is_proved(folder, function):
    """Stet exits with 3 or 7 for a claim that's false or isn't proved, and with 1 for an error."""
    proof = subprocess.run(["stet", "prove", function], cwd=folder, capture_output=True, text=True)
    assert proof.returncode in (0, 3, 7), proof.stdout + proof.stderr
    return proof.returncode == 0


def reversed_claims(source):
    """Yields a function, a line number, and the source with that line's conclusion reversed."""
    at = source.index("not @entrances[id].holds(rival, :slip(section))")
    yield "Network.try_to_enter", source.count("\n", 0, at) + 1, source[:at] + source[at + len("not "):]


failures = 0
with tempfile.TemporaryDirectory() as scratch:
    folder = pathlib.Path(scratch) / "project"
    shutil.copytree(PROJECT, folder, ignore=shutil.ignore_patterns(".*", "out", "tmp"))
    for file in [folder / "src/network.stet"]:
        source = file.read_text()
        for function, line, changed in reversed_claims(source):
            assert is_proved(folder, function), f"{function} isn't proved as it stands"
            file.write_text(changed)
            is_empty = is_proved(folder, function)
            file.write_text(source)
            failures += is_empty
            verdict = "STILL PROVED when it's reversed" if is_empty else "ok"
            print(f"{file.relative_to(folder)}:{line}: {function}: {verdict}", flush=True)

sys.exit(failures > 0)
