#!/usr/bin/env python3
"""Fails if a claim is still proved with its conclusion reversed, which shows that it says nothing.

It tries each `if` in each function's claims, on a copy of the project. Run it by hand, with `stet` on
the PATH.
"""
import pathlib
import re
import shutil
import subprocess
import sys
import tempfile

PROJECT = pathlib.Path(__file__).resolve().parent.parent

# These rely on the way that stet formats code.
FUNCTION = re.compile(r"^(?:\w+ )*fn ([\w.]+).*\n(?:(?:[ )].*)?\n)*", re.MULTILINE)
CLAIM = re.compile(r"^  claim .*\n(?:(?:   |  }).*\n)*", re.MULTILINE)
CONDITION = re.compile(r"(?:claim |(?<=[{(])\s*)if [^{]*\{")


def is_proved(folder, function):
    """Stet exits with 3 or 7 for a claim that's false or isn't proved, and with 1 for an error."""
    proof = subprocess.run(["stet", "prove", function], cwd=folder, capture_output=True, text=True)
    assert proof.returncode in (0, 3, 7), proof.stdout + proof.stderr
    return proof.returncode == 0


def closing_brace(source, opening):
    depth = 0
    for at in range(opening, len(source)):
        depth += (source[at] == "{") - (source[at] == "}")
        if depth == 0:
            return at


def reversed_claims(source):
    """Yields a function, a line number, and the source with that line's conclusion reversed."""
    for function in FUNCTION.finditer(source):
        for claim in CLAIM.finditer(source, *function.span()):
            for condition in CONDITION.finditer(source, *claim.span()):
                start, end = condition.end(), closing_brace(source, condition.end() - 1)
                conclusion = " ".join(source[start:end].split())
                changed = f"{source[:start]} not ({conclusion}) {source[end:]}"
                yield function[1], source.count("\n", 0, start) + 1, changed


failures = 0
with tempfile.TemporaryDirectory() as scratch:
    folder = pathlib.Path(scratch) / "project"
    shutil.copytree(PROJECT, folder, ignore=shutil.ignore_patterns(".*", "out", "tmp"))
    for file in sorted(folder.glob("src/**/*.stet")):
        source = file.read_text()
        for function, line, changed in reversed_claims(source):
            assert is_proved(folder, function), f"{function} isn't proved as it stands"
            file.write_text(changed)
            is_empty = is_proved(folder, function)
            file.write_text(source)
            failures += is_empty
            verdict = "STILL PROVED when it's reversed" if is_empty else "ok"
            print(f"{file.relative_to(folder)}:{line}: {function}: {verdict}", flush=True)

sys.exit(failures > 0)
