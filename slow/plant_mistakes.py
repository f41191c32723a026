#!/usr/bin/env python3
"""Plants each mistake in mistakes.txt in a copy of the project, and fails if the tests miss one.

Run it from anywhere. With words after it, it only plants the mistakes whose heading has one.
"""
import re
import shutil
import subprocess
import sys
import tempfile
from concurrent.futures import ThreadPoolExecutor
from pathlib import Path

PROJECT = Path(__file__).resolve().parent.parent
COPIES = 6  # how many mistakes are tried at once


def read_mistakes():
    text = (PROJECT / "slow/mistakes.txt").read_text()
    for entry in text.strip().split("\n\n")[1:]:  # The first paragraph explains the format.
        heading, right, wrong = entry.split("\n")
        yield heading, right.removeprefix("- "), wrong.removeprefix("+ ")


def first_failure(copy):
    """Returns where the first page test fails, or None if they all pass."""
    for tests in sorted([*copy.glob("site/src/*.tests"), *copy.glob("src/*.tests")]):
        if "test_tabs" not in tests.read_text():
            continue
        command = ["stet", "test", str(tests.relative_to(copy))]
        run = subprocess.run(command, cwd=copy, capture_output=True, text=True)
        if run.returncode == 0:
            continue
        # A mistake that doesn't compile shows nothing about the tests.
        failure = re.search(r"^(\S+\.tests:\d+): failed", run.stdout + run.stderr, re.MULTILINE)
        if not failure:
            sys.exit(f"The tests couldn't be run:\n{run.stdout}{run.stderr}")
        return failure[1]
    return None


def is_caught(copy, heading, right, wrong):
    file = copy / heading.split(":")[0]
    source = file.read_text()
    if source.count(right) != 1:
        sys.exit(f"{heading}\nThe file should have this exactly once: {right}")
    file.write_text(source.replace(right, wrong))
    failure = first_failure(copy)
    file.write_text(source)
    print(f"{heading} ({f'caught at {failure}' if failure else 'MISSED'})", flush=True)
    return failure is not None


def count_caught(mistakes):
    with tempfile.TemporaryDirectory() as folder:
        copy = Path(folder) / "project"
        shutil.copytree(PROJECT, copy, ignore=shutil.ignore_patterns(".git", "data", "out", "tmp"))
        if failure := first_failure(copy):
            sys.exit(f"{failure} fails with nothing planted.")
        return sum(is_caught(copy, *mistake) for mistake in mistakes)


def main():
    words = sys.argv[1:] or [""]
    mistakes = [it for it in read_mistakes() if any(word in it[0] for word in words)]
    shares = [mistakes[first::COPIES] for first in range(min(COPIES, len(mistakes)))]
    with ThreadPoolExecutor(COPIES) as pool:
        caught = sum(pool.map(count_caught, shares))
    print(f"The tests caught {caught} of {len(mistakes)} mistakes.")
    sys.exit(0 if 0 < caught == len(mistakes) else 1)


main()
