#!/usr/bin/env python3
"""Pipes a million playthroughs into $PROGRAM, and checks its report against a plain scan.

With --log, it only prints the log, which is useful for timing.
"""
import math
import os
import random
import subprocess
import sys
import time

from common.reports import plain_score, read_report

PLAYTHROUGHS = 1_000_000

# Each check's true cause. `noise` has none.
CAUSES = {
    "dead_guest": {"+mira_dead", "@wedding"},
    "lost_ring": {"+sold_ring", "@harbor", "+betrothed"},
    "dead_end": {"@cellar"},
}


def chapter_routes(rng, chapter):
    """Returns 500 ways through a chapter that has 250 events, some much commoner than others."""
    events = [f"@ch{chapter}_scene_{n}" if n % 3 else f"+ch{chapter}_flag{n}" for n in range(250)]
    weights = [1 / (n + 1) for n in range(250)]
    return [" ".join(rng.choices(events, weights, k=rng.randint(6, 14))) for _ in range(500)]


def playthroughs():
    """Yields the log's lines, which are the same each time. Every word has a space after it."""
    rng = random.Random(1)
    chapters = [chapter_routes(rng, chapter) for chapter in range(12)]
    chance = rng.random
    for number in range(PLAYTHROUGHS):
        parts = [routes[int(chance() * 500)] for routes in chapters]
        is_dead, sold_ring, is_betrothed = chance() < 0.2, chance() < 0.1, chance() < 0.3
        parts[1] += " +mira_dead" * is_dead
        parts[3] += " +sold_ring" * sold_ring
        parts[4] += " +betrothed" * is_betrothed
        if chance() < 0.00003:
            parts[5] += " @cellar !dead_end"
            del parts[6:]
        else:
            if chance() < 0.4:
                parts[8] += " @harbor" + " !lost_ring" * (sold_ring and is_betrothed)
            if chance() < 0.5:
                # +haunted goes with the failure more closely than its cause does, but follows it.
                parts[9] += " @wedding" + " !dead_guest +haunted" * (is_dead and chance() < 0.9)
            parts[10] += " !noise" * (chance() < 0.05)
        yield f"run-{number} {' '.join(parts)} \n"


class Scan:
    """Counts the lines that meet some conditions, and finds the shortest that fails."""

    def __init__(self, conditions):
        self.needles = [f" {condition} " for condition in conditions]
        self.failing = self.passing = 0
        self.shortest = (math.inf,)

    def add(self, line, line_number, failure):
        counted = line if failure < 0 else line[: failure + 1]
        for needle in self.needles:
            if needle not in counted:
                return
        if failure < 0:
            self.passing += 1
        else:
            self.failing += 1
            self.shortest = min(self.shortest, (line.count("@"), line.count(" "), line_number))


def main():
    start = time.monotonic()
    program = subprocess.Popen(
        [os.environ["PROGRAM"]], stdin=subprocess.PIPE, stdout=subprocess.PIPE, text=True
    )
    program.stdin.writelines(playthroughs())
    report, _ = program.communicate()
    assert program.returncode == 0
    print(f"generated and analyzed in {time.monotonic() - start:.1f} s")

    summary, sections = read_report(report)
    bugs = {section.check: section for section in sections}
    assert summary.startswith("1,000,000 playthroughs"), report
    assert set(bugs) == {*CAUSES, "noise"}, report
    for check, cause in CAUSES.items():
        assert set(bugs[check].rows[0].conditions) == cause, report
    assert all("+haunted" not in row.conditions for row in bugs["dead_guest"].rows), report

    # Each check's first scan has no conditions, and so finds its totals.
    scans = {bug.check: [Scan([]), *(Scan(row.conditions) for row in bug.rows)] for bug in sections}
    for line_number, line in enumerate(playthroughs(), 1):
        for check, check_scans in scans.items():
            failure = line.find(f" !{check} ")
            for scan in check_scans:
                scan.add(line, line_number, failure)

    for check, (total, *row_scans) in scans.items():
        heading = f"{check}: {total.failing:,} failing, {total.passing:,} passing"
        assert bugs[check].heading == heading and len(row_scans) == 3, report
        for row, scan in zip(bugs[check].rows, row_scans):
            score = plain_score(scan.failing, scan.passing, total.failing)
            assert row[1:] == (score, scan.failing, scan.passing, scan.shortest[2]), (check, row)


if sys.argv[1:] == ["--log"]:
    sys.stdout.writelines(playthroughs())
else:
    main()
