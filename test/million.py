#!/usr/bin/env python3
"""Pipes a million playthroughs into $PROGRAM, and checks its report against a plain scan.

With --log, it only prints the log, which is useful for timing.
"""
import math
import os
import random
import re
import subprocess
import sys
import time

PLAYTHROUGHS = 1_000_000

# Each check's true cause. `noise` has none.
CAUSES = {
    "dead_guest": {"+mira_dead", "@wedding"},
    "lost_ring": {"+sold_ring", "@harbor", "+betrothed"},
    "dead_end": {"@cellar"},
}


def chapter_routes(rng, chapter):
    """Returns 500 ways through a chapter that has 250 events, some much commoner than others."""
    events = [f"@ch{chapter}_scene_{n}" if n % 3 else f"+ch{chapter}_flag{n}" for n in range(250)]
    weights = [1 / (n + 1) for n in range(250)]
    return [" ".join(rng.choices(events, weights, k=rng.randint(6, 14))) for _ in range(500)]


def playthroughs():
    """Yields the log's lines, which are the same each time. Every word has a space after it."""
    rng = random.Random(1)
    chapters = [chapter_routes(rng, chapter) for chapter in range(12)]
    chance = rng.random
    for number in range(PLAYTHROUGHS):
        parts = [routes[int(chance() * 500)] for routes in chapters]
        is_dead, sold_ring, is_betrothed = chance() < 0.2, chance() < 0.1, chance() < 0.3
        parts[1] += " +mira_dead" * is_dead
        parts[3] += " +sold_ring" * sold_ring
        parts[4] += " +betrothed" * is_betrothed
        if chance() < 0.00003:
            parts[5] += " @cellar !dead_end"
            del parts[6:]
        else:
            if chance() < 0.4:
                parts[8] += " @harbor" + " !lost_ring" * (sold_ring and is_betrothed)
            if chance() < 0.5:
                # +haunted goes with the failure more closely than its cause does, but follows it.
                parts[9] += " @wedding" + " !dead_guest +haunted" * (is_dead and chance() < 0.9)
            parts[10] += " !noise" * (chance() < 0.05)
        yield f"run-{number} {' '.join(parts)} \n"


def read_report(report):
    """Returns each check's explanations, as (conditions, score, failing, passing, example line)."""
    explanations = {}
    for section in re.split(r"\n(?=\S)", report)[1:]:
        rows = re.findall(
            r"\d\. (.*)\n +score (\S+): (\S+) failing, (\S+) passing (?s:.*?)\(line (\d+),", section
        )
        explanations[section.split(":")[0]] = [
            (
                text.replace("visited ", "@").replace("set ", "+").split(" and "),
                *(int(re.sub("[.,]", "", number)) for number in numbers),
            )
            for text, *numbers in rows
        ]
    return explanations


class Scan:
    """Counts the lines that meet some conditions, and finds the shortest that fails."""

    def __init__(self, conditions):
        self.needles = [f" {condition} " for condition in conditions]
        self.failing = self.passing = 0
        self.shortest = (math.inf,)

    def add(self, line, line_number, failure):
        counted = line if failure < 0 else line[: failure + 1]
        for needle in self.needles:
            if needle not in counted:
                return
        if failure < 0:
            self.passing += 1
        else:
            self.failing += 1
            self.shortest = min(self.shortest, (line.count("@"), line.count(" "), line_number))


def main():
    start = time.monotonic()
    program = subprocess.Popen(
        [os.environ["PROGRAM"]], stdin=subprocess.PIPE, stdout=subprocess.PIPE, text=True
    )
    program.stdin.writelines(playthroughs())
    report, _ = program.communicate()
    assert program.returncode == 0
    print(f"generated and analyzed in {time.monotonic() - start:.1f} s")

    explanations = read_report(report)
    assert report.startswith("1,000,000 playthroughs"), report
    assert set(explanations) == {*CAUSES, "noise"}, report
    for check, cause in CAUSES.items():
        assert set(explanations[check][0][0]) == cause, report
    assert all("+haunted" not in row[0] for row in explanations["dead_guest"]), report

    # Each check's first scan has no conditions, and so finds its totals.
    scans = {check: [Scan([])] + [Scan(row[0]) for row in rows] for check, rows in explanations.items()}
    for line_number, line in enumerate(playthroughs(), 1):
        for check, check_scans in scans.items():
            failure = line.find(f" !{check} ")
            for scan in check_scans:
                scan.add(line, line_number, failure)

    for check, (total, *row_scans) in scans.items():
        assert f"\n{check}: {total.failing:,} failing, {total.passing:,} passing\n" in report, check
        assert len(row_scans) == 3, report
        for row, scan in zip(explanations[check], row_scans):
            met = scan.failing + scan.passing
            score = math.isqrt(10**8 * scan.failing**2 // (total.failing * met))
            assert row[1:] == (score, scan.failing, scan.passing, scan.shortest[2]), (check, row)


if sys.argv[1:] == ["--log"]:
    sys.stdout.writelines(playthroughs())
else:
    main()
