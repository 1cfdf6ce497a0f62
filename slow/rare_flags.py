#!/usr/bin/env python3
"""Gives an optimized build a million playthroughs with 10,000 rare flags and 40 tracked checks.

    stet build && slow/rare_flags.py tmp/main [CHECKS [FLAGS [PASSES]]]

Every playthrough reaches every check, and passes it PASSES times unless it fails. The report has to
match a plain scan. This prints the time and the memory, to compare with README.md's by hand.
"""
import collections
import pathlib
import random
import subprocess
import sys
import tempfile

sys.path.insert(0, str(pathlib.Path(__file__).resolve().parent.parent / "test"))
from common.reports import plain_score, read_report

PLAYTHROUGHS = 1_000_000
program, *sizes = sys.argv[1:]
check_count, flag_count, pass_count = [*map(int, sizes), *(40, 10_000, 1)[len(sizes) :]]
rng = random.Random(1)
flags = [f"f{n}" for n in range(flag_count)]
endings = {f"c{n}": (f" !c{n}", f" =c{n}" * pass_count) for n in range(check_count)}
lines_with = collections.defaultdict(list)

with tempfile.NamedTemporaryFile("w") as log:
    for line in range(1, PLAYTHROUGHS + 1):
        drawn = rng.sample(flags, 10)
        failed = {check for check in endings if rng.random() < 0.05}
        for name in [*drawn, *failed]:
            lines_with[name].append(line)
        outcomes = "".join(texts[check not in failed] for check, texts in endings.items())
        log.write(f"r{line} @start +{' +'.join(drawn)}{outcomes}\n")
    log.flush()
    report = subprocess.check_output(["time", "-f", "%e s, %M KB", program, log.name], text=True)

_, sections = read_report(report)
assert len(sections) == check_count, report
for section in sections:
    failing = set(lines_with[section.check])
    counts = f"{len(failing):,} failing, {PLAYTHROUGHS - len(failing):,} passing"
    assert section.heading == f"{section.check}: {counts}, 0 never reached it", section.text
    assert len(section.rows) == 3, section.text
    for row in section.rows:
        # No flag is common enough for leaving it unset to rule out a tenth.
        assert all(word[0] == "+" for word in row.conditions), section.text
        met = set.intersection(*(set(lines_with[word[1:]]) for word in row.conditions))
        tally = (len(met & failing), len(met - failing))
        assert row[1:4] == (plain_score(*tally, len(failing)), *tally), (section.check, row)
