#!/usr/bin/env python3
"""Gives an optimized build a million playthroughs with 10,000 rare flags and 40 tracked checks.

    stet build && slow/rare_flags.py tmp/main [CHECKS [FLAGS [PASSES]]]

Every playthrough reaches every check, and passes it PASSES times unless it fails. The report has to
match a plain scan. This prints the time and the memory, to compare with README.md's by hand.
"""
import collections
import math
import random
import re
import subprocess
import sys
import tempfile

PLAYTHROUGHS = 1_000_000
program, *sizes = sys.argv[1:]
check_count, flag_count, pass_count = [*map(int, sizes), *(40, 10_000, 1)[len(sizes) :]]
rng = random.Random(1)
flags = [f"f{n}" for n in range(flag_count)]
endings = {f"c{n}": (f" !c{n}", f" =c{n}" * pass_count) for n in range(check_count)}
lines_with = collections.defaultdict(list)

with tempfile.NamedTemporaryFile("w") as log:
    for line in range(1, PLAYTHROUGHS + 1):
        drawn = rng.sample(flags, 10)
        failed = {check for check in endings if rng.random() < 0.05}
        for name in [*drawn, *failed]:
            lines_with[name].append(line)
        outcomes = "".join(texts[check not in failed] for check, texts in endings.items())
        log.write(f"r{line} @start +{' +'.join(drawn)}{outcomes}\n")
    log.flush()
    report = subprocess.check_output(["time", "-f", "%e s, %M KB", program, log.name], text=True)

_, *sections = re.split(r"\n(?=\S)", report)
assert len(sections) == check_count, report
for section in sections:
    check = section.split(":")[0]
    failing = set(lines_with[check])
    assert section.startswith(
        f"{check}: {len(failing):,} failing, {PLAYTHROUGHS - len(failing):,} passing, 0 never"
    ), section

    rows = re.findall(r"\d\. (.*)\n +score (\S+): (\S+) failing, (\S+) passing", section)
    assert len(rows) == 3, section
    for text, *reported in rows:
        # No flag is common enough for its lack to rule out a tenth.
        assert "did not set" not in text, section
        met = set.intersection(*(set(lines_with[flag]) for flag in re.findall(r"set (\w+)", text)))
        tally = [len(met & failing), len(met - failing)]
        score = math.isqrt(10**8 * tally[0] ** 2 // (len(failing) * len(met)))
        assert [int(re.sub("[.,]", "", n)) for n in reported] == [score, *tally], (check, text)
