#!/usr/bin/env python3
"""Gives $PROGRAM a million playthroughs with 40 tracked checks, and about eight passes each.

Each check fails when a step was skipped. The report has to blame that, and match a plain scan.
"""
import random

from common.reports import report_on_log
from common.routes import check_rows, total, write_log

PLAYTHROUGHS, ROUTES, CHECKS = 1_000_000, 4000, 40
rng = random.Random(1)


def route():
    """A step may be taken in time, too late or never, and a check may be reached twice."""
    words = []
    for n in range(CHECKS):
        words.append(f"@ch{n}_scene{int(rng.random() ** 2 * 6)}")
        if rng.random() < 0.9:
            words.append(f"+step{n}")
        for _ in range(rng.choices((0, 1, 2), (82, 14, 4))[0]):
            words.append(f"{'=' if f'+step{n}' in words else '!'}c{n}")
            words.append(rng.choice((f"+step{n}", f"+mood{rng.randrange(20)}")))
    return words


routes = write_log(rng, [route() for _ in range(ROUTES)], PLAYTHROUGHS)
summary, sections = report_on_log()
broken = total(r for r in routes if "!" in r.text)
assert summary == f"1,000,000 playthroughs, {broken:,} broken, {CHECKS} bugs", summary
assert 7.5 < sum(r.count * r.text.count("=") for r in routes) / PLAYTHROUGHS < 8.5

for section in sections:
    check = section.check
    failing = [r for r in routes if "!" + check in r.words]
    passing = [r for r in routes if "=" + check in r.words and "!" + check not in r.words]
    unreached = PLAYTHROUGHS - total(failing) - total(passing)
    counts = f"{total(failing):,} failing, {total(passing):,} passing"
    assert section.heading == f"{check}: {counts}, {unreached:,} never reached it", section.text

    assert len(section.rows) == 3, section.text
    best = section.rows[0]
    assert (best.conditions, best.score) == ([f"~step{check[1:]}"], 10_000), section.text
    check_rows(section, failing, passing)
