#!/usr/bin/env python3
"""Gives $PROGRAM a million playthroughs with three causes behind a check, and peels them off.

One check is tracked and one isn't. Each cause has to come first once the stronger ones are set
aside, and the report has to match a plain scan.
"""
import random

from common.reports import report_on_log
from common.routes import check_rows, meets, total, write_log

PLAYTHROUGHS, ROUTES = 1_000_000, 4000
CAUSES = {"+mira_dead": 0.2, "@crypt": 0.05, "+exiled": 0.01}
rng = random.Random(1)


def route():
    """A cause may come before both checks, between them or after them."""
    words = []
    for chapter, check in enumerate(["plain", "tracked", None]):
        words += [f"@ch{chapter}_{n}_{int(rng.random() ** 2 * 6)}" for n in range(20)]
        words += [cause for cause, chance in CAUSES.items() if rng.random() < chance]
        if check == "tracked" and rng.random() < 0.3:
            continue
        if check and any(cause in words for cause in CAUSES):
            words.append("!" + check)
        elif check == "tracked":
            words.append("=" + check)
    return words


routes = write_log(rng, [route() for _ in range(ROUTES)], PLAYTHROUGHS)


def check_section(section, known, next_cause):
    check = section.check
    reached = [r for r in routes if check == "plain" or check in r.text]
    left = [r for r in reached if not any(meets(r.words, check, word) for word in known)]
    failing = [r for r in left if "!" + check in r.words]
    passing = [r for r in left if "!" + check not in r.words]
    heading = f"{check}: {total(failing):,} failing, {total(passing):,} passing"
    if check == "tracked":
        heading += f", {PLAYTHROUGHS - total(reached):,} never reached it"
    if known:
        heading += f", {total(reached) - total(left):,} set aside"

    # No route passes twice, so only the untracked check can have a warning.
    late = total(r for r in failing if any(word in r.words for word in known))
    if check == "plain" and late and any("!plain" not in r.words for r in {*reached} - {*left}):
        heading += f"\n  Warning: a --without event came after {late:,} of these failures,"
        heading += " so the comparison may be unfair."
    assert section.heading == heading, section.text
    if next_cause is None:
        reason = "No suspects: every failure was set aside."
        assert section.text == f"{heading}\n\n     {reason}\n", section.text
        return

    assert len(section.rows) == 3 and next_cause in section.rows[0].conditions, section.text
    check_rows(section, failing, passing)


outlines = set()
for count, next_cause in enumerate([*CAUSES, None]):
    known = list(CAUSES)[:count]
    summary, sections = report_on_log(*(f"--without={word}" for word in known))
    outlines.add((summary, *(section.check for section in sections)))
    assert len(sections) == 2, sections
    for section in sections:
        check_section(section, known, next_cause)

# The first line and the order of the bugs go by the whole log.
assert len(outlines) == 1, outlines
