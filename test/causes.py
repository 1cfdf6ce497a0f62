#!/usr/bin/env python3
"""Gives $PROGRAM a million playthroughs with three causes behind a check, and peels them off.

One check is tracked and one isn't. Each cause has to come first once the stronger ones are set
aside, and the report has to match a plain scan. The lines are drawn from a few thousand routes.
"""
import math
import os
import random
import re
import subprocess

PLAYTHROUGHS, ROUTES = 1_000_000, 4000
CAUSES = {"+mira_dead": 0.2, "@crypt": 0.05, "+exiled": 0.01}
rng = random.Random(1)


def route():
    """A cause may come before both checks, between them or after them."""
    words = []
    for chapter, check in enumerate(["plain", "tracked", None]):
        words += [f"@ch{chapter}_{n}_{int(rng.random() ** 2 * 6)}" for n in range(20)]
        words += [cause for cause, chance in CAUSES.items() if rng.random() < chance]
        if check == "tracked" and rng.random() < 0.3:
            continue
        if check and any(cause in words for cause in CAUSES):
            words.append("!" + check)
        elif check == "tracked":
            words.append("=" + check)
    return words


def counted(words, check):
    return next((words[: words.index(end)] for end in ("!" + check, "=" + check) if end in words), words)


routes = [route() for _ in range(ROUTES)]
texts = [f"r {' '.join(words)}\n" for words in routes]
counts, first_lines = [0] * ROUTES, {}
with open("log", "w") as log:
    for line, number in enumerate(rng.choices(range(ROUTES), k=PLAYTHROUGHS), 1):
        log.write(texts[number])
        counts[number] += 1
        first_lines.setdefault(number, line)


def total(numbers):
    return sum(counts[n] for n in numbers)


def check_section(section, known, next_cause):
    check = section.split(":")[0]
    reached = [n for n in first_lines if check == "plain" or check in texts[n]]
    left = [n for n in reached if not any(word in counted(routes[n], check) for word in known)]
    sides = [[n for n in left if ("!" + check in routes[n]) == fails] for fails in (True, False)]
    heading = f"{check}: {total(sides[0]):,} failing, {total(sides[1]):,} passing"
    if check == "tracked":
        heading += f", {PLAYTHROUGHS - total(reached):,} never reached it"
    if known:
        heading += f", {total(reached) - total(left):,} set aside"

    # No route passes twice, so only the untracked check can have a warning.
    late = total(n for n in sides[0] if any(word in routes[n] for word in known))
    if check == "plain" and late and any("!plain" not in routes[n] for n in {*reached} - {*left}):
        heading += f"\n  Warning: a --without event came after {late:,} of these failures,"
        heading += " so the comparison may be unfair."
    assert section.startswith(heading + "\n\n"), section
    if next_cause is None:
        assert section == f"{heading}\n\n     No suspects: every failure was set aside.\n", section
        return

    rows = re.findall(
        r"\d\. (.*)\n +score (\S+): (\S+) failing, (\S+) passing (?s:.*?)\(line (\d+),", section
    )
    assert len(rows) == 3 and next_cause[1:] in rows[0][0], section
    for text, *reported in rows:
        conditions = set(text.replace("set ", "+").replace("visited ", "@").split(" and "))
        met = [[n for n in side if conditions <= set(counted(routes[n], check))] for side in sides]
        tally = [total(side) for side in met]
        score = math.isqrt(10**8 * tally[0] ** 2 // (total(sides[0]) * sum(tally)))
        example = min((texts[n].count("@"), len(routes[n]), first_lines[n]) for n in met[0])
        assert [int(re.sub("[.,]", "", n)) for n in reported] == [score, *tally, example[2]], text


outlines = set()
for count, next_cause in enumerate([*CAUSES, None]):
    known = list(CAUSES)[:count]
    options = [f"--without={word}" for word in known]
    report = subprocess.check_output([os.environ["PROGRAM"], "log", *options], text=True)
    summary, *sections = re.split(r"\n(?=\S)", report)
    outlines.add((summary, *(section.split(":")[0] for section in sections)))
    assert len(sections) == 2, report
    for section in sections:
        check_section(section, known, next_cause)

# The first line and the order of the bugs go by the whole log.
assert len(outlines) == 1, outlines
