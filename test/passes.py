#!/usr/bin/env python3
"""Gives $PROGRAM a million playthroughs with 40 tracked checks, and about eight passes each.

Each check fails when a step was skipped. The report has to blame that, and match a plain scan. The
lines are drawn from a few thousand routes, so the scan only reads each route once.
"""
import math
import os
import random
import re
import subprocess

PLAYTHROUGHS, ROUTES, CHECKS = 1_000_000, 4000, 40
rng = random.Random(1)


def route():
    """A step may be taken in time, too late or never, and a check may be reached twice."""
    words = []
    for n in range(CHECKS):
        words.append(f"@ch{n}_scene{int(rng.random() ** 2 * 6)}")
        if rng.random() < 0.9:
            words.append(f"+step{n}")
        for _ in range(rng.choices((0, 1, 2), (82, 14, 4))[0]):
            words.append(f"{'=' if f'+step{n}' in words else '!'}c{n}")
            words.append(rng.choice((f"+step{n}", f"+mood{rng.randrange(20)}")))
    return words


def meets(words, check, condition):
    failure, passed = "!" + check, "=" + check
    passes = [at for at, word in enumerate(words) if word == passed]
    ends = [words.index(failure)] if failure in words else passes
    if condition[0] == "~":
        return "+" + condition[1:] not in words[: ends[0]]
    return condition in words[: ends[-1]]


def numbers(*texts):
    return [int(re.sub("[.,]", "", text)) for text in texts]


routes = [route() for _ in range(ROUTES)]
texts = [f"r {' '.join(words)}\n" for words in routes]
counts, first_lines = [0] * ROUTES, {}
with open("log", "w") as log:
    for line, number in enumerate(rng.choices(range(ROUTES), k=PLAYTHROUGHS), 1):
        log.write(texts[number])
        counts[number] += 1
        first_lines.setdefault(number, line)

report = subprocess.check_output([os.environ["PROGRAM"], "log"], text=True)
summary, *sections = re.split(r"\n(?=\S)", report)
broken = sum(count for count, text in zip(counts, texts) if "!" in text)
assert summary == f"1,000,000 playthroughs, {broken:,} broken, {CHECKS} bugs\n", summary
assert 7.5 < sum(count * text.count("=") for count, text in zip(counts, texts)) / PLAYTHROUGHS < 8.5

for section in sections:
    check = section.split(":")[0]
    failing = [n for n in first_lines if "!" + check in routes[n]]
    passing = [n for n in first_lines if "=" + check in routes[n] and "!" + check not in routes[n]]
    totals = [sum(counts[n] for n in side) for side in (failing, passing)]
    unreached = PLAYTHROUGHS - sum(totals)
    assert section.startswith(
        f"{check}: {totals[0]:,} failing, {totals[1]:,} passing, {unreached:,} never reached it\n"
    ), section

    rows = re.findall(
        r"\d\. (.*)\n +score (\S+): (\S+) failing, (\S+) passing (?s:.*?)\(line (\d+),", section
    )
    assert len(rows) == 3 and rows[0][:2] == (f"did not set step{check[1:]}", "1.0000"), section
    for text, *reported in rows:
        signed = text.replace("did not set ", "~").replace("set ", "+").replace("visited ", "@")
        conditions = signed.split(" and ")
        met = [
            [n for n in side if all(meets(routes[n], check, word) for word in conditions)]
            for side in (failing, passing)
        ]
        tally = [sum(counts[n] for n in side) for side in met]
        score = math.isqrt(10**8 * tally[0] ** 2 // (totals[0] * sum(tally)))
        example = min((texts[n].count("@"), len(routes[n]), first_lines[n]) for n in met[0])
        assert numbers(*reported) == [score, *tally, example[2]], (check, text)
