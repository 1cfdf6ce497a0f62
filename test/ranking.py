#!/usr/bin/env python3
"""Compares $PROGRAM's whole ranking with that of a search that counts every combination in full.

The logs are past each size at which the search works differently. With --log, it only prints the
widest of them. With --tracked, it compares logs that have passes instead, and with --without, what's
left of some logs.
"""
import itertools
import math
import os
import random
import re
import subprocess
import sys

# The sizes in src/ that the logs have to exceed.
TABLE_EVENTS, TABLE_CHECKS = 192, 64
SEEDS_AT_ONCE, SUSPECTS_AT_ONCE = 64, 512
LINES_PER_SAMPLED_BLOCK = 32 * 4096


def story(line_count, event_count, check_count):
    """Returns each playthrough's words. They're shuffled, so many come too late to be blamed."""
    rng = random.Random(event_count)
    events = [f"{'@@+'[n % 3]}e{n}" for n in range(event_count)]
    weights = list(itertools.accumulate(1 / (n + 3) for n in range(event_count)))
    causes = [set(rng.sample(events[:30], n % 4)) for n in range(check_count)]
    runs = []
    for _ in range(line_count):
        words = rng.choices(events, cum_weights=weights, k=rng.randrange(10 + event_count // 6))
        seen = set(words)
        for number, cause in enumerate(causes):
            if cause <= seen and rng.random() < (0.02, 0.1, 0.5, 1)[len(cause)]:
                words.insert(rng.randint(len(words) // 2, len(words)), f"!c{number}")
        runs.append(" ".join(words).replace("@e10", "+twin @e10").split() or ["@idle"])
    return runs


def story_with_main_line(line_count, passage_count):
    """Nearly everyone visits every passage, and any of three pairs of flags breaks the check."""
    rng = random.Random(passage_count)
    flags = [f"+f{n}" for n in range(90)]
    runs = []
    for _ in range(line_count):
        length = rng.randint(1, passage_count) if rng.random() < 0.05 else passage_count
        words = [flag for flag in flags if rng.random() < 0.25]
        is_broken = any({*flags[n : n + 2]} <= {*words} for n in (0, 2, 4))
        words += [f"@m{n}" for n in range(length)]
        runs.append(words + ["!bug"] * (is_broken and length == passage_count))
    return runs


def story_with_rare_flags(line_count, flag_count):
    """Everyone reaches the check once. It fails by chance, or for want of +f0 after +f1."""
    rng = random.Random(flag_count)
    flags = [f"+f{n}" for n in range(flag_count)]
    runs = []
    for _ in range(line_count):
        words = rng.sample(flags, 5)
        words += ["+f0"] * ("+f1" in words and rng.random() < 0.5)
        is_broken = rng.random() < 0.05 or ("+f1" in words and "+f0" not in words)
        runs.append(["@start", *words, "!bug" if is_broken else "=bug"])
    return runs


def with_passes(runs, check_count):
    """Has about half of the runs pass each check but the last, up to twice and at any point."""
    rng = random.Random(check_count)
    runs = [list(words) for words in runs]
    for words in runs:
        for number in range(check_count - 1):
            for _ in range(rng.choice((0, 0, 1, 2))):
                words.insert(rng.randint(len(words) // 3, len(words)), f"=c{number}")
    return runs


def log_of(runs):
    return "".join(f"r {' '.join(words)}\n" for words in runs)


def bits_by_word(runs):
    """Returns a number for each word, with a bit for each run that has it."""
    rows = {word: bytearray(len(runs) // 8 + 1) for word in set().union(*runs)}
    for index, words in enumerate(runs):
        for word in words:
            rows[word][index // 8] |= 1 << index % 8
    return {word: int.from_bytes(row, "little") for word, row in rows.items()}


def left_of(runs, check, without):
    """Leaves out the runs in which any of the events counts."""
    passed = "=" + check[1:]

    def counted(words):
        if check in words:
            return words[: words.index(check)]
        return words[: -1 - words[::-1].index(passed)] if passed in words else words

    return [words for words in runs if without.isdisjoint(counted(words))]


class Bug:
    def __init__(self, runs, whole, check, without):
        if without:
            runs = left_of(runs, check, without)
            whole = bits_by_word(runs)

        lead_ups = [words[: words.index(check)] for words in runs if check in words]
        passed = "=" + check[1:]
        passers = [words for words in runs if passed in words and check not in words]
        self.failing, self.passing = len(lead_ups), len(passers) or len(runs) - len(lead_ups)

        failing = bits_by_word(lead_ups)
        if passers:
            passing = bits_by_word([words[: -1 - words[::-1].index(passed)] for words in passers])
            in_time = bits_by_word([words[: words.index(passed)] for words in passers])
            for flag in (word for word in in_time if word[0] == "+"):
                failing["~" + flag[1:]] = (1 << self.failing) - 1 & ~failing.get(flag, 0)
                passing["~" + flag[1:]] = (1 << self.passing) - 1 & ~in_time[flag]
        else:
            passing = {word: whole[word] & ~whole[check] for word in failing}

        # Of the words that count in the same runs, only the first is a suspect.
        firsts = {}
        for word, bits in sorted(failing.items()):
            if bits and word[0] not in "!=":
                firsts.setdefault((bits, passing.get(word, 0)), word)
        self.suspects = {word: bits for bits, word in firsts.items()}

    def row(self, words):
        """Returns (-score, size, -failing, passing, words), so that the best sorts first."""
        failing = passing = -1
        for word in words:
            failing &= self.suspects[word][0]
            passing &= self.suspects[word][1]
        failing, passing = failing.bit_count(), passing.bit_count()
        score = failing and math.isqrt(10**8 * failing**2 // (self.failing * (failing + passing)))
        return -score, len(words), -failing, passing, words

    def beats_its_parts(self, row):
        words = row[4]
        parts = (part for n in range(1, len(words)) for part in itertools.combinations(words, n))
        return all(row[0] < self.row(part)[0] for part in parts)

    def rules_out_enough(self, row):
        for unset in (word for word in row[4] if word[0] == "~"):
            others = [word for word in row[4] if word != unset]
            passing = self.row(others)[3] if others else self.passing
            if (passing - row[3]) * 10 < passing:
                return False
        return True

    def ranking(self, beam):
        rows = sorted(self.row((word,)) for word in self.suspects)
        seeds = rows[:beam] + [row for row in rows if row[3] <= self.passing / 2][:beam]
        for _ in ("pairs", "triples"):
            longer = {
                tuple(sorted((*words, word)))
                for *_, words in seeds
                for word in self.suspects
                if word not in words
            }
            useful = filter(self.beats_its_parts, sorted(map(self.row, longer)))
            useful = filter(self.rules_out_enough, useful)
            seeds = list(itertools.islice(useful, beam))
            rows += seeds
        return [
            (words, -score, -failing, passing)
            for score, _, failing, passing, words in sorted(filter(self.rules_out_enough, rows))
            if -failing * self.passing > passing * self.failing
        ]


def words_of(explanation):
    for verb, sign in ("did not set ", "~"), ("set ", "+"), ("visited ", "@"):
        explanation = explanation.replace(verb, sign)
    return explanation.split(" and ")


def reported(beam, top, without):
    """Returns each check's explanations, as (conditions, score, failing, passing)."""
    command = [os.environ["PROGRAM"], "log", "--beam", str(beam), "--top", str(top)]
    command += [f"--without={word}" for word in sorted(without)]
    report, rankings = subprocess.check_output(command, text=True), {}
    for section in re.split(r"\n(?=\w+: )", report)[1:]:
        rows = re.findall(r"\d\. (.*)\n +score (\S+): (\S+) failing, (\S+) passing", section)
        rankings["!" + section.split(":")[0]] = [
            (
                tuple(sorted(words_of(text))),
                *(int(re.sub("[.,]", "", number)) for number in numbers),
            )
            for text, *numbers in rows
        ]
    return rankings


def compare(runs, beam, every_nth_bug=1, without=frozenset()):
    """Returns the bugs that it compared, which begin with the rarest."""
    with open("log", "w") as log:
        log.write(log_of(runs))

    # A short report lets the search rule out more, and the longest shows all that it found.
    reports = {top: reported(beam, top, without) for top in (1, 3, 9999)}
    whole = bits_by_word(runs)
    checks = sorted((w for w in whole if w[0] == "!"), key=lambda w: (-whole[w].bit_count(), w))
    bugs = {check: Bug(runs, whole, check, without) for check in checks[::-every_nth_bug]}
    for check, bug in bugs.items():
        expected = bug.ranking(beam)
        for top, rankings in reports.items():
            assert list(rankings) == checks
            for found, plain in itertools.zip_longest(rankings[check], expected[:top]):
                assert found == plain, f"{check}, --beam {beam} --top {top}: {found}, not {plain}"
    return bugs.values()


def main(wide):
    bugs = compare(wide, beam=3)
    assert len(bugs) > TABLE_CHECKS
    assert all(len(bug.suspects) > max(TABLE_EVENTS, SUSPECTS_AT_ONCE) for bug in bugs)
    compare(wide, beam=SEEDS_AT_ONCE, every_nth_bug=14)
    compare(wide, beam=SEEDS_AT_ONCE + 30, every_nth_bug=23)
    compare(story(LINES_PER_SAMPLED_BLOCK + 5000, 60, 4), beam=8)

    # The main line outscores every flag, so the two lists share no suspect.
    (bug,) = compare(story_with_main_line(50_000, 100), beam=SEEDS_AT_ONCE)
    assert max(bug.row((w,)) for w in bug.suspects if w[0] == "@") < bug.row(("+f0",))
    assert bug.ranking(SEEDS_AT_ONCE)[0][0][:2] in [("+f0", "+f1"), ("+f2", "+f3"), ("+f4", "+f5")]


def compare_tracked():
    # All but one of these checks are tracked, and most of the flags are too rare to blame.
    tracked = with_passes(story(12_000, 700, 8), 8)
    bugs = compare(tracked, beam=3)
    assert sum(any(word[0] == "~" for word in bug.suspects) for bug in bugs) == 7
    compare(tracked, beam=SEEDS_AT_ONCE, every_nth_bug=3)
    bugs = compare(with_passes(story(2 * LINES_PER_SAMPLED_BLOCK + 30_000, 30, 3), 3), beam=8)
    assert all(bug.passing > LINES_PER_SAMPLED_BLOCK for bug in bugs)

    # Every tile of these flags is sparse, so the lack of each is counted from its list of bits.
    (bug,) = compare(story_with_rare_flags(20_000, 300), beam=SEEDS_AT_ONCE)
    assert any(row[0] == ("+f1", "~f0") for row in bug.ranking(SEEDS_AT_ONCE))


def compare_left():
    # Half of these checks are tracked. The known causes come too late in many of the failures.
    mixed = with_passes(story(12_000, 700, 8), 5)
    bugs = compare(mixed, beam=3, without={"@e40", "+e50"})
    assert all(bug.failing and bug.passing for bug in bugs)
    compare(mixed, beam=SEEDS_AT_ONCE, every_nth_bug=3, without={"+e35"})
    compare(story(LINES_PER_SAMPLED_BLOCK + 5000, 60, 4), beam=8, without={"@e7"})


wide = story(9000, 700, 70)
if sys.argv[1:] == ["--log"]:
    sys.stdout.write(log_of(wide))
elif sys.argv[1:] == ["--tracked"]:
    compare_tracked()
elif sys.argv[1:] == ["--without"]:
    compare_left()
else:
    main(wide)
