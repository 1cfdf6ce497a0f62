"""Makes logs for a plain search, as a list of words for each playthrough.

Run by itself, it prints the wide story.
"""
import itertools
import random
import sys


def story(line_count, event_count, check_count):
    """Returns each playthrough's words. They're shuffled, so many come too late to be blamed."""
    rng = random.Random(event_count)
    events = [f"{'@@+'[n % 3]}e{n}" for n in range(event_count)]
    weights = list(itertools.accumulate(1 / (n + 3) for n in range(event_count)))
    causes = [set(rng.sample(events[:30], n % 4)) for n in range(check_count)]
    runs = []
    for _ in range(line_count):
        words = rng.choices(events, cum_weights=weights, k=rng.randrange(10 + event_count // 6))
        seen = set(words)
        for number, cause in enumerate(causes):
            if cause <= seen and rng.random() < (0.02, 0.1, 0.5, 1)[len(cause)]:
                words.insert(rng.randint(len(words) // 2, len(words)), f"!c{number}")
        runs.append(" ".join(words).replace("@e10", "+twin @e10").split() or ["@idle"])
    return runs


def wide_story():
    """It has many checks, and many events whose tiles are sparse."""
    return story(9000, 700, 70)


def story_with_main_line(line_count, passage_count):
    """Nearly everyone visits every passage, and any of three pairs of flags breaks the check."""
    rng = random.Random(passage_count)
    flags = [f"+f{n}" for n in range(90)]
    runs = []
    for _ in range(line_count):
        length = rng.randint(1, passage_count) if rng.random() < 0.05 else passage_count
        words = [flag for flag in flags if rng.random() < 0.25]
        is_broken = any({*flags[n : n + 2]} <= {*words} for n in (0, 2, 4))
        words += [f"@m{n}" for n in range(length)]
        runs.append(words + ["!bug"] * (is_broken and length == passage_count))
    return runs


def story_with_rare_flags(line_count, flag_count):
    """Everyone reaches the check once. It fails by chance, or for want of +f0 after +f1."""
    rng = random.Random(flag_count)
    flags = [f"+f{n}" for n in range(flag_count)]
    runs = []
    for _ in range(line_count):
        words = rng.sample(flags, 5)
        words += ["+f0"] * ("+f1" in words and rng.random() < 0.5)
        is_broken = rng.random() < 0.05 or ("+f1" in words and "+f0" not in words)
        runs.append(["@start", *words, "!bug" if is_broken else "=bug"])
    return runs


def with_passes(runs, check_count):
    """Has about half of the runs pass each check but the last, up to twice and at any point."""
    rng = random.Random(check_count)
    runs = [list(words) for words in runs]
    for words in runs:
        for number in range(check_count - 1):
            for _ in range(rng.choice((0, 0, 1, 2))):
                words.insert(rng.randint(len(words) // 3, len(words)), f"=c{number}")
    return runs


def log_of(runs):
    return "".join(f"r {' '.join(words)}\n" for words in runs)


if __name__ == "__main__":
    sys.stdout.write(log_of(wide_story()))
