"""Prints a studio's nightly log, for timing: python3 bench/nightly.py [PLAYTHROUGHS [SEED [SHARE]]]

The story has 48 choices among 2 to 60 scenes, some 2,000 passages and flags, and 40 checks. A
million playthroughs take about 1.7 GB, and four in five of them are broken. SHARE is how much of
the checks that don't fail are logged as passes. It's 0 by default, and 0.27 gives about eight a line.
"""
import bisect
import itertools
import random
import sys

CHOICES, FLAGS, CHECKS = 48, 220, 40
SYLLABLES = "an bel cor dun el fen gar hol is jor kel lum mir nor os pel _ _".split()

count = int(sys.argv[1]) if len(sys.argv) > 1 else 1_000_000
rng = random.Random(int(sys.argv[2]) if len(sys.argv) > 2 else 13)
pass_share = float(sys.argv[3]) if len(sys.argv) > 3 else 0
pass_rng = random.Random(0)
names = set()


def new_word(sign):
    while True:
        size = min(30, 5 + int(rng.gammavariate(2, 3.9)))
        name = "".join(rng.choices(SYLLABLES, k=size))[:size]
        if name not in names:
            names.add(name)
            return sign + name


def new_choice(flags):
    """Returns a choice's scenes, and the running total of their popularity."""
    scenes = []
    for _ in range(round(2 * 30 ** rng.random())):
        passages = [new_word("@") for _ in range(rng.randint(1, 3))]
        scenes.append(passages + [rng.choice(flags)] * (rng.random() < 0.75))
    skew = rng.uniform(0.8, 1.8)
    return scenes, list(itertools.accumulate((n + 1) ** -skew for n in range(len(scenes))))


def route(story):
    length = rng.randint(1, CHOICES - 1) if rng.random() < 0.25 else CHOICES
    return [scenes[bisect.bisect(sums, rng.random() * sums[-1])] for scenes, sums in story[:length]]


def new_check(number, seen_by, sample_size):
    """Returns (choice, word, events needed, event that prevents it, chance of failing)."""
    rate = 0.0005 * 500 ** ((number / (CHECKS - 1)) ** 0.7)
    kind = ["pair", "flaky", "triple", "unset", "pair", "random"][number % 6]
    if kind == "flaky":
        rate = min(rate, 0.04)
    words_by = [sorted(seen.keys() - {""}) for seen in seen_by]
    while True:
        choice = rng.randrange(6, CHOICES)
        seen, words = seen_by[choice], words_by[choice]
        needed = rng.sample(words, {"triple": 3, "unset": 1, "random": 0}.get(kind, 2))
        unset = rng.choice([word for word in words if word[0] == "+"]) if kind == "unset" else None
        met = seen[""] & ~seen.get(unset, 0)
        for word in needed:
            met &= seen[word]
        share = met.bit_count() / sample_size
        chance = rate / share if kind == "random" else 0.1 if kind == "flaky" else 1
        if 0.85 * rate < share * chance < 1.1 * rate:
            return choice, new_word("!"), set(needed), unset, chance


def new_checks(story, sample_size=20_000):
    """Returns the checks that follow each choice, with their rates set by a sample of routes."""
    # seen_by[choice][word] has a bit for each route that has had the word by then.
    seen_by = [{"": 0} for _ in story]
    for bit in range(sample_size):
        for seen, scene in zip(seen_by, route(story)):
            for word in ["", *scene]:
                seen[word] = seen.get(word, 0) | 1 << bit
    for earlier, seen in zip(seen_by, seen_by[1:]):
        for word in earlier.keys() - {""}:
            seen[word] = seen.get(word, 0) | earlier[word]

    checks = [[] for _ in story]
    for number in range(CHECKS):
        choice, *check = new_check(number, seen_by, sample_size)
        checks[choice].append(check)
    return checks


def main():
    flags = [new_word("+") for _ in range(FLAGS)]
    story = [new_choice(flags) for _ in range(CHOICES)]
    checks = new_checks(story)
    for number in range(count):
        words, seen = [f"run-{number}"], set()
        for scene, due in zip(route(story), checks):
            words += scene
            seen.update(scene)
            for word, needed, unset, chance in due:
                if needed <= seen and unset not in seen and rng.random() < chance:
                    words.append(word)
                elif pass_share and pass_rng.random() < pass_share:
                    words.append("=" + word[1:])
        print(" ".join(words))


main()
