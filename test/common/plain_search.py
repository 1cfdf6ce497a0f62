"""A search that counts every combination in full, to compare the tool's whole ranking with."""
import itertools

from .reports import plain_score, report_on_log
from .stories import log_of

# The sizes in src/ that the logs have to exceed, since the search works differently past each.
TABLE_EVENTS, TABLE_CHECKS = 192, 64
SEEDS_AT_ONCE, SUSPECTS_AT_ONCE = 64, 512
LINES_PER_SAMPLED_BLOCK = 32 * 4096


def bits_by_word(runs):
    """Returns a number for each word, with a bit for each run that has it."""
    rows = {word: bytearray(len(runs) // 8 + 1) for word in set().union(*runs)}
    for index, words in enumerate(runs):
        for word in words:
            rows[word][index // 8] |= 1 << index % 8
    return {word: int.from_bytes(row, "little") for word, row in rows.items()}


def left_of(runs, check, without):
    """Leaves out the runs in which any of the events counts."""
    passed = "=" + check[1:]

    def counted(words):
        if check in words:
            return words[: words.index(check)]
        return words[: -1 - words[::-1].index(passed)] if passed in words else words

    return [words for words in runs if without.isdisjoint(counted(words))]


class Bug:
    def __init__(self, runs, whole, check, without):
        if without:
            runs = left_of(runs, check, without)
            whole = bits_by_word(runs)

        lead_ups = [words[: words.index(check)] for words in runs if check in words]
        passed = "=" + check[1:]
        passers = [words for words in runs if passed in words and check not in words]
        self.failing, self.passing = len(lead_ups), len(passers) or len(runs) - len(lead_ups)

        failing = bits_by_word(lead_ups)
        if passers:
            passing = bits_by_word([words[: -1 - words[::-1].index(passed)] for words in passers])
            in_time = bits_by_word([words[: words.index(passed)] for words in passers])
            for flag in (word for word in in_time if word[0] == "+"):
                failing["~" + flag[1:]] = (1 << self.failing) - 1 & ~failing.get(flag, 0)
                passing["~" + flag[1:]] = (1 << self.passing) - 1 & ~in_time[flag]
        else:
            passing = {word: whole[word] & ~whole[check] for word in failing}

        # Of the words that count in the same runs, only the first is a suspect.
        firsts = {}
        for word, bits in sorted(failing.items()):
            if bits and word[0] not in "!=":
                firsts.setdefault((bits, passing.get(word, 0)), word)
        self.suspects = {word: bits for bits, word in firsts.items()}

    def row(self, words):
        """Returns (-score, size, -failing, passing, words), so that the best sorts first."""
        failing = passing = -1
        for word in words:
            failing &= self.suspects[word][0]
            passing &= self.suspects[word][1]
        failing, passing = failing.bit_count(), passing.bit_count()
        score = plain_score(failing, passing, self.failing)
        return -score, len(words), -failing, passing, words

    def beats_its_parts(self, row):
        words = row[4]
        parts = (part for n in range(1, len(words)) for part in itertools.combinations(words, n))
        return all(row[0] < self.row(part)[0] for part in parts)

    def rules_out_enough(self, row):
        for unset in (word for word in row[4] if word[0] == "~"):
            others = [word for word in row[4] if word != unset]
            passing = self.row(others)[3] if others else self.passing
            if (passing - row[3]) * 10 < passing:
                return False
        return True

    def ranking(self, beam):
        rows = sorted(self.row((word,)) for word in self.suspects)
        seeds = rows[:beam] + [row for row in rows if row[3] <= self.passing / 2][:beam]
        for _ in ("pairs", "triples"):
            longer = {
                tuple(sorted((*words, word)))
                for *_, words in seeds
                for word in self.suspects
                if word not in words
            }
            useful = filter(self.beats_its_parts, sorted(map(self.row, longer)))
            useful = filter(self.rules_out_enough, useful)
            seeds = list(itertools.islice(useful, beam))
            rows += seeds
        return [
            (words, -score, -failing, passing)
            for score, _, failing, passing, words in sorted(filter(self.rules_out_enough, rows))
            if -failing * self.passing > passing * self.failing
        ]


def reported(beam, top, without):
    """Returns each check's explanations, as (conditions, score, failing, passing)."""
    known = [f"--without={word}" for word in sorted(without)]
    _, sections = report_on_log(f"--beam={beam}", f"--top={top}", *known)
    return {
        "!" + section.check: [(tuple(sorted(row.conditions)), *row[1:4]) for row in section.rows]
        for section in sections
    }


def compare(runs, beam, every_nth_bug=1, without=frozenset()):
    """Returns the bugs that it compared, which begin with the rarest."""
    with open("log", "w") as log:
        log.write(log_of(runs))

    # A short report lets the search rule out more, and the longest shows all that it found.
    reports = {top: reported(beam, top, without) for top in (1, 3, 9999)}
    whole = bits_by_word(runs)
    checks = sorted((w for w in whole if w[0] == "!"), key=lambda w: (-whole[w].bit_count(), w))
    bugs = {check: Bug(runs, whole, check, without) for check in checks[::-every_nth_bug]}
    for check, bug in bugs.items():
        expected = bug.ranking(beam)
        for top, rankings in reports.items():
            assert list(rankings) == checks
            for found, plain in itertools.zip_longest(rankings[check], expected[:top]):
                assert found == plain, f"{check}, --beam {beam} --top {top}: {found}, not {plain}"
    return bugs.values()
