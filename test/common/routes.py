"""A log whose lines are drawn from a few thousand routes, so a plain scan reads each route once."""
from .reports import plain_score


def meets(words, check, condition):
    """Whether a route meets the condition before its first failure, or else by its passes."""
    failure, passed = "!" + check, "=" + check
    passes = [at for at, word in enumerate(words) if word == passed]
    ends = [words.index(failure)] if failure in words else passes or [len(words)]
    if condition[0] == "~":
        return "+" + condition[1:] not in words[: ends[0]]
    return condition in words[: ends[-1]]


class Route:
    def __init__(self, words):
        self.words, self.text = words, f"r {' '.join(words)}\n"
        self.count, self.first_line = 0, None


def write_log(rng, choices, line_count):
    """Draws the file `log` from some lists of words. Returns a Route for each that was drawn."""
    routes = [Route(words) for words in choices]
    with open("log", "w") as log:
        for line, route in enumerate(rng.choices(routes, k=line_count), 1):
            log.write(route.text)
            route.count += 1
            route.first_line = route.first_line or line
    return [route for route in routes if route.count]


def total(routes):
    return sum(route.count for route in routes)


def check_rows(section, failing, passing):
    """Checks each explanation's score, counts and example, given the routes on the two sides."""
    for row in section.rows:
        met = [
            [r for r in side if all(meets(r.words, section.check, word) for word in row.conditions)]
            for side in (failing, passing)
        ]
        tally = [total(side) for side in met]
        example = min(met[0], key=lambda r: (r.text.count("@"), len(r.words), r.first_line))
        expected = (plain_score(*tally, total(failing)), *tally, example.first_line)
        assert row[1:] == expected, (section.check, row, expected)
