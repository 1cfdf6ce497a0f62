"""Runs the tool and reads its report, for the scripts that check it."""
import collections
import math
import os
import re
import subprocess

# A bug's heading includes any warning. Conditions have their signs, and a score is out of 10,000.
Section = collections.namedtuple("Section", "check heading rows text")
Row = collections.namedtuple("Row", "conditions score failing passing example_line")

ROW = re.compile(r"\d\. (.*)\n +score (\S+): (\S+) failing, (\S+) passing (?s:.*?)\(line (\d+),")


def report_on_log(*options):
    """Runs $PROGRAM on the file `log`, and reads what it prints."""
    return read_report(subprocess.check_output([os.environ["PROGRAM"], "log", *options], text=True))


def read_report(report):
    """Returns the report's first line, and a Section for each bug."""
    # From the hundredth on, an explanation's number is in the first column too, but has no colon.
    summary, *texts = re.split(r"\n(?=\S+: )", report)
    return summary.removesuffix("\n"), [read_section(text) for text in texts]


def read_section(text):
    rows = [
        Row(conditions_in(words), *(int(re.sub("[.,]", "", number)) for number in numbers))
        for words, *numbers in ROW.findall(text)
    ]
    return Section(text.split(":")[0], text.split("\n\n")[0], rows, text)


def conditions_in(explanation):
    for verb, sign in ("did not set ", "~"), ("set ", "+"), ("visited ", "@"):
        explanation = explanation.replace(verb, sign)
    return explanation.split(" and ")


def plain_score(failing, passing, all_failing):
    """Returns the score that a row with these counts should have."""
    return failing and math.isqrt(10**8 * failing**2 // (all_failing * (failing + passing)))
