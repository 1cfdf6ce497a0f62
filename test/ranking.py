#!/usr/bin/env python3
"""Compares $PROGRAM's whole ranking of untracked checks with a plain search's."""
from common.plain_search import LINES_PER_SAMPLED_BLOCK, SEEDS_AT_ONCE, SUSPECTS_AT_ONCE
from common.plain_search import TABLE_CHECKS, TABLE_EVENTS, compare
from common.stories import story, story_with_main_line, wide_story

wide = wide_story()
bugs = compare(wide, beam=3)
assert len(bugs) > TABLE_CHECKS
assert all(len(bug.suspects) > max(TABLE_EVENTS, SUSPECTS_AT_ONCE) for bug in bugs)
compare(wide, beam=SEEDS_AT_ONCE, every_nth_bug=14)
compare(wide, beam=SEEDS_AT_ONCE + 30, every_nth_bug=23)
compare(story(LINES_PER_SAMPLED_BLOCK + 5000, 60, 4), beam=8)

# The main line outscores every flag, so the two lists share no suspect.
(bug,) = compare(story_with_main_line(50_000, 100), beam=SEEDS_AT_ONCE)
assert max(bug.row((w,)) for w in bug.suspects if w[0] == "@") < bug.row(("+f0",))
assert bug.ranking(SEEDS_AT_ONCE)[0][0][:2] in [("+f0", "+f1"), ("+f2", "+f3"), ("+f4", "+f5")]
