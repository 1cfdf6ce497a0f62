#!/usr/bin/env python3
"""Compares $PROGRAM's whole ranking of what --without leaves with a plain search's."""
from common.plain_search import LINES_PER_SAMPLED_BLOCK, SEEDS_AT_ONCE, compare
from common.stories import story, with_passes

# Half of these checks are tracked. The known causes come too late in many of the failures.
mixed = with_passes(story(12_000, 700, 8), 5)
bugs = compare(mixed, beam=3, without={"@e40", "+e50"})
assert all(bug.failing and bug.passing for bug in bugs)
compare(mixed, beam=SEEDS_AT_ONCE, every_nth_bug=3, without={"+e35"})
compare(story(LINES_PER_SAMPLED_BLOCK + 5000, 60, 4), beam=8, without={"@e7"})
