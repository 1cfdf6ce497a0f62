#!/usr/bin/env python3
"""Compares $PROGRAM's whole ranking of tracked checks with a plain search's."""
from common.plain_search import LINES_PER_SAMPLED_BLOCK, SEEDS_AT_ONCE, compare
from common.stories import story, story_with_rare_flags, with_passes

# All but one of these checks are tracked, and most of the flags are too rare to blame.
tracked = with_passes(story(12_000, 700, 8), 8)
bugs = compare(tracked, beam=3)
assert sum(any(word[0] == "~" for word in bug.suspects) for bug in bugs) == 7
compare(tracked, beam=SEEDS_AT_ONCE, every_nth_bug=3)
bugs = compare(with_passes(story(2 * LINES_PER_SAMPLED_BLOCK + 30_000, 30, 3), 3), beam=8)
assert all(bug.passing > LINES_PER_SAMPLED_BLOCK for bug in bugs)

# Every tile of these flags is sparse, so each unset flag is counted from a list of bits.
(bug,) = compare(story_with_rare_flags(20_000, 300), beam=SEEDS_AT_ONCE)
assert any(row[0] == ("+f1", "~f0") for row in bug.ranking(SEEDS_AT_ONCE))
