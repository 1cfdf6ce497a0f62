# Reviews

## 2027-01-08, of e1e54fa
**No bug found.** Five cases follow the written rules and could still mislead a writer. They're
below, for the owner to decide.

### What I tried
All of it was on the optimized build, with AVX-512.
- **Whole reports against a plain model,** written for this review. About 32,000 runs on generated
  logs of 1 to 140,000 lines all matched, from files and pipes. They mixed `--without`, `--top`,
  `--beam`, tracked checks, repeated passes and failures, ties, names of 1 to 300 characters with
  signs and emoji in them, tabs, CRs, comments and byte-order marks. So did 40,000 lines of
  `bench/nightly.py`, with and without passes.
- **Wrong input.** 400 logs with one damaged line were each refused at that line. Malformed and
  unknown `--without` events, a folder, UTF-16, the tool's own report and a full disk gave the right
  exit codes.
- **A file that changes.** One that was cut short or added to during the read was refused. One that
  had another renamed over it was read as it was, and a link was followed.
- **Size.** The million-line nightly logs took 0.7 to 5 s, with 300 `--without` events,
  `--top 1000` or `--beam 1000` too. One core, four cores and a pipe gave the same report. A line of
  12 million events took 1 s. The slowest was a million lines with 1,000 tracked checks, at 22 s, or
  26 s with `--without`.

### For the owner to decide, worst first
1. **`--without` can make an innocent choice look like a certain cause.** This bears on the open
   question in NOTES.md. When the event comes after an untracked check, passing playthroughs are set
   aside and failing ones stay. So whatever leads to the late event seems always to fail.

       r1 +promised @chapel !bug +dead
       r2 +promised @chapel +dead
       r3 +promised @chapel +dead
       r4 @chapel !bug
       r5 @chapel
       r6 @chapel

   A third fail, with or without `+promised`, and the plain report rightly has no suspects. With
   `--without +dead` it says `set promised`, `1 failing, 0 passing (100% fail, against 33.3% of the
   rest)`, with no warning. In 100,000 playthroughs, a flag with no effect came first in that way
   (`1,648 failing, 0 passing`, score 0.5463), above the real remaining cause (0.5420). A tracked
   check does the same if the event comes between two passes. Should failing and passing
   playthroughs be set aside alike, or the report warn when failures had the event too late?
2. **Joining a log that lacks its last line break gives a wrong report, with exit code 0.** NOTES.md
   allows both `cat` and a missing last line break. Join `r1 @start +x !bug`, with no line break, to
   the two lines `r2 @start +x !bug` and `r3 @start`. That's 3 playthroughs, 2 broken and 1 bug, but
   the report says `2 playthroughs, 1 broken, 2 bugs`, one of them named `bugr2`. The tool can't
   tell that from a real name, unless the second log begins with a byte-order mark, and it accepts
   that too. Should a mark inside a name be refused, and README.md warn of the rest?
3. **An earlier pass of a check hides a skipped step.** Here the missing key explains the failure
   exactly, but the report says `No suspects`, since an unset flag is judged at the first pass.
   README.md gives that rule, and not this result. Is it wanted for checks that run in several
   scenes?

       r1 @gate =door +key @vault =door
       r2 @gate =door +key @vault =door
       r3 @gate =door @vault !door

4. **One logged pass takes every older success out of the comparison,** as README.md warns. Adding
   one line with `=dead_guest` to 100,000 without passes gave `25,773 failing, 1 passing, 74,227
   never reached it`. A harmless flag then came second, at `100% fail, against over 99.9% of the
   rest`. Is the heading warning enough?
5. **A long side branch hides a pair from the default beam,** as README.md warns. In 100,000
   playthroughs, `+a` and `+b` were each set in a tenth, and always failed together. Another tenth
   took a branch of 100 passages, visited 95% of them, and failed 13% of the time. The report leads
   with those passages (score 0.2952) and lacks the pair (0.6529) even at `--top 10000`. `--beam
   128` finds it, and `--beam 1000` added about a second on the nightly logs. Should the default be
   wider?
