# Reviews

## 2027-01-08, of e1e54fa
**No bug found.** Five cases follow the written rules and could still mislead a writer. They're
below, for the owner to decide.

### What I tried
All of it was on the optimized build, with AVX-512.
- **Whole reports against a plain model,** written for this review. About 32,000 runs on generated
  logs of 1 to 140,000 lines all matched, from files and pipes. They mixed `--without`, `--top`,
  `--beam`, tracked checks, repeated passes and failures, ties, names of 1 to 300 characters with
  signs and emoji in them, tabs, CRs, comments and byte-order marks. So did 40,000 lines of
  `bench/nightly.py`, with and without passes.
- **Wrong input.** 400 logs with one damaged line were each refused at that line. Malformed and
  unknown `--without` events, a folder, UTF-16, the tool's own report and a full disk gave the right
  exit codes.
- **A file that changes.** One that was cut short or added to during the read was refused. One that
  had another renamed over it was read as it was, and a link was followed.
- **Size.** The million-line nightly logs took 0.7 to 5 s, with 300 `--without` events,
  `--top 1000` or `--beam 1000` too. One core, four cores and a pipe gave the same report. A line of
  12 million events took 1 s. The slowest was a million lines with 1,000 tracked checks, at 22 s, or
  26 s with `--without`.

### For the owner to decide, worst first
1. **`--without` can make an innocent choice look like a certain cause.** This bears on the open
   question in NOTES.md. When the event comes after an untracked check, passing playthroughs are set
   aside and failing ones stay. So whatever leads to the late event seems always to fail.

       r1 +promised @chapel !bug +dead
       r2 +promised @chapel +dead
       r3 +promised @chapel +dead
       r4 @chapel !bug
       r5 @chapel
       r6 @chapel

   A third fail, with or without `+promised`, and the plain report rightly has no suspects. With
   `--without +dead` it says `set promised`, `1 failing, 0 passing (100% fail, against 33.3% of the
   rest)`, with no warning. In 100,000 playthroughs, a flag with no effect came first in that way
   (`1,648 failing, 0 passing`, score 0.5463), above the real remaining cause (0.5420). A tracked
   check does the same if the event comes between two passes. Should failing and passing
   playthroughs be set aside alike, or the report warn when failures had the event too late?
2. **Joining a log that lacks its last line break gives a wrong report, with exit code 0.** NOTES.md
   allows both `cat` and a missing last line break. Join `r1 @start +x !bug`, with no line break, to
   the two lines `r2 @start +x !bug` and `r3 @start`. That's 3 playthroughs, 2 broken and 1 bug, but
   the report says `2 playthroughs, 1 broken, 2 bugs`, one of them named `bugr2`. The tool can't
   tell that from a real name, unless the second log begins with a byte-order mark, and it accepts
   that too. Should a mark inside a name be refused, and README.md warn of the rest?
3. **An earlier pass of a check hides a skipped step.** Here the missing key explains the failure
   exactly, but the report says `No suspects`, since an unset flag is judged at the first pass.
   README.md gives that rule, and not this result. Is it wanted for checks that run in several
   scenes?

       r1 @gate =door +key @vault =door
       r2 @gate =door +key @vault =door
       r3 @gate =door @vault !door

4. **One logged pass takes every older success out of the comparison,** as README.md warns. Adding
   one line with `=dead_guest` to 100,000 without passes gave `25,773 failing, 1 passing, 74,227
   never reached it`. A harmless flag then came second, at `100% fail, against over 99.9% of the
   rest`. Is the heading warning enough?
5. **A long side branch hides a pair from the default beam,** as README.md warns. In 100,000
   playthroughs, `+a` and `+b` were each set in a tenth, and always failed together. Another tenth
   took a branch of 100 passages, visited 95% of them, and failed 13% of the time. The report leads
   with those passages (score 0.2952) and lacks the pair (0.6529) even at `--top 10000`. `--beam
   128` finds it, and `--beam 1000` added about a second on the nightly logs. Should the default be
   wider?

## 2027-01-08, of 3542dd2
**One small bug,** a wrong message and exit code. I found no report that breaks a written rule. Four
more cases are for the owner to decide.

### The bug
**A log that changes while it's read can be called invalid, with exit code 1.** Here a writer
finishes its line during the read, which takes about 0.8 s:

    yes 'r1 @start +x !bug' | head -n 20000000 > log
    printf 'r2' >> log
    (sleep 0.05; echo ' @start' >> log) & tmp/main log

- **The right answer** is exit code 2 and `it has changed since it was read`. NOTES.md says that a
  log file that's "overwritten, added to or cut short while it's read is an error, with exit code
  2". The program does give that if the line is split as `r2 @sta` and `rt`.
- **What it did** was exit with 1, saying `line 20000001: the line has no events (spaces have to
  separate them): r2`. By then that line is `r2 @start`, and a second run gives a report. So the
  writer looks for a fault that isn't in the log, and a script takes the log to be bad.
- **How often.** It did so every time that I paused it mid-read to finish the line. With 60 MB of
  `bench/nightly.py`, it did so in 6 of 100 runs while the log was being added to, and in 4 of 100
  while it was overwritten in place by another valid log. There it named a word that's in neither
  log: `an event has to begin with @, +, ! or =: rel_g`. None of those runs printed a report.

### What I tried
- **The build without AVX-512,** which the last review left out, beside the one with it. Both gave
  the words of a new plain model's report on about 21,700 generated logs, 477 of them with 511 to
  262,146 playthroughs. They had sizes at the edges of pages, tiles and jobs, sorted and doubled
  logs, stories that change partway, names that share their start or their end, and over 65,535
  events in a line, blank lines in a row or distinct names.
- **Other ways in and out.** Closed, write-only, partly read and non-blocking streams, a socket, a
  terminal, a named pipe, a writer that paused for 400 s, odd file names, a report added to its own
  log, and the largest `--top` and `--beam`. All behaved.
- **Other shapes of story,** with a million playthroughs: random walks with loops over 20,000
  passages, every route in order, 300 flags that are each set half the time, and checks after every
  passage. Also 100,000 along a main line of 4,000 passages. Each took under 20 s, and both builds
  gave the same report. Case 1 below was the only slow shape.

### For the owner to decide, worst first
1. **Many rare flags make tracked checks take minutes, and gigabytes for each core.** Take a million
   lines (274 MB), each with `@start`, ten of 10,000 flags, and then all of 40 checks, which fail one
   time in twenty. That took 64 s in one run and 141 s in another, and nearly 6 GB, and no unset flag
   was named. Without its passes it took 5 s and 240 MB. With four checks, it took 1.5 GB on one core
   and 5.5 GB on four, or 9 GB with 50,000 flags. NOTES.md lets time grow with bugs times names, so I
   don't call it a bug. But the ticket asks for seconds, and README.md's worst figures are 30 s and
   1.7 GB, with no word that memory grows with the cores. Is that acceptable?
2. **A log in which nothing was read looks like a clean night.** Each of these gives `0 playthroughs,
   0 broken, 0 bugs` and exit code 0: empty input, as from a runner that crashed; a log whose ids are
   written `#1`, `#2`; and samples/wedding.log with CRs for line breaks, which is one long comment.
   Should a log with no playthroughs be an error?
3. **Text that looks the same can hide a failure or split an event.** With a no-break or an
   ideographic space before `!bug`, `r1 @start +x !bug` has an oddly named flag and no failure, so the
   report says `0 bugs`. And `@café` is two passages if its `é` is encoded in both of Unicode's
   ways, so `--without @café` left a report that blames `visited café`. Should other kinds of space
   be refused in a name?
4. **Two plain causes get `No suspects`,** by rules that README.md gives. One is a skipped passage:
   `r1 @start @chapel !bug` against `r2 @start @market @chapel =bug`. The other is a flag that
   passing playthroughs set later, when passes aren't logged: `r1 +dead @chapel !bug` against
   `r2 @chapel +dead`. Should that message suggest logging passes, and a flag for the passage?
