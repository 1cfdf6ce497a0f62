# Story Bug Suspect Finder

`suspects` reads a log of automated playthroughs. For each check that failed, it ranks the passages
and flags, alone or in pairs and triples, that are most closely tied to the failure, and shows the
shortest playthrough that has each.

    stet build -o tmp/suspects
    tmp/suspects samples/wedding.log --top 1

```text
8 playthroughs, 3 broken, 1 bug

dead_guest: 3 failing, 5 passing

  1. set mira_dead and visited chapel
     score 1.0000: 3 failing, 0 passing (100% fail, against 0% of the rest)
     shortest example: run-5 (line 6, 4 passages)
       @start @cliff @let_go [+mira_dead] [@chapel] !dead_guest (and 1 later event)
```

With no file, or with `-`, it reads standard input. `--top N` shows up to N explanations of each bug
(3 by default), `--beam N` widens or narrows the search (64), and `--without EVENT` sets aside a
known cause. It exits with 0 after a report, whether or not there are bugs, 1 for an invalid line or
a log with no playthroughs, 2 for a wrong option or a log that can't be read or changes meanwhile,
and 3 if the report couldn't be written, or 141 if it was piped to a program that has gone.

## The log
Each line is a playthrough's id, and then its events in the order that they happened: `@name` for a
passage visited, `+name` for a flag set, `!name` for a check that failed, and `=name` for one that
was reached and passed. Names have no spaces. A playthrough needs at least one event, so a line that
has commas for spaces is invalid. Blank lines, and those that begin with `#`, are skipped. A log
that has nothing else is refused.

    run-5 @start @cliff @let_go +mira_dead @chapel !dead_guest +haunted

A space that can't be told from an ordinary one, or can't be seen, would run two events together. So
a line is invalid if its id or an event has U+00A0, U+1680, U+2000 to U+200B, U+2028, U+2029,
U+202F, U+205F, U+3000 or U+FEFF, and the message says which. Any number of byte-order marks
(U+FEFF) at the start of a line are skipped, and a comment may hold anything. There are two limits:
- **A log must end with a line break before another is joined to it.** Otherwise two lines run
  together, and the tool can't always tell.
- **Names are compared byte for byte.** So `é` has two spellings, as one character or as `e` and an
  accent, and they make two different events.

## Passes and unset flags
Log a check's passes, and playthroughs are compared at the moment that they reach it. That lets the
report blame a step that was skipped.

    r1 @start @market +ring @chapel =no_ring @epilogue
    r2 @start @market @chapel !no_ring @jeweller +ring
    r3 @start @cliff

```text
no_ring: 1 failing, 1 passing, 1 never reached it

  1. did not set ring
     score 1.0000: 1 failing, 0 passing (100% fail, against 0% of the rest)
     shortest example: r2 (line 2, 4 passages)
       @start @market @chapel [~ring] !no_ring (and 2 later events)
```

- **A check is tracked** if some playthrough passes it and never fails it. Those are its passing
  playthroughs, and only their passages and flags before the last pass count. One that ever fails it
  is failing. The others never reached it, and are left out of its counts, scores and rates. A check
  that never fails is no bug.
- **An unset flag,** such as `~ring`, is a condition that only a tracked check has, and is never
  written in a log. A failing playthrough meets it unless the flag came before the first failure,
  and a passing one unless the flag came before the first pass. It's a suspect if some failing
  playthrough meets it and some passing one doesn't. An unvisited passage is never a suspect.
- **It has to rule out a tenth** of the passing playthroughs that meet the explanation's other
  conditions, or of all of them if it's alone, since lacking a rare flag can lift a score by chance.
  A pair or a triple that falls short takes no place in the beam. A lone one isn't reported, but
  keeps its place on the lists.

Two things can mislead you:
- **When a check passes several times, each condition is judged alone.** `=gate +ring =gate` meets
  both `+ring` and `~ring`. So a passing playthrough may meet all of an explanation's conditions,
  though they never held together at any one pass.
- **A playthrough that was logged without passes looks unreached,** unless it fails. If you join an
  older log to one with passes, its failures count and its successes don't, which skews the scores.

## Setting aside a known cause
A bug can have several causes, and the strongest fills its report. To look past it, give
`--without +flag` or `--without @passage`. For each bug, the failing and passing playthroughs with
that event are set aside, and its counts, suspects, scores, rates and examples come from those that
are left. Give the option several times, and any of the events will do.

    r1 @start +mira_dead @chapel !dead_guest
    r2 @start +mira_dead @cliff
    r3 @start @crypt @chapel !dead_guest +mira_dead
    r4 @start @chapel

With `--without +mira_dead --top 1`:

```text
dead_guest: 1 failing, 1 passing, 2 set aside

  1. visited crypt
     score 1.0000: 1 failing, 0 passing (100% fail, against 0% of the rest)
     shortest example: r3 (line 3, 3 passages)
       @start [@crypt] @chapel !dead_guest (and 1 later event)
```

- **The event has to come in time to count,** as a suspect does: before the first failure, or before
  a tracked check's last pass. So r3 stays, since its failure has some other cause, and a
  playthrough may be set aside for one bug and not for another. One that passes an untracked check
  is set aside wherever it has the event.
- **Every heading ends with how many were set aside,** even 0, and its numbers add up to the whole
  log. Those that never reached a tracked check are still counted as that.
- **The whole log still decides** the report's first line, the order of the bugs, line numbers and
  which checks are tracked.
- **A bug with no failure left** keeps its heading, says so, and has no example.
- **It's a wrong option** if the event isn't `@` or `+` and then a name, or is nowhere in the log.

### The warning
An event that follows a check can set passing playthroughs aside while the failing ones stay. A
harmless choice that leads to it then looks like a cause. Here a third fail, with or without
`+promised`:

    r1 +promised @chapel !bug +dead
    r2 +promised @chapel +dead
    r3 +promised @chapel +dead
    r4 @chapel !bug
    r5 @chapel
    r6 @chapel

`--without +dead` blames `set promised`, at "100% fail", but says this first:

```text
bug: 2 failing, 2 passing, 2 set aside
  Warning: a --without event came after 1 of these failures, so the comparison may be unfair.
```

A bug gets the warning, with or without suspects, when both of these are true:
- Some failing playthroughs that are left have a `--without` event after their first failure. The
  warning counts them, once each.
- Some passing playthrough was set aside, though it had none of the events before its first pass.
  For an untracked check, any passing one that was set aside will do.

Compare such a bug's suspects with those of the plain report before you trust them. A comparison can
also be unfair with no warning, as when playthroughs stop at their failure and so never come to the
event.

## Reading the report
- **Counts.** A playthrough that fails the check counts only up to its first failure of it. If the
  check isn't tracked, any other one passes, and counts in full. Checks, failed or passed, are never
  suspects. An explanation's conditions may be met in any order.
- **The score** is `failing / sqrt(all failing × (failing + passing))`, the Ochiai coefficient,
  rounded down to four places. It's 1 if the explanation covers every failure and nothing else.
- **The two rates** say how much the explanation matters. It's only listed if the first is higher,
  but if they're close, it's probably chance. So is one that covers only a failure or two.
- **The search** scores every suspect. With `--beam N`, it adds a second condition to the
  suspects on either of two lists: the N strongest, and the N strongest of those that count in at
  most half of the bug's passing playthroughs. So a main line that nearly everyone visits can't take
  every place. A suspect that's on both lists takes a place on each. The N strongest of all those
  pairs are kept, and get a third condition, and the N strongest triples are kept. A combination has
  to score higher than every smaller part of itself.
- **What can still be missed.** A pair is missed if neither half is on a list. That can happen when
  both are in more than half of the passing playthroughs and the main line outscores them, or when N
  stronger suspects fill the second list too, as the passages of a long side branch can. A triple is
  missed if none of its pairs is kept, and nothing longer is tried. So try a wider `--beam` if
  nothing convincing turns up.
- **Events that always come together,** such as the passages of a scene with no choices, are one
  suspect, and the report lists them all: set flags, then passages, then unset flags, each by name.
  The first of them names it.
- **The example** has the fewest passages, and then the fewest events, of the failing playthroughs
  that meet the explanation.

## Speed
- **Loading.** Each core reads its own chunks of the file, and learns the runs of words that keep
  coming together, such as a scene's. It recognizes one by a single vector compare, on 24 lines at
  once.
- **Counting.** Each event has a bitmap of playthroughs, in tiles of 4,096 bits. Empty tiles are
  left out, equal ones are kept once, and sparse ones are kept as lists. An unset flag is counted
  from the flag's own bitmap. With AVX-512, 512 bits are counted by one vector instruction. Other
  x86 processors count them 64 at a time.

These times are for playthroughs of about 120 events, or up to 90 in the logs with rare flags, in a
file that's in the system's cache, on four shared cores with AVX-512. They vary by a third from run
to run.

| Log | Time | Memory |
|-|-|-|
| A million playthroughs of a branching story, with 40 bugs (1.7 GB, from `bench/nightly.py`) | 0.4 s | 215 MB |
| The same, without AVX-512 | 0.5 s | 220 MB |
| The same, from a pipe | 1.1 s | 220 MB |
| A million whose events form no scenes, with 4 bugs (from `test/million.py --log`) | 0.6 s | 275 MB |
| 200,000 of those, with 1,000 more bugs that have no cause, so the search can rule out little | 9 s | 160 MB |
| The first log with about eight passes a playthrough, so that all 40 checks are tracked (`bench/nightly.py 1000000 13 0.27`) | 2 s | 300 MB |
| The same with all of its passes, 32 a playthrough | 6 s | 480 MB |
| A million that each set ten of 10,000 rare flags, and then reach all of 40 tracked checks (274 MB, from `slow/rare_flags.py`) | 26 s | 600 MB |
| The same, with each pass logged twice | 40 s | 930 MB |
| The same, with no passes logged | 4.5 s | 250 MB |
| The same, with one pass of only four checks | 3.5 s | 460 MB |
| That with 50,000 flags | 17 s | 1 GB |

Memory grows with the number of distinct events, by up to 130 KB each for a million playthroughs,
and with the playthroughs that fail or pass a check, which are kept as far as their last one.

With `--without`, the first log takes about half as long again and 60 MB more, for a second set of
bitmaps. So do the ones with eight passes a playthrough and with rare flags.

Memory also grows with the cores, since each explains one bug at a time, and a tracked check has
bitmaps of its own. With 10,000 rare flags that's about 90 MB for each core, up to the number of
bugs, and twice that if a check passes more than once in a playthrough. So the log with four checks
takes 220 MB on one core, 320 MB on two and 460 MB on four. The one with 40 takes 310 MB and 80 s on
one core. Set `STET_CORES` to use fewer.

Each bug also takes time for every distinct name in the log, so keep seeds, times and ids out of
names. A million playthroughs that each set a flag of their own take 3 s with 1,000 bugs, and 22 s
with 9,000.

## What's proved, and what's tested
The proofs start from the loaded log, which is a bitmap for each event and a record of each
playthrough that fails or passes a check. They end at a bug's explanations, before those are put
into words. So reading the log and printing the report are only tested. The proofs cover the runs
that finish, and with `--without`, the playthroughs that are left. The main claims are on
`diagnose`, in src/diagnosis.stet.

### Proved
- **Only what led up to a failure counts.** A failing playthrough counts for an event just if
  the event came before its first failure of the check. An example's route is cut at the same place.
- **A tracked check's passing playthrough** counts for an event just if it came before the last
  pass.
- **A flag counts as unset** just if it wasn't set before the first failure, or, in a passing
  playthrough, before the first pass.
- **`--without` sets aside just these playthroughs:** a failing one that has one of its events
  before the first failure, one that passes a tracked check and has one before the last pass, and
  one that passes an untracked check and has one anywhere. That doesn't make what's left a fair
  comparison. A late event can remove passing playthroughs and keep failing ones, so that a harmless
  choice which leads to it looks like a cause.
- **No example was set aside** for its bug, and a bug has an example if any failure is left.
- **The example** meets every condition before its first failure, and none of the bug's failing
  playthroughs that does so is shorter. Of equals, it's the earliest.
- **A heading's numbers add up** to the playthroughs in the log. That's because its last number is
  worked out as what the others leave, so whether that number matches the log is only tested.
- **The search is given every suspect,** though the report shows only the best. That's each passage
  or flag that came before a failure, and each unset flag that a failing playthrough meets and a
  passing one doesn't. Two are only merged if they count in exactly the same playthroughs.
- **The score** is exactly the formula's, rounded down, and never overflows. It's 0 with no failing
  playthroughs, and 1 only with all of them and no passing ones. The comparison of the two rates is
  exact too.
- **Storing and counting bitmaps is exact.** No bit is lost or added, however a bitmap is stored,
  and each count is what you'd get by looking at one bit at a time.
- **There's no report if no playthrough was loaded.**
- **There's no report after a failed read,** or once an invalid line's error has reached the loader.
  That the error always reaches it, and that a file which changes meanwhile is refused as that,
  whatever was read from it, are only tested.

### Proved, on one condition
The search's shortcuts need the records and the bitmaps to agree about the same playthroughs. For
example, what a record has before its failure must be in the bitmaps too. The condition is
`Evidence.is_consistent`, in src/evidence.stet, and **it's only tested.** Given that:
- **Each explanation's counts are exact.** They're what you'd get by going through the bug's failing
  and passing playthroughs one at a time, and its score comes from them. One that never reached a
  tracked check plays no part.
- **Each passage or set flag that it blames** came before the first failure in at least one
  playthrough.
- **A flag is only blamed for being unset** if a passing playthrough had set it before its first
  pass, and the example hadn't before its first failure.
- **An unset flag that it names rules out at least a tenth** of the passing playthroughs that meet
  its other conditions.
- **No condition is needless.** A pair or a triple scores higher than every smaller part of itself.
- **The beam keeps the strongest pairs and triples within its reach.** That's the pairs that have a
  suspect from either list, and the triples that add a condition to a kept pair. A cause outside
  that reach can still be missed.
- **The report shows the strongest of what was found.** No single suspect, kept pair or kept triple
  that makes the failure likelier is left out for a lower score, or while there's room.

Those last two don't cover an explanation that scores 0.0000, has a needless condition, or names an
unset flag that rules out less than a tenth.

### Only tested
- **Loading:** cutting the log into chunks, parsing it, finding its invalid lines (those with no
  events or a refused space too), numbering its events, handing each playthrough to the bitmaps and the records, and
  joining the cores' shares. So is counting the playthroughs, listing those that fail a check, and
  finding their lengths and lines. Counts, scores and examples are compared with a plain scan of the
  text, on generated logs and on a million playthroughs.
- **Which checks are tracked,** which playthroughs pass one and so which never reached it, and which
  flag each `~name` stands for. These are compared with a plain scan too, on generated logs and on a
  million playthroughs with 40 tracked checks. Another test changes what follows each failure and
  last pass, adds unreached playthroughs, and expects the same counts and scores.
- **Which events `--without` names,** and refusing a wrong one. Headings, counts, examples and whole
  rankings of what's left are compared with a plain scan on generated logs, and rankings on one of
  136,000 lines too. test/causes.py peels three planted causes off a million playthroughs.
- **The warning and its number.** They're compared with a plain scan on generated logs. Another test
  draws stories whose routes all fail equally often, and allows no suspect without a warning.
- **The whole ranking,** including its ties, that it has no repeats, that only the suspects on the
  two lists are extended, and that all events which always come together are merged. It's compared
  with a search that has no shortcuts, on small generated logs, on one of 136,000 lines, on one of
  50,000 with a main line of 100 passages, and on one with 70 checks and over 512 suspects for each.
  There all of the bugs are compared with a beam of 3, and a few with beams of 64 and 94. Tracked
  checks are compared on small generated logs, on one of 292,000 lines, on one with 700 events and
  on one with 300 rare flags.
- **Wording and printing the report,** its first line, that every bug is listed and in what order,
  reading the options, and the exit codes.
- **The machine code.** The proofs are about the source, and most tests run it with no vector
  instructions. test/vectors.sh makes the optimized builds with and without AVX-512, and checks that
  both give the unoptimized one's reports on four logs. The AVX-512 code only runs there if the
  processor has it. No test checks the times or the memory above, apart from one that unset flags
  add no tiles to the bitmaps.

### Checked on every run
The program stops with no report if no playthrough meets an explanation that the bitmaps found, if a
playthrough's record lacks the failure or the pass that it's cut at, or has it in the middle of a
learned run of words, or if two of a core's events get the same number.
