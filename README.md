# Story Bug Suspect Finder

`suspects` helps the writers of an interactive story to find out why it breaks. It reads a log of
automated playthroughs, which lists the passages that each one visited, the flags that it set and
the checks that it failed. A check is a test of the story, such as that no dead character comes to
the wedding, and a check that fails in any playthrough is a *bug*. For each bug, the tool ranks the
passages and flags that are most closely tied to it, and shows the shortest playthrough to look at.

## Running it
Build the tool, and give it a log:

```sh
stet build -o tmp/suspects
tmp/suspects samples/wedding.log --top 1
```

```text
8 playthroughs, 3 broken, 1 bug

dead_guest: 3 failing, 5 passing

  1. set mira_dead and visited chapel
     score 1.0000: 3 failing, 0 passing (100% fail, against 0% of the rest)
     shortest example: run-5 (line 6, 4 passages)
       @start @cliff @let_go [+mira_dead] [@chapel] !dead_guest (and 1 later event)
```

With no file, or with `-`, it reads standard input. `--top N` shows up to N results for each bug,
and the default is 3. The options `--without` and `--beam` have their own sections below.

It exits with 0 after a report, whether or not there are bugs. It exits with 1 if the log has an
invalid line or no playthroughs, and with 2 if an option is wrong, or the log can't be read or
changes meanwhile. It exits with 3 if the report couldn't be written, or with 141 if it was piped to
a program that has gone.

## Writing a log
Each line has a playthrough's id, and then its *events* in the order that they happened:

    run-5 @start @cliff @let_go +mira_dead @chapel !dead_guest +haunted

`@name` is a passage that was visited, `+name` a flag that was set, and `!name` a check that failed.
You may also log `=name` for a check that was reached and passed. A choice is known by the passage
that it leads to or the flag that it sets.

Names have no spaces, and a playthrough needs at least one event. Blank lines are skipped, and so
are comments, which begin with `#` and may hold anything. Any number of byte-order marks (U+FEFF) at
the start of a line are skipped too, so logs can be joined with `cat`. A line is invalid if its id
or an event has an unusual space, such as a no-break space, since that would run two events
together. The message says which space it was, and NOTES.md lists them all.

## Reading a report
The first line counts the playthroughs, the *broken* ones that failed any check, and the bugs. Each
bug then has a heading, which counts the playthroughs that fail its check and those that pass it.

A *suspect* is a passage or a flag that came before a failure. Checks are never suspects. Each
numbered result is an *explanation*, which has one to three suspects as its *conditions*. A
playthrough may meet them in any order.

- **The counts** say how many failing and passing playthroughs meet all of the conditions. A failing
  one counts only up to its first failure of the check. Unless passes are logged, any other
  playthrough is passing, and counts in full.
- **The score** is 1 if the explanation covers every failure and nothing else. It's the Ochiai
  coefficient, `failing / sqrt(all failing × (failing + passing))`, rounded down to four places. A
  pair or a triple is only listed if it scores higher than every smaller part of itself.
- **The two rates** say how often playthroughs fail with the explanation and without it. It's only
  listed if the first is higher. If they're close, or it covers only a failure or two, it's probably
  chance.
- **The example** is a failing playthrough that meets the conditions, which are shown in brackets.
  It's the one with the fewest passages, and then the fewest events.
- **Events that always come together,** such as the passages of a scene with no choices, are one
  suspect. The report lists them all, with flags before passages and each kind by name, and the
  first of them names the suspect.

## Finding a step that was skipped
If you log a check's passes, playthroughs are compared at the moment that they reach it. The report
can then blame an *unset flag*, which it writes as `~ring`:

```sh
tmp/suspects <<END
r1 @start @market +ring @chapel =no_ring @epilogue
r2 @start @market @chapel !no_ring @jeweller +ring
r3 @start @cliff
END
```

```text
3 playthroughs, 1 broken, 1 bug

no_ring: 1 failing, 1 passing, 1 never reached it

  1. did not set ring
     score 1.0000: 1 failing, 0 passing (100% fail, against 0% of the rest)
     shortest example: r2 (line 2, 4 passages)
       @start @market @chapel [~ring] !no_ring (and 2 later events)
```

A check is *tracked* if some playthrough passes it and never fails it. Those are its passing
playthroughs, and only what came before their last pass counts. One that ever fails it is failing.
The others never reached it, and are left out of its counts, scores and rates.

Only a tracked check has unset flags, and they're never written in a log. A flag is unset in a
failing playthrough unless it came before the first failure, and in a passing one unless it came
before the first pass. It's a suspect if it's unset in some failing playthrough and not in every
passing one. Among events that always come together, unset flags are listed last.

Leaving a rare flag unset can lift a score by chance. So an unset flag has to rule out a tenth of
the passing playthroughs that meet the explanation's other conditions, or of all of them if it's
alone.

## Looking past a known cause
A bug can have several causes, and the strongest fills its report. Give `--without +flag` or
`--without @passage` to *set aside* the playthroughs that have that event. Each bug is then
explained from those that are left. If you give the option several times, any of the events will do.
It's a wrong option if the event isn't a passage or a flag, or is nowhere in the log.

```sh
tmp/suspects --without +mira_dead --top 1 <<END
r1 @start +mira_dead @chapel !dead_guest
r2 @start +mira_dead @cliff
r3 @start @crypt @chapel !dead_guest +mira_dead
r4 @start @chapel
END
```

```text
4 playthroughs, 2 broken, 1 bug

dead_guest: 1 failing, 1 passing, 2 set aside
  Warning: a --without event came after 1 of these failures, so the comparison may be unfair.

  1. visited crypt
     score 1.0000: 1 failing, 0 passing (100% fail, against 0% of the rest)
     shortest example: r3 (line 3, 3 passages)
       @start [@crypt] @chapel !dead_guest (and 1 later event)
```

The event has to come in time to count, just as a suspect does, so a playthrough may be set aside
for one bug and not for another. Here r3 stays, since its failure came first. Every heading says how
many were set aside, even if that's 0. A bug with no failure left keeps its heading, says so, and
has no example.

The warning appears because an event that follows a check can set passing playthroughs aside while
the failing ones stay. A harmless choice that leads to the event then looks like a cause. The
warning counts the failing playthroughs that had such an event too late, and NOTES.md says exactly
when it's given. Compare that bug's suspects with those of the plain report before you trust them.

## Widening the search
The tool scores every suspect, but only tries the likeliest combinations. `--beam N` says how many
it keeps at each step, and the default is 64.

It makes two lists: the N strongest suspects, and the N strongest of those that count in at most
half of the passing playthroughs. That way, a main line that nearly everyone visits can't take every
place. A suspect may take a place on both. It adds a second condition to each listed suspect, keeps
the N strongest pairs, adds a third condition to those, and keeps the N strongest triples. A pair or
a triple takes no place if an unset flag in it rules out less than a tenth. A lone one that falls
short isn't reported, but keeps its place on the lists.

## Limits
A report can miss a cause:
- **The search can pass it over.** It misses a pair if neither half is on a list, as when a long
  side branch fills the second one. It misses a triple if none of its pairs is kept, and tries
  nothing longer. Try a wider `--beam` if nothing convincing turns up.
- **A passage that wasn't visited is never a suspect.** Have it set a flag, and log passes.
- **Unless passes are logged, a flag that passing playthroughs set after the check can't be told
  apart** from one that they set before it. So `r1 +dead @chapel !bug` against `r2 @chapel +dead`
  has no suspects.
- **An earlier pass of a check hides a flag that wasn't set later.** `r1 =door +key =door` against
  `r2 =door !door` has no suspects, since the key was unset at r1's first pass. So give each scene's
  check its own name.

A report can mislead:
- **When a check passes several times, each condition is judged alone.** `=gate +ring =gate` meets
  both `+ring` and `~ring`, so a playthrough may meet conditions that never held together.
- **A playthrough that was logged without passes looks unreached,** unless it fails. If you join an
  older log to one with passes, its failures count and its successes don't, which skews the scores.
- **`--without` can be unfair with no warning.** If the runner stops at a failure, no failing
  playthrough has the late event, but the passing ones that go on to it are still set aside.

A log needs some care:
- **It has to be finished before it's read,** since it has no closing line to check for.
- **It must end with a line break before another is joined to it.** Otherwise two lines run
  together, and the tool can't always tell.
- **Names are compared byte for byte.** So `é` makes two different events if it's spelled both as
  one character and as `e` with an accent.
- **Names shouldn't hold seeds, times or ids,** since each bug takes time for every distinct name. A
  million playthroughs that each set a flag of their own take 3 s with 1,000 bugs, and 22 s with
  9,000.

## Speed and memory
The tool loads the log on all cores. It keeps a *bitmap* for each event, with a bit for each
playthrough, and counts 512 bits at a time if the processor has AVX-512. It also keeps a *record* of
the events of each playthrough that fails or passes a check.

These figures are for a million playthroughs of about 100 events, in a file that's in the system's
cache, on four shared cores with AVX-512. The times vary by a third from run to run.

| Log | Time | Memory |
|-|-|-|
| A branching story with 40 bugs (1.7 GB, from `bench/nightly.py`) | 0.4 s | 215 MB |
| The same, with eight passes a playthrough (`bench/nightly.py 1000000 13 0.27`) | 2 s | 300 MB |
| Events that form no scenes, with 4 bugs (`test/million.py --log`) | 0.6 s | 275 MB |
| Ten of 10,000 rare flags each, and 40 tracked checks (`slow/rare_flags.py`) | 26 s | 600 MB |
| The same, with each pass logged twice | 40 s | 930 MB |

`--without` takes about half as long again. Memory grows by up to 130 KB for each distinct event,
and with the records. It also grows with the cores, since each explains one bug at a time. With
10,000 rare flags, a tracked check takes about 90 MB on each core, or twice that if it passes more
than once in a playthrough. Set `STET_CORES` to use fewer cores.

## What's proved, and what's only tested
The proofs start from the bitmaps and the records, and end at a bug's explanations, before those are
put into words. They cover the runs that finish, and with `--without`, the playthroughs that are
left. The main claims are on `diagnose` in src/diagnosis.stet, and `Sieve.sides` in src/sieve.stet.

### Proved
- A failing playthrough counts for an event just if it came before the first failure, and an
  example's route is cut there. A tracked check's passing one counts for it just if it came before
  the last pass. A flag counts as unset just if it wasn't set before the first failure or, in a
  passing playthrough, before the first pass.
- `--without` sets aside just the playthroughs in which one of its events counts. That doesn't make
  what's left a fair comparison.
- An example meets every condition before its first failure, and wasn't set aside. No failing
  playthrough that would do is shorter, or as short and earlier. A bug has an example if any failure
  is left.
- A heading's numbers add up to the playthroughs in the log. Its last number is worked out as what
  the others leave, so whether that one matches the log is only tested.
- The search is given every suspect. Two are only merged if they count in the same playthroughs.
- The score is exactly the formula's, and never overflows. The two rates are compared exactly.
- Storing a bitmap loses and adds no bit, and counting gives what one bit at a time would.
- There's no report if no playthrough was loaded, after a failed read, or once an invalid line's
  error has reached the loader.

### Proved, on one condition
The search's shortcuts need the records and the bitmaps to agree about the same playthroughs. That
condition is `Evidence.is_consistent` in src/evidence.stet, and **it's only tested.** If it holds,
so do these:
- Each explanation's counts and score are what you'd get by going through the bug's failing and
  passing playthroughs one at a time.
- Each passage or flag that it blames came before the first failure in some playthrough.
- A flag is only blamed for being unset if a passing playthrough had set it in time, and the example
  hadn't. An unset flag that's one of the conditions rules out its tenth.
- A pair or a triple scores higher than every smaller part of itself.
- The search keeps the strongest of the pairs and triples that it can reach. Of those and the single
  suspects, none that makes the failure likelier is left out of the report for a lower score, or
  while there's room. That doesn't cover one that scores 0.0000, has a needless condition, or names
  an unset flag that rules out less than a tenth.

### Only tested
Most of these are compared with a plain scan of the text, on generated logs and on a million
playthroughs.
- Loading the log is only tested. That includes finding its invalid lines, noticing that a file has
  changed, making the bitmaps and the records, and listing the playthroughs that fail a check.
- So is finding which checks are tracked, which playthroughs pass one, which flag each `~name`
  stands for, and which events `--without` names.
- So are the warning and its number.
- So is the ranking as a whole: its ties, that it has no repeats, that only listed suspects are
  extended, and that all events which always come together are merged. It's compared with a search
  that has no shortcuts, on logs of up to 292,000 lines.
- So are the report's wording, its first line, which bugs it lists and in what order, the options
  and the exit codes.
- The proofs are about the source, so the machine code is only tested. test/vectors.sh checks that
  the optimized builds, with and without AVX-512, give the same reports as an unoptimized one. The
  AVX-512 code only runs there if the processor has it.

No test checks the times or the memory above, apart from one that unset flags add nothing to the
stored bitmaps.

### Checked on every run
The program stops with no report if no playthrough meets an explanation that the bitmaps found, if a
record can't be cut at its failure or its pass, or if two of a core's events get the same number.
