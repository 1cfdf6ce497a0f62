# Story Bug Suspect Finder

`suspects` reads a log of automated playthroughs. For each check that failed, it ranks the passages
and flags, alone or in pairs and triples, that are most closely tied to the failure, and shows the
shortest playthrough that has each.

    stet build -o tmp/suspects
    tmp/suspects samples/wedding.log --top 1

```text
8 playthroughs, 3 broken, 1 bug

dead_guest: 3 failing, 5 passing

  1. set mira_dead and visited chapel
     score 1.0000: 3 failing, 0 passing (100% fail, against 0% of the rest)
     shortest example: run-5 (line 6, 4 passages)
       @start @cliff @let_go [+mira_dead] [@chapel] !dead_guest (and 1 later event)
```

With no file, or with `-`, it reads standard input. `--top N` shows up to N explanations of each bug
(3 by default), and `--beam N` widens or narrows the search (64). It exits with 0 after a report,
whether or not there are bugs, 1 for an invalid line, 2 for a wrong option or a log that can't be
read, and 3 if the report couldn't be written.

## The log
Each line is a playthrough's id, and then its events in the order that they happened: `@name` for a
passage visited, `+name` for a flag set, and `!name` for a check that failed. Names have no spaces.
Blank lines, and those that begin with `#`, are skipped.

    run-5 @start @cliff @let_go +mira_dead @chapel !dead_guest +haunted

## Reading the report
- **Counts.** A playthrough that fails the check counts only up to its first failure of it. Any
  other one passes, and counts in full. Other failed checks are never suspects. An explanation's
  conditions may be met in any order.
- **The score** is `failing / sqrt(all failing × (failing + passing))`, the Ochiai coefficient,
  rounded down to four places. It's 1 if the explanation covers every failure and nothing else.
- **The two rates** say how much the explanation matters. It's only listed if the first is higher,
  but if they're close, it's probably chance. So is one that covers only a failure or two.
- **The search** scores every passage and flag. It tries each of them with the 64 strongest, keeps
  the 64 strongest pairs, and does the same for triples. A combination has to score higher than
  every smaller part of itself. A cause whose parts are all weak can be missed, so try a wider
  `--beam` if nothing convincing turns up.
- **Events that always come together,** such as the passages of a scene with no choices, are one
  suspect, and the report lists them all.
- **The example** has the fewest passages, and then the fewest events, of the failing playthroughs
  that meet the explanation.

## Speed
- **Loading.** Each core reads its own chunks of the file, and learns the runs of words that keep
  coming together, such as a scene's. It recognizes one by a single vector compare, on 24 lines at
  once.
- **Counting.** Each event has a bitmap of playthroughs, in tiles of 4,096 bits. Empty tiles are left
  out, equal ones are kept once, and sparse ones are kept as lists. With AVX-512, 512 bits are
  counted by one vector instruction. Other x86 processors count them 64 at a time.

These times are for playthroughs of about 120 events, in a file that's in the system's cache, on four
shared cores with AVX-512. They vary by a third from run to run.

| Log | Time | Memory |
|-|-|-|
| A million playthroughs of a branching story, with 40 bugs (1.7 GB, from `bench/nightly.py`) | 0.4 s | 215 MB |
| The same, without AVX-512 | 0.5 s | 220 MB |
| The same, from a pipe | 1.1 s | 220 MB |
| A million whose events form no scenes, with 4 bugs (from `test/million.py --log`) | 0.6 s | 275 MB |
| 200,000 of those, with 1,000 more bugs that have no cause, so the search can rule out little | 5 s | 160 MB |

Memory grows with the number of distinct events, by up to 130 KB each for a million playthroughs,
and with the broken playthroughs, which are kept as far as their last failure.

## What's proved, and what's tested
Proved, for every input:
- The part of an example that's taken as its lead-up ends just before its first failure of the
  check. The bitmaps make that cut in other code, which is only tested.
- The example that's picked from a bug's failing playthroughs meets every condition before its first
  failure, and none of them that does so is shorter. Of equals, it's the earliest. Parsing, storing
  and listing those playthroughs, counting their passages and lines, and printing the example are
  only tested.
- Given the counts, the score is exactly the formula's, rounded down. It's 0 with no failing
  playthroughs, and 1 only if it has all of them and no passing ones.
- The limit at which a count gives up is exact: a tally is within it just if it reaches the score
  that's needed. So is the comparison of the two rates.

Only tested, against a plain scan of generated logs, and for the counts, scores and examples also
on a million playthroughs:
- Every passing and failing count is exact, and leaves out what followed the failure.
- The ranking is that of a search with no shortcuts, and each condition improves the score.
- The vector code and the hash table agree with plain versions.
- The parser finds the same words as a plain split, whatever it has learned, and no line is lost or
  repeated where one core's chunk ends and another's begins.

It's also tested that an invalid line or a failed read gives no report. On every run, the program
checks that a playthrough really meets each explanation that the bitmaps found, and stops if not.
