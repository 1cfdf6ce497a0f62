# Story Bug Suspect Finder

`suspects` reads a log of automated playthroughs. For each check that failed, it ranks the passages
and flags, alone or in pairs and triples, that are most closely tied to the failure, and shows the
shortest playthrough that has each.

    stet build -o tmp/suspects
    tmp/suspects samples/wedding.log --top 1

```text
8 playthroughs, 3 broken, 1 bug

dead_guest: 3 failing, 5 passing

  1. set mira_dead and visited chapel
     score 1.0000: 3 failing, 0 passing (100% fail, against 0% of the rest)
     shortest example: run-5 (line 6, 4 passages)
       @start @cliff @let_go [+mira_dead] [@chapel] !dead_guest (and 1 later event)
```

With no file, or with `-`, it reads standard input. `--top N` shows up to N explanations of each bug
(3 by default), and `--beam N` widens or narrows the search (64). It exits with 0 after a report,
whether or not there are bugs, 1 for an invalid line, 2 for a wrong option or a log that can't be
read, and 3 if the report couldn't be written.

## The log
Each line is a playthrough's id, and then its events in the order that they happened: `@name` for a
passage visited, `+name` for a flag set, and `!name` for a check that failed. Names have no spaces.
Blank lines, and those that begin with `#`, are skipped.

    run-5 @start @cliff @let_go +mira_dead @chapel !dead_guest +haunted

## Reading the report
- **Counts.** A playthrough that fails the check counts only up to its first failure of it. Any
  other one passes, and counts in full. Other failed checks are never suspects. An explanation's
  conditions may be met in any order.
- **The score** is `failing / sqrt(all failing × (failing + passing))`, the Ochiai coefficient,
  rounded down to four places. It's 1 if the explanation covers every failure and nothing else.
- **The two rates** say how much the explanation matters. It's only listed if the first is higher,
  but if they're close, it's probably chance. So is one that covers only a failure or two.
- **The search** scores every passage and flag. It tries each of them with the 64 strongest, keeps
  the 64 strongest pairs, and does the same for triples. A combination has to score higher than
  every smaller part of itself. A cause whose parts are all weak can be missed, so try a wider
  `--beam` if nothing convincing turns up.
- **Events that always come together,** such as the passages of a scene with no choices, are one
  suspect, and the report lists them all.
- **The example** has the fewest passages, and then the fewest events, of the failing playthroughs
  that meet the explanation.

## Speed
Each event has a bitmap of playthroughs, in pages of 512 bits, with the empty pages left out. With
AVX-512, a page is counted by one vector instruction. Other x86 processors count it 64 bits at a
time. These times are for a million playthroughs of about 120 events each (1.6 GB, with 3,000
distinct events), on four cores with AVX-512.

| Failures | Time | Memory |
|-|-|-|
| 4 bugs, in 15% of playthroughs (the log from `test/million.py --log`) | 1.2 s | 0.6 GB |
| 8 more bugs, each in 60% of playthroughs | 5 s | 2.5 GB |
| 1,000 more bugs that have no cause, so the search can rule out little | 20 s | 0.8 GB |

Memory grows with the number of distinct events, by up to 133 KB each for a million playthroughs,
and with the broken playthroughs, which are kept whole.

## What's proved, and what's tested
Proved, for every input:
- The part of a playthrough that's taken as its lead-up ends just before its first failure of the
  check.
- The example that's picked from a bug's failing playthroughs meets every condition before its first
  failure, and none of them that does so is shorter. Parsing and listing those playthroughs,
  counting their passages, and printing the example are only tested.
- Given the counts, the score is exactly the formula's, rounded down. It's 0 with no failing
  playthroughs, and 1 only if it has all of them and no passing ones.
- The limit at which a count gives up is exact: a tally is within it just if it reaches the score
  that's needed. So is the comparison of the two rates.

Only tested, against a plain scan of generated logs, and for the counts, scores and examples also
on a million playthroughs:
- Every passing and failing count is exact, and leaves out what followed the failure.
- The ranking is that of a search with no shortcuts, and each condition improves the score.
- The vector code and the hash table agree with plain versions.

It's also tested that an invalid line or a failed read gives no report. On every run, the program
checks that a playthrough really meets each explanation that the bitmaps found, and stops if not.
