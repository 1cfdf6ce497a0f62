# Notes

## Open questions
- **Should the warning also cover a failure that ends its playthrough?** It needs a failing
  playthrough with a late `--without` event, as the ticket says. If the runner stops at a failure,
  none has one, yet the passing ones that go on to the event are still set aside. So a harmless
  choice can be blamed with no warning. README.md says so.
- **Should a second byte-order mark at the start of a line be refused?** The ticket says that one is
  still skipped, and nothing of more. Joining an empty log that has a mark leaves two, and they hide
  nothing there. So for now all marks before a line's id or `#` are skipped.

## Rules that must always hold
1. Every passing and failing count is exactly what I'd get by reading the log line by line.
2. Nothing that happened only after a failure is blamed for it.
3. An explanation has no needless condition: leaving out any of them gives a lower score.
4. The example fails the check, and meets every condition of its explanation before it does.
5. No shorter recorded playthrough would do as the example, unless it was set aside.
6. A log that can't be read in full gives an error, and never a report on part of it.
7. No pair that has a suspect from either of the beam's two lists, beats both of its parts and keeps
   rule 11, is passed over for a weaker one.
8. A log that has a playthrough with no events never gets a report, wherever that line is.
9. No passage or flag after a playthrough's first failure, or after a passing one's last pass,
   changes a tracked check's failing counts, passing counts or scores. Nor does a playthrough that
   never reached it.
10. A flag is only blamed for being unset if a passing playthrough had set it in time, and the
    example hadn't.
11. Each unset flag that an explanation names rules out at least a tenth of the passing playthroughs
    that meet its other conditions, or of all passing ones if it's alone.
12. `--without` sets a playthrough aside for a bug just if one of its events counts there: before the
    first failure, before the last pass of a tracked check, or anywhere in one that passes an
    untracked check. The bug's counts, suspects, scores, rates and examples come from those left.
13. The numbers in a bug's heading add up to the playthroughs in the log.
14. A playthrough that's set aside for a bug is never that bug's example.
15. `--without` changes neither the report's first line, the order of the bugs, line numbers, which
    checks are tracked nor how many never reached one. Without it, nothing is set aside.
16. A bug gets a warning just if a failing playthrough that's left has a `--without` event after its
    first failure, and a passing one was set aside that had none before its first pass. For an
    untracked check, any passing one that was set aside will do.
17. A log with no playthroughs never gets a report.
18. Nor does one with U+00A0, U+1680, U+2000 to U+200B, U+2028, U+2029, U+202F, U+205F, U+3000 or
    U+FEFF in an id or an event.
19. A file that's seen to have changed during the read is never called invalid or empty.

## Other rules
The owner has decided these:
- A flag that was set stays set. To make a suspect of clearing one, log that as its own flag, such
  as `+lantern=off`.
- Unset flags come last in an explanation, by name. They don't count as events of its example, but
  passes do.
- A name may have commas. So `r1 @start,+ring,!bug` is one oddly named passage, and has no bug.
- A lone condition needn't outscore having none, so rule 3 is about pairs and triples. A lone one is
  listed if it makes the failure likelier, even where "every playthrough" would score higher.
- Names won't carry seeds, times or ids, so time may grow with the bugs times the distinct names.
- A log is only read once it's finished, so it needs no closing line.
- The log's form stands, as README.md gives it. A choice is known by the passage that it leads to or
  the flag that it sets.
- "Shortest" counts the passages of the whole recorded playthrough, and not only those before the
  failure.

These are ours:
- Bugs are listed with the commonest first, and ties by name.
- Explanations with equal scores go by fewer conditions, more failing playthroughs, fewer passing
  ones, and then the bytes of their words. Examples of equal length go by line.
- A triple has to beat each of its pairs, even one that was dropped by rule 11. Rule 11 doesn't
  apply to an unset flag that's only listed as coming with another suspect.
- A passage, a flag and a check may share a name, and are still different events.
- An id is any word that doesn't begin with `#`, `@`, `+`, `!` or `=`, so it may begin with `~`. Ids
  needn't be unique, and each line is a playthrough of its own.
- Spaces, tabs and CRs separate words. A byte-order mark is skipped at the start of any line, so
  logs can be joined with `cat`. The last line needs no line break.
- A log file that's overwritten, added to or cut short while it's read is an error, with exit code 2
  and `it has changed since it was read`, whatever was read from it. One that's renamed, or has
  another renamed over it, is read to its end as it was. That goes by its size and time, so it can't
  be seen through a pipe, on standard input that was partly read already, or while the writer is
  pausing.
- A name or an id that isn't UTF-8, or has a control character, makes its line invalid. Only a
  line's first wrong word is named, and if that has one of rule 18's spaces, that's the reason given.
- The form of each `--without` event is checked before the log is read, and that it's in the log
  only afterwards, so an invalid line or an empty log is reported first. Only the first wrong event
  is named. One that's in the log but sets nothing aside is no error.
