# Notes

## Rules that must always hold
1. Every passing and failing count is exactly what I'd get by reading the log line by line.
2. Nothing that happened only after a failure is blamed for it. No passage or flag after a
   playthrough's first failure, or after a passing one's last pass, changes a tracked check's counts
   or scores. Nor does a playthrough that never reached it.
3. A pair or a triple has no needless condition: leaving out any of them gives a lower score.
4. The example fails the check, meets every condition of its explanation before it does, and wasn't
   set aside for that bug. No shorter recorded playthrough would do.
5. There's never a report on part of a log. Nor is there one on a log that has no playthroughs, or
   has an invalid line anywhere, such as one with no events, or with U+00A0, U+1680, U+2000 to
   U+200B, U+2028, U+2029, U+202F, U+205F, U+3000 or U+FEFF in its id or an event.
6. A file that's seen to have changed during the read is refused as that, and is never called
   invalid or empty.
7. No pair that has a suspect from either of the beam's two lists, beats both of its parts and keeps
   rule 9, is passed over for a weaker one.
8. A flag is only blamed for being unset if a passing playthrough had set it in time, and the
   example hadn't.
9. Each unset flag that an explanation names rules out at least a tenth of the passing playthroughs
   that meet its other conditions, or of all passing ones if it's alone.
10. A playthrough is set aside for a bug just if a `--without` event counts there: before the first
    failure, before the last pass of a tracked check, or anywhere in one that passes an untracked
    check. The bug's counts, suspects, scores, rates and examples come from those left. The whole
    log still decides the report's first line, the order of the bugs, line numbers, which checks are
    tracked and how many never reached one.
11. The numbers in a bug's heading add up to the playthroughs in the log.
12. A bug gets a warning just if a failing playthrough that's left has a `--without` event after its
    first failure, and a passing one was set aside that had none before its first pass. For an
    untracked check, any passing one that was set aside will do.

## Other rules
The owner has decided these:
- A flag that was set stays set. To make a suspect of clearing one, log that as its own flag, such
  as `+lantern=off`.
- Unset flags come last in an explanation, by name. They don't count as events of its example, but
  passes do.
- A name may have commas. So `r1 @start,+ring,!bug` is one oddly named passage, and has no bug.
- A lone condition is listed if it makes the failure likelier, even where "every playthrough" would
  score higher.
- "Shortest" counts the passages of the whole recorded playthrough, and not only those before the
  failure.

These are ours:
- Bugs are listed with the commonest first, and ties by name.
- Explanations with equal scores go by fewer conditions, more failing playthroughs, fewer passing
  ones, and then the bytes of their words. Examples of equal length go by line.
- A triple has to beat each of its pairs, even one that was dropped by rule 9. Rule 9 doesn't apply
  to an unset flag that's only listed as coming with another suspect.
- A passage, a flag and a check may share a name, and are still different events.
- An id is any word that doesn't begin with `#`, `@`, `+`, `!` or `=`, so it may begin with `~`. Ids
  needn't be unique, and each line is a playthrough of its own.
- Spaces, tabs and CRs separate words. The last line needs no line break.
- A log file that's overwritten, added to or cut short while it's read gets the message `it has
  changed since it was read`. One that's renamed, or has another renamed over it, is read to its end
  as it was. That goes by its size and time, so it can't be seen through a pipe, on standard input
  that was partly read already, or while the writer is pausing.
- A name or an id that isn't UTF-8, or has a control character, makes its line invalid. Only a
  line's first wrong word is named, and if that has one of rule 5's spaces, that's the reason given.
- The form of each `--without` event is checked before the log is read, and that it's in the log
  only afterwards, so an invalid line or an empty log is reported first. Only the first wrong event
  is named. One that's in the log but sets nothing aside is no error.
