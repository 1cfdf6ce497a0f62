# Notes

## Open questions
SPEC.md is a brief, so these were decided without the owner.

- **Can something that didn't happen be a suspect,** such as a flag that was never set? We say no.
  A failing playthrough only counts up to its failure, so "never reached the epilogue" would be
  blamed for every bug. For the same reason of counting only what happened, a flag that was set
  stays set. To make a suspect of clearing one, log that as its own flag, such as `+lantern=off`.
- **Does a playthrough pass a check that it never reached?** We say yes, since the log only lists
  failures. So the passage that holds the check is often one of an explanation's conditions.
- **Should a comma in a name be refused?** We say no, since one event is enough and the log's form
  stands. So `r1 @start,+ring,!bug`, with a space after its id alone, is one oddly named passage,
  and such a log still gets "0 bugs".

## Rules that must always hold
1. Every passing and failing count is exactly what I'd get by reading the log line by line.
2. Nothing that happened only after a failure is blamed for it.
3. An explanation has no needless condition: leaving out any of them gives a lower score.
4. The example fails the check, and meets every condition of its explanation before it does.
5. No shorter recorded playthrough would do as the example.
6. A log that can't be read in full gives an error, and never a report on part of it.
7. No pair that has a suspect from either of the beam's two lists, and beats both of its parts, is
   passed over for a weaker one.
8. A log that has a playthrough with no events never gets a report, wherever that line is.

## Other rules
The owner has decided these:
- A lone condition needn't outscore having none, so rule 3 is about pairs and triples. A lone one is
  listed if it makes the failure likelier, even where "every playthrough" would score higher.
- Names won't carry seeds, times or ids, so time may grow with the bugs times the distinct names.
- A log is only read once it's finished, so it needs no closing line.
- The log's form stands, as README.md gives it. A choice is known by the passage that it leads to or
  the flag that it sets.
- "Shortest" counts the passages of the whole recorded playthrough, and not only those before the
  failure.

These are ours:
- Bugs are listed with the commonest first, and ties by name.
- Explanations with equal scores go by fewer conditions, more failing playthroughs, fewer passing
  ones, and then the bytes of their words. Examples of equal length go by line.
- Among events that count in exactly the same playthroughs, the explanation names the first flag by
  name, or else the first passage.
- A passage, a flag and a check may share a name, and are still different events.
- An id is any word that doesn't begin with `#` or an event's sign. Ids needn't be unique, and each
  line is a playthrough of its own.
- Spaces, tabs and CRs separate words. A byte-order mark is skipped at the start of any line, so
  logs can be joined with `cat`. The last line needs no line break.
- A log file that's overwritten, added to or cut short while it's read is an error, with exit code
  2. One that's renamed, or has another renamed over it, is read to its end as it was. That goes by
  its size and time, so it can't be seen through a pipe, on standard input that was partly read
  already, or while the writer is pausing.
- A name or an id that isn't UTF-8, or has a control character, makes its line invalid.
