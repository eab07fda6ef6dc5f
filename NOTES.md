# Notes

## Rules that must always hold
1. I'm never sent to a check before its safety steps are done.
2. A shared procedure always brings me back to the place that called it.
3. A finished job counts exactly once on each branch that it took and didn't take back, and on no other.
   An answer that I took back never moves anyone's odds or usual times.
4. My open job keeps the guide, procedures and safety steps that it began with, whatever the editors
   publish.
5. No guide leaves me stuck: every result leads somewhere, and every way comes to an end.
6. The estimate never counts on a check that my van has no tools for.
7. Only editors change a guide. Nobody records on my job or changes its limit without a token of mine,
   not even by publishing a guide.
8. Once a token has been replaced, nothing more is saved with it.
9. The chance in time never counts on work that, at the usual times, doesn't fit in the time that I
   have left, safety steps included. Of the step that I'm shown, that's the part that's still to do.
   Any wait since my latest turn, even for a missing tool, counts as work on that step, and can make
   the chance in time too high.
10. More time never lowers that chance. The clock alone never raises it, nor lowers it while the step
    that I'm shown has a minute or more of its rounded usual time left. It's never above the chance of
    a repair, and equals it when every way fits.
11. One tap on Back takes back one answer at most, however often or late my phone sends it.
12. A publish never replaces a version other than the one that its editor named.
13. Only `minutes` that I gave, or a gap that README.md's rules accept, becomes a check's timing.

## Other rules
These are the ones that neither SPEC.md nor README.md gives.

Estimates
- A result's odds are its jobs plus one, out of the same total for all of the check's results. So a
  new check's results are equally likely, and a new guide's advice rests on no evidence.
- A check's time is the mean of its results' timings, with the editor's minutes as one of them. A safety
  step always takes the editor's minutes, and is only charged where it isn't already done.
- A timing is settled as its answer is saved, so one from an older build counts even if it's outside
  today's bounds.
- At an ending that expects a repair, the chance is the share of jobs there that were repaired, with
  the editor's word as one more. At one that expects a tow it's 0, whatever past jobs did.
- If the van lacks a tool for a check or its safety steps, and there's no way round, that branch counts
  as a tow.
- The minutes left run until the guide ends either way, and leave out the tow.
- An open job's estimate uses the latest counts, and the van's tools as they are now.
- An exact half may round either way in a percentage or `minutes_left`.

Time limits
- A procedure can't have a limit.
- `null` isn't a way to say "no limit", and gets 400. On a closed job, even a bad limit gets 409.
- The minutes used are the clock's since the opening, or the total of the answers' times if that's
  more, rounded down. An answer that has no timing, or was taken back, adds nothing to that total.
- The time left is never under 0. A way that takes exactly that long fits, so a job that's at an ending
  keeps its chance, however late it is.
- The chance in time has the same ways, odds and endings as the chance of a repair. No check is skipped
  to save time.
- Each of a check's safety steps is charged too, unless it would be done on every way from the current
  step to that check, whether they fit or not. Each place that calls a procedure is judged by itself.
- While missing tools are shown, no step is under way, so every step is charged in full.

Jobs
- A mechanic may use any van, and may close a job at any step.
- Jobs are numbered across the club, so a mechanic can tell how many the others have opened.
- A turn can't be changed, so sending it another answer or other `minutes` gets 409.
- Any check with a way round may be skipped.
- An answer isn't refused for a missing tool, since the mechanic may have borrowed one.
- A mechanic isn't told if their open job's guide, procedures or safety steps have been corrected.

Safety steps
- They're confirmed one at a time, in the check's order, and only when they're asked for.
- Time doesn't undo one. A check that lists it under `undoes` does, even if that's skipped, in case the
  mechanic had begun.
- A confirmation still stands after a check has undone its safety step. So going back over it takes a
  tap, though that safety step may be the one that's already shown.

Counts
- A branch is a check's result, a skip or an ending's outcome. A call's results have no counts of
  their own, and a skip's count doesn't move the odds.
- The outcome of a job that isn't at an ending when it's closed doesn't count, so such a tow teaches the
  estimate nothing.
- Counts go by the names of the guide, the calls, the step and the result. So each place that calls a
  procedure has its own, a new guide learns nothing from the others, and a new version keeps them. An
  editor who changes what a step means should rename it.
- Counts are never rebuilt from jobs, so correcting one takes a migration.

Publishing
- A guide can't loop. "Try again" is written as a second check.
- A new version of a procedure or a safety step applies to every new job at once. It's refused if it
  would break a caller. To give a procedure a new result, add that to its callers first.
- A `replaces` that's empty, or too large for 64 bits, gets 400. A 400 or a 413 comes ahead of
  `stale_version`, and `library_full` after it.

Limits
- A name is 1 to 40 lower-case letters, digits and hyphens. A title has up to 100 characters, and a
  step's text 1,000. A step takes up to 240 minutes, and each of its lists has up to 20 items.
- A guide or a procedure has up to 500 steps, and 2,000 with each call written out. Calls nest up to
  8 deep. It takes up to 1 MiB, both as it's sent and as it's stored, with its empty lists written out.
- The library has up to 2,000 guides, 2,000 procedures and 200 safety steps, whose latest versions
  come to at most 32 MB. A van has up to 500 tools.
- Callers have no quotas, so jobs, turns and versions can pile up, and many publishes at once delay
  mechanics.
