# Notes

## Open questions
SPEC.md is silent on these. Each has the answer that the program gives today.

- **When does success "look unlikely"?** Under 30%, unless the club sets another figure.
- **Does a shared procedure have the same odds wherever it's called?** No. A battery is flat more
  often in a car that won't crank than in one that has stalled, so each place that calls a procedure
  has its own counts. The price is that a new guide learns nothing from the others.
- **Does a safety step stay done?** Until a check that lists it under `undoes`, as cranking the engine
  undoes "ignition off". The service can't tell if an editor forgets to list one. Time doesn't undo
  it, so a job that's picked up three days later goes straight to its check. It could expire instead.
- **May a guide loop?** No, so every job ends. "Try again" is written as a second check.
- **Does an open job get a corrected safety step?** No. It keeps its original guide, with the
  procedures and the safety steps as they were.
- **Does the outcome of a job that's closed before an ending count?** No, only its answers do. After 20
  jobs were towed at a check without answering it, the chance there is still 50%. Counting them would
  show that mechanics give up, but advice to tow would then feed on itself.
- **Can a mechanic use a borrowed tool?** Hardly. Answers are accepted, but the check and its safety
  steps aren't shown until an admin adds the tool to the van. A job could have tools of its own.
- **May an admin act as a mechanic?** In effect, since they can issue a token for any account. That's
  the exception to rule 7. Nothing lists or disables accounts, so to shut someone out, an admin has to
  know their id and replace their token.
- **Should callers have quotas?** They have none, so jobs and versions can pile up without limit. If
  an editor sends 60 publishes at once that each vet a full library, mechanics wait up to 5 s.

## Rules that must always hold
1. I'm never sent to a check before its safety steps are done.
2. A shared procedure always brings me back to the place that called it.
3. A finished job counts exactly once on each branch that it took, and on no other.
4. My open job keeps the guide that it began with, whatever the editors publish.
5. No guide leaves me stuck: every result leads somewhere, and every way comes to an end.
6. The estimate never counts on a check that my van has no tools for.
7. Nobody else records on my job, and only editors change a guide.
8. Once a token has been replaced, nothing more is saved with it.

## Other rules
Estimates
- A result's odds are its jobs plus one, out of the same total for all of the check's results. So a
  new check's results are equally likely, and a new guide's advice rests on no evidence.
- A check's time is the mean of its timings, with the editor's minutes as one of them. A safety step
  always takes the editor's minutes, and is only charged where it isn't already done.
- An answer is timed from the one before, unless the mechanic gives `minutes`. A gap of over four
  hours isn't used as a timing.
- At an ending that expects a repair, the chance is the share of jobs there that were repaired, with
  the editor's word as one more. At one that expects a tow it's 0, whatever past jobs did.
- A check needs the tools of its safety steps too. If the van lacks one, the estimate takes the way
  round, or counts that branch as a tow if there's none.
- The minutes left run until the guide ends either way, and leave out the tow.
- An open job's estimate uses the latest counts, and the van's tools as they are now.

Jobs
- A mechanic may use any van, and may close a job at any step. It then counts as far as it got.
- Jobs are numbered across the club, so a mechanic can tell how many the others have opened.
- A branch is a check's result, a skip or an ending's outcome. A call's results have no counts of
  their own.
- A canceled job isn't finished, and counts for nothing.
- An answer can't be taken back, and nor can its `minutes`, so sending other ones gets 409. After a
  wrong one, cancel the job and open another.
- Any check with a way round may be skipped. A skip is counted apart and doesn't move the odds. It
  undoes the check's `undoes` too, in case the mechanic had begun.
- Safety steps are confirmed one at a time, in the check's order, and only when they're asked for.
- An answer isn't refused for a missing tool, since the mechanic may have borrowed one.

Publishing
- A new version of a procedure or a safety step applies to every new job at once. It's refused if it
  would break a caller. To give a procedure a new result, add that to its callers first.
- Counts go by the names of the guide, the calls, the step and the result, so they carry over to a
  new version. An editor who changes what a step means should rename it.
- The last editor to publish wins. Every version is kept, and nothing can be deleted.

Limits
- A name is 1 to 40 lower-case letters, digits and hyphens. A title has up to 100 characters, and a
  step's text 1,000. A step takes up to 240 minutes, and each of its lists has up to 20 items.
- A guide or a procedure has up to 500 steps, and 2,000 with each call written out. Calls nest up to
  8 deep. It takes up to 1 MiB, both as it's sent and as it's stored, with its empty lists written out.
- The library has up to 2,000 guides, 2,000 procedures and 200 safety steps, whose latest versions
  come to at most 32 MB. A van has up to 500 tools.
