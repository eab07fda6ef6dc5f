# Reviews

## 2027-01-07, after going back was added (b983bcd)
No bug was found.

### What was tried
All of it was over HTTP, on the built program and Postgres.
- 2,400 random jobs on 300 random guides, with nested calls, missing tools, skips, backs and time
  limits, against a new model in exact fractions. Every step, `taken_back` and count agreed. So did
  21,735 estimates, but for the exact halves in item 7 below.
- Odd text, repeated and misspelled fields, names such as `back` and `null`, bad ids, turns and page
  marks, and sending a fetched document back.
- Another mechanic, an editor, an admin and a stranger on my job. A reused `Idempotency-Key`, and two
  admins who replace each other's token at once.
- 961 jobs that each went back, with their answers and outcomes sent several times at once to two
  copies of the server, one of which was killed ten times. The counts were exact.
- The largest guide with 37,620 counted branches (0.3 to 0.5 s a reply), a procedure that a full
  library calls (1.4 s to publish), and a small guide's job of a million turns, which was still shown
  and closed. Those counts and turns were stored directly.

### For the owner to decide
Each of these was seen. None goes against the detailed rules in a ticket or NOTES.md, but each could
hurt a mechanic.

1. **Going back can still give a check an instant timing.** Should a check that was shown before a
   `back` be timed only by `minutes` too? The ticket only does that for a check whose own result or
   skip was taken back, which is less than rule 12 promises.
   - `look` leads, by `wet` or `dry`, to the 2 minute check `swap`, which leads to a repair. Answer
     `wet`, spend 2 minutes on `swap`, and then send `back`, `dry` and `swap`'s result, with no
     `minutes`. Close the job as repaired. `swap` is counted with `timed_jobs` 1 and 0 seconds, where
     without the correction it has 120.
   - Its usual time falls from 2 minutes to 1 for everyone. A new job with a limit of 1 goes from
     `in_time_percent` 0 and a tow to 100 and no tow.
   - A stray Back does the same if it takes back the check's safety confirmation, after the work is
     done.
2. **Back can ask for a safety step in place of the check.** On `no-crank`, confirm `ignition-off`,
   answer `normal` and go back. It asks for `ignition-off`, and a second Back shows the same again. This
   is NOTES.md's second open question. It errs on the safe side.
3. **A late retry of a time limit replaces a newer one.** On `no-crank`, set 60, then 15, and let a
   copy of the first request arrive. The limit is 60 again, and the advice to tow is gone. Answers have
   turn numbers against this, and limits have nothing.

The rest follow from rules that you've already settled.

4. **Rounding each check can promise a repair that doesn't fit.** Ten checks in a row, each usually 1.4
   minutes, with a limit of 10, give `minutes_left` 14, `in_time_percent` 100 and no tow.
5. **An open job isn't told of a corrected guide.** An editor adds a missing safety step to a check. A
   job that's already open is then sent to that check without it, and with no warning.
6. **Some finished jobs teach the estimate nothing, or the wrong thing.** After 20 jobs were all towed
   at a guide's only check, with no answer, a new one still had 100%. An ending that had 9 tows, and was
   then republished under its name as a repair, had 10% and a tow.
7. **An exact half rounds either way.** Odds of 59 in 200 show as 30%, but 57 in 200 as 28%, and 12.5
   minutes left showed as 12. It touched 25 of the random estimates. It only changes the advice when
   the chance is exactly half a point under the threshold.

## 2027-01-07, a second look at the same code (5692707)
No bug was found.

### What was tried
This looked where the review above didn't, again over HTTP on the built program and Postgres.
- 1,745 jobs by 30 mechanics on two copies, while an editor republished their procedure and database
  connections were cut 688 times, 284 of them just after a commit. With retries, no job, turn or
  version was lost or doubled, and the counts and seconds were exact.
- Upgrading from the real builds before time limits (272f293) and before going back (3df9181), running
  each beside this one, and rolling back. After an upgrade, old jobs read the same and went back to
  their start. Also a dump and a restore.
- Three shapes of full library (at most 1.4 s to publish), a million jobs, and 600,000 counts with stale
  statistics. The jobs and counts were stored directly. With 40 mechanics at once on a guide near the
  size limit, every request succeeded, in at most 5 s.
- Paging with the longest paths and an English collation, one name for a guide, a procedure and a safety
  step, a van changed in mid-check, a replaced token on the other copy, and `TOW_BELOW_PERCENT`'s edges.
- Gaps of about four hours and of 400 days, and a clock that went back. Long waits, here and below, were
  made by moving a job's `opened_at`.

### For the owner to decide
Each of these was seen, and none goes against a rule in NOTES.md. The seven above are still open.

8. **One editor can drop another's safety step without knowing.** Should a publish have to name the
   version that it changes? Two editors fetch a guide. One adds `ignition-off` to a check and publishes,
   and the other then publishes a new title. Both get 200, and new jobs go straight to that check.
9. **One forgotten job can turn everyone's advice to a tow.** Should a timing far from the usual one
   count in full? A guide with a limit of 20 has one 2 minute check, which ten jobs did in 2 minutes.
   An eleventh is answered after 239 minutes, with no `minutes`. New jobs go from 2 minutes and no tow
   to 22 minutes, `in_time_percent` 0 and a tow. Publishing it again doesn't help.
10. **A phone that was out of signal records wrong times.** Should an answer that comes within a second
    or so of the last be timed? Three 10 minute checks, sent together after 30 minutes with no `minutes`,
    are counted as 1,800, 0 and 0 seconds. A later job with a limit of 22, and 10 minutes used on the
    first check, is told 10 minutes left and 100%, though 20 minutes of work remain.
11. **A tow can be advised during a repair that's on time.** The only check takes 10 minutes, and the
    limit is 15. Fetch the job 6 minutes in, and it has gone from 100% to 0 and a tow, since the current
    check is charged in full.
12. **Replacing an admin's token may not shut them out.** An admin adds a second admin and keeps its
    token, which still publishes after their own is replaced. No route lists accounts, to find it by.
    Restoring a backup also brings back any token that was replaced since.
13. **An older build starts on today's database.** src/database.stet says that a rollback is stopped.
    Stet's guide says so of `out/deploy back` alone, and both builds above served when started directly.
    They gave 500 for showing, answering or closing a job that had gone back, until this build returned.
    272f293 also ignored a job's limit: on `no-crank` with 15, it advised no tow where this build does.

The delay from many publishes that NOTES.md names is small: 60 at once, into a full library, held a
mechanic's request up for at most 5.3 s, and failed none.
