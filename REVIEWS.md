# Reviews

## 2027-01-07, after going back was added (b983bcd)
No bug was found.

### What was tried
All of it was over HTTP, on the built program and Postgres.
- 2,400 random jobs on 300 random guides, with nested calls, missing tools, skips, backs and time
  limits, against a new model in exact fractions. Every step, `taken_back` and count agreed. So did
  21,735 estimates, but for the exact halves in item 7 below.
- Odd text, repeated and misspelled fields, names such as `back` and `null`, bad ids, turns and page
  marks, and sending a fetched document back.
- Another mechanic, an editor, an admin and a stranger on my job. A reused `Idempotency-Key`, and two
  admins who replace each other's token at once.
- 961 jobs that each went back, with their answers and outcomes sent several times at once to two
  copies of the server, one of which was killed ten times. The counts were exact.
- The largest guide with 37,620 counted branches (0.3 to 0.5 s a reply), a procedure that a full
  library calls (1.4 s to publish), and a small guide's job of a million turns, which was still shown
  and closed. Those counts and turns were stored directly.

### For the owner to decide
Each of these was seen. None goes against the detailed rules in a ticket or NOTES.md, but each could
hurt a mechanic.

1. **Going back can still give a check an instant timing.** Should a check that was shown before a
   `back` be timed only by `minutes` too? The ticket only does that for a check whose own result or
   skip was taken back, which is less than rule 12 promises.
   - `look` leads, by `wet` or `dry`, to the 2 minute check `swap`, which leads to a repair. Answer
     `wet`, spend 2 minutes on `swap`, and then send `back`, `dry` and `swap`'s result, with no
     `minutes`. Close the job as repaired. `swap` is counted with `timed_jobs` 1 and 0 seconds, where
     without the correction it has 120.
   - Its usual time falls from 2 minutes to 1 for everyone. A new job with a limit of 1 goes from
     `in_time_percent` 0 and a tow to 100 and no tow.
   - A stray Back does the same if it takes back the check's safety confirmation, after the work is
     done.
2. **Back can ask for a safety step in place of the check.** On `no-crank`, confirm `ignition-off`,
   answer `normal` and go back. It asks for `ignition-off`, and a second Back shows the same again. This
   is NOTES.md's second open question. It errs on the safe side.
3. **A late retry of a time limit replaces a newer one.** On `no-crank`, set 60, then 15, and let a
   copy of the first request arrive. The limit is 60 again, and the advice to tow is gone. Answers have
   turn numbers against this, and limits have nothing.

The rest follow from rules that you've already settled.

4. **Rounding each check can promise a repair that doesn't fit.** Ten checks in a row, each usually 1.4
   minutes, with a limit of 10, give `minutes_left` 14, `in_time_percent` 100 and no tow.
5. **An open job isn't told of a corrected guide.** An editor adds a missing safety step to a check. A
   job that's already open is then sent to that check without it, and with no warning.
6. **Some finished jobs teach the estimate nothing, or the wrong thing.** After 20 jobs were all towed
   at a guide's only check, with no answer, a new one still had 100%. An ending that had 9 tows, and was
   then republished under its name as a repair, had 10% and a tow.
7. **An exact half rounds either way.** Odds of 59 in 200 show as 30%, but 57 in 200 as 28%, and 12.5
   minutes left showed as 12. It touched 25 of the random estimates. It only changes the advice when
   the chance is exactly half a point under the threshold.
