# Roadside Diagnosis Guide

Beside a stalled car, a motoring club's mechanic has to decide whether to keep testing or to call a
tow. This HTTP service helps them. Editors publish branching guides, which can call shared procedures.
A mechanic opens a job on a guide, and answers one step at a time. Each reply gives the next step, the
expected minutes left, the chance of a roadside repair and whether to call a tow. Those figures come
from finished jobs, the tools in the mechanic's van and any time limit.

This page goes through one job, lists the routes, and says what's proved and what's only tested.
NOTES.md has the rules that must always hold, and the finer ones.

## A first job
You need Stet, Postgres 14 or later, and curl 7.82 or later. Run the commands in this section in order,
in one Bash shell, at the top of a new checkout.

### Start the service
This starts it on a development database, and waits until it's up.

```sh
export ADMIN_TOKEN=$(openssl rand -hex 16)
stet run < /dev/null > server.log 2>&1 &
SERVER=$!
until curl -s 127.0.0.1:8080/healthz; do sleep 1; done
```

As the admin, publish the documents in examples/, add a van, and give the mechanic Ann a token.

```sh
api() { curl -s -H "Authorization: Bearer $1" -X "$2" "127.0.0.1:8080$3" ${4:+--json "$4"}; echo; }
api $ADMIN_TOKEN PUT /safety-steps/ignition-off @examples/ignition-off.json
api $ADMIN_TOKEN PUT /procedures/battery @examples/battery.json
api $ADMIN_TOKEN PUT /guides/no-crank @examples/no-crank.json
api $ADMIN_TOKEN POST /vans '{"name": "Van 7", "tools": ["multimeter", "jump-pack", "spanners"]}'
api $ADMIN_TOKEN POST /accounts '{"name": "Ann", "role": "mechanic"}'
ANN=$(api $ADMIN_TOKEN POST /accounts/2/token | cut -d'"' -f4)
```

### Open a job and answer
Ann opens a job, confirms that the ignition is off, and finds that the battery's voltage is normal. The
number at the end of an answer's path is its *turn*, which the reply before it gives.

```sh
api $ANN POST /jobs '{"guide": "no-crank", "van_id": 1}'
api $ANN PUT /jobs/1/answers/1 '{"answer": {"safety": "ignition-off"}, "minutes": 1}'
api $ANN PUT /jobs/1/answers/2 '{"answer": {"result": "normal"}, "minutes": 4}'
```

Each reply is the job as it then is. The last one ends with:

    "next": {"type": "check", "turn": 3, "step": "starter",
             "text": "Tighten the starter's cables, and crank the engine.",
             "tools": ["spanners"], "results": ["starts", "silent"], "can_skip": false},
    "estimate": {"repair_percent": 50, "minutes_left": 15, "recommend_tow": false}

| If `next.type` is | The mechanic | And answers |
|-|-|-|
| `safety` | Does the safety step | `{"safety": NAME}` |
| `check` | Does the check | `{"result": NAME}`, or `"skip"` if `can_skip` |
| `missing_tools` | Hasn't the `tools` for it | `"skip"` if `can_skip`, and otherwise records the outcome |
| `end` | Has got to the end of the guide | Nothing, and records the outcome |

### Set a time limit
A job may have a `time_limit` of 1 to 240 whole minutes, counted from its opening. It takes its guide's
as it opens, unless `POST /jobs` has one, and its mechanic can change it while it's open. Ann can only
spare 19 minutes.

```sh
api $ANN PUT /jobs/1/time-limit '{"minutes": 19}'
```

She has used 5 of them and the next check takes 15, so she's now advised to call a tow.

    "estimate": {"repair_percent": 50, "minutes_left": 15, "minutes_used": 5, "in_time_percent": 0,
                 "recommend_tow": true, "limit_needed": 20}

`in_time_percent` is the *chance in time*, which is that of a repair by a way that fits in the time
left. With a limit, the advice to tow goes by that chance. `limit_needed` is the smallest limit that
would lift the advice, if there is one. A limit is only advice. It never changes the next step,
`repair_percent` or `minutes_left`, and never refuses an answer.

### Go back
Ann carries on, and taps `silent` by mistake. She takes that back.

```sh
api $ANN PUT /jobs/1/answers/3 '{"answer": {"result": "silent"}}'
api $ANN PUT /jobs/1/answers/4 '{"answer": "back"}'
```

A result, a skip or a confirmation *stands* until it's taken back. At any step of an open job, even an
ending, the answer `"back"` takes back the latest one that stands, and returns to its step. It uses up
a turn, takes no `minutes` and can't itself be taken back. If no answer stands, it gets 409
`nothing_to_take_back`. The job's list of answers keeps every turn, and marks those that were taken
back with `"taken_back": true`.

Ann is at `starter` again. That check undid the safety step, and going back never makes one done, so
she's first asked to switch the ignition off.

### Finish the job
She does so, gives the right result, and closes the job. An editor can then see it counted on each
branch that it took.

```sh
api $ANN PUT /jobs/1/answers/5 '{"answer": {"safety": "ignition-off"}}'
api $ANN PUT /jobs/1/answers/6 '{"answer": {"result": "starts"}, "minutes": 12}'
api $ANN PUT /jobs/1/outcome '{"outcome": "repaired"}'
api $ADMIN_TOKEN GET /guides/no-crank/branches
```

### Change the guide
To change a guide, a procedure or a safety step, fetch it, and send it back with `?replaces=N`, where N
is the reply's `Document-Version` header. Here that's 1.

```sh
GUIDE=$(api $ADMIN_TOKEN GET /guides/no-crank | sed 's/Tighten/Clean and tighten/')
api $ADMIN_TOKEN PUT '/guides/no-crank?replaces=1' "$GUIDE"
```

A new name takes no `replaces`. If N isn't the latest version, or is missing, the publish gets 409
`stale_version`, ahead of any 422, and saves nothing. Fetch the document again and redo the change. A
repeat of a publish that was saved is stale too, unless it has its `Idempotency-Key`.

When you've finished, stop the service.

```sh
kill $SERVER
```

## Running it for a club
`stet release` writes the program to out/. It needs `ADMIN_TOKEN`, and runs on the Postgres that
`DATABASE_URL` names. `HOST` and `PORT` say where it listens, and `HOSTS` lists its public names. It
recommends a tow when the chance is under `TOW_BELOW_PERCENT`, which is 30 unless you set it.

- An admin can issue a token for any mechanic, and so act as them.
- Nothing lists or disables accounts. To shut someone out, an admin replaces their token. Replacing an
  admin's token doesn't end the tokens that they issued, and restoring a backup brings back replaced ones.
- An older build that's started directly on today's database still serves. It gives 500 on a job that
  has gone back, and may ignore a job's limit.

## How answers are timed
A check's usual time is learned from finished jobs. Any `minutes` that come with an answer always count.
Without them, the clock can only guess, by the answer's *gap*. That's the whole seconds since the turn
before, or else since the opening. The clock doesn't time:
- A `back`, or any answer whose gap is over four hours, or is negative because the clock was set back.
- A result or skip whose gap is over three times the check's minutes plus 10 minutes. Those are the
  editor's minutes, in the job's own version.
- A result or skip whose gap is under 5 seconds.
- A job's result or skip at a check that a `back` was sent at or returned to, its safety steps included.
  Each place that calls a procedure is judged by itself.

Such an answer is still accepted and counted on its branch. The first of several answers that are sent
together can still be timed too long, since its gap has the work of them all.

## How steps are charged against a limit
For `in_time_percent` and `limit_needed`, the check or safety step that's shown is charged its whole
minutes, less what `minutes_used` has grown by since the latest turn, or else since the opening. It's
charged at least 1 minute until it's answered, unless it takes none. Later steps are charged in full.
The clock can't know when work on a step began. So any wait since the latest turn, even for a missing
tool, counts as work on the step that's shown, and can make the chance in time too high.

Each check's usual time is rounded to the nearest minute first, with halves rounded up. So ten checks
of 1.4 minutes fit in a limit of 10.

## Routes
Send a token as `Authorization: Bearer`. An admin may also do what an editor does. A list takes
`?limit=`, and `?after=` with the `next` of its last page. A `POST` may have an `Idempotency-Key`,
and an answer, a time limit or an outcome is safe to send again as it is. But the last time limit to
arrive wins, even if it's a late copy of an earlier one.

| Who | Route | What it does |
|-|-|-|
| Admin | `POST /accounts` | Adds a `mechanic`, an `editor` or an `admin` |
| Admin | `POST /accounts/:id/token` | Gives them a new token, and ends their last. Account 1's is `ADMIN_TOKEN`, so it gets 409 |
| Admin | `POST /vans`, `PUT /vans/:id/tools` | Adds a van, or replaces its `tools` |
| Anyone signed in | `GET /vans`, `GET /guides` | Lists them |
| Editor | `PUT /guides/:name`, `/procedures/:name`, `/safety-steps/:name` | Publishes a new name, or with `?replaces=` a new version |
| Editor | `GET` on those three | Shows the latest, or `?version=`, with a `Document-Version` header |
| Editor | `GET /procedures`, `GET /safety-steps` | Lists them |
| Editor | `GET /guides/:name/branches` | Shows how many jobs took each branch, and their time |
| Mechanic | `POST /jobs`, `GET /jobs`, `GET /jobs/:id` | Opens, lists (`?status=`) and shows their jobs |
| Mechanic | `PUT /jobs/:id/answers/:turn`, `GET /jobs/:id/answers` | Records an answer or takes one back, or lists them |
| Mechanic | `PUT /jobs/:id/time-limit`, and `DELETE` there | Sets an open job's limit to `minutes`, or leaves it with none |
| Mechanic | `PUT /jobs/:id/outcome` | Closes a job as `repaired`, `towed` or `canceled` |
| Anyone | `GET /healthz` | Says that it's up |

## Writing a guide
A guide or a procedure has a `title`, its `steps` by name, and the one to `start` at, as in
examples/. A guide may also have a `time_limit`. A safety step has a `text`, its `minutes` and any
`tools`. Publish what's used before what uses it. A flaw gets 422, with a `code`, and the `chart` and
`step` that it's in.

| A step's `type` | Its fields |
|-|-|
| `check` | `text`, `minutes`, and `results`, which gives the next step for each. It may list `tools`, the `safety` steps that it needs and those that it `undoes`, and name a step to go to `if_skipped` |
| `call` | `procedure`, and `results`, which gives the next step for each of its returns |
| `return` | None. It's only in a procedure, and its name is the result |
| `end` | `text`, and the expected `outcome`, `repaired` or `towed`. It's only in a guide |

## What's proved, and what's tested
In short, these are proved for every guide and any answers:
- A check is never shown before its safety steps are done, and a procedure returns to its caller.
- Closing a job counts each result and skip that stands once, and none that was taken back.
- Each answer is timed as this page says, and one `back` takes back one answer.
- If every way to a repair needs a tool that the van lacks, a tow is recommended.
- A higher time limit never lowers the chance in time.

The estimate's figures, signing in and roles, the SQL and the JSON, and what happens when requests race
or fail are only tested. That a guide leaves nobody stuck, and that a publish replaces the version that
it names, are checked on every call.

### Rule by rule
The numbers are those of the rules in NOTES.md. A job's *book* is its guide, with the procedures and
safety steps that it uses, as they were when the job opened.

Each proof starts from the rows that a request reads, and stops at the values that it writes or replies
with. So for every rule, these are only tested:
- The SQL, the JSON and the spelling of a step's path, such as `first-test/voltage`.
- That the database's locks make requests take turns. Tests race them, and retry them through failures.
- That a route accepts a good request. The proofs say what it may save and show when it does.

**1. Safety steps come first.** These are proved from a job's book and saved answers
(src/transcripts.stet):
- A check is shown, and its result is saved, only if each of its safety steps was confirmed and no
  later answer undid it.
- Until then, the first safety step that's due is shown, in the editor's words. If the van lacks tools
  for the check or its safety steps, just those tools are shown instead.
- Going back never makes a safety step done. It undoes a confirmation that it takes back. If it leaves
  a check whose safety steps were done, it undoes that check's `undoes` too, in case it was begun.

The database refuses to delete a job, to change, delete or leave out an answer, or to add one to a
closed job. That the answers are read in order, with no gap, is checked on every request.

**2. A procedure returns to its caller.** It's proved (src/positions.stet) that after any answers, a
job is where the editor's links, calls and returns lead. A return goes to the step that the latest
open call names for it, and no job gets to an ending with a call still open. A `back` returns to the
step that its answer was for, with the calls that were open then.

**3. A finished job counts exactly once.** These are proved (`close_job` in src/jobs/lifecycle.stet):
- Closing an open job adds it to its own guide's counts once, unless it's canceled. A repeat adds
  nothing, and nor does any other route.
- It counts once on each result and skip that stands, with that answer's time, and on its ending if
  it's at one. It counts nowhere else.
- Each answer is saved under the step that it was for, and a `back` under the one that it returned to.
- An answer that's acknowledged is saved with any `minutes` that came with it. Rule 13 has the rest.

It's also proved that neither an answer that was taken back nor its time is counted
(src/transcripts.stet, src/entries.stet, src/jobs/):
- A job counts just the answers that stand, and is at the check or ending that those alone lead to.
- An answer that was taken back never stands again.
- A `back` is saved with no timing. A second result or skip at a check has one only if it has `minutes`.

That a taken-back answer's time leaves `minutes_used`, and the list's `taken_back`, are only tested.

The database lets a job close only once, and a count only grow, by one job at a time. It doesn't
compare the counts with the jobs. That they stay exact is tested, through retries, crashes, races and
two real copies of the server.

**4. An open job keeps its guide.** It's proved that a job's book is always loaded by the versions
that are saved with the job. The database refuses to change that list, to change or delete a published
version, or to rename what's published. Choosing those versions and loading them are only tested,
including while an editor publishes.

**5. No guide leaves anyone stuck.** That every link leads to a step that's nearer the end is checked
on every call that publishes a guide or a procedure, or loads a job's book (src/surveys.stet). These
are proved of any book that passes:
- Finding a job's first step, taking an answer and finding the next step never crash or loop.
- Any answer that a step offers is allowed there, and each result or skip brings the end nearer.

That a good guide passes, that a bad one gets the right flaw, and the size limits are only tested, as
is that the estimate never crashes.

**6. The estimate never counts on a missing tool.** These are proved (src/estimates.stet,
src/advice.stet):
- The advice in a job's reply comes from weighing that job, with its own van's tools and the counts
  that were read for its own guide.
- A check that the van has no tools for adds no time, and the estimate only goes on by its `if_skipped`.
- If every way to a repair needs such a check, the reply gives a chance of 0 and recommends a tow.
- A tow is recommended exactly when the chance that's shown is under the threshold. With a limit,
  that's the chance in time. That the threshold is `TOW_BELOW_PERCENT` is only tested.

An estimate that was always 0 would meet those claims. The figures themselves, their rounding and
which counts are read are only tested, against a plain model on random guides and on random days of
the whole service.

**7. Jobs are private, and only editors publish.** The compiler checks which functions may write, and
that a job's rows are only reached as a mechanic's own. The database keeps a job with its mechanic.
Signing in and roles are only tested. So is that no route lets another mechanic change a job, or tell
what was answered in one that isn't finished.

It's proved (src/main.stet) that only the two `time-limit` routes change a job's limit, and only while
it's open. The database refuses any change to a closed job. That a guide's limit is copied once, from
the job's own version, and that publishing leaves it alone, are only tested.

**8. A replaced token saves nothing.** It's proved (src/main.stet) that every write follows a check of
the caller's token, `hold_token`, in the same transaction. That this check refuses a replaced token is
only tested, by replacing it while a write waits.

**9. The chance in time only counts on work that fits.** This is mostly only tested: what each check
and safety step is charged, which ways then fit, and the minutes used. Tests on random guides compare
it with a plain model that lists each way. It's proved (src/jobs/replies.stet, src/advice.stet) that
the time left that it goes by is the job's own limit, less the `minutes_used` that are shown. What's
taken off the step that's shown is their growth since the latest turn, short of that step's last
minute.

**10. More time never lowers that chance.** These are proved (src/chances.stet, src/advice.stet) for
the same answers, van and counts, and through all rounding:
- A higher limit never shows a lower chance in time, or brings on a tow.
- With the same limit, the chance in time never rises as `minutes_used` grows. It stays the same while
  the growth since the latest turn is under the shown step's minutes.
- The chance in time is never above the chance of a repair.
- Another limit lifts the advice to tow exactly if it's at least `limit_needed`. If that's left out,
  none does.

That the two chances are equal when every way fits is only tested, to the last bit. Working out the
shown step's minutes, `minutes_used` and the latest turn's time is only tested too, on random days with
waits.

**11. One tap takes back one answer at most.** It's proved (src/transcripts.stet,
src/jobs/answering.stet) that a `back` takes back the latest answer that stands, and no other. It's
only saved as the job's next turn, and sending it again with the same turn number saves nothing. The
database keeps one answer for each turn.

**12. A publish only replaces the version that it names.** This is checked on every publish: it only
succeeds if the version that the database gives it is the one after `replaces`, or 1 if there's none
(src/library.stet). That a refused one saves nothing, that just one of several at once gets through, and
`Document-Version` are only tested.

**13. Only my minutes or an accepted gap become a check's timing.** It's proved (src/timings.stet,
src/jobs/answering.stet) that an answer is saved with the `minutes` that came with it. If none did,
it's saved with its gap exactly when the rules in "How answers are timed" accept that, and otherwise
with no timing.

### The database, and the largest guide
The database's rules are checked at each commit, whoever sends it, and refuse a truncate too. They
don't bind someone who can alter a table. The largest guide that the limits allow is tested, at its
first turn and its last, by a script that needs `psql`. An answer on it takes 0.2 to 0.7 s, with a
limit of 240 or with none, which was measured by hand. Going back lets a job have any number of turns,
and each request reads them all. The script also takes the longest job back to its start and through
again, which is 122,661 turns, and an answer then takes about 1 s.

### Where the tests are
A module's own tests are beside it in src/. src/scenes/ tests the whole server, in a file for each
subject. src/random_jobs.tests and src/random_days.tests compare the program with the plain model in
src/model.tests and src/model_jobs.tests. The scripts in test/ run the built program.
