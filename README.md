# Roadside Diagnosis Guide

An HTTP service on Postgres for a motoring club. Editors publish branching guides that call shared
procedures. A mechanic opens a job and answers one step at a time. Each reply has the next step, the
expected minutes left, the chance of a roadside repair and whether to call a tow, worked out from
finished jobs and the tools in that van. NOTES.md has the open questions and the finer rules.

## Running it
Postgres 14 or later has to be installed.

    export ADMIN_TOKEN=$(openssl rand -hex 16)
    stet run        # serves http://127.0.0.1:8080, on a development database
    stet release    # writes the program to out/, to run on the Postgres that DATABASE_URL names

`HOST` and `PORT` say where it listens, and `HOSTS` lists its public names. A tow is recommended when
the chance of a repair is under `TOW_BELOW_PERCENT`, which is 30 unless you set it.

## A first job
In another shell with the same `ADMIN_TOKEN`, publish the examples, and add a van and a mechanic:

    api() { curl -s -H "Authorization: Bearer $1" -X "$2" "127.0.0.1:8080$3" ${4:+--json "$4"}; echo; }
    api $ADMIN_TOKEN PUT /safety-steps/ignition-off @examples/ignition-off.json
    api $ADMIN_TOKEN PUT /procedures/battery @examples/battery.json
    api $ADMIN_TOKEN PUT /guides/no-crank @examples/no-crank.json
    api $ADMIN_TOKEN POST /vans '{"name": "Van 7", "tools": ["multimeter", "jump-pack", "spanners"]}'
    api $ADMIN_TOKEN POST /accounts '{"name": "Ann", "role": "mechanic"}'
    ANN=$(api $ADMIN_TOKEN POST /accounts/2/token | cut -d'"' -f4)

Ann then works through the guide:

    api $ANN POST /jobs '{"guide": "no-crank", "van_id": 1}'
    api $ANN PUT /jobs/1/answers/1 '{"answer": {"safety": "ignition-off"}}'
    api $ANN PUT /jobs/1/answers/2 '{"answer": {"result": "normal"}, "minutes": 4}'
    api $ANN PUT /jobs/1/answers/3 '{"answer": {"result": "starts"}}'
    api $ANN PUT /jobs/1/outcome '{"outcome": "repaired"}'

Each reply is the job. After her second answer, it ends with:

    "next": {"type": "check", "turn": 3, "step": "starter",
             "text": "Tighten the starter's cables, and crank the engine.",
             "tools": ["spanners"], "results": ["starts", "silent"], "can_skip": false},
    "estimate": {"repair_percent": 50, "minutes_left": 15, "recommend_tow": false}

| If `next.type` is | The mechanic | And answers |
|-|-|-|
| `safety` | Does the safety step | `{"safety": NAME}` |
| `check` | Does the check | `{"result": NAME}`, or `"skip"` if `can_skip` |
| `missing_tools` | Hasn't the `tools` for it | `"skip"` if `can_skip`, and otherwise records the outcome |
| `end` | Has got to the end of the guide | Nothing, and records the outcome |

## Routes
Send a token as `Authorization: Bearer`. An admin may also do what an editor does. A list takes
`?limit=`, and `?after=` with the `next` of its last page. A `POST` may have an `Idempotency-Key`,
and an answer or an outcome is safe to send again as it is.

| Who | Route | What it does |
|-|-|-|
| Admin | `POST /accounts` | Adds a `mechanic`, an `editor` or an `admin` |
| Admin | `POST /accounts/:id/token` | Gives them a new token, and ends their last |
| Admin | `POST /vans`, `PUT /vans/:id/tools` | Adds a van, or replaces its `tools` |
| Anyone signed in | `GET /vans`, `GET /guides` | Lists them |
| Editor | `PUT /guides/:name`, `/procedures/:name`, `/safety-steps/:name` | Publishes a new version |
| Editor | `GET` on those three | Shows the latest, or `?version=` |
| Editor | `GET /procedures`, `GET /safety-steps` | Lists them |
| Editor | `GET /guides/:name/branches` | Shows how many jobs took each branch, and their time |
| Mechanic | `POST /jobs`, `GET /jobs`, `GET /jobs/:id` | Opens, lists (`?status=`) and shows their jobs |
| Mechanic | `PUT /jobs/:id/answers/:turn`, `GET /jobs/:id/answers` | Records an answer, or lists them |
| Mechanic | `PUT /jobs/:id/outcome` | Closes a job as `repaired`, `towed` or `canceled` |
| Anyone | `GET /healthz` | Says that it's up |

## Writing a guide
A guide or a procedure has a `title`, its `steps` by name, and the one to `start` at, as in
examples/. A safety step has a `text`, its `minutes` and any `tools`. Publish what's used before what
uses it. A flaw gets 422, with a `code`, and the `chart` and `step` that it's in.

| A step's `type` | Its fields |
|-|-|
| `check` | `text`, `minutes`, and `results`, which gives the next step for each. It may list `tools`, the `safety` steps that it needs and those that it `undoes`, and name a step to go to `if_skipped` |
| `call` | `procedure`, and `results`, which gives the next step for each of its returns |
| `return` | None. It's only in a procedure, and its name is the result |
| `end` | `text`, and the expected `outcome`, `repaired` or `towed`. It's only in a guide |

## What's proved, and what's tested
**Proved,** of the functions that make these decisions:
- A check is shown, and its result is accepted, only when all its safety steps count as done. One
  only counts as done once the mechanic confirms it, and stops counting after a check that undoes it
  (src/walks.stet).
- A return goes to the step that the latest open call names for it. A job is only ever in the
  procedure that this call asked for, or in the guide if no call is open (src/cursors.stet).
- A job's tally has each branch that it took exactly once, and no other (src/branches.stet). Closing
  a job adds to the counts at most once, and only after locking it and finding it open (src/jobs.stet).

Saving and replaying a job's answers, which step a check's result leads to, finding the ending that a
job got to, and the SQL that adds up the counts are only tested.

**Checked by the database** on every write: a job keeps its revisions, a revision or an answer never
changes, and a closed job can't be closed again or take another answer.

**Tested:**
- Steps, tools and estimates agree with a plain model on random guides, and a guide that's damaged at
  random is either refused or leaves nobody stuck.
- Counts stay exact through retries, crashes, races and two real copies of the server.
- Open jobs keep their guide, mechanics can't reach each other's jobs, and only editors publish.
- The largest guide that the limits allow works. An answer on it takes about 0.3 s.
