// The routes for guides, procedures and safety steps.
import error
import json { Json }
import sql { Row }
import server/db { Page, Tx }
import server/http { SignedIn }
import server/owned
import server/verbs { Verbs }
import ./access { Credential, Editor }
import ./charts { Chart, Procedure, SafetyStep }
import ./counts { Total }
import ./library { Content, Kind, Version }
import ./names { Name }
import ./refusals
import ./vetting { Flaw }

pub fn add_routes(edit router: http.Router<Credential>) {
  // A procedure may be called from the whole library, which is then loaded and vetted.
  limits = http.Options { max_body: library.max_document_bytes, cpu: 10s, memory: 1 << 30 }
  router.with(limits, group => {
    group.change("PUT /guides/:name", publish_guide)
    group.change("PUT /procedures/:name", publish_procedure)
    group.change("PUT /safety-steps/:name", publish_safety_step)
  })

  router.read("GET /guides", list_guides)
  router.read("GET /procedures", list_procedures)
  router.read("GET /safety-steps", list_safety_steps)
  router.query("GET /guides/:name", show_guide)
  router.query("GET /procedures/:name", show_procedure)
  router.query("GET /safety-steps/:name", show_safety_step)
  router.query("GET /guides/:name/branches", list_branches)
}

// ## Publishing

data ReplacedVersion { replaces: Version? = none }
ReplacedVersion is http.Query { null_is_none = false }

data Published is Json { version: Int }

fn publish_guide(
  editor: Editor,
  edit tx: Tx,
  name: Name,
  query: ReplacedVersion,
  chart: Chart,
) -> Published {
  publish(edit tx, editor, name, query, :guide(chart))
}

fn publish_procedure(
  editor: Editor,
  edit tx: Tx,
  name: Name,
  query: ReplacedVersion,
  sent: Procedure,
) -> Published {
  chart = Chart { title: sent.title, start: sent.start, steps: sent.steps, time_limit: none }
  publish(edit tx, editor, name, query, :procedure(chart))
}

fn publish_safety_step(
  editor: Editor,
  edit tx: Tx,
  name: Name,
  query: ReplacedVersion,
  step: SafetyStep,
) -> Published {
  publish(edit tx, editor, name, query, :safety(step))
}

fn publish(
  edit tx: Tx,
  editor: Editor,
  name: Name,
  query: ReplacedVersion,
  content: Content,
) -> Published {
  version = library.publish(edit tx, editor, name, query.replaces, content) catch Flaw(flaw) {
    fail refusals.of_flaw(flaw)
  }

  Published { version }
}

// ## Lists

type Paging = owned.Wanted<100>
data Listed is Json, Row { name: Name, title: Text, version: Int }

// A mechanic chooses a guide from this list, but only sees its checks in a job.
fn list_guides(_: SignedIn<Credential>, paging: Paging) -> Page<Listed> { list(:guide, paging) }
fn list_procedures(_: Editor, paging: Paging) -> Page<Listed> { list(:procedure, paging) }
fn list_safety_steps(_: Editor, paging: Paging) -> Page<Listed> { list(:safety, paging) }

fn list(kind: Kind, paging: Paging) -> Page<Listed> {
  db.page<Listed>(access.documents().where("kind = {kind}"), "name", paging.page())
}

fn list_branches(_: Editor, edit tx: Tx, name: Name, paging: Paging) -> Page<Total> {
  _ = error.found(library.latest_edition(edit tx, name))
  counts.page(edit tx, name, paging.page())
}

// ## One document

data Wanted is http.Query { version: Int? = none }

fn show_guide(_: Editor, edit tx: Tx, name: Name, wanted: Wanted) -> http.Response {
  show(edit tx, :guide, name, wanted)
}

fn show_procedure(_: Editor, edit tx: Tx, name: Name, wanted: Wanted) -> http.Response {
  show(edit tx, :procedure, name, wanted)
}

fn show_safety_step(_: Editor, edit tx: Tx, name: Name, wanted: Wanted) -> http.Response {
  show(edit tx, :safety, name, wanted)
}

// The reply is in the form that PUT takes, so an editor can change it and send it back.
fn show(edit tx: Tx, kind: Kind, name: Name, wanted: Wanted) -> http.Response {
  found = error.found(library.find(edit tx, kind, name, wanted.version))
  body = match found.content.value {
    :guide(chart) | :procedure(chart) => json.encode(chart)
    :safety(step) => json.encode(step)
  }

  http.json(200, body).header("Document-Version", "{found.version}")
}
