// Stores the guides, procedures and safety steps. A revision is never changed or deleted.
import error
import json { Json }
import sql { Row }
import server/db { Tx }
import server/row
import ./access { Editor }
import ./books { Book }
import ./charts { Chart, SafetyStep, TimeLimit }
import ./names { Name }
import ./vetting { Library }

// The quotas limit the work of publishing, which may have to vet the whole library.
pub table Kind | quota: Int {
  guide        | 2_000
  procedure    | 2_000
  safety       | 200
}

pub Kind is Row

const max_library_bytes = 32_000_000

// This limits a request, and also what's stored, which may be longer since it has every empty list.
// So whatever an editor fetches can be sent back.
pub const max_document_bytes = 1 << 20

pub type Content = guide(Chart) | procedure(Chart) | safety(SafetyStep)
pub Content is Json { is_saved = true }

fn Content.kind(self) -> Kind {
  match self {
    :guide(_) => :guide
    :procedure(_) => :procedure
    :safety(_) => :safety
  }
}

fn Content.title(self) -> Str {
  match self {
    :guide(chart) | :procedure(chart) => chart.title
    :safety(step) => step.text
  }
}

pub type Version = Int where it >= 1
pub data Versioned is Row { version: Version, content: json.AsText<Content> }

// Returns a version of a document, or its latest.
pub fn find(edit tx: Tx, kind: Kind, name: Name, version: Int?) -> Versioned? {
  tx.one<Versioned>("""
    select revision.version, content from {access.revisions()}
    join {access.documents()} on document.id = document_id
    where kind = {kind} and name = {name} and revision.version = coalesce({version}, document.version)
    """)
}

// A guide and all that it uses, as they were at one moment.
pub data Edition is Row { guide: Name, guide_version: Int, revision_ids: List<Int> }

pub fn latest_edition(edit tx: Tx, guide: Name) -> Edition? {
  id = try tx.one<Int>(
    "select id from {access.documents()} where kind = 'guide' and name = {guide}"
  )
  revision_ids = latest_revisions(edit tx, [id])
  guide_version = row.required(tx.one<Int>("""
    select version from {access.revisions()} where document_id = {id} and id = any({revision_ids})
    """))
  Edition { guide, guide_version, revision_ids }
}

// It goes by the edition's version, since an editor may have published another by now.
pub fn time_limit_of(edit tx: Tx, edition: Edition) -> TimeLimit? {
  some(:guide(guide)) = find(edit tx, :guide, edition.guide, edition.guide_version)?.content.value
    else panic("an edition has its guide")
  guide.time_limit
}

pub fn book_of(edit tx: Tx, edition: Edition) -> Book {
  var library = load(edit tx, edition.revision_ids)
  guide = library.guides.swap_remove(edition.guide) else panic("an edition has its guide")
  Book.of(guide, take library.procedures, take library.safety) else panic("an edition was vetted")
}

data Saved is Row { id: Int, version: Int }

// Saves a new revision, and returns its version. Fails with a Flaw if that would break it or
// anything that calls it. After any failure, the transaction has to be rolled back.
pub fn publish(
  edit tx: Tx,
  editor: Editor,
  name: Name,
  replaces: Version?,
  content: Content,
) -> Int {
  // It's only kept if it follows the version that its editor named, or is a new name's first.
  claim if succeeds { result == (replaces else 0) + 1 }

  // A guide or a procedure is vetted with its callers, and only kept if they all pass.
  claim if succeeds and content is not :safety(_) {
    last with_callers returned affected
      and last latest_revisions(_, affected) returned revision_ids
      and last load(_, revision_ids) returned loaded
      and last vetting.vet(vetted) returned _
      and identical(vetted, loaded)
  }

  stored = json.encode(content)
  if stored.size > max_document_bytes {
    fail error.new(413, "that's too large once its empty lists are written out", code: "too_large")
  }

  // Editors take turns, since two changes that are sound alone can make a loop together.
  _ = tx.one<Bool>("select pg_advisory_xact_lock(hashtext('library')) is null")
  access.hold_token(edit tx, editor.caller)

  saved = row.required(tx.execute_one<Saved>("""
    insert into {access.documents_for_editor(editor)} (kind, name, title, version, bytes)
    values ({content.kind()}, {name}, {content.title()}, 1, {stored.size})
    on conflict (kind, name) do update
    set title = excluded.title, version = document.version + 1, bytes = excluded.bytes
    returning id, version
    """))
  if saved.version - 1 != (replaces else 0) {
    fail error.conflict(
      "replaces has to be the latest version, or be left out for a new name",
      code: "stale_version",
    )
  }

  check_quotas(edit tx, content.kind())
  tx.execute("""
    insert into {access.revisions_for_editor(editor)} (document_id, version, content, author_id)
    values ({saved.id}, {saved.version}, {stored}, {editor.caller.id.account_id})
    """)

  if content is :guide(chart) | :procedure(chart) {
    set_dependencies(edit tx, editor, saved.id, chart)
    affected = with_callers(edit tx, saved.id)
    vetting.vet(load(edit tx, latest_revisions(edit tx, affected)))
  }

  saved.version
}

data Usage is Row { of_kind: Int, bytes: Int }

fn check_quotas(edit tx: Tx, kind: Kind) {
  usage = row.required(tx.one<Usage>("""
    select count(*) filter (where kind = {kind}) as of_kind, coalesce(sum(bytes), 0)::bigint as bytes
    from {access.documents()}
    """))
  if usage.of_kind > kind.quota or usage.bytes > max_library_bytes {
    fail error.conflict("the library has no room for that", code: "library_full")
  }
}

// A name that isn't published gets no row, and is then reported by vetting.
fn set_dependencies(edit tx: Tx, editor: Editor, document_id: Int, chart: Chart) {
  dependencies = access.dependencies_for_editor(editor)
  tx.execute("delete from {dependencies} where user_id = {document_id}")
  tx.execute("""
    insert into {dependencies} (user_id, used_id)
    select {document_id}, id from {access.documents()}
    where (kind = 'procedure' and name = any({chart.procedures_called().keys()}))
      or (kind = 'safety' and name = any({chart.safety_named().keys()}))
    """)
}

// Returns the document, and those that call it directly or through others.
fn with_callers(edit tx: Tx, document_id: Int) -> List<Int> {
  tx.all<Int>("""
    with recursive caller (id) as (
      select id from {access.documents()} where id = {document_id}
      union
      select user_id from caller join {access.dependencies()} on used_id = caller.id)
    select id from caller
    """)
}

// Returns the latest revisions of these documents and of all that they use. It's one statement, so
// they were all the latest at one moment, and were vetted together.
fn latest_revisions(edit tx: Tx, document_ids: [Int]) -> List<Int> {
  tx.all<Int>("""
    with recursive needed (id) as (
      select id from {access.documents()} where id = any({document_ids})
      union
      select used_id from needed join {access.dependencies()} on user_id = needed.id)
    select revision.id from needed
    join {access.documents()} on document.id = needed.id
    join {access.revisions()} on document_id = document.id and revision.version = document.version
    """)
}

data Revision is Row { name: Name, content: json.AsText<Content> }

fn load(edit tx: Tx, revision_ids: [Int]) -> Library {
  revisions = tx.all<Revision>("""
    select name, content from {access.revisions()}
    join {access.documents()} on document.id = document_id
    where revision.id = any({revision_ids}) order by revision.id
    """)

  var library = Library {}
  for revision in take revisions {
    Revision { name, content } = take revision
    match take content.value {
      :guide(chart) => library.guides[name] = chart
      :procedure(chart) => library.procedures[name] = chart
      :safety(step) => library.safety[name] = step
    }
  }

  library
}
