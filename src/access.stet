// Who is calling, and which rows they may reach. A statement takes each table from one of these
// functions, and the library adds the owner's condition, so a handler can't forget it.

import error
import json { Json }
import keys
import sql { Row }
import server/auth
import server/db { Tx }
import server/http { MaybeStaff, SignedIn, Staff }
import server/row
import server/row_ids { Id }
import server/tables
import server/verbs

// ## Callers

// In order of rank, since the library knows a role by its number.
pub type Role = mechanic | editor | admin
pub Role is Json
pub Role is Row

// What a caller signed in with. The first admin's token isn't stored, so it has no hash here.
pub type Credential { pub readonly account_id: Int, token_hash: List<u8>? }

fn Credential.account_key(self) -> Text { "{@account_id}" }

pub type Editor = verbs.HasRole<Credential, 1>  // An admin may edit too.

// Only mechanics have jobs, so that an editor who tries out a guide can't skew its estimates.
pub check Mechanic { pub user: SignedIn<Credential> }

pub Mechanic is verbs.Caller<Credential> {
  checks = ["mechanic"]

  fn admit(take by: SignedIn<Credential>, _given: (), edit _tx: verbs.NoDatabase) -> Mechanic {
    if by.role != Int(Role.mechanic) { fail error.forbidden("only a mechanic has jobs") }
    Mechanic { user: by }
  }
}

// The first migration adds this account, which is an admin.
pub const first_admin_id = 1

data TokenOwner is Row { id: Int, role: Role }

// The first admin's token is a setting. Every other is stored, as its hash.
pub fn sign_in(request: http.SignInRequest, admin_token: keys.Key) -> auth.SignIn<Credential> {
  proof = auth.verify_key("ADMIN_TOKEN", request.bearer(), admin_token) catch e {
    return auth.key_unavailable(e)
  }

  if proof is not none {
    return auth.by_proof_lookup_with_id(
      proof,
      _ => :found(Credential { account_id: first_admin_id, token_hash: none }, Int(Role.admin)),
      Credential.account_key,
    )
  }

  auth.by_hash_with_id(request.bearer(), owner_of_token, Credential.account_key)
}

fn owner_of_token(take hash: [u8; 32]) -> auth.LookupResult<Credential> {
  owner = Accounts.whole().find_by_token<TokenOwner>("token_hash", hash) else return :unknown
  :found(Credential { account_id: owner.id, token_hash: copy hash[..] }, Int(owner.role))
}

data StoredToken is Row { id: Int, token_hash: List<u8>? }

// Fails with 401 if the caller's token has been replaced since they signed in, and otherwise keeps
// it from being replaced until the commit. Call it after any long wait, so as not to hold that up.
pub fn hold_token(edit tx: Tx, caller: SignedIn<Credential>) {
  stored = tx.find_for_update<StoredToken>(Accounts.writable(caller.owner()), caller.id.account_id)
  if row.required(stored).token_hash != caller.id.token_hash {
    fail error.new(401, "that token has been replaced", code: "token_replaced")
  }
}

// ## Tables

pub type Accounts {}

Accounts is tables.OfMember {
  name = "account"
  member_column = "id"
}

pub fn accounts_for_admin(admin: Staff<Credential>) -> sql.Writable<Accounts, sql.Everyone> {
  Accounts.whole().for_staff(admin)
}

pub type Vans {}
Vans is tables.Shared { name = "van" }

pub Vans is row_ids.Table {
  Key = Int
  fn column() -> row_ids.Column { Vans.whole().ids_in("id") }
}

pub fn vans_for_admin(_: Staff<Credential>) -> sql.Writable<Vans, sql.Everyone> { Vans.rows() }

pub fn vans() -> sql.Rows<Vans> { Vans.rows().read_only() }

pub type Documents {}

Documents is tables.Shared {
  name = "document"
  fixed = ["kind", "name"]
}

pub type Revisions {}
Revisions is tables.Shared { name = "revision" }

pub type Dependencies {}
Dependencies is tables.Shared { name = "dependency" }

// The library is the whole club's to read.
pub fn documents() -> sql.Rows<Documents> { Documents.rows().read_only() }
pub fn revisions() -> sql.Rows<Revisions> { Revisions.rows().read_only() }
pub fn dependencies() -> sql.Rows<Dependencies> { Dependencies.rows().read_only() }

pub fn documents_for_editor(_: Editor) -> sql.Writable<Documents, sql.Everyone> { Documents.rows() }
pub fn revisions_for_editor(_: Editor) -> sql.Writable<Revisions, sql.Everyone> { Revisions.rows() }

pub fn dependencies_for_editor(_: Editor) -> sql.Writable<Dependencies, sql.Everyone> {
  Dependencies.rows()
}

pub type Jobs {}

Jobs is tables.OfMember {
  name = "job"
  member_column = "mechanic_id"
}

pub fn own_jobs(mechanic: Mechanic) -> sql.Writable<Jobs> { Jobs.writable(mechanic.user.owner()) }

pub type Entries {}

Entries is tables.OfParent {
  Parent = Jobs
  name = "entry"
  parent_column = "job_id"
}

pub fn own_entries(mechanic: Mechanic, job_id: Int) -> sql.Writable<Entries> {
  Entries.under(own_jobs(mechanic).as_parents()).writable().under_parent(job_id)
}

pub type Counts {}
Counts is tables.Shared { name = "branch_count" }

pub fn counts() -> sql.Rows<Counts> { Counts.rows().read_only() }
pub fn counts_for_mechanic(_: Mechanic) -> sql.Writable<Counts, sql.Everyone> { Counts.rows() }
