// The club's vans, and the tools that each carries.
import error
import json { Json }
import sql { Row }
import server/db { Page, Tx }
import server/http { Created, SignedIn, Staff }
import server/owned
import server/row_ids { Id }
import server/verbs { Verbs }
import ./access { Credential, Vans }
import ./names { Name }

pub fn add_routes(edit router: http.Router<Credential>) {
  router.change("POST /vans", add_van)
  router.read("GET /vans", list_vans)
  router.change("PUT /vans/:id/tools", set_tools)
}

type VanName = Text where 1 <= it.char_count() <= 100
type Tools = List<Name> where it.size <= 500

data NewVan is Json { name: VanName, tools: Tools }
data Van is Json, Row { id: Id<Vans>, name: Text, tools: List<Name> }

fn add_van(admin: Staff<Credential>, edit tx: Tx, new: NewVan) -> Created<Van> {
  access.hold_token(edit tx, http.caller_of_staff(admin))
  van = tx.execute_one<Van>("""
    insert into {access.vans_for_admin(admin)} (name, tools)
    values ({new.name}, {new.tools}::text[])
    on conflict (name) do nothing returning *
    """)
  Created(van else fail error.conflict("another van has that name", code: "name_taken"))
}

fn list_vans(_: SignedIn<Credential>, paging: owned.Wanted<100>) -> Page<Van> {
  db.page<Van>(access.vans(), "id", paging.page())
}

data NewTools is Json { tools: Tools }

fn set_tools(admin: Staff<Credential>, edit tx: Tx, id: Int, new: NewTools) -> Van {
  access.hold_token(edit tx, http.caller_of_staff(admin))
  error.found(tx.execute_one<Van>("""
    update {access.vans_for_admin(admin)} set tools = {new.tools}::text[] where id = {id}
    returning *
    """))
}

pub fn tools_in(edit tx: Tx, id: Int) -> Set<Name>? {
  Set.of((try tx.find<Van>(access.vans(), id)).tools)
}
