// The routes for distinctions of meaning, such as how the speaker knows, and whether each matters
// in court. All varieties share them, so that readings in different varieties can be compared.
import json { Json }
import server/db { Page, Tx }
import server/http { SignedIn, Staff }
import server/owned
import server/verbs { Verbs }
import ./access
import ./differences { Distinction }
import ./labels { Description, Label }

pub fn add_routes(edit router: http.Router<Text>) {
  router.read("GET /distinctions", list_distinctions)
  router.change("PUT /distinctions/:name", set_distinction)
  router.change("DELETE /distinctions/:name", remove_distinction)
}

pub fn exists(edit tx: Tx, name: Str) -> Bool {
  tx.one<Text>("select name from {access.distinctions()} where name = {name}") is not none
}

fn list_distinctions(_: SignedIn<Text>, paging: owned.Wanted<200>) -> Page<Distinction> {
  db.page<Distinction>(access.distinctions(), "name", paging.page())
}

data NewDistinction is Json { description: Description, is_important: Bool }

fn set_distinction(senior: Staff<Text>, edit tx: Tx, name: Label, new: NewDistinction) {
  tx.execute("""
    insert into {access.distinctions_for(senior)} (name, description, is_important)
    values ({name}, {new.description}, {new.is_important})
    on conflict (name) do update
    set description = excluded.description, is_important = excluded.is_important
    """)
}

// A foreign key refuses this with 409 while any piece has a meaning for it.
fn remove_distinction(senior: Staff<Text>, edit tx: Tx, name: Label) {
  tx.must_change("delete from {access.distinctions_for(senior)} where name = {name}")
}
