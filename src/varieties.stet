// The routes for regional varieties. Each variety has its own rules, and shares none with another.
import error
import json { Json }
import server/db { Page, Tx }
import server/http { SignedIn, Staff }
import server/owned
import server/verbs { Verbs }
import ./access { Variety }
import ./labels { Description, Label }

pub fn add_routes(edit router: http.Router<Text>) {
  router.read("GET /varieties", list_varieties)
  router.change("PUT /varieties/:variety", set_variety)
  router.change("DELETE /varieties/:variety", remove_variety)
}

pub fn must_exist(edit tx: Tx, variety: Str) {
  _ = error.found(tx.one<Text>("select name from {access.varieties()} where name = {variety}"))
}

fn list_varieties(_: SignedIn<Text>, paging: owned.Wanted<200>) -> Page<Variety> {
  db.page<Variety>(access.varieties(), "name", paging.page())
}

data NewVariety is Json { description: Description }

fn set_variety(senior: Staff<Text>, edit tx: Tx, variety: Label, new: NewVariety) {
  tx.execute("""
    insert into {access.varieties_for(senior)} (name, description)
    values ({variety}, {new.description})
    on conflict (name) do update set description = excluded.description
    """)
}

// A foreign key refuses this with 409 while the variety has any rules.
fn remove_variety(senior: Staff<Text>, edit tx: Tx, variety: Label) {
  tx.must_change("delete from {access.varieties_for(senior)} where name = {variety}")
}
