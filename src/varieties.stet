// The routes for regional varieties. Each variety has its own rules, and shares none with another.
import json { Json }
import server/db { Tx }
import server/http { Staff }
import server/verbs { Verbs }
import ./access
import ./names { Description, Name }

pub fn add_routes(edit router: http.Router<Text>) {
  router.change("PUT /varieties/:variety", set_variety)
}

data NewVariety is Json { description: Description }

fn set_variety(senior: Staff<Text>, edit tx: Tx, variety: Name, new: NewVariety) {
  tx.execute("""
    insert into {access.varieties_for(senior)} (name, description)
    values ({variety}, {new.description})
    on conflict (name) do update set description = excluded.description
    """)
}
