// The routes that say what may follow what. Each root and suffix is in one class, a link lets one
// class follow another, some classes may end a word, and some take the names in a passage.
import error
import json { Json }
import server/db { Page, Tx }
import server/http { SignedIn, Staff }
import server/owned
import server/verbs { Verbs }
import ./access { Class, Link }
import ./labels { Label }
import ./varieties

pub fn add_routes(edit router: http.Router<Text>) {
  router.query("GET /varieties/:variety/classes", list_classes)
  router.change("PUT /varieties/:variety/classes/:class", set_class)
  router.change("DELETE /varieties/:variety/classes/:class", remove_class)
  router.query("GET /varieties/:variety/links", list_links)
  router.change("PUT /varieties/:variety/links/:class/:next_class", add_link)
  router.change("DELETE /varieties/:variety/links/:class/:next_class", remove_link)
}

pub fn exists(edit tx: Tx, variety: Str, class: Str) -> Bool {
  tx.one<Text>("select name from {access.classes()} where variety = {variety} and name = {class}")
    is not none
}

fn list_classes(
  _: SignedIn<Text>,
  edit tx: Tx,
  variety: Label,
  paging: owned.Wanted<200>,
) -> Page<Class> {
  varieties.must_exist(edit tx, variety)
  tx.page<Class>(access.classes().where("variety = {variety}"), "name", paging.page())
}

data NewClass is Json { may_end_word: Bool, takes_names: Bool = false }

fn set_class(senior: Staff<Text>, edit tx: Tx, variety: Label, class: Label, new: NewClass) {
  varieties.must_exist(edit tx, variety)
  tx.execute("""
    insert into {access.classes_for(senior)} (variety, name, may_end_word, takes_names)
    values ({variety}, {class}, {new.may_end_word}, {new.takes_names})
    on conflict (variety, name) do update
    set may_end_word = excluded.may_end_word, takes_names = excluded.takes_names
    """)
}

// A foreign key refuses this with 409 while anything names the class.
fn remove_class(senior: Staff<Text>, edit tx: Tx, variety: Label, class: Label) {
  tx.must_change(
    "delete from {access.classes_for(senior)} where variety = {variety} and name = {class}"
  )
}

fn list_links(
  _: SignedIn<Text>,
  edit tx: Tx,
  variety: Label,
  paging: owned.Wanted<200>,
) -> Page<Link> {
  varieties.must_exist(edit tx, variety)
  tx.page<Link>(access.links().where("variety = {variety}"), "class, next_class", paging.page())
}

fn add_link(senior: Staff<Text>, edit tx: Tx, variety: Label, class: Label, next_class: Label) {
  if not exists(edit tx, variety, class) or not exists(edit tx, variety, next_class) {
    fail error.not_found("the variety has no such class")
  }

  tx.execute("""
    insert into {access.links_for(senior)} (variety, class, next_class)
    values ({variety}, {class}, {next_class})
    on conflict (variety, class, next_class) do nothing
    """)
}

fn remove_link(senior: Staff<Text>, edit tx: Tx, variety: Label, class: Label, next_class: Label) {
  tx.must_change("""
    delete from {access.links_for(senior)}
    where variety = {variety} and class = {class} and next_class = {next_class}
    """)
}
