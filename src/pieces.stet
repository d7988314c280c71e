// The routes for a variety's roots and suffixes.
import error
import json { Json }
import sql { Row }
import server/db { Page, Tx }
import server/http { Created, SignedIn, Staff }
import server/owned
import server/row
import server/verbs { Verbs }
import ./access { PieceRow }
import ./classes
import ./grammar { Kind, Piece }
import ./letters
import ./names { Description, Name }
import ./varieties

pub fn add_routes(edit router: http.Router<Text>) {
  router.query("GET /varieties/:variety/pieces", list_pieces)
  router.change("POST /varieties/:variety/pieces", add_piece)
  router.change("PUT /varieties/:variety/pieces/:id", replace_piece)
  router.change("DELETE /varieties/:variety/pieces/:id", remove_piece)
}

pub fn from_rows(rows: [PieceRow]) -> List<Piece> {
  rows.map(row => Piece {
    id: row.id,
    kind: row.kind,
    form: row.form,
    class: row.class,
    explanation: row.explanation,
  })
}

data Filter is http.Query { form: Text? = none }

fn list_pieces(
  _: SignedIn<Text>,
  edit tx: Tx,
  variety: Name,
  filter: Filter,
  paging: owned.Wanted<200>,
) -> Page<Piece> {
  varieties.must_exist(edit tx, variety)
  var rows = access.pieces().where("variety = {variety}")
  if filter.form is some(form) {
    rows = rows.where("form = {letters.read_field("form", form)}")
  }

  page = tx.page<PieceRow>(rows, "id", paging.page())
  Page { items: from_rows(page.items), next: page.next }
}

data NewPiece is Json { kind: Kind, form: Text, class: Name, explanation: Description }
data Added is Json, Row { id: Int }

// A unique key refuses a piece that's been entered already, with 409.
fn add_piece(senior: Staff<Text>, edit tx: Tx, variety: Name, new: NewPiece) -> Created<Added> {
  varieties.must_exist(edit tx, variety)
  require_class(edit tx, variety, "class", new.class)
  form = letters.read_field("form", new.form)
  Created(row.required(tx.execute_one<Added>("""
    insert into {access.pieces_for(senior)} (variety, kind, form, class, explanation)
    values ({variety}, {new.kind}, {form}, {new.class}, {new.explanation})
    returning id
    """)))
}

fn replace_piece(senior: Staff<Text>, edit tx: Tx, variety: Name, id: Int, new: NewPiece) {
  varieties.must_exist(edit tx, variety)
  require_class(edit tx, variety, "class", new.class)
  form = letters.read_field("form", new.form)
  tx.must_change("""
    update {access.pieces_for(senior)}
    set kind = {new.kind}, form = {form}, class = {new.class}, explanation = {new.explanation}
    where variety = {variety} and id = {id}
    """)
}

fn remove_piece(senior: Staff<Text>, edit tx: Tx, variety: Name, id: Int) {
  tx.must_change("delete from {access.pieces_for(senior)} where variety = {variety} and id = {id}")
}

fn require_class(edit tx: Tx, variety: Str, field: Str, class: Str) {
  if not classes.exists(edit tx, variety, class) {
    fail error.with_field(error.bad_request("isn't one of this variety's classes"), field)
  }
}
