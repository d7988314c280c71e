// The routes for a variety's roots and suffixes.
import error
import format
import json { Json }
import sql { Row }
import server/db { Page, Tx }
import server/http { Created, SignedIn, Staff }
import server/owned
import server/row
import server/verbs { Verbs }
import ./access { ChangeRow, MeaningRow, PieceRow }
import ./classes
import ./distinctions
import ./grammar { Meaning, Piece, SpellingChange }
import ./labels { Description, Label }
import ./letters
import ./varieties

pub fn add_routes(edit router: http.Router<Text>) {
  router.query("GET /varieties/:variety/pieces", list_pieces)
  router.change("POST /varieties/:variety/pieces", add_piece)
  router.change("PUT /varieties/:variety/pieces/:id", replace_piece)
  router.change("DELETE /varieties/:variety/pieces/:id", remove_piece)
}

// What other tables say of some pieces, by their ids.
pub type Details { meanings: Map<Int, List<MeaningRow>>, changes: Map<Int, List<ChangeRow>> }

pub fn fetch_details(edit tx: Tx, rows: [PieceRow]) -> Details {
  ids = rows.map(row => row.id)
  meanings = tx.all<MeaningRow>("""
    select * from {access.meanings()} where piece_id = any({ids}) order by distinction
    """)
  changes = tx.all<ChangeRow>("""
    select * from {access.spelling_changes()} where piece_id = any({ids}) order by position
    """)

  Details {
    meanings: meanings.group_by(row => row.piece_id),
    changes: changes.group_by(row => row.piece_id),
  }
}

// The row has to be one of those that the details were fetched for.
pub fn Details.piece_of(self, saved: PieceRow) -> Piece {
  Piece {
    id: saved.id,
    kind: saved.kind,
    form: saved.form,
    class: saved.class,
    explanation: saved.explanation,
    meanings: (@meanings.get(saved.id) else []).map(each => each.meaning),
    spelling_changes: (@changes.get(saved.id) else []).map(each => each.change),
  }
}

data Filter is http.Query { form: Text? = none }

data Listed is Json { piece: format.Flat<Piece>, version: Int }

fn list_pieces(
  _: SignedIn<Text>,
  edit tx: Tx,
  variety: Label,
  filter: Filter,
  paging: owned.Wanted<200>,
) -> Page<Listed> {
  varieties.must_exist(edit tx, variety)
  var rows = access.pieces().where("variety = {variety}")
  if filter.form is some(form) {
    rows = rows.where("form = {letters.read_field("form", form)}")
  }

  page = tx.page<PieceRow>(rows, "id", paging.page())
  details = fetch_details(edit tx, page.items)
  items = page.items.map(row => Listed {
    piece: format.Flat(details.piece_of(row)),
    version: row.version,
  })

  Page { items, next: page.next }
}

// Seniors can't enter a name.
type NewKind = root | suffix
NewKind is Json
NewKind is Row

// Every field is required, so that a correction can't drop a rule by leaving it out.
data NewPiece is Json {
  kind: NewKind,
  form: Text,
  class: Label,
  explanation: Description,
  meanings: NewMeanings,
  spelling_changes: NewChanges,
}

type NewMeanings = List<NewMeaning> where it.size <= 10, "must have at most 10 items"
data NewMeaning is Json { distinction: Label, value: Label }

type NewChanges = List<NewChange> where it.size <= 20, "must have at most 20 items"
type Endings = List<Text> where it.size <= 100, "must have at most 100 items"

data NewChange is Json {
  written: Text,
  after: Endings = [],
  before_class: Label? = none,
  is_optional: Bool = false,
  explanation: Description,
}

data Added is Json, Row { id: Int }

// A unique key refuses a piece that's been entered already, with 409.
fn add_piece(senior: Staff<Text>, edit tx: Tx, variety: Label, new: NewPiece) -> Created<Added> {
  varieties.must_exist(edit tx, variety)
  form = check_class_and_form(edit tx, variety, new)
  added = row.required(tx.execute_one<Added>("""
    insert into {access.pieces_for(senior)} (variety, kind, form, class, explanation)
    values ({variety}, {new.kind}, {form}, {new.class}, {new.explanation})
    returning id
    """))

  add_details(senior, edit tx, variety, added.id, new)
  Created(added)
}

// `version` is the one that the senior corrected. Without it, the last correction wins.
data Correction { piece: format.Flat<NewPiece>, version: Int? = none }
Correction is Json { null_is_none = false }

fn replace_piece(senior: Staff<Text>, edit tx: Tx, variety: Label, id: Int, sent: Correction) {
  varieties.must_exist(edit tx, variety)
  if sent.version is some(version) { require_version(edit tx, variety, id, version) }

  new = sent.piece.value
  form = check_class_and_form(edit tx, variety, new)

  // The trigger `count_corrections` in database.stet raises the version at each update of the row.
  // So this has to be the only one, or the correction would count twice.
  tx.must_change("""
    update {access.pieces_for(senior)}
    set kind = {new.kind}, form = {form}, class = {new.class}, explanation = {new.explanation}
    where variety = {variety} and id = {id}
    """)

  tx.execute("delete from {access.meanings_for(senior)} where piece_id = {id}")
  tx.execute("delete from {access.spelling_changes_for(senior)} where piece_id = {id}")
  add_details(senior, edit tx, variety, id, new)
}

// Checks what goes in the piece's own row, and returns its form in standard letters.
fn check_class_and_form(edit tx: Tx, variety: Str, new: NewPiece) -> Text {
  require_class(edit tx, variety, "class", new.class)
  letters.read_field("form", new.form)
}

// Checks and saves what goes in other tables. It comes after the piece's own row is saved, so a
// piece that's missing or is entered twice is refused as that, whatever else is wrong in these.
fn add_details(senior: Staff<Text>, edit tx: Tx, variety: Str, piece_id: Int, new: NewPiece) {
  add_meanings(senior, edit tx, piece_id, new.meanings)
  add_changes(senior, edit tx, variety, piece_id, new)
}

fn add_meanings(senior: Staff<Text>, edit tx: Tx, piece_id: Int, meanings: [NewMeaning]) {
  for i, new in meanings {
    // A misspelled distinction would never be highlighted.
    field = "meanings[{i}].distinction"
    if not distinctions.exists(edit tx, new.distinction) {
      fail error.with_field(error.bad_request("isn't one of the distinctions"), field)
    }

    if meanings[..i].any(earlier => earlier.distinction == new.distinction) {
      fail error.with_field(error.bad_request("is given twice"), field)
    }

    meaning = Meaning { distinction: new.distinction, value: new.value }
    tx.insert(access.meanings_for(senior), MeaningRow { piece_id, meaning })
  }
}

fn add_changes(senior: Staff<Text>, edit tx: Tx, variety: Str, piece_id: Int, piece: NewPiece) {
  for position, new in piece.spelling_changes {
    field = "spelling_changes[{position}]"
    if new.before_class is some(class) {
      require_class(edit tx, variety, "{field}.before_class", class)
    }

    change = SpellingChange {
      written: letters.read_field("{field}.written", new.written),
      after: new.after.map(ending => letters.read_field("{field}.after", ending)),
      before_class: new.before_class,
      is_optional: new.is_optional,
      explanation: new.explanation,
    }

    if piece.kind is :root and not new.after.is_empty() {
      fail error.with_field(
        error.bad_request("can't apply, since nothing comes before a root"),
        "{field}.after",
      )
    }

    tx.insert(access.spelling_changes_for(senior), ChangeRow {
      variety,
      piece_id,
      position,
      change,
    })
  }
}

fn remove_piece(senior: Staff<Text>, edit tx: Tx, variety: Label, id: Int) {
  tx.must_change("delete from {access.pieces_for(senior)} where variety = {variety} and id = {id}")
}

// Transactions are serializable, so the piece still has that version when this one commits.
fn require_version(edit tx: Tx, variety: Str, id: Int, version: Int) {
  current = error.found(
    tx.one<Int>("select version from {access.pieces()} where variety = {variety} and id = {id}")
  )

  if version != current {
    fail error.conflict("that isn't the piece's current version", code: "piece_changed")
  }
}

fn require_class(edit tx: Tx, variety: Str, field: Str, class: Str) {
  if not classes.exists(edit tx, variety, class) {
    fail error.with_field(error.bad_request("isn't one of this variety's classes"), field)
  }
}
