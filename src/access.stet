// Who is calling, and which rows they may reach. A statement takes each table from one of these
// functions, and the library adds the owner's condition, so a handler can't forget it.

import error
import json { Json }
import keys
import sql { Row }
import server/auth
import server/http { Staff }
import server/tables
import ./differences { Distinction }
import ./grammar { Kind, Meaning, SpellingChange }

// ## Callers
// A handler that takes a SignedIn is for every interpreter, and one that takes a Staff is for
// seniors.

// In order of rank, since the library knows a role by its number.
pub type Role = interpreter | senior
pub Role is Json
pub Role is Row

// The first migration adds this account, which is a senior's.
pub const admin_id: Str = "1"

data TokenOwner is Row { id: Int, role: Role }

// The admin's token is a setting. Every other is stored, as its hash.
pub fn sign_in(request: http.SignInRequest, admin_token: keys.Key) -> auth.SignIn<Text> {
  proof = auth.verify_key("ADMIN_TOKEN", request.bearer(), admin_token) catch e {
    return auth.key_unavailable(e)
  }

  if proof is not none {
    return auth.by_proof_lookup(proof, _ => :found(copy admin_id, Int(Role.senior)))
  }

  auth.by_hash(request.bearer(), hash => {
    owner = Accounts.whole().find_by_token<TokenOwner>("token_hash", hash) else return :unknown
    :found("{owner.id}", Int(owner.role))
  })
}

pub fn account_id(senior: Staff<Text>) -> Int {
  senior.id.to_int() else panic("sign_in gives each caller their account's number")
}

// ## Tables
// Apart from the accounts, every interpreter reads every row, and only seniors write.

pub type Accounts {}

Accounts is tables.OfMember {
  name = "account"
  member_column = "id"
}

// Only the admin manages accounts. A senior who could make a token could keep it after leaving.
pub fn accounts_for(admin: Staff<Text>) -> sql.Writable<Accounts, sql.Everyone> {
  if admin.id != admin_id { fail error.forbidden("only the admin manages accounts") }
  Accounts.whole().for_staff(admin)
}

pub type Varieties {}
pub data Variety is Json, Row { name: Text, description: Text }

Varieties is tables.Unowned {
  name = "variety"
  Public = Variety
}

pub fn varieties() -> sql.Rows<Variety> { Varieties.readable() }

pub fn varieties_for(senior: Staff<Text>) -> sql.Writable<Varieties, sql.Everyone> {
  Varieties.whole().for_staff(senior)
}

pub type Classes {}
pub data Class is Json, Row { variety: Text, name: Text, may_end_word: Bool, takes_names: Bool }

Classes is tables.Unowned {
  name = "class"
  Public = Class
}

pub fn classes() -> sql.Rows<Class> { Classes.readable() }

pub fn classes_for(senior: Staff<Text>) -> sql.Writable<Classes, sql.Everyone> {
  Classes.whole().for_staff(senior)
}

pub type Links {}
pub data Link is Json, Row { variety: Text, class: Text, next_class: Text }

Links is tables.Unowned {
  name = "link"
  Public = Link
}

pub fn links() -> sql.Rows<Link> { Links.readable() }

pub fn links_for(senior: Staff<Text>) -> sql.Writable<Links, sql.Everyone> {
  Links.whole().for_staff(senior)
}

pub type Pieces {}

pub data PieceRow is Row {
  id: Int,
  variety: Text,
  kind: Kind,
  form: Text,
  class: Text,
  explanation: Text,
  version: Int,
}

Pieces is tables.Unowned {
  name = "piece"
  Public = PieceRow
}

pub fn pieces() -> sql.Rows<PieceRow> { Pieces.readable() }

pub fn pieces_for(senior: Staff<Text>) -> sql.Writable<Pieces, sql.Everyone> {
  Pieces.whole().for_staff(senior)
}

pub type SpellingChanges {}
pub data ChangeRow is Row { variety: Text, piece_id: Int, position: Int, change: SpellingChange }

SpellingChanges is tables.Unowned {
  name = "spelling_change"
  Public = ChangeRow
}

pub fn spelling_changes() -> sql.Rows<ChangeRow> { SpellingChanges.readable() }

pub fn spelling_changes_for(senior: Staff<Text>) -> sql.Writable<SpellingChanges, sql.Everyone> {
  SpellingChanges.whole().for_staff(senior)
}

pub type Distinctions {}

Distinctions is tables.Unowned {
  name = "distinction"
  Public = Distinction
}

pub fn distinctions() -> sql.Rows<Distinction> { Distinctions.readable() }

pub fn distinctions_for(senior: Staff<Text>) -> sql.Writable<Distinctions, sql.Everyone> {
  Distinctions.whole().for_staff(senior)
}

pub type Meanings {}
pub data MeaningRow is Row { piece_id: Int, meaning: Meaning }

Meanings is tables.Unowned {
  name = "meaning"
  Public = MeaningRow
}

pub fn meanings() -> sql.Rows<MeaningRow> { Meanings.readable() }

pub fn meanings_for(senior: Staff<Text>) -> sql.Writable<Meanings, sql.Everyone> {
  Meanings.whole().for_staff(senior)
}

pub type Confirmations {}

pub data Confirmation is Json, Row {
  reading_id: Text,
  word: Text,
  confirmed_by: Int,
  confirmed_at: Moment,
}

// It names an account, so the library won't let it be Unowned.
Confirmations is tables.Shared { name = "confirmation" }

pub fn confirmations() -> sql.Rows<Confirmations> { Confirmations.rows().read_only() }

pub fn confirmations_for(senior: Staff<Text>) -> sql.Writable<Confirmations, sql.Everyone> {
  Confirmations.whole().for_staff(senior)
}
