// Who is calling, and which rows they may reach. A statement takes each table from one of these
// functions, so a handler can't forget whose rows they are.

import json { Json }
import keys
import sql { Row }
import server/auth
import server/http { Staff }
import server/tables

// ## Callers

// In order of rank, since the library knows a role by its number.
pub type Role = student | adviser | registrar
pub Role is Json
pub Role is Row

pub type Registrar = Staff<Text>

// The first migration adds this account, which is a registrar's.
const admin_id: Str = "1"

data TokenOwner is Row { id: Int, role: Role }

// The admin's token is a setting. Every other is stored, as its hash.
pub fn sign_in(request: http.SignInRequest, admin_token: keys.Key) -> auth.SignIn<Text> {
  proof = auth.verify_key("ADMIN_TOKEN", request.bearer(), admin_token) catch e {
    return auth.key_unavailable(e)
  }

  if proof is not none {
    return auth.by_proof_lookup(proof, _ => :found(copy admin_id, Int(Role.registrar)))
  }

  auth.by_hash(request.bearer(), hash => {
    owner = Accounts.whole().find_by_token<TokenOwner>("token_hash", hash) else return :unknown
    :found("{owner.id}", Int(owner.role))
  })
}

// ## Accounts

pub type Accounts {}

Accounts is tables.OfMember {
  name = "account"
  member_column = "id"
}

pub fn accounts(registrar: Registrar) -> sql.Writable<Accounts, sql.Everyone> {
  Accounts.whole().for_staff(registrar)
}

// ## The university's records
// Anyone who's signed in may read these, and only the registrar changes them.

pub type Terms {}
Terms is tables.Shared { name = "term" }

pub fn terms() -> sql.Rows<Terms> { Terms.rows().read_only() }

pub fn editable_terms(_: Registrar) -> sql.Writable<Terms, sql.Everyone> { Terms.rows() }

pub type Courses {}
Courses is tables.Shared { name = "course" }

pub fn courses() -> sql.Rows<Courses> { Courses.rows().read_only() }

pub fn editable_courses(_: Registrar) -> sql.Writable<Courses, sql.Everyone> { Courses.rows() }

pub type CreditChanges {}
CreditChanges is tables.Shared { name = "credit_change" }

pub fn credit_changes() -> sql.Rows<CreditChanges> { CreditChanges.rows().read_only() }

pub fn editable_credit_changes(_: Registrar) -> sql.Writable<CreditChanges, sql.Everyone> {
  CreditChanges.rows()
}

pub type Equivalences {}
Equivalences is tables.Shared { name = "equivalence" }

pub fn equivalences() -> sql.Rows<Equivalences> { Equivalences.rows().read_only() }

pub fn editable_equivalences(_: Registrar) -> sql.Writable<Equivalences, sql.Everyone> {
  Equivalences.rows()
}

pub type Catalogs {}
Catalogs is tables.Shared { name = "catalog" }

pub fn catalogs() -> sql.Rows<Catalogs> { Catalogs.rows().read_only() }

pub fn editable_catalogs(_: Registrar) -> sql.Writable<Catalogs, sql.Everyone> { Catalogs.rows() }

pub type Requirements {}
Requirements is tables.Shared { name = "requirement" }

pub fn requirements() -> sql.Rows<Requirements> { Requirements.rows().read_only() }

pub fn editable_requirements(_: Registrar) -> sql.Writable<Requirements, sql.Everyone> {
  Requirements.rows()
}
