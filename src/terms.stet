// The university's calendar. Missing a required term without leave is a break in enrollment.
import error
import json { Json }
import sql { Row }
import server/db { Page, Tx }
import server/http { SignedIn }
import server/verbs { Verbs }
import ./access { Registrar }
import ./inputs { Code, NoBody, Paging }
import ./rules/days { Day }

pub fn add_routes(edit router: http.Router<Text>) {
  router.read("GET /terms", list_terms)
  router.change("PUT /terms/:code", put_term)
  router.change("DELETE /terms/:code", delete_term)
}

pub data Term is Json { code: Text, starts_on: Day, ends_on: Day, is_required: Bool }
pub Term is Row { keyed_by = ["code"] }

fn list_terms(_: SignedIn<Text>, paging: Paging) -> Page<Term> {
  db.page<Term>(access.terms(), "starts_on, code", paging.page())
}

data TermBody is Json { starts_on: Day, ends_on: Day, is_required: Bool }

fn put_term(registrar: Registrar, edit tx: Tx, code: Code, term: TermBody) {
  error.check(term.starts_on <= term.ends_on, "a term can't end before it starts")
  overlapping = tx.all<Text>("""
    select code from {access.terms()}
    where code <> {code} and starts_on <= {term.ends_on} and ends_on >= {term.starts_on}
    """)
  if not overlapping.is_empty() {
    fail error.conflict("it overlaps another term", code: "overlap")
  }

  tx.execute("""
    insert into {access.editable_terms(registrar)} (code, starts_on, ends_on, is_required)
    values ({code}, {term.starts_on}, {term.ends_on}, {term.is_required})
    on conflict (code) do update set
      starts_on = excluded.starts_on, ends_on = excluded.ends_on, is_required = excluded.is_required
    """)
}

fn delete_term(registrar: Registrar, edit tx: Tx, code: Code, _: NoBody) {
  tx.must_change("delete from {access.editable_terms(registrar)} where code = {code}")
}
