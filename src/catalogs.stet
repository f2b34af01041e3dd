// Yearly catalogs, and the days on which each is in force and may be used.
import error
import json { Json }
import server/db { Page, Tx }
import server/http { SignedIn }
import server/verbs { Verbs }
import ./access { Registrar }
import ./inputs { NoBody, Paging, Year }
import ./rules/days { Day }
import ./rules/rights { Catalog }

pub fn add_routes(edit router: http.Router<Text>) {
  router.read("GET /catalogs", list_catalogs)
  router.change("PUT /catalogs/:year", put_catalog)
  router.change("DELETE /catalogs/:year", delete_catalog)
}

fn list_catalogs(_: SignedIn<Text>, paging: Paging) -> Page<Catalog> {
  db.page<Catalog>(access.catalogs(), "year", paging.page())
}

data CatalogBody is Json { starts_on: Day, ends_on: Day, usable_until: Day }

fn put_catalog(registrar: Registrar, edit tx: Tx, year: Year, catalog: CatalogBody) {
  error.check(
    catalog.starts_on <= catalog.ends_on <= catalog.usable_until,
    "starts_on, ends_on and usable_until have to be in that order",
  )

  overlapping = tx.all<Int>("""
    select year from {access.catalogs()}
    where year <> {year} and starts_on <= {catalog.ends_on} and ends_on >= {catalog.starts_on}
    """)
  if overlapping.first() is some(other) {
    fail error.conflict("it overlaps the catalog of {other}", code: "overlap")
  }

  tx.execute("""
    insert into {access.editable_catalogs(registrar)} (year, starts_on, ends_on, usable_until)
    values ({year}, {catalog.starts_on}, {catalog.ends_on}, {catalog.usable_until})
    on conflict (year) do update set
      starts_on = excluded.starts_on, ends_on = excluded.ends_on, usable_until = excluded.usable_until
    """)
}

fn delete_catalog(registrar: Registrar, edit tx: Tx, year: Year, _: NoBody) {
  tx.must_change("delete from {access.editable_catalogs(registrar)} where year = {year}")
}
