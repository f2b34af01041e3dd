// What day it is at the university.
import settings { Given }
import zone { Zone }
import server/db { Tx }
import server/row
import ./rules/days { Day }

// This asks the database, so that every copy of the server agrees.
pub fn today(edit tx: Tx) -> Day {
  now = row.required(tx.one<Moment>("select now()"))
  Day.of_date(Given<Zone>.get().to_local(now).date)
}
