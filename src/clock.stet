// Today is read from the database, so that every copy of the server agrees on it.
import time { Date }
import server/db { Tx }
import server/row

// Returns the date at UTC−6, which may have changed since the transaction began.
pub fn today(edit tx: Tx) -> Date {
  row.required(
    tx.one<Date>("select (clock_timestamp() at time zone 'UTC' - interval '6 hours')::date")
  )
}
