// Limits on what one sender can store. They're far beyond any family's needs.
import error
import server/db { Tx }
import server/row
import ./access { Book }
import ./lifecycle

const max_entries = 1000

// Released runs count toward this, but aren't refused by it. Apart from those, it bounds the work
// of an edit, and the size of the reply that shows it.
const max_open_instructions = 500

pub fn check_room_for_entry(edit tx: Tx, book: Book) {
  if row.required(tx.one<Int>("select count(*) from {book.recipients()}")) >= max_entries {
    fail error.conflict("a book holds at most {max_entries} entries", code: "quota")
  }
}

pub fn check_room_for_instruction(edit tx: Tx, book: Book, recipient_id: Int) {
  open = row.required(tx.one<Int>("""
    select count(*) from {book.instructions()}
    where recipient_id = {recipient_id} and status in ({lifecycle.open_statuses})
    """))
  if open >= max_open_instructions {
    fail error.conflict(
      "an entry has at most {max_open_instructions} open instructions",
      code: "quota",
    )
  }
}
