// A sender removes an entry that nothing depends on. Its edits and past instructions stay.
import error
import server/db { Tx }
import server/http
import server/verbs { Verbs }
import ./access { Sender }
import ./instructions
import ./recipients

pub fn add_routes(edit router: http.Router<Text>) {
  router.change("DELETE /recipients/:id", remove)
}

fn remove(sender: Sender, edit tx: Tx, id: Int) {
  book = sender.book()
  recipients.check_not_in_review(edit tx, book, id)
  if not instructions.open_for(edit tx, book.instructions(), id).is_empty() {
    fail error.conflict("the entry has open instructions", code: "in_use")
  }

  tx.must_change("update {book.writable_recipients()} set removed_at = now() where id = {id}")
}
