// An agent decides whether a doubtful edit is about the same person. They can't turn one down,
// since money would then go on to details that the sender has said are wrong. Only the sender can
// take it back.
import error
import json { Json }
import server/db { Tx }
import server/http { Staff }
import server/row
import server/verbs { Verbs }
import ./access { Sender }
import ./classify
import ./edits { Edit }
import ./lifecycle { EditClass }
import ./recipients { Recipient }

pub fn add_routes(edit router: http.Router<Text>) {
  router.change("POST /edits/:id/decide", decide)
  router.change("POST /edits/:id/withdraw", withdraw)
}

pub type Verdict = same_person | different_person
pub data Decision is Json { verdict: Verdict }

fn decide(agent: Staff<Text>, edit tx: Tx, id: Int, decision: Decision) -> Edit {
  claim if succeeds { edits.apply(change: result) returned _ }

  // It writes only in the book of the sender who made the edit.
  claim before access.book_for_agent(_, sender_id) {
    last Tx.find<Edit> returned some(found) and sender_id == found.sender_id
  }

  claim never uses access.own_book

  waiting = still_in_review(tx.find<Edit>(access.all_edits(agent), id))
  book = access.book_for_agent(agent, waiting.sender_id)
  class: EditClass = match decision.verdict {
    :same_person => classify.for_same_person(waiting.before.value, waiting.after.value)
    :different_person => :different_person
  }

  decided = Edit { ..waiting, status: :applied, class, reviewer_id: access.account_id(agent) }
  tx.save(book.writable_edits(), waiting, decided)

  // The entry is still as `before` has it, since it can't be edited during a review.
  recipient = row.required(tx.find<Recipient>(book.recipients(), waiting.recipient_id))
  edits.apply(edit tx, book, recipient, decided, class)
  decided
}

fn withdraw(sender: Sender, edit tx: Tx, id: Int) -> Edit {
  book = sender.book()
  waiting = still_in_review(tx.find<Edit>(book.edits(), id))
  withdrawn = Edit { ..waiting, status: :withdrawn }
  tx.save(book.writable_edits(), waiting, withdrawn)
  withdrawn
}

fn still_in_review(take found: Edit?) -> Edit {
  waiting = error.found(found)
  if waiting.status is not :in_review {
    fail error.conflict("the edit is {waiting.status}", code: "not_in_review")
  }

  waiting
}
