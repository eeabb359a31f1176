// A book of remittance recipients, served over HTTP and kept in Postgres. Any number of copies can
// share the database. NOTES.md lists the rules that must always hold.

import cores
import keys
import settings
import system
import server/config
import server/db { Db, Tx }
import server/http
import server/owned
import server/tables
import ./access { Book, Role }
import ./accounts
import ./classify
import ./clock
import ./database
import ./lifecycle { EditClass }
import ./removal
import ./repeats
import ./impact
import ./reviews
import ./edits
import ./amendments
import ./pickups
import ./run_states
import ./runs
import ./instructions { Instruction }
import ./recipients { Recipient }

// ## Rules for every route, including any that's added later

// Only these functions write to each table.
claim never uses access.Book.writable_instructions except [
  instructions.add,
  instructions.save,
  runs.insert_pickup,
  repeats.insert,
]

claim never uses access.Book.writable_recipients except [
  recipients.add,
  edits.apply,
  removal.remove,
]

claim never uses access.Book.writable_edits except [edits.submit, reviews.decide, reviews.withdraw]
claim never uses access.Book.writable_amendments except [amendments.amend]
claim never uses access.Book.writable_effects except [edits.apply]
claim never uses access.Book.writable_skips except [runs.skip]

// So a stored instruction only changes as lifecycle.next says, from the row that was just read.
claim never uses instructions.save except [instructions.advance]

claim before instructions.advance(_, _, instruction, _) inside db.change {
  last Tx.find<Instruction> returned some(instruction)
    or (last instructions.open_for returned open and open.has(instruction))
}

// A pickup is released only by an agent, from an active instruction, exactly as it is,
// and once its entry is found to have no edit in review.
spec fn may_release(book: Book, instruction: Instruction) -> Bool {
  instruction.status is :active
    and last access.book_for_agent(_, instruction.sender_id) returned book
    and if instruction.recipient_id is some(id) {
      last recipients.is_in_review(_, book, id) returned false
    }
}

claim before instructions.save(_, book, stored, changed) inside db.change {
  if changed.status is :released and stored.status is not :released {
    may_release(book, stored) and changed.details == stored.details
  }
}

// So is a run, which also has to have been found to be due. Run.release says what that rules out.
claim before runs.insert_pickup(_, book, standing, run, due_on) inside db.change {
  last Tx.find<Instruction> returned some(standing)
    and standing.status is :active
    and last access.book_for_agent(_, standing.sender_id) returned book
    and run.details == standing.details.value
    and last runs.find(_, book, standing, due_on) returned found
    and found.standing == standing
    and found.day == due_on
    and last clock.today returned found.today
    and not found.facts.is_in_review
    and found.state() is some(:due)
}

// Only a sender repeats a pickup, and only a collected one whose entry has no edit in review. Money
// goes on to the entry's details unconfirmed only if all that it has missed are spelling fixes, and
// never if the entry has become someone else.
claim before repeats.insert(_, book, repeated, entry, status, _) inside db.change {
  last access.Sender.book returned book
    and last Tx.find<Instruction> returned some(repeated)
    and repeated.status is :collected
    and last Tx.find<Recipient> returned some(entry)
    and repeated.recipient_id is some(entry_id)
    and last recipients.is_in_review(_, book, entry_id) returned false
    and last repeats.missed_edits(_, book, repeated, entry) returned missed
    and not missed.has(:different_person)
    and (status is :paused
      or (status is :active and every class in missed { class is :spelling_fix }))
}

// Only a sender skips a run, and only one that Run.skip allows.
claim before access.Book.writable_skips(book) inside db.change {
  last access.UnlimitedSender.book returned book
    and last runs.find(_, book, _, _) returned found
    and last run_states.Run.skip(found) returned _
}

// Only a paused instruction becomes active, and only if its sender's request confirms the
// destination that it gets, which is that of the entry that was just read.
claim before instructions.save(_, book, stored, changed) inside db.change {
  if changed.status is :active and stored.status is not :active {
    spec destination = changed.details.value.destination
    stored.status is :paused
      and last access.Sender.book returned book
      and (any http.has_read<instructions.Confirmation>(_, _, sent) returned _ {
        sent.destination == destination
      })
      and (last Tx.find<Recipient> returned some(entry)
        and entry.details.value.destination == destination)
  }
}

// A released pickup's details change only to those of an agent's amendment.
claim before instructions.save(_, book, stored, changed) inside db.change {
  if stored.status is :released and changed.details != stored.details {
    last access.book_for_agent(_, stored.sender_id) returned book
      and any http.has_read<amendments.NewAmendment>(_, _, sent) returned _ {
        sent.details.stored() == changed.details.value
      }
  }
}

// Only an agent ends a released pickup, so a sender can't swap it for one with other details.
claim before instructions.save(_, book, stored, changed) inside db.change {
  if stored.status is :released and changed.status is not :released {
    last access.book_for_agent(_, stored.sender_id) returned book
  }
}

// The sender's edit has this class against the entry that was just read, which had no edit in
// review. A doubtful edit has no class.
spec fn is_classed_as(class: EditClass) -> Bool {
  last recipients.is_in_review returned false
    and last Tx.find<Recipient> returned some(entry)
    and any http.has_read<edits.NewEdit>(_, _, sent) returned _ {
      last classify.classify(
        entry.details.value,
        entry.baseline_name.value,
        sent.details.stored(),
      ) returned some(class)
    }
}

// An agent's verdict on an edit in review gives it this class.
spec fn is_decided_as(class: EditClass) -> Bool {
  last Tx.find<edits.Edit> returned some(waiting)
    and waiting.status is :in_review
    and access.book_for_agent(_, waiting.sender_id) returned _
    and any http.has_read<reviews.Decision>(_, _, sent) returned _ {
      class == match sent.verdict {
        :same_person => classify.for_same_person(waiting.before.value, waiting.after.value)
        :different_person => :different_person
      }
    }
}

// An edit reaches an entry or an instruction only with the class that it was given.
claim before edits.apply(_, _, _, _, class) inside db.change {
  is_classed_as(class) or is_decided_as(class)
}

claim before instructions.advance(_, _, _, event) inside db.change {
  if event is :entry_edited(class, _) { is_classed_as(class) or is_decided_as(class) }
}

// A write reaches only the caller's own rows, or those of a sender whom an agent is acting for.
// All senders' rows together can only be read, apart from their accounts.
claim before tables.OfMember.writable(owner, _) inside db.change {
  last http.SignedIn<Text>.owner returned owner or last http.owner_for<Text> returned owner
}

claim never uses http.owner_for except [access.book_for_agent]
claim never uses owned.Whole.for_staff except [access.everyones, access.Admin.accounts]

// ## The server

fn add_routes(edit router: http.Router<Text>) {
  accounts.add_routes(edit router)
  recipients.add_routes(edit router)
  instructions.add_routes(edit router)
  pickups.add_routes(edit router)
  repeats.add_routes(edit router)
  runs.add_routes(edit router)
  amendments.add_routes(edit router)
  edits.add_routes(edit router)
  reviews.add_routes(edit router)
  impact.add_routes(edit router)
  removal.add_routes(edit router)
  router.health("/healthz", () => true)
}

// HOSTS lists the names that the server answers to, and DATABASE_URL names the database.
fn main() {
  system.private_file_modes()  // so that this machine's other users can't read what it saves
  host = settings.host("HOST") else "127.0.0.1"
  port = settings.port("PORT") else 8080
  admin_token = Keys.get("ADMIN_TOKEN") else fail config.invalid("ADMIN_TOKEN", "it isn't set")
  if not keys.has_min_size(admin_token, 16) {
    fail config.invalid("ADMIN_TOKEN", "it's under 16 bytes, so it could be guessed")
  }

  http_config = http.Config { max_body: 65_536, staff_role: Int(Role.agent) }

  // Check the settings first, since a migration can't be undone.
  http_config.validate(host)

  // Transactions behave as if they ran one at a time, across all copies of the server. So what a
  // handler has checked is still true when it commits.
  var opened = db.open_from_settings(db.all_serializable())
  opened.migrate<database.Migrations>()

  // Up to four cores serve requests. They share what's created above, and the database's
  // connections. Each has its own copy of anything that's created inside this call
  // (`stet doc SERVICE.cores`).
  cores.each(config.core_count(port), _ => {
    with Db = opened {
      http.serve(
        host,
        port,
        http_config,
        request => access.sign_in(request, admin_token),
        http.json_errors,
        add_routes,
      )
    }
  })
}
