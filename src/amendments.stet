// An amendment is the only way to change the details of a pickup that has been released.
import error
import json { Json }
import sql { Row }
import server/db { Page, Tx }
import server/http { Staff }
import server/owned
import server/verbs { Verbs }
import ./access { Viewer }
import ./details { Details, NewDetails }
import ./instructions { Instruction }

pub fn add_routes(edit router: http.Router<Text>) {
  router.change("POST /instructions/:id/amend", amend)
  router.query("GET /instructions/:id/amendments", list)
}

pub type Reason = Text
  where details.is_line(it, 500), "must be one line of 1 to 500 characters",
    details.is_legible(it), "must have one of A to Z, a to z or 0 to 9"

// The version keeps one agent from undoing another's amendment unawares.
pub data NewAmendment is Json { version: Int, details: NewDetails, reason: Reason }

fn amend(agent: Staff<Text>, edit tx: Tx, id: Int, new: NewAmendment) -> Instruction {
  (before, book) = instructions.find_for_agent(edit tx, agent, id)
  if before.version != new.version {
    fail error.conflict("the pickup has changed since you read it", code: "stale_version")
  }

  after = instructions.advance(edit tx, book, before, :agent_amends(new.details.stored()))
  if after.details == before.details {
    fail error.conflict("the pickup already has those details", code: "no_change")
  }

  tx.execute("""
    insert into {book.writable_amendments()}
      (instruction_id, version, agent_id, reason, before, after)
    values ({id}, {after.version}, {access.account_id(agent)}, {new.reason}, {before.details},
      {after.details})
    """)
  after
}

data Amendment is Json, Row {
  version: Int,  // of the pickup, once amended
  agent_id: Int,
  reason: Text,
  before: json.AsText<Details>,
  after: json.AsText<Details>,
  created_at: Moment,
}

fn list(viewer: Viewer, edit tx: Tx, id: Int, paging: owned.Wanted<100>) -> Page<Amendment> {
  _ = error.found(tx.find<Instruction>(access.visible_instructions(viewer), id))
  rows = access.visible_amendments(viewer).where("instruction_id = {id}")
  tx.page<Amendment>(rows, "version", paging.page())
}
