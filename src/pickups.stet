// Agents release pickups, and record that they were collected. No money moves here.
import error
import server/db { Tx }
import server/http { Staff }
import server/verbs { Verbs }
import ./instructions { Instruction }
import ./recipients

pub fn add_routes(edit router: http.Router<Text>) {
  router.change("POST /instructions/:id/release", release)
  router.change("POST /instructions/:id/collect", collect)
}

fn release(agent: Staff<Text>, edit tx: Tx, id: Int) -> Instruction {
  (pickup, book) = instructions.find_for_agent(edit tx, agent, id)
  if pickup.schedule is not :once {
    fail error.conflict("a standing instruction is released a run at a time", code: "is_standing")
  }

  is_in_review =
    pickup.recipient_id is some(entry_id) and recipients.is_in_review(edit tx, book, entry_id)
  instructions.advance(edit tx, book, pickup, :agent_releases(is_in_review))
}

fn collect(agent: Staff<Text>, edit tx: Tx, id: Int) -> Instruction {
  (pickup, book) = instructions.find_for_agent(edit tx, agent, id)
  instructions.advance(edit tx, book, pickup, :agent_collects)
}
