// Shows an edit with every instruction that it affected, or that it will once it's decided.
import error
import format
import json { Json }
import sql { Row }
import server/db { Tx }
import server/http
import server/verbs { Verbs }
import ./access { Viewer }
import ./classify
import ./edits { Edit }
import ./instructions { Instruction }
import ./lifecycle { Effect }

pub fn add_routes(edit router: http.Router<Text>) { router.query("GET /edits/:id", show) }

// An applied edit has an `effect`, and one in review has the other two. The instruction is as it
// is now.
data Affected is Json {
  effect: Effect? = none,
  if_same_person: Effect? = none,
  if_different_person: Effect? = none,
  instruction: Instruction,
}

// The lists aren't paged, so that an agent who looks at an edit sees them all.
data Impact is Json {
  summary: format.Flat<Edit>,
  pickups: List<Affected>,
  standing_instructions: List<Affected>,
}

fn show(viewer: Viewer, edit tx: Tx, id: Int) -> Impact {
  shown = error.found(tx.find<Edit>(access.visible_edits(viewer), id))
  affected = match shown.status {
    :applied => recorded(edit tx, viewer, shown)
    :in_review => foreseen(edit tx, viewer, shown)
    :withdrawn => []
  }

  Impact {
    summary: format.Flat(shown),
    pickups: affected.filter(each => each.instruction.schedule is :once),
    standing_instructions: affected.filter(each => each.instruction.schedule is not :once),
  }
}

data Recorded is Row { effect: Effect, instruction: Instruction }

fn recorded(edit tx: Tx, viewer: Viewer, applied: Edit) -> List<Affected> {
  rows = tx.all<Recorded>("""
    select edit_effect.effect, instruction.*
    from {access.visible_effects(viewer)}
    join {access.visible_instructions(viewer)} on instruction.id = edit_effect.instruction_id
    where edit_effect.edit_id = {applied.id} order by instruction.id
    """)
  rows.map(found => Affected { effect: found.effect, instruction: found.instruction })
}

fn foreseen(edit tx: Tx, viewer: Viewer, waiting: Edit) -> List<Affected> {
  if_same = classify.for_same_person(waiting.before.value, waiting.after.value)
  open = instructions.open_for(edit tx, access.visible_instructions(viewer), waiting.recipient_id)
  open.map(instruction => Affected {
    if_same_person: lifecycle.effect(instruction.status, if_same),
    if_different_person: lifecycle.effect(instruction.status, :different_person),
    instruction,
  })
}
