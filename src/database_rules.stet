// The rules that the database checks on every write, whichever route makes it. All of these are in
// force, and each is a step in database.stet.
//
// A step that has run can't be edited. So to change a rule, add another and drop the old one there,
// and move the old one out of this file.
import server/db_rules

// ## Instructions

// A new instruction starts active. A repeat of a collected pickup starts active or paused, with its
// entry's details. A run's pickup starts released, with its active instruction's details. Neither
// of those is added during a review.
pub const starts_as_new_repeat_or_run = db_rules.on_insert(
  "starts_as_new_repeat_or_run",
  "instruction",
  """
    (new.standing_id is null and new.repeat_of is null and new.status = 'active') or (
      case when new.repeat_of is not null then
        new.status in ('active', 'paused') and exists (
          select 1 from instruction repeated, recipient
          where repeated.id = new.repeat_of and repeated.status = 'collected'
            and repeated.recipient_id = new.recipient_id
            and recipient.id = new.recipient_id and recipient.details = new.details)
      else
        new.status = 'released' and exists (
          select 1 from instruction standing
          where standing.id = new.standing_id and standing.schedule <> 'once'
            and standing.status = 'active' and standing.recipient_id = new.recipient_id
            and standing.details = new.details)
      end
      and not exists (
        select 1 from recipient_edit
        where recipient_edit.recipient_id = new.recipient_id
          and recipient_edit.status = 'in_review'))
    """,
)

// A run or a paused repeat is held back by starts_as_new_repeat_or_run, and follows_lifecycle
// lets nothing join an entry or open again. So a verdict affects only what was open when its
// review began.
pub const not_added_in_review = db_rules.on_insert(
  "not_added_in_review",
  "instruction",
  """
    new.status <> 'active' or not exists (
      select 1 from recipient_edit
      where recipient_edit.recipient_id = new.recipient_id
        and recipient_edit.status = 'in_review')
    """,
)

// So an edit can't miss an instruction that could then be released with the old details.
pub const active_matches_entry = db_rules.always(
  "active_matches_entry",
  "instruction",
  """
    status <> 'active' or exists (
      select 1 from recipient
      where recipient.id = instruction.recipient_id and recipient.details = instruction.details)
    """,
)

// An instruction never joins another entry, and gets a new destination only as its pause ends.
// With active_matches_entry, that makes an edit of the destination pause whatever is active.
// This is all one rule, since each is run for every instruction that an edit changes.
pub const follows_lifecycle = db_rules.on_update(
  "follows_lifecycle",
  "instruction",
  """
    (new.recipient_id is null or new.recipient_id = old.recipient_id) and case
      when old.status = 'active' and new.status = 'released' then
        new.details = old.details and not exists (
          select 1 from recipient_edit
          where recipient_edit.recipient_id = old.recipient_id
            and recipient_edit.status = 'in_review')
      when old.status = 'paused' and new.status = 'active' then true
      when old.status in ('active', 'paused') then
        new.status in (old.status, 'paused', 'detached', 'canceled')
          and new.details -> 'destination' = old.details -> 'destination'
      when old.status = 'detached' then
        new.status in ('detached', 'canceled') and new.details = old.details
      else true
    end
    """,
)

// ## Released pickups

pub const released_keeps_details = db_rules.on_update(
  "released_keeps_details",
  "instruction",
  """
    old.status <> 'released' or new.details = old.details or exists (
      select 1 from amendment
      where amendment.instruction_id = new.id and amendment.version = new.version
        and amendment.before = old.details and amendment.after = new.details)
    """,
)

pub const release_is_final = db_rules.on_update(
  "release_is_final",
  "instruction",
  """
    old.status not in ('collected', 'canceled')
      and (old.status <> 'released' or new.status in ('released', 'collected', 'canceled'))
    """,
)

pub const amended_by_agent = db_rules.on_insert(
  "amended_by_agent",
  "amendment",
  """
    exists (
      select 1 from account
      where account.id = new.agent_id and account.role in ('agent', 'admin'))
    """,
)

// ## Edits

// An edit's foreign key ties it to its own sender's entry, so it can't alter anyone else's.
pub const entry_follows_own_edit = db_rules.on_update(
  "entry_follows_own_edit",
  "recipient",
  """
    (new.details = old.details and new.baseline_name = old.baseline_name) or coalesce((
      select status = 'applied' and before = old.details and after = new.details
      from recipient_edit where recipient_edit.recipient_id = new.id order by id desc limit 1),
      false)
    """,
)

pub const edit_reaches_instructions = db_rules.on_update(
  "edit_reaches_instructions",
  "recipient",
  """
    new.details = old.details or not exists (
      select 1 from instruction
      where instruction.recipient_id = new.id
        and instruction.status in ('active', 'paused', 'released')
        and (
          (instruction.status = 'paused'
            and instruction.details -> 'name' <> new.details -> 'name')
          or 'different_person' = (
            select class from recipient_edit
            where recipient_edit.recipient_id = new.id order by id desc limit 1)))
    """,
)

pub const review_ends_once = db_rules.on_update(
  "review_ends_once",
  "recipient_edit",
  """
    old.status = 'in_review' and new.before = old.before and new.after = old.after and (
      new.status = 'withdrawn' or exists (
        select 1 from account
        where account.id = new.reviewer_id and account.role in ('agent', 'admin')))
    """,
)

// ## Runs

// This reads the clock at the commit, so a release that stalls past midnight can't pay for a
// run that has been missed meanwhile.
pub const run_is_current = db_rules.on_insert(
  "run_is_current",
  "instruction",
  """
    new.standing_id is null or exists (
      select 1 from instruction standing, (
        select (clock_timestamp() at time zone 'UTC' - interval '6 hours')::date as today) clock,
      lateral (
        select age(date_trunc('month', new.due_on::timestamp),
          date_trunc('month', standing.starts_on::timestamp)) as months) elapsed
      where standing.id = new.standing_id
        and new.due_on between standing.starts_on and clock.today
        and case standing.schedule
          when 'weekly' then
            (new.due_on - standing.starts_on) % 7 = 0 and clock.today < new.due_on + 7
          when 'biweekly' then
            (new.due_on - standing.starts_on) % 14 = 0 and clock.today < new.due_on + 14
          else new.due_on = standing.starts_on + elapsed.months
            and clock.today < standing.starts_on + (elapsed.months + interval '1 month')
        end)
    """,
  message: "only the current run can be released",
)

pub const run_is_not_skipped = db_rules.on_insert(
  "run_is_not_skipped",
  "instruction",
  """
    not exists (
      select 1 from skipped_run
      where skipped_run.sender_id = new.sender_id and skipped_run.standing_id = new.standing_id
        and skipped_run.due_on = new.due_on)
    """,
)

pub const skip_is_not_released = db_rules.on_insert(
  "skip_is_not_released",
  "skipped_run",
  """
    not exists (
      select 1 from instruction pickup
      where pickup.sender_id = new.sender_id and pickup.standing_id = new.standing_id
        and pickup.due_on = new.due_on and pickup.status <> 'canceled')
    """,
)

pub const skip_is_never_changed =
  db_rules.on_update("skip_is_never_changed", "skipped_run", "false")

pub const skip_is_never_deleted =
  db_rules.on_delete("skip_is_never_deleted", "skipped_run", "false")
