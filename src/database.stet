// The steps that have built the database, in the order in which they ran. The tables' constraints
// and unique indexes are all still in force. The other rules in force are in database_rules.stet.
import server/db
import server/db_rules
import server/idempotency_sql
import ./database_rules as rules

pub type Migrations {}

// At startup the server runs any of these that it hasn't run before. To change a table, add a step
// at the end, and never edit one that has run.
//
// A step is `ignorable` if the build before it still works once it has run, so that a deploy can be
// rolled back past it. Nothing checks that, so give the reason.
pub Migrations is db.Schema {
  steps = [
    db.app_id("d20f9050f89bf308"),
    idempotency_sql.create_table,
    db.step(
      "create_account",
      """
        create table account (
          id bigserial primary key,
          name text not null,
          role text not null check (role in ('sender', 'agent', 'admin')),
          token_hash bytea unique);
        insert into account (name, role) values ('admin', 'admin')
        """,
    ),
    db.step(
      "create_recipient",
      """
        create table recipient (
          id bigserial primary key,
          sender_id bigint not null references account,
          version bigint not null default 1,
          details jsonb not null,
          unique (sender_id, id))
        """,
    ),
    db.step(
      "create_instruction",
      """
        create table instruction (
          id bigserial primary key,
          sender_id bigint not null references account,
          recipient_id bigint,
          schedule text not null check (schedule in ('once', 'weekly', 'biweekly', 'monthly')),
          amount_cents bigint not null check (amount_cents > 0),
          status text not null check (status in
            ('active', 'paused', 'detached', 'released', 'collected', 'canceled')),
          version bigint not null default 1,
          details jsonb not null,
          unique (sender_id, id),
          foreign key (sender_id, recipient_id) references recipient (sender_id, id));
        create index instruction_by_recipient on instruction (recipient_id, status);
        create index instruction_by_status on instruction (status, id)
        """,
    ),
    rules.active_matches_entry,
    db.step(
      "add_runs",
      """
        alter table instruction
          add column standing_id bigint,
          add column due_on date,
          add check ((standing_id is null) = (due_on is null)),
          add check (schedule = 'once' or status not in ('released', 'collected')),
          add foreign key (sender_id, standing_id) references instruction (sender_id, id);
        create unique index run_released_once on instruction (sender_id, standing_id, due_on)
          where status <> 'canceled'
        """,
    ),
    db.step(
      "create_amendment",
      """
        create table amendment (
          sender_id bigint not null references account,
          instruction_id bigint not null,
          version bigint not null,
          agent_id bigint not null,
          reason text not null,
          before jsonb not null,
          after jsonb not null,
          created_at timestamptz not null default now(),
          primary key (instruction_id, version),
          foreign key (sender_id, instruction_id) references instruction (sender_id, id))
        """,
    ),
    rules.released_keeps_details,
    rules.release_is_final,
    db.step(
      "add_baseline_name",
      """
        alter table recipient add column baseline_name jsonb;
        update recipient set baseline_name = details -> 'name'
        """,
    ),
    db.step(
      "create_recipient_edit",
      """
        alter table recipient alter column baseline_name set not null;
        create table recipient_edit (
          id bigserial primary key,
          sender_id bigint not null references account,
          recipient_id bigint not null,
          status text not null check (status in ('applied', 'in_review', 'withdrawn')),
          class text check (class in ('spelling_fix', 'new_destination', 'different_person')),
          before jsonb not null,
          after jsonb not null,
          reviewer_id bigint,
          created_at timestamptz not null default now(),
          check ((status = 'applied') = (class is not null)),
          unique (sender_id, id),
          foreign key (sender_id, recipient_id) references recipient (sender_id, id));
        create index edit_by_recipient on recipient_edit (recipient_id, id);
        create index edit_by_status on recipient_edit (status, id);
        create unique index one_edit_in_review on recipient_edit (sender_id, recipient_id)
          where status = 'in_review'
        """,
    ),
    db.step(
      "create_edit_effect",
      """
        create table edit_effect (
          sender_id bigint not null references account,
          edit_id bigint not null,
          instruction_id bigint not null,
          effect text not null check (effect in ('updated', 'paused', 'detached', 'kept')),
          primary key (edit_id, instruction_id),
          foreign key (sender_id, edit_id) references recipient_edit (sender_id, id),
          foreign key (sender_id, instruction_id) references instruction (sender_id, id))
        """,
    ),
    db.step("add_removed_at", "alter table recipient add column removed_at timestamptz"),

    // These six are ignorable because the build before them already kept them.
    rules.follows_lifecycle.ignorable(),
    dropped_start_rule.ignorable(),
    rules.entry_follows_own_edit.ignorable(),
    rules.edit_reaches_instructions.ignorable(),
    rules.review_ends_once.ignorable(),
    rules.amended_by_agent.ignorable(),

    // The first admin's only token is ADMIN_TOKEN, so changing that setting shuts out its holders.
    // It's ignorable because an older build accepts that token too, and only fails to store
    // another.
    db.step(
      "first_admin_has_no_stored_token",
      """
        update account set token_hash = null where id = 1;
        alter table account add check (id <> 1 or token_hash is null)
        """,
    ).ignorable(),

    // It's ignorable because an older build gets 500 for just the requests that are now refused.
    rules.not_added_in_review.ignorable(),

    // The rules are off while the column is filled, since release_is_final would refuse to give a
    // canceled instruction its start. The step holds the table's lock, so nothing else can write.
    db.step(
      "add_starts_on",
      """
        alter table instruction add column starts_on date;
        alter table instruction disable trigger user;
        update instruction set starts_on = coalesce((
          select max(pickup.due_on) from instruction pickup
          where pickup.sender_id = instruction.sender_id and pickup.standing_id = instruction.id
            and pickup.status <> 'canceled' and pickup.due_on between today - 366 and today + 366),
          today)
        from cast(now() at time zone 'UTC' - interval '6 hours' as date) today
        where schedule <> 'once';
        alter table instruction enable trigger user;
        alter table instruction add check ((schedule = 'once') = (starts_on is null))
        """,
    ),
    db.step(
      "index_uncollected_runs",
      """
        create index concurrently if not exists uncollected_run on instruction (sender_id, standing_id)
        where standing_id is not null and status not in ('collected', 'canceled')
        """,
    ),
    db.step(
      "create_skipped_run",
      """
        create table skipped_run (
          sender_id bigint not null references account,
          standing_id bigint not null,
          due_on date not null,
          primary key (sender_id, standing_id, due_on),
          foreign key (sender_id, standing_id) references instruction (sender_id, id))
        """,
    ),
    db.step(
      "index_open_standing",
      """
        create index concurrently if not exists open_standing on instruction (id)
        where starts_on is not null and status in ('active', 'paused')
        """,
    ),
    rules.run_is_current,
    rules.run_is_not_skipped,
    rules.skip_is_not_released,
    rules.skip_is_never_changed,
    rules.skip_is_never_deleted,

    // It's ignorable because an older build leaves the column null, and takes a repeat for the
    // plain pickup that it is.
    db.step(
      "add_repeat_of",
      """
        alter table instruction
          add column repeat_of bigint,
          add constraint repeat_is_a_plain_pickup
            check (repeat_of is null or (schedule = 'once' and standing_id is null)),
          add foreign key (sender_id, repeat_of) references instruction (sender_id, id)
        """,
    ).ignorable(),

    // The version that an instruction's entry had as it was added. It's ignorable because an older
    // build leaves it null, and repeats.stet then guesses.
    db.step("add_recipient_version", "alter table instruction add column recipient_version bigint")
      .ignorable(),

    // These two replace dropped_start_rule. They're ignorable because the new rule allows all that
    // an older build adds.
    rules.starts_as_new_repeat_or_run.ignorable(),
    db_rules.drop("starts_active_or_as_run").ignorable(),
  ]
}

// This rule is no longer in force. It stays only because its step has run.
const dropped_start_rule = db_rules.on_insert(
  "starts_active_or_as_run",
  "instruction",
  """
    (new.standing_id is null and new.status = 'active') or (
      new.status = 'released'
      and exists (
        select 1 from instruction standing
        where standing.id = new.standing_id and standing.schedule <> 'once'
          and standing.status = 'active' and standing.recipient_id = new.recipient_id
          and standing.details = new.details)
      and not exists (
        select 1 from recipient_edit
        where recipient_edit.recipient_id = new.recipient_id
          and recipient_edit.status = 'in_review'))
    """,
)
