// The tables, and the rules that the database itself keeps.
import server/db
import server/db_rules
import server/idempotency_sql

pub type Migrations {}

// At startup the server runs any of these that it hasn't run before. To change a table, add a step
// at the end, and never edit one that has run.
pub Migrations is db.Schema {
  steps = [
    db.app_id("d20f9050f89bf308"),
    idempotency_sql.create_table,
    db.step(
      "create_account",
      """
        create table account (
          id bigserial primary key,
          name text not null,
          role text not null check (role in ('sender', 'agent', 'admin')),
          token_hash bytea unique);
        insert into account (name, role) values ('admin', 'admin')
        """,
    ),
    db.step(
      "create_recipient",
      """
        create table recipient (
          id bigserial primary key,
          sender_id bigint not null references account,
          version bigint not null default 1,
          details jsonb not null,
          unique (sender_id, id))
        """,
    ),
    db.step(
      "create_instruction",
      """
        create table instruction (
          id bigserial primary key,
          sender_id bigint not null references account,
          recipient_id bigint,
          schedule text not null check (schedule in ('once', 'weekly', 'biweekly', 'monthly')),
          amount_cents bigint not null check (amount_cents > 0),
          status text not null check (status in
            ('active', 'paused', 'detached', 'released', 'collected', 'canceled')),
          version bigint not null default 1,
          details jsonb not null,
          unique (sender_id, id),
          foreign key (sender_id, recipient_id) references recipient (sender_id, id));
        create index instruction_by_recipient on instruction (recipient_id, status);
        create index instruction_by_status on instruction (status, id)
        """,
    ),

    // So an edit can't miss an instruction that could then be released with the old details.
    db_rules.always(
      "active_matches_entry",
      "instruction",
      """
        status <> 'active' or exists (
          select 1 from recipient
          where recipient.id = instruction.recipient_id and recipient.details = instruction.details)
        """,
    ),
    db.step(
      "add_runs",
      """
        alter table instruction
          add column standing_id bigint,
          add column due_on date,
          add check ((standing_id is null) = (due_on is null)),
          add check (schedule = 'once' or status not in ('released', 'collected')),
          add foreign key (sender_id, standing_id) references instruction (sender_id, id);
        create unique index run_released_once on instruction (sender_id, standing_id, due_on)
          where status <> 'canceled'
        """,
    ),
    db.step(
      "create_amendment",
      """
        create table amendment (
          sender_id bigint not null references account,
          instruction_id bigint not null,
          version bigint not null,
          agent_id bigint not null,
          reason text not null,
          before jsonb not null,
          after jsonb not null,
          created_at timestamptz not null default now(),
          primary key (instruction_id, version),
          foreign key (sender_id, instruction_id) references instruction (sender_id, id))
        """,
    ),
    db_rules.on_update(
      "released_keeps_details",
      "instruction",
      """
        old.status <> 'released' or new.details = old.details or exists (
          select 1 from amendment
          where amendment.instruction_id = new.id and amendment.version = new.version
            and amendment.before = old.details and amendment.after = new.details)
        """,
    ),
    db_rules.on_update(
      "release_is_final",
      "instruction",
      """
        old.status not in ('collected', 'canceled')
          and (old.status <> 'released' or new.status in ('released', 'collected', 'canceled'))
        """,
    ),
    db.step(
      "add_baseline_name",
      """
        alter table recipient add column baseline_name jsonb;
        update recipient set baseline_name = details -> 'name'
        """,
    ),
    db.step(
      "create_recipient_edit",
      """
        alter table recipient alter column baseline_name set not null;
        create table recipient_edit (
          id bigserial primary key,
          sender_id bigint not null references account,
          recipient_id bigint not null,
          status text not null check (status in ('applied', 'in_review', 'withdrawn')),
          class text check (class in ('spelling_fix', 'new_destination', 'different_person')),
          before jsonb not null,
          after jsonb not null,
          reviewer_id bigint,
          created_at timestamptz not null default now(),
          check ((status = 'applied') = (class is not null)),
          unique (sender_id, id),
          foreign key (sender_id, recipient_id) references recipient (sender_id, id));
        create index edit_by_recipient on recipient_edit (recipient_id, id);
        create index edit_by_status on recipient_edit (status, id);
        create unique index one_edit_in_review on recipient_edit (sender_id, recipient_id)
          where status = 'in_review'
        """,
    ),
    db.step(
      "create_edit_effect",
      """
        create table edit_effect (
          sender_id bigint not null references account,
          edit_id bigint not null,
          instruction_id bigint not null,
          effect text not null check (effect in ('updated', 'paused', 'detached', 'kept')),
          primary key (edit_id, instruction_id),
          foreign key (sender_id, edit_id) references recipient_edit (sender_id, id),
          foreign key (sender_id, instruction_id) references instruction (sender_id, id))
        """,
    ),
    db.step("add_removed_at", "alter table recipient add column removed_at timestamptz"),

    // An instruction never joins another entry, and gets a new destination only as its pause ends.
    // With active_matches_entry, that makes an edit of the destination pause whatever is active.
    // This is all one rule, since each is run for every instruction that an edit changes.
    db_rules.on_update(
      "follows_lifecycle",
      "instruction",
      """
        (new.recipient_id is null or new.recipient_id = old.recipient_id) and case
          when old.status = 'active' and new.status = 'released' then
            new.details = old.details and not exists (
              select 1 from recipient_edit
              where recipient_edit.recipient_id = old.recipient_id
                and recipient_edit.status = 'in_review')
          when old.status = 'paused' and new.status = 'active' then true
          when old.status in ('active', 'paused') then
            new.status in (old.status, 'paused', 'detached', 'canceled')
              and new.details -> 'destination' = old.details -> 'destination'
          when old.status = 'detached' then
            new.status in ('detached', 'canceled') and new.details = old.details
          else true
        end
        """,
    ).ignorable(),
    db_rules.on_insert(
      "starts_active_or_as_run",
      "instruction",
      """
        (new.standing_id is null and new.status = 'active') or (
          new.status = 'released'
          and exists (
            select 1 from instruction standing
            where standing.id = new.standing_id and standing.schedule <> 'once'
              and standing.status = 'active' and standing.recipient_id = new.recipient_id
              and standing.details = new.details)
          and not exists (
            select 1 from recipient_edit
            where recipient_edit.recipient_id = new.recipient_id
              and recipient_edit.status = 'in_review'))
        """,
    ).ignorable(),

    // An edit's foreign key ties it to its own sender's entry, so it can't alter anyone else's.
    db_rules.on_update(
      "entry_follows_own_edit",
      "recipient",
      """
        (new.details = old.details and new.baseline_name = old.baseline_name) or coalesce((
          select status = 'applied' and before = old.details and after = new.details
          from recipient_edit where recipient_edit.recipient_id = new.id order by id desc limit 1),
          false)
        """,
    ).ignorable(),
    db_rules.on_update(
      "edit_reaches_instructions",
      "recipient",
      """
        new.details = old.details or not exists (
          select 1 from instruction
          where instruction.recipient_id = new.id
            and instruction.status in ('active', 'paused', 'released')
            and (
              (instruction.status = 'paused'
                and instruction.details -> 'name' <> new.details -> 'name')
              or 'different_person' = (
                select class from recipient_edit
                where recipient_edit.recipient_id = new.id order by id desc limit 1)))
        """,
    ).ignorable(),
    db_rules.on_update(
      "review_ends_once",
      "recipient_edit",
      """
        old.status = 'in_review' and new.before = old.before and new.after = old.after and (
          new.status = 'withdrawn' or exists (
            select 1 from account
            where account.id = new.reviewer_id and account.role in ('agent', 'admin')))
        """,
    ).ignorable(),
    db_rules.on_insert(
      "amended_by_agent",
      "amendment",
      """
        exists (
          select 1 from account
          where account.id = new.agent_id and account.role in ('agent', 'admin'))
        """,
    ).ignorable(),

    // The first admin's only token is ADMIN_TOKEN, so changing that setting shuts out its holders.
    db.step(
      "first_admin_has_no_stored_token",
      """
        update account set token_hash = null where id = 1;
        alter table account add check (id <> 1 or token_hash is null)
        """,
    ).ignorable(),

    // A run or a paused repeat is held back by starts_as_new_repeat_or_run, and follows_lifecycle
    // lets nothing join an entry or open again. So a verdict affects only what was open when its
    // review began.
    db_rules.on_insert(
      "not_added_in_review",
      "instruction",
      """
        new.status <> 'active' or not exists (
          select 1 from recipient_edit
          where recipient_edit.recipient_id = new.recipient_id
            and recipient_edit.status = 'in_review')
        """,
    ).ignorable(),

    // The rules are off while the column is filled, since release_is_final would refuse to give a
    // canceled instruction its start. The step holds the table's lock, so nothing else can write.
    db.step(
      "add_starts_on",
      """
        alter table instruction add column starts_on date;
        alter table instruction disable trigger user;
        update instruction set starts_on = coalesce((
          select max(pickup.due_on) from instruction pickup
          where pickup.sender_id = instruction.sender_id and pickup.standing_id = instruction.id
            and pickup.status <> 'canceled' and pickup.due_on between today - 366 and today + 366),
          today)
        from cast(now() at time zone 'UTC' - interval '6 hours' as date) today
        where schedule <> 'once';
        alter table instruction enable trigger user;
        alter table instruction add check ((schedule = 'once') = (starts_on is null))
        """,
    ),
    db.step(
      "index_uncollected_runs",
      """
        create index concurrently if not exists uncollected_run on instruction (sender_id, standing_id)
        where standing_id is not null and status not in ('collected', 'canceled')
        """,
    ),
    db.step(
      "create_skipped_run",
      """
        create table skipped_run (
          sender_id bigint not null references account,
          standing_id bigint not null,
          due_on date not null,
          primary key (sender_id, standing_id, due_on),
          foreign key (sender_id, standing_id) references instruction (sender_id, id))
        """,
    ),
    db.step(
      "index_open_standing",
      """
        create index concurrently if not exists open_standing on instruction (id)
        where starts_on is not null and status in ('active', 'paused')
        """,
    ),

    // This reads the clock at the commit, so a release that stalls past midnight can't pay for a
    // run that has been missed meanwhile.
    db_rules.on_insert(
      "run_is_current",
      "instruction",
      """
        new.standing_id is null or exists (
          select 1 from instruction standing, (
            select (clock_timestamp() at time zone 'UTC' - interval '6 hours')::date as today) clock,
          lateral (
            select age(date_trunc('month', new.due_on::timestamp),
              date_trunc('month', standing.starts_on::timestamp)) as months) elapsed
          where standing.id = new.standing_id
            and new.due_on between standing.starts_on and clock.today
            and case standing.schedule
              when 'weekly' then
                (new.due_on - standing.starts_on) % 7 = 0 and clock.today < new.due_on + 7
              when 'biweekly' then
                (new.due_on - standing.starts_on) % 14 = 0 and clock.today < new.due_on + 14
              else new.due_on = standing.starts_on + elapsed.months
                and clock.today < standing.starts_on + (elapsed.months + interval '1 month')
            end)
        """,
      message: "only the current run can be released",
    ),
    db_rules.on_insert(
      "run_is_not_skipped",
      "instruction",
      """
        not exists (
          select 1 from skipped_run
          where skipped_run.sender_id = new.sender_id and skipped_run.standing_id = new.standing_id
            and skipped_run.due_on = new.due_on)
        """,
    ),
    db_rules.on_insert(
      "skip_is_not_released",
      "skipped_run",
      """
        not exists (
          select 1 from instruction pickup
          where pickup.sender_id = new.sender_id and pickup.standing_id = new.standing_id
            and pickup.due_on = new.due_on and pickup.status <> 'canceled')
        """,
    ),
    db_rules.on_update("skip_is_never_changed", "skipped_run", "false"),
    db_rules.on_delete("skip_is_never_deleted", "skipped_run", "false"),
    db.step(
      "add_repeat_of",
      """
        alter table instruction
          add column repeat_of bigint,
          add constraint repeat_is_a_plain_pickup
            check (repeat_of is null or (schedule = 'once' and standing_id is null)),
          add foreign key (sender_id, repeat_of) references instruction (sender_id, id)
        """,
    ).ignorable(),

    // The version that an instruction's entry had as it was added. An older build leaves it null.
    db.step("add_recipient_version", "alter table instruction add column recipient_version bigint")
      .ignorable(),

    // This is starts_active_or_as_run with a case for a repeat, which may also start paused.
    db_rules.on_insert(
      "starts_as_new_repeat_or_run",
      "instruction",
      """
        (new.standing_id is null and new.repeat_of is null and new.status = 'active') or (
          case when new.repeat_of is not null then
            new.status in ('active', 'paused') and exists (
              select 1 from instruction repeated, recipient
              where repeated.id = new.repeat_of and repeated.status = 'collected'
                and repeated.recipient_id = new.recipient_id
                and recipient.id = new.recipient_id and recipient.details = new.details)
          else
            new.status = 'released' and exists (
              select 1 from instruction standing
              where standing.id = new.standing_id and standing.schedule <> 'once'
                and standing.status = 'active' and standing.recipient_id = new.recipient_id
                and standing.details = new.details)
          end
          and not exists (
            select 1 from recipient_edit
            where recipient_edit.recipient_id = new.recipient_id
              and recipient_edit.status = 'in_review'))
        """,
    ).ignorable(),
    db_rules.drop("starts_active_or_as_run").ignorable(),
  ]
}
