#!/usr/bin/env python3
"""Times the queue with 20,000 standing instructions, when all, few or none of them are wanted."""
import time
from support.service import (
    add_account, add_entry, add_instruction, named, ok, psql, require_psql, running,
)

STANDING = 20_000
PAST_RUNS = 10


def seconds_for(token, query, expected):
    start = time.monotonic()
    assert len(ok(token, "GET", f"/runs?{query}")["items"]) == min(expected, 100)
    return time.monotonic() - start


def time_pages(due, held):
    """Goes by the median, since other scripts run at the same time."""
    queries = {"": due + held, "state=due": due, "state=held": held, "recipient_id=0": 0}
    for token in [gus, ann]:
        for query, expected in queries.items():
            times = sorted(seconds_for(token, query, expected) for _ in range(3))
            print(f"GET /runs?{query}: {expected} wanted, {times[1]:.3f} s, at most {times[2]:.3f}")
            assert times[1] < 1


def analyze():
    """Updates the planner's statistics. Pages are also timed while those are out of date."""
    psql("analyze instruction, recipient_edit, skipped_run")


def without_rules(statement):
    """Writes what would take the routes many weeks."""
    psql(f"""
        alter table instruction disable trigger user; {statement};
        alter table instruction enable trigger user""")


def add_pickups(status, weeks):
    without_rules(f"""
        insert into instruction
          (sender_id, recipient_id, schedule, amount_cents, status, details, standing_id, due_on)
        select sender_id, recipient_id, 'once', amount_cents, '{status}', details, id,
          starts_on + 7 * week
        from instruction, generate_series({weeks[0]}, {weeks[-1]}) week
        where schedule = 'weekly' and id < {STANDING}""")


require_psql()
with running():
    ann, gus = add_account("sender"), add_account("agent")
    entry = add_entry(ann, named("Mario"))
    add_instruction(ann, entry, "weekly")
    time_pages(due=1, held=0)

    without_rules(f"""
        insert into recipient (sender_id, details, baseline_name)
        select sender_id, details, baseline_name from recipient, generate_series(2, 1000);
        update instruction set starts_on = starts_on - 7 * {PAST_RUNS};
        insert into instruction
          (sender_id, recipient_id, schedule, starts_on, amount_cents, status, details)
        select sender_id, 1 + n % 1000, schedule, starts_on, amount_cents, status, details
        from instruction, generate_series(2, {STANDING}) n""")
    analyze()
    add_pickups("collected", range(PAST_RUNS - 2))
    add_pickups("released", range(PAST_RUNS - 2, PAST_RUNS))
    time_pages(due=STANDING, held=0)
    analyze()
    time_pages(due=STANDING, held=0)

    # All but the last are paid for this week.
    add_pickups("released", [PAST_RUNS])
    time_pages(due=1, held=0)

    # With other due days, their current runs are unpaid, and held by three uncollected pickups.
    without_rules(f"update instruction set starts_on = starts_on - 1 where id < {STANDING}")
    time_pages(due=1, held=STANDING - 1)
    analyze()
    time_pages(due=1, held=STANDING - 1)

    # All but the last are skipped.
    psql(f"""
        insert into skipped_run (sender_id, standing_id, due_on)
        select sender_id, id, starts_on + 7 * {PAST_RUNS} from instruction where id < {STANDING}""")
    time_pages(due=1, held=0)
