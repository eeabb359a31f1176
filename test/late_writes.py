#!/usr/bin/env python3
"""Stalls a new pickup, run or repeat after its checks, while an edit or a skip is saved."""
import contextlib
import subprocess
import time
from concurrent.futures import ThreadPoolExecutor
from support.service import (
    PSQL, add_account, add_entry, add_instruction, call, first_run, instruction, named, ok, psql,
    repeat_path, require_psql, running,
)


@contextlib.contextmanager
def instructions_locked():
    """Instructions can still be read meanwhile, but a write to one has to wait."""
    with subprocess.Popen(PSQL, stdin=subprocess.PIPE, stdout=subprocess.PIPE, text=True) as holder:
        print("begin; lock instruction in share mode; select 1;", file=holder.stdin, flush=True)
        assert holder.stdout.readline() == "1\n"
        yield


def wait_for_stalled_write():
    query = "select count(*) from pg_locks where relation = 'instruction'::regclass and not granted"
    deadline = time.monotonic() + 20
    while psql(query) == "0\n":
        assert time.monotonic() < deadline, "no write is waiting"


def stall_behind_doubtful_edit(sender, agent):
    """A pickup or a run that the agent didn't see isn't added in time for their verdict."""
    for kind in ["pickup", "run"]:
        entry = add_entry(sender, named("Mario"))
        standing = add_instruction(sender, entry, "weekly")
        request = {
            "pickup": (sender, "POST", "/instructions", instruction(entry, "once")),
            "run": (agent, "POST", f"/instructions/{standing['id']}/runs", first_run(standing)),
        }[kind]
        with instructions_locked():
            late = pool.submit(call, *request)
            wait_for_stalled_write()
            body = {"version": 1, "details": named("María")}
            edit = ok(sender, "POST", f"/recipients/{entry['id']}/edits", body)
            path = f"/edits/{edit['id']}"
            assert ok(agent, "GET", path)["pickups"] == []

        status, reply = late.result()
        ok(agent, "POST", f"{path}/decide", {"verdict": "same_person"})
        assert ok(agent, "GET", path)["pickups"] == [], f"the verdict covered an unseen {kind}"
        assert (status, reply["code"]) == (409, "edit_in_review"), (kind, status, reply)


def stall_release_behind_skip(sender, agent):
    """A skip that's been answered stops a release that had already found the run due."""
    entry = add_entry(sender, named("Mario"))
    standing = add_instruction(sender, entry, "weekly")
    path = f"/instructions/{standing['id']}"
    with instructions_locked():
        late = pool.submit(call, agent, "POST", f"{path}/runs", first_run(standing))
        wait_for_stalled_write()
        ok(sender, "POST", f"{path}/skip", first_run(standing))

    status, reply = late.result()
    assert (status, reply["code"]) == (409, "skipped"), (status, reply)


def stall_repeat_behind_edit(sender, agent):
    """An active or a paused repeat goes by an edit that was answered while it stalled."""
    for location, edited, expected in [
        ("Elektra León", named("María"), "edit_in_review"),
        ("Silao", named("María", at="Silao"), "edit_in_review"),
        ("Elektra León", named("Inés"), "different_person"),
        ("Silao", named("Inés", at="Silao"), "different_person"),
        ("Elektra León", named("Mario", at="Silao"), "paused"),
    ]:
        entry = add_entry(sender, named("Mario"))
        path, edits = repeat_path(sender, agent, entry), f"/recipients/{entry['id']}/edits"
        ok(sender, "POST", edits, {"version": 1, "details": named("Mário", at=location)})
        with instructions_locked():
            late = pool.submit(call, sender, "POST", path, {})
            wait_for_stalled_write()
            ok(sender, "POST", edits, {"version": 2, "details": edited})

        status, reply = late.result()
        assert reply["status" if status == 201 else "code"] == expected, (edited, status, reply)


require_psql()
with running(), ThreadPoolExecutor(1) as pool:
    ann, gus = add_account("sender"), add_account("agent")
    stall_behind_doubtful_edit(ann, gus)
    stall_release_behind_skip(ann, gus)
    stall_repeat_behind_edit(ann, gus)
