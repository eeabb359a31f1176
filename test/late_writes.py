#!/usr/bin/env python3
"""Stalls a new pickup, run or repeat after its checks, while an edit or a skip is saved."""
import contextlib
import subprocess
import time
from concurrent.futures import ThreadPoolExecutor
from support.service import (
    PSQL, add_account, call, first_run, instruction, ok, psql, repeat_path, require_psql, running,
)


def named(given_names, location="Elektra León"):
    name = {"given_names": given_names, "first_surname": "López", "second_surname": "Ruiz"}
    return {"name": name, "destination": {"pickup_location": location}}


@contextlib.contextmanager
def instructions_locked():
    """Instructions can still be read meanwhile, but a write to one has to wait."""
    with subprocess.Popen(PSQL, stdin=subprocess.PIPE, stdout=subprocess.PIPE, text=True) as holder:
        print("begin; lock instruction in share mode; select 1;", file=holder.stdin, flush=True)
        assert holder.stdout.readline() == "1\n"
        yield


def wait_for_stalled_write():
    query = "select count(*) from pg_locks where relation = 'instruction'::regclass and not granted"
    deadline = time.monotonic() + 20
    while psql(query) == "0\n":
        assert time.monotonic() < deadline, "no write is waiting"


require_psql()
with running(), ThreadPoolExecutor(1) as pool:
    ann, gus = add_account("sender"), add_account("agent")
    for kind in ["pickup", "run"]:
        entry = ok(ann, "POST", "/recipients", {"details": named("Mario")})
        standing = ok(ann, "POST", "/instructions", instruction(entry, "weekly"))
        request = {
            "pickup": (ann, "POST", "/instructions", instruction(entry, "once")),
            "run": (gus, "POST", f"/instructions/{standing['id']}/runs", first_run(standing)),
        }[kind]
        with instructions_locked():
            late = pool.submit(call, *request)
            wait_for_stalled_write()
            body = {"version": 1, "details": named("María")}
            edit = ok(ann, "POST", f"/recipients/{entry['id']}/edits", body)
            path = f"/edits/{edit['id']}"
            assert ok(gus, "GET", path)["pickups"] == []

        status, reply = late.result()
        ok(gus, "POST", f"{path}/decide", {"verdict": "same_person"})
        assert ok(gus, "GET", path)["pickups"] == [], f"the verdict covered an unseen {kind}"
        assert (status, reply["code"]) == (409, "edit_in_review"), (kind, status, reply)

    # A skip that's been answered stops a release that had already found the run due.
    entry = ok(ann, "POST", "/recipients", {"details": named("Mario")})
    standing = ok(ann, "POST", "/instructions", instruction(entry, "weekly"))
    path = f"/instructions/{standing['id']}"
    with instructions_locked():
        late = pool.submit(call, gus, "POST", f"{path}/runs", first_run(standing))
        wait_for_stalled_write()
        ok(ann, "POST", f"{path}/skip", first_run(standing))

    status, reply = late.result()
    assert (status, reply["code"]) == (409, "skipped"), (status, reply)

    # A repeat goes by an edit that was answered while it stalled, whether it was active or paused.
    for location, edited, expected in [
        ("Elektra León", named("María"), "edit_in_review"),
        ("Silao", named("María", "Silao"), "edit_in_review"),
        ("Elektra León", named("Inés"), "different_person"),
        ("Silao", named("Inés", "Silao"), "different_person"),
        ("Elektra León", named("Mario", "Silao"), "paused"),
    ]:
        entry = ok(ann, "POST", "/recipients", {"details": named("Mario")})
        path, edits = repeat_path(ann, gus, entry), f"/recipients/{entry['id']}/edits"
        ok(ann, "POST", edits, {"version": 1, "details": named("Mário", location)})
        with instructions_locked():
            late = pool.submit(call, ann, "POST", path, {})
            wait_for_stalled_write()
            ok(ann, "POST", edits, {"version": 2, "details": edited})

        status, reply = late.result()
        assert reply["status" if status == 201 else "code"] == expected, (edited, status, reply)
