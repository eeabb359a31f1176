#!/usr/bin/env python3
"""Races edits, removals and skips against releases, repeats and additions, on two copies."""
from concurrent.futures import ThreadPoolExecutor
from support.service import (
    PORT, add_account, call, first_run, instruction, ok, repeat_path, running,
)


def rosa_at(location, given_names="Rosa"):
    name = {"given_names": given_names, "first_surname": "López", "second_surname": "García"}
    return {"name": name, "destination": {"pickup_location": location}}


def ids(instructions):
    return sorted(each["id"] for each in instructions)


with running(PORT), running(PORT + 1), ThreadPoolExecutor(5) as pool:
    ann, gus = add_account("sender"), add_account("agent")
    for _ in range(40):
        entry = ok(ann, "POST", "/recipients", {"details": rosa_at("León")})
        standing = ok(ann, "POST", "/instructions", instruction(entry, "weekly"))
        other = ok(ann, "POST", "/instructions", instruction(entry, "monthly"))
        edit = {"version": 1, "details": rosa_at("Silao")}
        requests = [
            (ann, "POST", f"/recipients/{entry['id']}/edits", edit, PORT),
            (gus, "POST", f"/instructions/{standing['id']}/runs", first_run(standing), PORT + 1),
            (gus, "POST", f"/instructions/{other['id']}/runs", first_run(other), PORT),
            (ann, "POST", "/instructions", instruction(entry, "once"), PORT + 1),
            (ann, "POST", "/instructions", instruction(entry, "once"), PORT),
        ]
        (status, applied), *others = pool.map(lambda request: call(*request), requests)
        assert status == 201, applied

        # Each of the others came before the edit, and the edit knows of it, or else it was refused.
        for (status, reply), code in zip(others, ["wrong_status"] * 2 + ["stale_version"] * 2):
            assert status == 201 or reply["code"] == code, (status, reply)
        made = [reply for status, reply in others if status == 201]
        affected = ok(gus, "GET", f"/edits/{applied['id']}")["pickups"]
        assert ids(each["instruction"] for each in affected) == ids(made)

        for each in ok(ann, "GET", f"/instructions?recipient_id={entry['id']}")["items"]:
            assert each["status"] == ("released" if each["standing_id"] else "paused"), each
            assert each["details"] == rosa_at("León"), each

    # A release or a new instruction either comes before a doubtful edit, or is refused for it. The
    # database's own check of that mustn't turn the race into a 500.
    for _ in range(40):
        entry = ok(ann, "POST", "/recipients", {"details": rosa_at("León")})
        standing = ok(ann, "POST", "/instructions", instruction(entry, "weekly"))
        pickup = ok(ann, "POST", "/instructions", instruction(entry, "once"))
        runs = f"/instructions/{standing['id']}/runs"
        edit = {"version": 1, "details": rosa_at("León", "Rosalía")}
        requests = [
            (ann, "POST", f"/recipients/{entry['id']}/edits", edit, PORT),
            (gus, "POST", runs, first_run(standing), PORT + 1),
            (gus, "POST", f"/instructions/{pickup['id']}/release", None, PORT + 1),
            (ann, "POST", "/instructions", instruction(entry, "weekly"), PORT + 1),
        ]
        (status, waiting), *others, added = pool.map(lambda request: call(*request), requests)
        assert status == 201 and waiting["status"] == "in_review", waiting
        for status, reply in [*others, added]:
            assert status in (200, 201) or reply["code"] == "edit_in_review", (status, reply)

        impact = ok(gus, "GET", f"/edits/{waiting['id']}")
        assert len(impact["standing_instructions"]) == (2 if added[0] == 201 else 1), impact
        shown = impact["pickups"]
        released = [each["instruction"] for each in shown if each["if_same_person"] == "kept"]
        assert ids(released) == ids(reply for status, reply in others if status != 409)

    # An entry is removed or gets an instruction, and never both.
    for _ in range(40):
        entry = ok(ann, "POST", "/recipients", {"details": rosa_at("León")})
        requests = [
            (ann, "DELETE", f"/recipients/{entry['id']}", None, PORT),
            (ann, "POST", "/instructions", instruction(entry, "weekly"), PORT + 1),
        ]
        statuses = [status for status, _ in pool.map(lambda request: call(*request), requests)]
        assert statuses in ([204, 404], [409, 201]), statuses

    # A run is released once or skipped once, and never both.
    entry = ok(ann, "POST", "/recipients", {"details": rosa_at("León")})
    for turn in range(40):
        standing = ok(ann, "POST", "/instructions", instruction(entry, "weekly"))
        path, day = f"/instructions/{standing['id']}", first_run(standing)
        requests = [
            (token, "POST", f"{path}/{action}", day, port)
            for port in [PORT, PORT + 1]
            for token, action in [(gus, "runs"), (ann, "skip")][:: 1 if turn % 2 else -1]
        ]
        replies = pool.map(lambda request: call(*request), requests)
        outcomes = sorted(str(status) if status < 400 else reply["code"] for status, reply in replies)
        assert outcomes == {
            "released": ["201"] + ["already_released"] * 3,
            "skipped": ["200", "no_change", "skipped", "skipped"],
        }[ok(ann, "GET", f"{path}/runs")["items"][-1]["state"]], outcomes

    # A repeat comes before an edit, which then reaches it, or else it's paused or refused for it.
    bo = add_account("sender")
    for edited, if_first, if_second in 15 * [
        (rosa_at("Silao"), ("paused", rosa_at("León")), ("paused", rosa_at("Silao"))),
        (rosa_at("León", "Inés"), ("detached", rosa_at("León")), "different_person"),
        (rosa_at("León", "Rosalía"), ("active", rosa_at("León")), "edit_in_review"),
    ]:
        entry = ok(bo, "POST", "/recipients", {"details": rosa_at("León")})
        path = repeat_path(bo, gus, entry)
        edit = {"version": 1, "details": edited}
        requests = [
            (bo, "POST", f"/recipients/{entry['id']}/edits", edit, PORT),
            (bo, "POST", path, {}, PORT + 1),
            (bo, "POST", path, {}, PORT),
        ]
        (status, made), *repeats = pool.map(lambda request: call(*request), requests)
        assert status == 201, made
        shown = ok(gus, "GET", f"/edits/{made['id']}")["pickups"]
        affected = ids(each["instruction"] for each in shown)
        for status, reply in repeats:
            if status == 201:
                now = ok(bo, "GET", f"/instructions/{reply['id']}")
                expected = if_first if reply["id"] in affected else if_second
                assert (now["status"], now["details"]) == expected, now
            else:
                assert (status, reply["code"]) == (409, if_second), reply

    # An entry is removed or gets a repeat, and never both.
    for _ in range(40):
        entry = ok(bo, "POST", "/recipients", {"details": rosa_at("León")})
        requests = [
            (bo, "DELETE", f"/recipients/{entry['id']}", None, PORT),
            (bo, "POST", repeat_path(bo, gus, entry), {}, PORT + 1),
        ]
        replies = pool.map(lambda request: call(*request), requests)
        outcomes = [status if status < 400 else reply["code"] for status, reply in replies]
        assert outcomes in ([204, "entry_removed"], ["in_use", 201]), outcomes

    # Only one of several repeats gets an entry's last place.
    entry = ok(bo, "POST", "/recipients", {"details": rosa_at("León")})
    path = repeat_path(bo, gus, entry)
    for _ in range(499):
        ok(bo, "POST", path, {})
    requests = [(bo, "POST", path, {}, port) for port in [PORT, PORT + 1] * 2]
    for _ in range(10):
        replies = list(pool.map(lambda request: call(*request), requests))
        assert [reply["code"] for status, reply in replies if status != 201] == ["quota"] * 3
        [added] = [reply for status, reply in replies if status == 201]
        ok(bo, "POST", f"/instructions/{added['id']}/cancel")
