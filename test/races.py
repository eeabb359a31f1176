#!/usr/bin/env python3
"""Races edits, removals and skips against releases, repeats and additions, on two copies."""
from concurrent.futures import ThreadPoolExecutor
from support.service import (
    PORT, add_account, add_entry, add_instruction, call, first_run, instruction, named, ok,
    repeat_path, running,
)


def race(requests):
    """Sends the requests at once, and returns each one's status and reply."""
    return list(pool.map(lambda request: call(*request), requests))


def ids(instructions):
    return sorted(each["id"] for each in instructions)


def race_new_destination(sender, agent):
    """A release or a new pickup comes before the edit, which knows of it, or else is refused."""
    for _ in range(40):
        entry = add_entry(sender, named("Rosa"))
        standing = add_instruction(sender, entry, "weekly")
        other = add_instruction(sender, entry, "monthly")
        edit = {"version": 1, "details": named("Rosa", at="Silao")}
        requests = [
            (sender, "POST", f"/recipients/{entry['id']}/edits", edit, PORT),
            (agent, "POST", f"/instructions/{standing['id']}/runs", first_run(standing), PORT + 1),
            (agent, "POST", f"/instructions/{other['id']}/runs", first_run(other), PORT),
            (sender, "POST", "/instructions", instruction(entry, "once"), PORT + 1),
            (sender, "POST", "/instructions", instruction(entry, "once"), PORT),
        ]
        (status, applied), *others = race(requests)
        assert status == 201, applied

        for (status, reply), code in zip(others, ["wrong_status"] * 2 + ["stale_version"] * 2):
            assert status == 201 or reply["code"] == code, (status, reply)
        made = [reply for status, reply in others if status == 201]
        affected = ok(agent, "GET", f"/edits/{applied['id']}")["pickups"]
        assert ids(each["instruction"] for each in affected) == ids(made)

        for each in ok(sender, "GET", f"/instructions?recipient_id={entry['id']}")["items"]:
            assert each["status"] == ("released" if each["standing_id"] else "paused"), each
            assert each["details"] == named("Rosa"), each


def race_doubtful_edit(sender, agent):
    """A release or a new instruction either comes before a doubtful edit, or is refused for it. The
    database's own check of that mustn't turn the race into a 500."""
    for _ in range(40):
        entry = add_entry(sender, named("Rosa"))
        standing = add_instruction(sender, entry, "weekly")
        pickup = add_instruction(sender, entry, "once")
        runs = f"/instructions/{standing['id']}/runs"
        edit = {"version": 1, "details": named("Rosalía")}
        requests = [
            (sender, "POST", f"/recipients/{entry['id']}/edits", edit, PORT),
            (agent, "POST", runs, first_run(standing), PORT + 1),
            (agent, "POST", f"/instructions/{pickup['id']}/release", None, PORT + 1),
            (sender, "POST", "/instructions", instruction(entry, "weekly"), PORT + 1),
        ]
        (status, waiting), *others, added = race(requests)
        assert status == 201 and waiting["status"] == "in_review", waiting
        for status, reply in [*others, added]:
            assert status in (200, 201) or reply["code"] == "edit_in_review", (status, reply)

        impact = ok(agent, "GET", f"/edits/{waiting['id']}")
        assert len(impact["standing_instructions"]) == (2 if added[0] == 201 else 1), impact
        shown = impact["pickups"]
        released = [each["instruction"] for each in shown if each["if_same_person"] == "kept"]
        assert ids(released) == ids(reply for status, reply in others if status != 409)


def race_removal_and_instruction(sender):
    """An entry is removed or gets an instruction, and never both."""
    for _ in range(40):
        entry = add_entry(sender, named("Rosa"))
        requests = [
            (sender, "DELETE", f"/recipients/{entry['id']}", None, PORT),
            (sender, "POST", "/instructions", instruction(entry, "weekly"), PORT + 1),
        ]
        statuses = [status for status, _ in race(requests)]
        assert statuses in ([204, 404], [409, 201]), statuses


def race_release_and_skip(sender, agent):
    """A run is released once or skipped once, and never both."""
    entry = add_entry(sender, named("Rosa"))
    for turn in range(40):
        standing = add_instruction(sender, entry, "weekly")
        path, day = f"/instructions/{standing['id']}", first_run(standing)
        requests = [
            (token, "POST", f"{path}/{action}", day, port)
            for port in [PORT, PORT + 1]
            for token, action in [(agent, "runs"), (sender, "skip")][:: 1 if turn % 2 else -1]
        ]
        replies = race(requests)
        outcomes = sorted(str(status) if status < 400 else reply["code"] for status, reply in replies)
        assert outcomes == {
            "released": ["201"] + ["already_released"] * 3,
            "skipped": ["200", "no_change", "skipped", "skipped"],
        }[ok(sender, "GET", f"{path}/runs")["items"][-1]["state"]], outcomes


def race_edit_and_repeats(sender, agent):
    """A repeat comes before an edit, which then reaches it, or is paused or refused for it."""
    saved, moved = named("Rosa"), named("Rosa", at="Silao")
    for edited, if_first, if_second in 15 * [
        (moved, ("paused", saved), ("paused", moved)),
        (named("Inés"), ("detached", saved), "different_person"),
        (named("Rosalía"), ("active", saved), "edit_in_review"),
    ]:
        entry = add_entry(sender, saved)
        path = repeat_path(sender, agent, entry)
        edit = {"version": 1, "details": edited}
        requests = [
            (sender, "POST", f"/recipients/{entry['id']}/edits", edit, PORT),
            (sender, "POST", path, {}, PORT + 1),
            (sender, "POST", path, {}, PORT),
        ]
        (status, made), *repeats = race(requests)
        assert status == 201, made
        shown = ok(agent, "GET", f"/edits/{made['id']}")["pickups"]
        affected = ids(each["instruction"] for each in shown)
        for status, reply in repeats:
            if status == 201:
                now = ok(sender, "GET", f"/instructions/{reply['id']}")
                expected = if_first if reply["id"] in affected else if_second
                assert (now["status"], now["details"]) == expected, now
            else:
                assert (status, reply["code"]) == (409, if_second), reply


def race_removal_and_repeat(sender, agent):
    """An entry is removed or gets a repeat, and never both."""
    for _ in range(40):
        entry = add_entry(sender, named("Rosa"))
        requests = [
            (sender, "DELETE", f"/recipients/{entry['id']}", None, PORT),
            (sender, "POST", repeat_path(sender, agent, entry), {}, PORT + 1),
        ]
        replies = race(requests)
        outcomes = [status if status < 400 else reply["code"] for status, reply in replies]
        assert outcomes in ([204, "entry_removed"], ["in_use", 201]), outcomes


def race_for_last_place(sender, agent):
    """Only one of several repeats gets an entry's last place."""
    entry = add_entry(sender, named("Rosa"))
    path = repeat_path(sender, agent, entry)
    for _ in range(499):
        ok(sender, "POST", path, {})
    requests = [(sender, "POST", path, {}, port) for port in [PORT, PORT + 1] * 2]
    for _ in range(10):
        replies = race(requests)
        assert [reply["code"] for status, reply in replies if status != 201] == ["quota"] * 3
        [added] = [reply for status, reply in replies if status == 201]
        ok(sender, "POST", f"/instructions/{added['id']}/cancel")


with running(PORT), running(PORT + 1), ThreadPoolExecutor(5) as pool:
    ann, bo, gus = add_account("sender"), add_account("sender"), add_account("agent")
    race_new_destination(ann, gus)
    race_doubtful_edit(ann, gus)
    race_removal_and_instruction(ann)
    race_release_and_skip(ann, gus)
    race_edit_and_repeats(bo, gus)
    race_removal_and_repeat(bo, gus)
    race_for_last_place(bo, gus)
