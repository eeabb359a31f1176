#!/usr/bin/env python3
"""Fills each quota with the longest details, and edits an entry that has all it may have."""
import time
from support.service import (
    add_account, add_entry, add_instruction, call, first_run, instruction, ok, repeat_path, running,
)


def longest(given_names="á" * 100, destination="🏦" * 199 + "1"):
    name = {"given_names": given_names, "first_surname": "ñá" * 50, "second_surname": "é " * 50}
    return {"name": name, "destination": {"deposit_reference": destination}}


def timed(token, method, path, body=None):
    start = time.monotonic()
    reply = ok(token, method, path, body)
    print(f"{method} {path}: {time.monotonic() - start:.3f} s")
    return reply


def fill_book(sender):
    """Returns the entries. Only a removal makes room for another."""
    entries = [add_entry(sender, longest()) for _ in range(1000)]
    assert call(sender, "POST", "/recipients", {"details": longest()})[1]["code"] == "quota"
    ok(sender, "DELETE", f"/recipients/{entries[-1]['id']}")
    entries[-1] = add_entry(sender, longest())
    assert len(timed(sender, "GET", "/recipients")["items"]) == 100
    return entries


def fill_entry(sender, agent, entry):
    """Gives the entry all the pickups that it may have, and returns the one that's released."""
    pickups = [add_instruction(sender, entry, "once") for _ in range(500)]
    assert call(sender, "POST", "/instructions", instruction(entry, "once"))[1]["code"] == "quota"
    return ok(agent, "POST", f"/instructions/{pickups[0]['id']}/release")


def edit_full_entry(sender, agent, entry):
    """Each class of edit reaches every pickup, and the released one keeps its details."""
    edits = [
        (longest("a" * 100), "updated"),
        (longest("a" * 100, "🏧" * 199 + "2"), "paused"),
        (longest("a " * 50, "🏧" * 199 + "2"), "detached"),
    ]
    for version, (edited, effect) in enumerate(edits, start=1):
        body = {"version": version, "details": edited}
        edit = timed(sender, "POST", f"/recipients/{entry['id']}/edits", body)
        path = f"/edits/{edit['id']}"
        if effect == "detached":
            assert len(timed(agent, "GET", path)["pickups"]) == 500
            one_more = instruction({**entry, "version": version}, "once")
            assert call(sender, "POST", "/instructions", one_more)[1]["code"] == "edit_in_review"
            timed(agent, "POST", f"{path}/decide", {"verdict": "different_person"})
        effects = [pickup["effect"] for pickup in timed(agent, "GET", path)["pickups"]]
        assert effects == ["kept"] + [effect] * 499

    left_behind = timed(agent, "GET", "/instructions?status=released&differs_from_entry=true")
    assert [pickup["details"] for pickup in left_behind["items"]] == [entry["details"]]


def amend_with_longest_reason(agent, pickup):
    amendment = {"version": 3, "details": longest("é" * 100), "reason": "🪪" * 499 + "3"}
    timed(agent, "POST", f"/instructions/{pickup['id']}/amend", amendment)


def use_up_hourly_writes(sender, entry, pickup, writes_so_far):
    """The 2,001st write is refused, for this sender alone. A skip isn't counted, or refused."""
    standing = add_instruction(sender, entry, "weekly")
    left = 2000 - writes_so_far - 1
    skip = (sender, "POST", f"/instructions/{standing['id']}/skip", first_run(standing))
    assert timed(*skip)["state"] == "skipped"
    statuses = [call(sender, "DELETE", "/recipients/0")[0] for _ in range(left + 1)]
    assert statuses == [404] * left + [429], statuses
    assert call(*skip)[1]["code"] == "no_change"
    assert call(sender, "POST", f"/instructions/{pickup['id']}/repeat", {})[0] == 429
    add_entry(add_account("sender"), longest())


def compare_costliest_surnames(sender):
    """These have the most pairs of words to compare, the most readings, the longest words, or the
    most words to join."""
    for before, after, expected in [
        ("a " * 50, "e " * 50, "different_person"),
        ("ph " * 33, "e " * 50, "different_person"),
        ("ph" + "ﬃ" * 98, "ph" + "æ" * 98, "different_person"),
        ("ab " * 33, "ab" * 33, "spelling_fix"),
    ]:
        saved, edited = longest("Ana"), longest("Ana")
        saved["name"].update(first_surname=before, second_surname=before)
        edited["name"].update(first_surname=after, second_surname=after)
        entry = add_entry(sender, saved)
        body = {"version": 1, "details": edited}
        edit = timed(sender, "POST", f"/recipients/{entry['id']}/edits", body)
        assert edit["class"] == expected, edit


def repeat_after_many_edits(sender, agent):
    """A pickup is repeated after 1,000 edits, until its entry is full. Each repeat is a write."""
    entry = add_entry(sender, longest())
    path = repeat_path(sender, agent, entry)
    for version in range(1, 1001):
        body = {"version": version, "details": longest("áa"[version % 2] * 100)}
        ok(sender, "POST", f"/recipients/{entry['id']}/edits", body)
    for _ in range(499):
        ok(sender, "POST", path, {})
    assert timed(sender, "POST", path, {"amount_cents": 2**53 - 1})["status"] == "active"
    statuses = [call(sender, "POST", path, {})[0] for _ in range(499)]
    assert statuses == [409] * 498 + [429], statuses


with running():
    ann, gus = add_account("sender"), add_account("agent")
    first, second, *_ = fill_book(ann)
    released = fill_entry(ann, gus, first)
    edit_full_entry(ann, gus, first)
    amend_with_longest_reason(gus, released)
    use_up_hourly_writes(ann, second, released, writes_so_far=1508)
    compare_costliest_surnames(add_account("sender"))
    repeat_after_many_edits(add_account("sender"), gus)
