#!/usr/bin/env python3
"""Fills each quota with the longest details, and edits an entry that has all it may have."""
import time
from support.service import add_account, call, first_run, instruction, ok, repeat_path, running


def details(given_names, destination="🏦" * 199 + "1"):
    name = {"given_names": given_names, "first_surname": "ñá" * 50, "second_surname": "é " * 50}
    return {"name": name, "destination": {"deposit_reference": destination}}


def timed(token, method, path, body=None):
    start = time.monotonic()
    reply = ok(token, method, path, body)
    print(f"{method} {path}: {time.monotonic() - start:.3f} s")
    return reply


with running():
    ann, gus = add_account("sender"), add_account("agent")
    new_entry = {"details": details("á" * 100)}
    entries = [ok(ann, "POST", "/recipients", new_entry) for _ in range(1000)]
    assert call(ann, "POST", "/recipients", new_entry)[1]["code"] == "quota"
    ok(ann, "DELETE", f"/recipients/{entries[-1]['id']}")
    ok(ann, "POST", "/recipients", new_entry)
    assert len(timed(ann, "GET", "/recipients")["items"]) == 100

    entry = entries[0]
    pickups = [ok(ann, "POST", "/instructions", instruction(entry, "once")) for _ in range(500)]
    assert call(ann, "POST", "/instructions", instruction(entry, "once"))[1]["code"] == "quota"
    ok(gus, "POST", f"/instructions/{pickups[0]['id']}/release")

    edits = [
        (details("a" * 100), "updated"),
        (details("a" * 100, "🏧" * 199 + "2"), "paused"),
        (details("a " * 50, "🏧" * 199 + "2"), "detached"),
    ]
    for version, (edited, effect) in enumerate(edits, start=1):
        body = {"version": version, "details": edited}
        edit = timed(ann, "POST", f"/recipients/{entry['id']}/edits", body)
        path = f"/edits/{edit['id']}"
        if effect == "detached":
            assert len(timed(gus, "GET", path)["pickups"]) == 500
            one_more = instruction({**entry, "version": version}, "once")
            assert call(ann, "POST", "/instructions", one_more)[1]["code"] == "edit_in_review"
            timed(gus, "POST", f"{path}/decide", {"verdict": "different_person"})
        effects = [pickup["effect"] for pickup in timed(gus, "GET", path)["pickups"]]
        assert effects == ["kept"] + [effect] * 499

    left_behind = timed(gus, "GET", "/instructions?status=released&differs_from_entry=true")
    assert [pickup["details"] for pickup in left_behind["items"]] == [entry["details"]]

    amendment = {"version": 3, "details": details("é" * 100), "reason": "🪪" * 499 + "3"}
    timed(gus, "POST", f"/instructions/{pickups[0]['id']}/amend", amendment)

    # Ann has then sent 1,509 of her 2,000 writes for this hour. A skip isn't counted, or refused.
    standing = ok(ann, "POST", "/instructions", instruction(entries[1], "weekly"))
    skip = (ann, "POST", f"/instructions/{standing['id']}/skip", first_run(standing))
    assert timed(*skip)["state"] == "skipped"
    statuses = [call(ann, "DELETE", "/recipients/0")[0] for _ in range(492)]
    assert statuses == [404] * 491 + [429], statuses
    assert call(*skip)[1]["code"] == "no_change"
    assert call(ann, "POST", f"/instructions/{pickups[0]['id']}/repeat", {})[0] == 429
    ok(add_account("sender"), "POST", "/recipients", new_entry)

    # These surnames have the most pairs of words to compare, the most readings, the longest words,
    # or the most words to join.
    bo = add_account("sender")
    for before, after, expected in [
        ("a " * 50, "e " * 50, "different_person"),
        ("ph " * 33, "e " * 50, "different_person"),
        ("ph" + "ﬃ" * 98, "ph" + "æ" * 98, "different_person"),
        ("ab " * 33, "ab" * 33, "spelling_fix"),
    ]:
        saved, edited = details("Ana"), details("Ana")
        saved["name"].update(first_surname=before, second_surname=before)
        edited["name"].update(first_surname=after, second_surname=after)
        entry = ok(bo, "POST", "/recipients", {"details": saved})
        body = {"version": 1, "details": edited}
        edit = timed(bo, "POST", f"/recipients/{entry['id']}/edits", body)
        assert edit["class"] == expected, edit

    # A pickup is repeated after 1,000 edits, until its entry is full. Each repeat is a write.
    cy = add_account("sender")
    entry = ok(cy, "POST", "/recipients", new_entry)
    path = repeat_path(cy, gus, entry)
    for version in range(1, 1001):
        body = {"version": version, "details": details("áa"[version % 2] * 100)}
        ok(cy, "POST", f"/recipients/{entry['id']}/edits", body)
    for _ in range(499):
        ok(cy, "POST", path, {})
    assert timed(cy, "POST", path, {"amount_cents": 2**53 - 1})["status"] == "active"
    statuses = [call(cy, "POST", path, {})[0] for _ in range(499)]
    assert statuses == [409] * 498 + [429], statuses
