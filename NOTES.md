# Notes

## Open questions
- **Should "ph" be a sound of its own, like "sh"?** Only "sh" was asked for. But Joseph to Josep changes the sound too, so by rule 3 it goes to an agent.

## Rules that must always hold
1. A pickup that has been released keeps its exact name and destination until an agent amends it.
2. After I change a destination, nothing more is released until I confirm it, and then only to the destination that I confirmed.
3. Money that I set up for one person never follows an edit to someone else. No edit that changes the sound of any word of a name is followed by my instructions until an agent has said that it's the same person.
4. A doubtful edit changes nothing until an agent decides it, and an agent who opens it sees every instruction that their verdict will affect, however much later they give it.
5. Another sender can't see or change my entries or instructions, even for the same relative.
6. A spelling fix reaches all of my instructions that aren't released yet, and doesn't stop any of them.
7. Whatever an older build saved can still be read.
8. My standing instruction pays at most once for each due day, and for no other day. It never pays early, or for a run that was skipped or missed, even when requests race.
9. A run is shown as `due` exactly when an agent could release it.
10. A repeat adds one pickup at most. It changes neither the old pickup, nor its entry, nor any other instruction or run.
11. Fixing one typo in a word of a name never detaches my instructions without an agent.
12. Every edit that went to an agent before 2027-01-07 still does.

## Other rules
- A pickup that isn't released yet is paused by a new destination, like a standing instruction.
- Joining or splitting a surname goes to an agent if it changes how a letter is said, as from de los Hoyos to Deloshoyos, or if two words would share a letter, as from Cruz Salas to Cruzalas.
- An initial can be a typo of a two-letter word, such as H for Oh, by rule 11. It's never a typo of another initial.
- An edit that an older build applied stays as it was classed, even for a repeat. If that was a spelling fix that would now be doubtful, the entry's baseline still has the earlier name, so even a plain respelling of its name goes to an agent, until one accepts it.
- Changing a destination back doesn't end a pause. Each instruction is confirmed by itself.
- A paused instruction shows the destination that was last confirmed, and still follows spelling fixes. A repeat that's added paused shows the one that its entry had then.
- While an edit waits for review, the entry and its instructions stay as they were, and none of them can be released.
- Adding an instruction during a review gets 409 `edit_in_review`. A 404 or `stale_version` comes before that, and `quota` after it. One that an older build added during a review is held, and decided with the rest.
- An instruction can be confirmed or canceled during a review, and a pickup that's already released can be amended or collected.
- An edit shows the name before and after, but not the baseline. When it's doubtful because of that, the agent has to read the entry to see why.
- An agent can't turn an edit down, since money would then go on to details that the sender has said are wrong. They say whether it's the same person, and only the sender can withdraw it.
- A destination that an older build saved without a letter or digit still works for its instructions, can be confirmed, and is applied by a verdict on an edit that was already in review. A new edit or amendment has to replace it, even if it only meant to fix the name.
- An amendment changes one pickup, and never the entry.
- One agent may amend a released pickup to anyone and record its collection, with no second agent and no word to the sender. The agent, the reason and the details before and after are recorded, and the sender can read them.
- A repeat gets 409 `different_person` if its entry has been edited to someone else since the old pickup was released, even if it has gone back to the first name.
- A repeat starts `paused` if its entry has had a new destination since then, even if that was changed back, or confirmed for another instruction.
- A pickup that left its entry while it was released has no entry to be removed, reviewed or full, so its repeat gets `different_person` straight after `wrong_status`.
- An older build didn't record which edits came before a pickup. If none touched the pickup while it was open, and its entry has had the same details more than once, a repeat counts the edits since the first time. So it may be paused or refused needlessly, and `POST /instructions` still works.
- A repeat's `amount_cents` can be left out, but a null gets 400. A bad one gets its 400 before any 404 or 409.
- Canceling a standing instruction leaves the runs that it has already released.
- Canceling a run's pickup frees its day. The run can be released again while it's the current one, and is `missed` after that.
- A run that's held until the next due day is missed, whether a pause, a review or three uncollected pickups held it. It's never made up.
- A skip can't be undone. It shows in the calendar until the instruction is canceled or detached.
- A bad `starts_on` or `due_on` gets its 400 before any 404 or 409.
- A standing instruction from before calendars starts on the latest day, within 366 days either side of the upgrade, for which it has a pickup that isn't canceled. With none, it starts on the day of the upgrade. Canceling that pickup later doesn't move the start.
- An older build's pickup for a day that isn't a due day is in no calendar. It can still be read, amended and collected, and counts toward the three while it's `released`. Releasing or skipping its day gets `already_released`.
- An older build had no limit on runs that are never collected. With 26,000 of those on one entry, an edit to a different person takes about 25 s, and a request is stopped at 30 s.
- An edit or an amendment that changes nothing gets 409 `no_change`.
- A removed entry is hidden, not erased. Its edits and past instructions can still be read.
- Agents and admins have no book of their own. An admin can do all that an agent can.
- An admin hands out every token, so they can replace a sender's and act as that sender, even to confirm a destination. No route lists accounts or closes one.
- History is never deleted, and only the limit on writes slows it. Editing a full entry at that rate adds about 2 GB a day.
- Ids are counted across all senders, so their gaps show how many rows were added, though not whose or what.
- Amounts are in US cents. The service only stores them.
