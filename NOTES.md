# Notes

## Rules that must always hold
1. A pickup that has been released keeps its exact name and destination until an agent amends it.
2. After I change a destination, nothing more is released until I confirm it, and then only to the destination that I confirmed.
3. Money that I set up for one person never follows an edit to someone else. No edit that changes the sound of any word of a name is followed by my instructions until an agent has said that it's the same person.
4. A doubtful edit changes nothing until an agent decides it, and an agent who opens it sees every instruction that their verdict will affect, however much later they give it.
5. Another sender can't see or change my entries or instructions, even for the same relative.
6. A spelling fix reaches all of my instructions that aren't released yet, and doesn't stop any of them.
7. Whatever an older build saved can still be read.
8. My standing instruction pays at most once for each due day, and for no other day. It never pays early, or for a run that was skipped or missed, even when requests race.
9. A run is shown as `due` exactly when an agent could release it.
10. A repeat adds one pickup at most. It changes neither the old pickup, nor its entry, nor any other instruction or run.
11. Fixing one typo in a word of a name never detaches my instructions without an agent.

## Other rules
These are the ones that neither SPEC.md nor README.md gives.

### Names
- Joining or splitting a surname goes to an agent if it changes how a letter is said, as from de los Hoyos to Deloshoyos, or if two words would share a letter, as from Cruz Salas to Cruzalas.
- An initial can be a typo of a two-letter word, such as H for Oh, by rule 11.

### Pauses
- Each paused instruction is confirmed by itself. Changing the destination back doesn't end a pause.
- A paused instruction shows the destination that was last confirmed, or the one that it was added with.

### Reviews
- An instruction can be confirmed or canceled during a review, and a pickup that's already released can be amended or collected.
- An edit shows the name before and after, but not the baseline. When it's doubtful because of that, the agent has to read the entry to see why.
- An agent can't turn an edit down, since money would then go on to details that the sender has said are wrong.

### Amendments
- An amendment changes one pickup, and never the entry.
- One agent may amend a released pickup to anyone and record its collection, with no second agent and no word to the sender. The agent, the reason and the details before and after are recorded, and the sender can read them.

### Runs
- Canceling a run's pickup frees its day. The run can be released again while it's the current one, and is `missed` after that.

### Repeats
- An edit counts against a repeat even if it was later undone, or its destination was confirmed for another instruction.
- A pickup that left its entry while it was released has no entry to be removed, reviewed or full, so its repeat gets `different_person` straight after `wrong_status`.

### Refusals
- A bad `starts_on`, `due_on` or `amount_cents` gets its 400 before any 404 or 409. A repeat's `amount_cents` can be left out, but can't be null.
- A new instruction's other refusals come in this order: 404, `stale_version`, `edit_in_review`, `quota`.
- An edit or an amendment that changes nothing gets 409 `no_change`.

### Accounts and history
- Agents and admins have no book of their own. An admin can do all that an agent can.
- An admin hands out every token, so they can replace a sender's and act as that sender, even to confirm a destination. No route lists accounts or closes one.
- History is never deleted. A removed entry is only hidden, and its edits and past instructions can still be read. Only the limit on writes slows its growth, and editing a full entry at that rate adds about 2 GB a day.
- Amounts are in US cents. The service only stores them.

### What an older build saved
- An edit stays as it was classed, even for a repeat. If that was a spelling fix that would now be doubtful, the entry's baseline still has the earlier name, so even a plain respelling of its name goes to an agent, until one accepts it.
- An instruction that was added during a review is held, and decided with the rest.
- A destination without a letter or digit still works for its instructions, can be confirmed, and is applied by a verdict on an edit that was already in review. A new edit or amendment has to replace it, even if it only meant to fix the name.
- A pickup from before repeats has no record of which edits came before it. If none touched the pickup while it was open, and its entry has had the same details more than once, a repeat counts the edits since the first time. So it may be paused or refused needlessly, and `POST /instructions` still works.
- A standing instruction from before calendars starts on the latest day, within 366 days either side of the upgrade, for which it has a pickup that isn't canceled. With none, it starts on the day of the upgrade. Canceling that pickup later doesn't move the start.
- A pickup for a day that isn't a due day is in no calendar. It can still be read, amended and collected, and counts toward the three uncollected while it's `released`. Releasing or skipping its day gets `already_released`.
- There may be any number of runs that were never collected. With 26,000 of those on one entry, an edit to a different person takes about 25 s, and a request is stopped at 30 s.
