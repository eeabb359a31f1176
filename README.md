# Remittance Recipient Book

An HTTP service on Postgres. Senders save relatives in Mexico, with standing instructions and pickups for them. The service classes each edit of an entry, and decides which instructions follow it. It also keeps each standing instruction's calendar. It moves no money.

| An edit that's | Standing instructions, and pickups not yet released | Released pickups |
|-|-|-|
| a spelling fix | take the new spelling | keep their details |
| a new destination | are paused until the sender confirms | keep their details |
| a different person | are detached for good | keep their details, and leave the entry |
| doubtful | can't be released until an agent decides | keep their details |

## Running it
Build it with `stet build`. It needs Postgres 14 or later, and creates its tables when it starts.

    export ADMIN_TOKEN=$(openssl rand -hex 16)
    DATABASE_URL=postgres://app@localhost/recipients tmp/main &

It listens on 127.0.0.1:8080, unless you set HOST or PORT. Set HOSTS to the names that it's reached by. Several copies can share a database. When you upgrade from a build without calendars, stop that one promptly, since the database refuses its new standing instructions (400) and any run that isn't current or was skipped.

    api() { curl -s "127.0.0.1:8080$2" -H "Authorization: Bearer $1" ${3:+--json "$3"}; echo; }
    token() { api $ADMIN_TOKEN /accounts/$1/token '{}' | cut -d'"' -f4; }

    api $ADMIN_TOKEN /accounts '{"name": "Ann", "role": "sender"}'; ANN=$(token 2)
    api $ADMIN_TOKEN /accounts '{"name": "Gus", "role": "agent"}'; GUS=$(token 3)

    # Ann saves Rocío and a monthly instruction, and Gus releases today's run.
    api $ANN /recipients '{"details": {
      "name": {"given_names": "Rosio", "first_surname": "Gonsales", "second_surname": "Peña"},
      "destination": {"pickup_location": "Elektra León"}}}'
    api $ANN /instructions '{"recipient_id": 1, "recipient_version": 1, "schedule": "monthly", "amount_cents": 20000}'
    api $GUS /runs
    api $GUS /instructions/1/runs "{\"due_on\": \"$(TZ=UTC+6 date +%F)\"}"

    # Ann fixes the name and moves to a deposit. The instruction is paused, and the pickup is kept.
    api $ANN /recipients/1/edits '{"version": 1, "details": {
      "name": {"given_names": "Rocío", "first_surname": "González", "second_surname": "Peña"},
      "destination": {"deposit_reference": "002180001234567896"}}}'
    api $GUS /edits/1
    api $ANN /instructions/1/runs
    api $ANN /instructions/1/confirm '{"destination": {"deposit_reference": "002180001234567896"}}'

## Routes
A sender reaches only their own rows, and an agent can read everyone's.

| Route | Who | Body or filters |
|-|-|-|
| `POST /accounts` | admin | `name`, and a `role` of `sender`, `agent` or `admin` |
| `POST /accounts/:id/token` | admin | Replaces the account's token. Account 1's is `ADMIN_TOKEN`, so change that and restart instead |
| `POST /recipients` | sender | `details`, in which `second_surname` is optional |
| `GET /recipients`, `/recipients/:id` | both | `sender_id` |
| `DELETE /recipients/:id` | sender | Refused while it has an open instruction or an edit in review |
| `POST /recipients/:id/edits` | sender | The entry's `version`, and all of its new `details` |
| `GET /edits` | both | `recipient_id`, `status`. The agents' queue is `status=in_review` |
| `GET /edits/:id` | both | Lists every pickup and standing instruction that it affects, and how |
| `POST /edits/:id/decide` | agent | A `verdict` of `same_person` or `different_person` |
| `POST /edits/:id/withdraw` | sender | |
| `POST /instructions` | sender | `recipient_id`, `recipient_version`, `amount_cents`, and a `schedule` of `weekly`, `biweekly`, `monthly`, or `once` for a pickup. A standing instruction may have a `starts_on`, from today (the default) to 366 days ahead. Refused while the entry has an edit in review |
| `GET /instructions`, `/instructions/:id` | both | `recipient_id`, `status`, `differs_from_entry`. With `status=released`, that last finds the pickups that edits have left behind |
| `POST /instructions/:id/confirm` | sender | The entry's new `destination` |
| `POST /instructions/:id/cancel` | both | Only an agent can cancel a released pickup |
| `POST /instructions/:id/release` | agent | Releases a pickup |
| `POST /instructions/:id/runs` | agent | `due_on`. Releases a `due` run, as a new pickup |
| `GET /instructions/:id/runs` | both | Its calendar, from the next run back to the first |
| `GET /runs` | both | `state`, `recipient_id`. The queue of `due` and `held` runs, by `standing_id` |
| `POST /instructions/:id/skip` | sender | `due_on`. Skips the current or the next run for good, even during a pause or a review |
| `POST /instructions/:id/amend` | agent | The released pickup's `version`, its new `details` and a `reason` |
| `GET /instructions/:id/amendments` | both | |
| `POST /instructions/:id/collect` | agent | Records that a released pickup was collected or deposited |
| `POST /instructions/:id/repeat` | sender | `{}`, or an `amount_cents`. Sends a collected pickup again, as a new pickup |
| `GET /healthz` | anyone | |

An instruction is `active`, `paused`, `detached`, `released`, `collected` or `canceled`. A list has up to 100 `items`, and a `next` to pass as `after`. A write can be retried safely under an `idempotency-key` header. A 409 has a `code`, such as `stale_version`, `edit_in_review`, `wrong_status` or `quota`.

In a new entry, an edit or an amendment, a destination needs at least one of A to Z, a to z or 0 to 9, and so does a reason. Otherwise the answer is 400, with the `field`. So it is for a `due_on` that isn't a real day, or is in year 0000.

A sender may have 1,000 entries, add up to 500 open instructions for each, and send each copy of the server 2,000 writes an hour, apart from cancellations and skips. Released runs count toward the 500, but are never refused for it.

## Repeating a pickup
A repeat is an ordinary `once` instruction, with the entry's details as they are now and none of the old pickup's amendments. Its `repeat_of` is the old pickup's id, and every other instruction's is null. The repeat of a run's pickup is in no calendar.

| If since the old pickup was released, its entry has had | The repeat is |
|-|-|
| no edits, or only spelling fixes | `active` |
| a new destination | `paused` until the sender confirms it |
| an edit to a different person | refused, with `different_person` |

The 409s come in this order: `wrong_status` for anything but a `collected` pickup, `entry_removed`, `edit_in_review`, `quota`, `different_person`.

## When a standing instruction is due
It's due on `starts_on`, and then every 7 days, every 14 days, or on the same day of each month. A shorter month uses its last day. Today is the date at UTC−6, by the database's clock. The *current* run is for the latest due day up to today, and the *next* is for the first after today.

A run shows `standing_id`, `due_on`, `state`, `held_by`, `pickup_id`, `amount_cents`, and the `details` of its pickup or else of its instruction. It has the first of these states that fits:

| State | When |
|-|-|
| `released` or `collected` | Its pickup is. A canceled pickup doesn't count |
| `skipped` | Its sender skipped it |
| `upcoming` | It's after today |
| `missed` | It's before the current run. It's never made up |
| `held` | `held_by` is the first that applies of `paused`, `edit_in_review`, and `uncollected`, for three or more of the instruction's pickups that are still `released` |
| `due` | An agent can release it |

A canceled or detached instruction has only its `released` and `collected` runs, and a pickup has none (`not_standing`). The 409s come in this order:
- **A release:** `not_standing`, `wrong_status`, `edit_in_review`, `already_released`, `not_due`, `skipped`, `uncollected`.
- **A skip:** `not_standing`, `wrong_status`, `already_released`, `not_due`, `no_change`.

## How an edit is classed
- **The same person.** The names differ only in case, accents, punctuation, a surname's spacing or letters that sound alike (Rosio Gonsales and Rocío González), and each given name keeps its first letter. The edit is a new destination if the destination changed by so much as a character, and otherwise a spelling fix.
  - In given names and surnames, "ch", "sh" and "ph" are sounds of their own, so Elisa isn't Elisha. Any other h is silent, so Martha is Marta.
  - A surname's words may be joined or split (De la Cruz and Delacruz). But no word may gain or lose a sound, whatever stands beside it, so Cruz Salas isn't Cruz Alas, and Nava Saldaña isn't Navas Aldana.
  - An initial in a surname has to stay as it is, and never becomes part of a word (Mora N. and Morán). Any one-letter word counts as an initial, even the O of O'Farrill.
- **A different person.** No given name resembles an old one (Ana and Eva), or no surname does, unless the words have only changed places. Words such as "de" and "la" only count where there's no other. Two words resemble each other if any of these holds:
  - One begins or ends the other, or at most a third of their sounds differ.
  - As written, and apart from case and accents, they differ by one letter that's added, dropped or changed, or by two neighbors that have changed places (Jogre and Jorge). That doesn't apply to two initials.
  - One is a listed short form of the other (Pepe and José), or both are listed for one name (Paco and Pancho). The list is in src/names.stet.
  - One of those holds when "ph" is read as "f" (Stephanie and Estefani). That never makes a spelling fix.
- **Doubtful.** Anything else, such as Mario and María, Pepe and José, a typo in a surname (Martnez and Martínez), or a surname that's added, swapped or replaced.

A new name is compared with the current one, and with the entry's `baseline_name`, which is how that person was first saved or last accepted by an agent. If the two disagree the edit is doubtful, so small fixes can't add up to someone else.

These rules have limits:
- Two people with the very same name can't be told apart, and nor can two surnames that sound alike, such as Cortés and Cortez.
- ñ counts as n, so Peña to Pena is a spelling fix.
- A doubled consonant within a word counts as one, so Caro to Carro is a spelling fix too, and so is Cruzsalas to Cruz Alas. The exception is "ll", which is said as "y".
- A short form that isn't listed, such as Toña for Antonia or Hdz for Hernández, detaches without an agent. The sender has to add the instructions again.

## What's proved, and what's tested
**Proved of each change to an instruction** (src/lifecycle.stet):
- A released pickup keeps its exact details unless an agent amends it. It leaves its entry on an edit to a different person, and stays with it on any other.
- A new destination pauses an active instruction. Only a confirmation of the entry's destination makes it active again, and no edit changes an instruction's destination.
- A pickup can be released exactly when it's active and its entry has no edit in review. Only a released pickup can be collected.
- An edit to a different person detaches an active or paused instruction, and leaves its details alone. A detached instruction can only be canceled.
- A spelling fix renames an active or paused instruction, and leaves its status alone.
- The effect that's worked out for an instruction (`updated`, `paused`, `detached` or `kept`) is what the edit does to it.

**Proved of classing** (src/classify.stet, src/names.stet):
- A changed destination is never a spelling fix.
- Instructions follow a new name without an agent exactly when it matches both the current name and the baseline. They're detached without an agent exactly when it's judged clearly different from both. Any other new name is doubtful.
- Two names match only if the service gives the same sound to each of their given names, and the same rough sound to each surname as a whole, and both or neither have a second surname.
- Surnames that match have the same one-letter words, in the same order.

It isn't proved that money never follows an edit to someone else. The service works out a name's sound by its own spelling rules, which are only tested, and they give some different names one sound, such as Peña and Pena. It's also only tested how a name is split into words, that each word of a surname keeps its sound (including an "sh" or a "ph"), that a plain respelling matches, that one typo never detaches, and which names are clearly different.

**Proved of runs** (src/calendar.stet, src/run_states.stet):
- The current run is for the latest due day up to today, and the next is for the first one after today.
- A run passes the checks for a release exactly when its state is `due`.
- A `due` run is the current one, has no pickup and isn't skipped. Its instruction is active, with no edit in review and fewer than three uncollected pickups.
- A run passes the checks for a skip exactly when it's `due`, `held`, or the next one and `upcoming`.

**Proved of every route,** including any that's added later (src/main.stet, src/instructions.stet, src/repeats.stet):
- A stored instruction changes only as above. Its schedule and its start never change.
- Only an agent releases a pickup or a run, and only from an active instruction whose entry has no edit in review. It goes out with that instruction's details, and a run has to be `due`.
- Only a sender skips a run, and only after the checks for a skip have passed.
- No instruction is added while its entry has an edit in review.
- Only a sender repeats a pickup, and only a collected one. The repeat is refused if an edit to a different person is found since the pickup's release. It's active only if all the edits found are spelling fixes, and otherwise it's paused.
- The repeat route makes one write at most, for the amount that was sent or else the old pickup's.
- Only a paused instruction becomes active, and only with the destination that its sender confirms.
- A released pickup's details change only to those in an agent's amendment. Only an agent cancels it or records its collection.
- An edit is applied only with the class that the rules above give it, or that follows from an agent's verdict. It reaches every open instruction that's found.
- A sender can write only to their own entries, instructions and edits. An agent's verdict writes only to those of the edit's sender.

**Where the proofs stop.** They cover what a request decides from what it has looked up, and they don't read the SQL. So they don't show that:
- a lookup finds the right rows, such as an entry's open instructions or the edits since a pickup's release
- a write saves just what was decided, such as a repeat's amount and status, or the day of a skip
- what was looked up still holds when requests race, which rests on Postgres's serializable transactions
- a caller is the sender or the agent that they're taken for, or that the server library keeps a statement to its owner's rows.

The database checks some of this, and the rest is only tested.

**Checked by the database on every insert and update** (src/database.stet):
- A released pickup's details change only with a recorded amendment by an agent.
- Nothing is released unless it's active and its entry has no edit in review, and a day's run isn't released twice.
- A run is released only for the due day that's current as it commits. No run is both skipped and released, and a skip is never changed or deleted. The database doesn't count uncollected pickups.
- No instruction is added to an entry that has an edit in review.
- A repeat is added active or paused, for the entry of its own sender's collected pickup, with that entry's details. Nothing else starts paused. The database doesn't look at the edits that the old pickup missed.
- An active instruction has exactly its entry's details. Until it's released, an instruction's destination changes only as a pause ends. The database doesn't know who confirmed it.
- A detached instruction can only be canceled, and no instruction joins another entry.
- An entry's details change only as its own latest applied edit says. An edit or an instruction refers only to its own sender's entry.
- An edit leaves no paused instruction with the old name, and nothing open with an entry that now names someone else.
- A review ends once, by a withdrawal or an agent's decision.

**Only tested:** that a valid request is accepted, and its details are saved as they were sent; that a destination or a reason with no letter or digit is refused; that a bad day or text has its `field` named; that the lookups find the right rows; today's date, the limits on `starts_on`, an older instruction's start and the period that each schedule has; which runs the calendar and the queue list, and how they show them; the order of states other than `due`, and of refusals; when the baseline moves; that an edit lists every pending pickup, with its effect; `differs_from_entry`; removing an entry; that a repeat is refused for a removed or a full entry; and that no reply shows or depends on another sender's details. Ids are counted across all senders, so their gaps do show how many rows the others have added.

The tests include every pair of 392 real surnames and every typo of each, 100,000 drawn pairs of names that have to keep their earlier answer or go to an agent, a plain model with two senders and three entries for one relative, another of calendars, writes that the database has to refuse, races between two copies, writes that stall as an entry is edited, a run is skipped or midnight passes, repeats after generated edits at each stage of a pickup's life, rows from an older build, crashes during an edit, a full book, and a queue of 20,000 standing instructions, whose pages have to take under a second.
