# Remittance Recipient Book

An HTTP service on Postgres. Senders save relatives in Mexico, with standing instructions and pickups for them. The service classes each edit of an entry, and decides which instructions follow it. It moves no money.

| An edit that's | Standing instructions, and pickups not yet released | Released pickups |
|-|-|-|
| a spelling fix | take the new spelling | keep their details |
| a new destination | are paused until the sender confirms | keep their details |
| a different person | are detached for good | keep their details, and leave the entry |
| doubtful | can't be released until an agent decides | keep their details |

## Running it
Build it with `stet build`. It needs Postgres 14 or later, and creates its tables when it starts.

    export ADMIN_TOKEN=$(openssl rand -hex 16)
    DATABASE_URL=postgres://app@localhost/recipients tmp/main &

It listens on 127.0.0.1:8080, unless you set HOST or PORT. Set HOSTS to the names that it's reached by. Several copies can share a database.

    api() { curl -s "127.0.0.1:8080$2" -H "Authorization: Bearer $1" ${3:+--json "$3"}; echo; }
    token() { api $ADMIN_TOKEN /accounts/$1/token '{}' | cut -d'"' -f4; }

    api $ADMIN_TOKEN /accounts '{"name": "Ann", "role": "sender"}'; ANN=$(token 2)
    api $ADMIN_TOKEN /accounts '{"name": "Gus", "role": "agent"}'; GUS=$(token 3)

    # Ann saves Rocío and a monthly instruction, and Gus releases March's pickup.
    api $ANN /recipients '{"details": {
      "name": {"given_names": "Rosio", "first_surname": "Gonsales", "second_surname": "Peña"},
      "destination": {"pickup_location": "Elektra León"}}}'
    api $ANN /instructions '{"recipient_id": 1, "recipient_version": 1, "schedule": "monthly", "amount_cents": 20000}'
    api $GUS /instructions/1/runs '{"due_on": "2027-03-01"}'

    # Ann fixes the name and moves to a deposit. The instruction is paused, and the pickup is kept.
    api $ANN /recipients/1/edits '{"version": 1, "details": {
      "name": {"given_names": "Rocío", "first_surname": "González", "second_surname": "Peña"},
      "destination": {"deposit_reference": "002180001234567896"}}}'
    api $GUS /edits/1
    api $ANN /instructions/1/confirm '{"destination": {"deposit_reference": "002180001234567896"}}'

## Routes
A sender reaches only their own rows, and an agent can read everyone's.

| Route | Who | Body or filters |
|-|-|-|
| `POST /accounts` | admin | `name`, and a `role` of `sender`, `agent` or `admin` |
| `POST /accounts/:id/token` | admin | Replaces the account's token |
| `POST /recipients` | sender | `details`, in which `second_surname` is optional |
| `GET /recipients`, `/recipients/:id` | both | `sender_id` |
| `DELETE /recipients/:id` | sender | Refused while it has an open instruction or an edit in review |
| `POST /recipients/:id/edits` | sender | The entry's `version`, and all of its new `details` |
| `GET /edits` | both | `recipient_id`, `status`. The agents' queue is `status=in_review` |
| `GET /edits/:id` | both | Lists every pickup and standing instruction that it affects, and how |
| `POST /edits/:id/decide` | agent | A `verdict` of `same_person` or `different_person` |
| `POST /edits/:id/withdraw` | sender | |
| `POST /instructions` | sender | `recipient_id`, `recipient_version`, `amount_cents`, and a `schedule` of `weekly`, `biweekly`, `monthly`, or `once` for a pickup |
| `GET /instructions`, `/instructions/:id` | both | `recipient_id`, `status`, `differs_from_entry`. With `status=released`, that last finds the pickups that edits have left behind |
| `POST /instructions/:id/confirm` | sender | The entry's new `destination` |
| `POST /instructions/:id/cancel` | both | Only an agent can cancel a released pickup |
| `POST /instructions/:id/release` | agent | Releases a pickup |
| `POST /instructions/:id/runs` | agent | `due_on`. Releases a standing instruction's pickup for that day, once |
| `POST /instructions/:id/amend` | agent | The released pickup's `version`, its new `details` and a `reason` |
| `GET /instructions/:id/amendments` | both | |
| `POST /instructions/:id/collect` | agent | Records that a released pickup was collected or deposited |
| `GET /healthz` | anyone | |

An instruction is `active`, `paused`, `detached`, `released`, `collected` or `canceled`. A list has up to 100 `items`, and a `next` to pass as `after`. A write can be retried safely under an `idempotency-key` header. A 409 has a `code`, such as `stale_version`, `edit_in_review`, `wrong_status` or `quota`.

A sender may have 1,000 entries, add up to 500 open instructions for each, and send each copy of the server 2,000 writes an hour, apart from cancellations.

## How an edit is classed
- **The same person.** The names differ only in case, accents, punctuation or letters that sound alike (Rosio Gonsales and Rocío González), and each given name keeps its initial. One surname of five sounds or more may also have one typo, away from its ends. It's a new destination if the destination changed by so much as a character, and otherwise a spelling fix.
- **A different person.** No given name resembles an old one (Ana and Eva), or no surname does.
- **Doubtful.** Anything else, such as Mario and María, Pepe and José, or a surname that's added, swapped or replaced.

A new name is compared with the current one, and with the entry's `baseline_name`, which is how that person was first saved or last accepted by an agent. If the two disagree the edit is doubtful, so small fixes can't add up to someone else. Two people with the very same name can't be told apart.

## What's proved, and what's tested
**Proved,** of the function that works out each change to an instruction (src/lifecycle.stet):
- A released pickup keeps its exact details unless an agent amends it.
- A new destination pauses an active instruction. Only the sender's confirmation of the entry's destination makes it active again, and no edit changes an instruction's destination.
- An instruction can be released exactly when it's active and no edit is in review.
- An edit to a different person detaches an active or paused instruction, and changes no details. A detached instruction can only be canceled.
- A spelling fix renames an active or paused instruction, and leaves its status alone.
- The effect that's reported for an instruction is what the edit does to it.

It's also proved (src/classify.stet) that a changed destination is never classed as a spelling fix, and that a new name is followed without an agent only if it matches both the current name and the baseline.

**Checked by the database on every write:** a released pickup's details change only with a recorded amendment, an active instruction has exactly its entry's details, an instruction or an edit refers only to its own sender's entry, and a day's run isn't released twice.

**Only tested:** whether two names match; that each route gives those functions the right rows and saves their answers; that an edit finds and lists every pending pickup; and that senders are kept apart. The tests include a plain model of the service, races between two copies, crashes during an edit, and a full book.
