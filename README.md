# Remittance Recipient Book

This is an HTTP service for people who send money to relatives in Mexico. It keeps each relative's name, where they get the money, and the instructions to pay them. When those details are edited, it decides which payments may follow the edit, so that money that was meant for one person doesn't go to another. It keeps its data in Postgres, and moves no money itself.

## How it works
A *sender* has a book with an *entry* for each relative. An entry's *details* are a name and a *destination*, which is a pickup location or a deposit reference. The routes call an entry a recipient.

The sender adds *instructions* to pay an entry, and each has its own copy of the details. A *pickup* is an instruction that's paid once. A *standing instruction* falls due every week, every two weeks or every month, and its payment for one due day is a *run*.

An *agent* works for the service. They *release* a pickup when its money is ready for the relative, and later record that it was *collected*. Releasing a run makes a new pickup that's already released.

The service classes each edit of an entry, and the class decides what happens to the entry's instructions:

| If the edit is | Standing instructions, and pickups that aren't released yet | Released pickups |
|-|-|-|
| a spelling fix | take the new spelling | keep their details |
| a new destination | are *paused* until the sender confirms it | keep their details |
| a different person | are *detached* from the entry, and can never be paid | keep their details, and leave the entry |
| doubtful | can't be released while the edit is *in review*, which lasts until an agent decides it or the sender withdraws it | keep their details |

Only an agent can change a released pickup's details, by an *amendment*.

An instruction's status is `active`, `paused`, `detached`, `released`, `collected` or `canceled`. It's *open* while it's active, paused or released.

## Trying it
You need Stet, Postgres 14 or later, curl, jq and openssl, and port 8080 has to be free. Run these commands in bash, from the project's top. Each `#>` line shows what the command above it prints.

First build the server, start it on a new, empty database, and wait until it answers. `with-database` starts Postgres for you, and stops it when the server ends.

```bash
stet build
unset DATABASE_URL
export ADMIN_TOKEN=$(openssl rand -hex 16)
DATA=$(mktemp -d) kit/bin/with-database tmp/main > server.log 2>&1 &
curl -s --retry 60 --retry-delay 1 --retry-connrefused -w '\n' 127.0.0.1:8080/healthz
#> ok
```

The admin adds the sender Ann and the agent Gus, and gives each a token. `api` takes a token and a path, and sends a POST if it's also given a body.

```bash
api() { curl -s "127.0.0.1:8080$2" -H "Authorization: Bearer $1" ${3:+--json "$3"}; }
api $ADMIN_TOKEN /accounts '{"name": "Ann", "role": "sender"}' | jq -c .
#> {"id":2}
api $ADMIN_TOKEN /accounts '{"name": "Gus", "role": "agent"}' | jq -c .
#> {"id":3}
ANN=$(api $ADMIN_TOKEN /accounts/2/token '{}' | jq -r .token)
GUS=$(api $ADMIN_TOKEN /accounts/3/token '{}' | jq -r .token)
```

Ann saves a relative, and asks for $200 to be sent to her each month. Gus sees that today's run is due, and releases it.

```bash
api $ANN /recipients '{"details": {
  "name": {"given_names": "Rosio", "first_surname": "Gonsales", "second_surname": "Peña"},
  "destination": {"pickup_location": "Elektra León"}}}' | jq -c '{id, version}'
#> {"id":1,"version":1}
api $ANN /instructions '{"recipient_id": 1, "recipient_version": 1,
  "schedule": "monthly", "amount_cents": 20000}' | jq -c '{id, status}'
#> {"id":1,"status":"active"}
api $GUS /runs | jq -c '.items[] | {standing_id, state}'
#> {"standing_id":1,"state":"due"}
RUN=$(api $GUS /runs | jq -c '.items[0] | {due_on}')
api $GUS /instructions/1/runs "$RUN" | jq -c '{id, status}'
#> {"id":2,"status":"released"}
```

Ann fixes the name and changes to a deposit. Her standing instruction takes the new spelling and is paused, while the released pickup stays as it was. She then confirms the new destination.

```bash
api $ANN /recipients/1/edits '{"version": 1, "details": {
  "name": {"given_names": "Rocío", "first_surname": "González", "second_surname": "Peña"},
  "destination": {"deposit_reference": "002180001234567896"}}}' | jq -c '{status, class}'
#> {"status":"applied","class":"new_destination"}
api $ANN /instructions | jq -c '.items[] | {id, status, name: .details.name.given_names}'
#> {"id":1,"status":"paused","name":"Rocío"}
#> {"id":2,"status":"released","name":"Rosio"}
api $ANN /instructions/1/confirm '{"destination": {"deposit_reference": "002180001234567896"}}' |
  jq -c '{status, destination: .details.destination}'
#> {"status":"active","destination":{"deposit_reference":"002180001234567896"}}
```

Last, stop the server.

```bash
kill $!
```

## Running it on your own database
Set `DATABASE_URL` to a Postgres database that already exists, and run `tmp/main`. It creates or upgrades its tables when it starts, and several copies can share one database. It won't start without an `ADMIN_TOKEN` of at least 16 bytes. It listens on 127.0.0.1:8080, unless you set `HOST` or `PORT`. Set `HOSTS` to the names that it's reached by.

`/healthz` says `ok` even when the database can't be reached, so it only shows that the server is up.

When you upgrade from a build without calendars, stop that build promptly, since the database refuses its new standing instructions (400) and any run that isn't current or was skipped. If the database is large, stop that build first. With 300,000 standing instructions and 1.5 million pickups, the upgrade failed while it was serving.

## Routes
A sender reaches only their own rows, and an agent can read everyone's. "Both" below means a sender or an agent.

| Route | Who | What it does |
|-|-|-|
| `POST /accounts` | admin | Adds an account with a `name`, and a `role` of `sender`, `agent` or `admin`. |
| `POST /accounts/:id/token` | admin | Replaces the account's token. Account 1's is `ADMIN_TOKEN`, so change that and restart instead. |
| `POST /recipients` | sender | Saves an entry with its `details`, in which `second_surname` is optional. |
| `GET /recipients`, `/recipients/:id` | both | Shows entries. The list can be filtered by `sender_id`. |
| `DELETE /recipients/:id` | sender | Removes an entry, unless it has an open instruction or an edit in review. |
| `POST /recipients/:id/edits` | sender | Edits an entry. Send its `version`, and all of its new `details`. |
| `GET /edits` | both | Lists edits, filtered by `recipient_id` or `status`. Those with `status=in_review` are waiting for an agent. |
| `GET /edits/:id` | both | Shows an edit, with every pickup and standing instruction that it affects, and how. |
| `POST /edits/:id/decide` | agent | Decides an edit in review, with a `verdict` of `same_person` or `different_person`. |
| `POST /edits/:id/withdraw` | sender | Takes back an edit in review. |
| `POST /instructions` | sender | Adds an instruction, unless the entry has an edit in review. Send `recipient_id`, `recipient_version`, `amount_cents`, and a `schedule` of `weekly`, `biweekly`, `monthly`, or `once` for a pickup. A standing instruction may have a `starts_on`, from today (the default) to 366 days ahead. |
| `GET /instructions`, `/instructions/:id` | both | Shows instructions. The list can be filtered by `recipient_id`, `status` or `differs_from_entry=true`. With `status=released`, that last finds the pickups that edits have left behind. `differs_from_entry=false` filters nothing. |
| `POST /instructions/:id/confirm` | sender | Ends a pause. Send the entry's new `destination`. |
| `POST /instructions/:id/cancel` | both | Cancels an instruction. Only an agent can cancel a released pickup. |
| `POST /instructions/:id/release` | agent | Releases a pickup. |
| `POST /instructions/:id/runs` | agent | Releases the run for `due_on` as a new pickup, if it's `due`. |
| `GET /instructions/:id/runs` | both | Shows a standing instruction's *calendar*, which is its runs from the next back to the first. |
| `GET /runs` | both | Shows the *queue*, which is the `due` and `held` runs in order of `standing_id`. It can be filtered by `state` or `recipient_id`. |
| `POST /instructions/:id/skip` | sender | Skips the run for `due_on` for good, even during a pause or a review. That has to be the current or the next run. |
| `POST /instructions/:id/amend` | agent | Amends a released pickup. Send its `version`, its new `details` and a `reason`. |
| `GET /instructions/:id/amendments` | both | Lists a pickup's amendments. |
| `POST /instructions/:id/collect` | agent | Records that a released pickup was collected or deposited. |
| `POST /instructions/:id/repeat` | sender | Sends a collected pickup again, as a new pickup. Send `{}`, or another `amount_cents`. |
| `GET /healthz` | anyone | Says `ok`. |

Cancel, release, collect and withdraw ignore their bodies. So a `due_on` that's sent to `cancel` cancels the whole standing instruction. To stop just one run, use `skip`.

A list has up to 100 `items`, and a `next` to pass as `after`. A write can be retried safely under an `idempotency-key` header. A 409 has a `code`, such as `stale_version`, `edit_in_review`, `wrong_status` or `quota`.

In a new entry, an edit or an amendment, a destination needs at least one of A to Z, a to z or 0 to 9, and so does a reason. Otherwise the answer is 400, with the `field`. So it is for a `due_on` that isn't a real day, or is in year 0000.

A sender may have 1,000 entries, add up to 500 open instructions for each, and send each copy of the server 2,000 writes an hour, apart from cancellations and skips. Released runs count toward the 500, but are never refused for it.

## Repeating a pickup
A repeat is an ordinary `once` instruction, with the entry's details as they are now and none of the old pickup's amendments. Its `repeat_of` is the old pickup's id, and every other instruction's is null. The repeat of a run's pickup is in no calendar.

| If since the old pickup was released, its entry has had | The repeat is |
|-|-|
| no edits, or only spelling fixes | `active` |
| a new destination | `paused` until the sender confirms it |
| an edit to a different person | refused, with `different_person` |

The 409s come in this order: `wrong_status` for anything but a `collected` pickup, `entry_removed`, `edit_in_review`, `quota`, `different_person`.

## When a standing instruction is due
It's due on `starts_on`, and then every 7 days, every 14 days, or on the same day of each month. A shorter month uses its last day. Today is the date at UTC−6, by the database's clock. The *current* run is for the latest due day up to today, and the *next* is for the first after today.

A run shows `standing_id`, `due_on`, `state`, `held_by`, `pickup_id`, `amount_cents`, and the `details` of its pickup or else of its instruction. It has the first of these states that fits:

| State | When |
|-|-|
| `released` or `collected` | Its pickup has that status. A canceled pickup doesn't count. |
| `skipped` | Its sender skipped it. |
| `upcoming` | It's after today. |
| `missed` | It's before the current run, even if it was held until then. It's never made up. |
| `held` | It can't be released yet. Its `held_by` is the first that applies of `paused`, `edit_in_review`, and `uncollected`, for three or more of the instruction's pickups that are still `released`. |
| `due` | An agent can release it. |

Canceling a standing instruction leaves the pickups that it has already released. A canceled or detached instruction has only its `released` and `collected` runs, and a pickup has none (`not_standing`). The 409s come in this order:
- **A release:** `not_standing`, `wrong_status`, `edit_in_review`, `already_released`, `not_due`, `skipped`, `uncollected`.
- **A skip:** `not_standing`, `wrong_status`, `already_released`, `not_due`, `no_change`.

## How an edit is classed
- **The same person.** The names differ only in case, accents, punctuation, a surname's spacing or letters that sound alike (Rosio Gonsales and Rocío González), and each given name keeps its first letter. The edit is a new destination if the destination changed by so much as a character, and otherwise a spelling fix.
  - In given names and surnames, "ch", "sh" and "ph" are sounds of their own, so Elisa isn't Elisha. Any other h is silent, so Martha is Marta.
  - A surname's words may be joined or split (De la Cruz and Delacruz). But no word may gain or lose a sound, whatever stands beside it, so Cruz Salas isn't Cruz Alas, and Nava Saldaña isn't Navas Aldana.
  - An initial in a surname has to stay as it is, and never becomes part of a word (Mora N. and Morán). Any one-letter word counts as an initial, even the O of O'Farrill.
- **A different person.** No given name resembles an old one (Ana and Eva), or no surname does, unless the words have only changed places. Words such as "de" and "la" only count where there's no other. Two words resemble each other if any of these holds:
  - One begins or ends the other, or at most a third of their sounds differ.
  - As written, and apart from case and accents, they differ by one letter that's added, dropped or changed, or by two neighbors that have changed places (Jogre and Jorge). That doesn't apply to two initials.
  - One is a listed short form of the other (Pepe and José), or both are listed for one name (Paco and Pancho). The list is in src/names.stet.
  - One of those holds when "ph" is read as "f" (Stephanie and Estefani). That never makes a spelling fix.
- **Doubtful.** Any other edit is doubtful, such as one between Mario and María, or Pepe and José. So is a typo in a surname (Martnez and Martínez), or a surname that's added, swapped or replaced.

A new name is compared with the current one, and with the entry's `baseline_name`, which is how that person was first saved or last accepted by an agent. If the two disagree the edit is doubtful, so small fixes can't add up to someone else.

These rules have limits:
- Two people with the very same name can't be told apart, and nor can two surnames that sound alike, such as Cortés and Cortez.
- ñ counts as n, so Peña to Pena is a spelling fix.
- A doubled consonant within a word counts as one, so Caro to Carro is a spelling fix too, and so is Cruzsalas to Cruz Alas. The exception is "ll", which is said as "y".
- A short form that isn't listed, such as Toña for Antonia or Hdz for Hernández, detaches without an agent. The sender has to add the instructions again.

## What's proved, and what's tested
NOTES.md lists the rules that must always hold. Stet proves some parts of them for every input, the database checks some on every write, and the rest are only tested.

### Proved of each change to an instruction
These claims are in src/lifecycle.stet.
- A released pickup keeps its exact details unless an agent amends it. It leaves its entry on an edit to a different person, and stays with it on any other.
- A new destination pauses an active instruction. Only a confirmation of the entry's destination makes it active again, and no edit changes an instruction's destination.
- A pickup can be released exactly when it's active and its entry has no edit in review. Only a released pickup can be collected.
- An edit to a different person detaches an active or paused instruction, and leaves its details alone. A detached instruction can only be canceled.
- A spelling fix renames an active or paused instruction, and leaves its status alone.
- The effect that's worked out for an instruction (`updated`, `paused`, `detached` or `kept`) is what the edit does to it.

### Proved of classing an edit
These claims are in src/classify.stet and src/names.stet.
- A changed destination is never a spelling fix.
- Instructions follow a new name without an agent exactly when it matches both the current name and the baseline. They're detached without an agent exactly when it's judged clearly different from both. Any other new name is doubtful.
- Two names match only if the service gives the same sound to each of their given names, and the same rough sound to each surname as a whole, and both or neither have a second surname. A rough sound counts "sh" as "s", and "ph" as "p".
- Surnames that match have the same one-letter words, in the same order.

It isn't proved that money never follows an edit to someone else. The service works out a name's sound by its own spelling rules, which are only tested, and they give some different names one sound, such as Peña and Pena.

### Proved of runs
These claims are in src/calendar.stet and src/run_states.stet.
- The current run is for the latest due day up to today, and the next is for the first one after today.
- A run passes the checks for a release exactly when its state is `due`.
- A `due` run is the current one, has no pickup and isn't skipped. Its instruction is active, with no edit in review and fewer than three uncollected pickups.
- A run passes the checks for a skip exactly when it's `due`, `held`, or the next one and `upcoming`.

### Proved of the routes
Most of these claims are in src/main.stet, where they also cover any route that's added later. The others are on the functions that they're about.
- A stored instruction changes only as above. Its schedule and its start never change.
- Only an agent releases a pickup or a run, and only from an active instruction whose entry has no edit in review. It goes out with that instruction's details, and a run has to be `due`.
- Only a sender skips a run, and only after the checks for a skip have passed.
- No instruction is added while its entry has an edit in review.
- Only a sender repeats a pickup, and only a collected one. The repeat is refused if an edit to a different person is found since the pickup's release. It's active only if all the edits found are spelling fixes, and otherwise it's paused.
- The repeat route makes one write at most, for the amount that was sent or else the old pickup's.
- Only a paused instruction becomes active, and only with the destination that its sender confirms.
- A released pickup's details change only to those in an agent's amendment. Only an agent cancels it or records its collection.
- An edit is applied only with the class that the rules above give it, or that follows from an agent's verdict. It reaches every open instruction that's found.
- A sender can write only to their own entries, instructions and edits. An agent's verdict writes only to those of the edit's sender.

### Where the proofs stop
The proofs cover what a request decides from what it has looked up, and they don't read the SQL. So they don't show that:
- a lookup finds the right rows, such as an entry's open instructions or the edits since a pickup's release
- a write saves just what was decided, such as a repeat's amount and status, or the day of a skip
- what was looked up still holds when requests race, which rests on Postgres's serializable transactions
- a caller is the sender or the agent that they're taken for, or that the server library keeps a statement to its owner's rows.

The database checks some of this, and the rest is only tested.

### Checked by the database on every write
These rules are in src/database_rules.stet, and in the tables' constraints in src/database.stet.
- A released pickup's details change only with a recorded amendment by an agent.
- Nothing is released unless it's active and its entry has no edit in review, and a day's run isn't released twice.
- A run is released only for the due day that's current as it commits. No run is both skipped and released, and a skip is never changed or deleted. The database doesn't count uncollected pickups.
- No instruction is added to an entry that has an edit in review.
- A repeat is added active or paused, for the entry of its own sender's collected pickup, with that entry's details. Nothing else starts paused. The database doesn't look at the edits that the old pickup missed.
- An active instruction has exactly its entry's details. Until it's released, an instruction's destination changes only as a pause ends. The database doesn't know who confirmed it.
- A detached instruction can only be canceled, and no instruction joins another entry.
- An entry's details change only as its own latest applied edit says. An edit or an instruction refers only to its own sender's entry.
- An edit leaves no paused instruction with the old name, and nothing open with an entry that now names someone else.
- A review ends once, by a withdrawal or an agent's decision.

### Only tested
- **Requests.** A valid request is accepted, and its details are saved as they were sent. A destination or a reason with no letter or digit is refused. A bad day or text has its `field` named, and refusals come in the orders given above.
- **Lookups.** Each one finds the right rows, and so does `differs_from_entry`.
- **Names.** A name is split into the right words, and each word of a surname keeps its sound, including an "sh" or a "ph". A plain respelling matches, and one typo never detaches. Which names are clearly different is only tested too.
- **Edits.** The baseline moves only with an agent's verdict or a different person. An edit lists every pending pickup, with its effect.
- **Calendars.** Today's date and each schedule's period are right, and so are the limits on `starts_on` and an older instruction's start. The calendar and the queue list the right runs, and show them rightly. The order of the states other than `due` is only tested too.
- **Removals and repeats.** An entry is removed only when nothing depends on it. A repeat is refused for a removed or a full entry.
- **Privacy.** No reply shows or depends on another sender's details. But ids are counted across all senders, so their gaps do show how many rows the others have added.

### The tests
`stet prove --thorough` checks the proofs, and `stet test --thorough --scripts` runs the tests, which include these:
- Names are tried with every pair of 392 real surnames, and every typo of each. Another 100,000 drawn pairs of names have to keep the answer that the older rules gave them, or go to an agent.
- The server is compared with two plain models. One has two senders and three entries for one relative, and the other has calendars.
- Repeats are tried after generated edits at each stage of a pickup's life.
- The database is sent writes that it has to refuse, and is upgraded with rows from an older build.
- Requests race between two copies, and the server crashes during an edit. Writes stall while an entry is edited, a run is skipped or midnight passes.
- A book is filled to its limits, and each page of a queue of 20,000 standing instructions has to take under a second.
