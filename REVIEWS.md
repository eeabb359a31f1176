# Reviews

Bugs 1 to 5 below have been fixed.

## 2027-01-07, at b8b2306

### Bugs, worst first
Each begins with a new entry at "Elektra León" that has a weekly instruction and a collected pickup. Its sender then edits just the name, by `POST /recipients/:id/edits`. Names are given names / first surname / second surname.

**1. Money follows an edit to another surname, when that's the second word of a surname's field.**
- Input: José / López Saldaña, with no second surname, is edited to José / López Aldana. The same happens with López-Saldaña to López-Aldana, Aguilar Rangel to Aguilar Ángel, and Cruz Salas to Cruz Alas.
- Right answer: `in_review`, with nothing released. Saldaña and Aldana are two surnames, as two cousins might have. README.md calls a replaced or mistyped surname doubtful, and rule 3 of NOTES.md says that money never follows an edit to someone else. José / López / Saldaña to José / López / Aldana does get `in_review`.
- The program: 201, `applied`, `spelling_fix`. Today's run was then released to José López Aldana, and a repeat of the old pickup was `active` in that name. No agent was asked.

**2. Money follows an edit between "s" and "sh".**
- Input: Elisa / López / Ruiz is edited to Elisha / López / Ruiz. The same happens with Saira to Shaira, Sara to Shara, and Alisa to Alisha.
- Right answer: `in_review`. These are different names that are said differently, and by rule 3 no edit that changes the sound of a given name is followed until an agent has decided it.
- The program: 201, `applied`, `spelling_fix`. Today's run was then released to Elisha, and a repeat of Elisa's pickup was `active` for Elisha.

**3. Another way of writing the same given name detaches everything, with no agent.**
- Input: Estefani / López / Ruiz is edited to Stephanie / López / Ruiz. The same happens with Paco to Pancho, Fco. to Paco, Chuy to Chucho, and Ma. Gpe. to Lupita.
- Right answer: `in_review`. README.md says that it's a different person only if no given name resembles an old one, and Estefani is Stephanie as it's said. NOTES.md excuses nicknames that aren't listed, but in the other pairs both are listed for one name: Paco to Francisco and Pancho to Francisco each get `in_review`.
- The program: 201, `applied`, `different_person`. The weekly instruction was `detached`, and the repeat got 409 `different_person`. Editing the name back undid neither. No money goes astray, but the payments stop until the sender adds them again.

### For the owner to decide
README.md or NOTES.md names each of these gaps. I tried them, and they could hurt a user.
- **Surnames that count as one.** Peña to Pena, Montaño to Montano, Caro to Carro and Cortés to Cortez are spelling fixes, and the next run went to the new name with no agent. The first three are said differently.
- **Short forms that aren't listed.** Toña to Antonia, Anita to Ana, Hdz to Hernández and Gtz to Gutiérrez (as the only surname) detach for good.
- **One agent can take a pickup.** I amended a released pickup to another name and place, and recorded its collection, with one agent's token. It's recorded, but the sender isn't told.
- **An admin can act as any sender.** I replaced a sender's token, and confirmed their new destination with it.
- **A canceled run can go out again.** A sender can't skip a run that's released. Once an agent cancels its pickup the run is `due` again, and it was released a second time. A sender who wanted it stopped has to skip it in between.
- **An older pickup's repeat can be refused wrongly.** The entry went from Mario to Eva and back before the pickup was added, and the pickup had no saved version. Its repeat got "the entry now names someone else", though the entry named Mario.
- **An older build's uncollected runs.** With 26,000 on one entry, an edit to a different person took 21 s of the 30 s that a request is allowed.

### What else I tried
All of it was against `stet run`, and I found no other bug, no 500 and no panic.
- About 90 edits of a name. A few go to an agent needlessly, such as D'Angelo to Dangelo, which is the safe side.
- Odd amounts, dates, fields, filters, page marks and Unicode, and a stranger's reads and writes of another sender's entry and instructions.
- Retries under one `idempotency-key`: four at once, with another body, path or sender, and after a refusal or a removal.
- Nine races, 40 times each, among releases, skips, cancellations, repeats, edits, removals, verdicts and amendments. Each ended as if the requests had come one at a time.
- Killing the server during an edit of an entry with 500 instructions. After a restart none of the edit was saved, and two retries applied it once.
- 15 standing instructions over 16 months of a moved database clock, with starts on the 29th to 31st and a leap day, at the first and last second of a day. Calendars, the queue, releases and skips agreed with a model of my own.
- 100,000 standing instructions with 1.1 million pickups. The slowest read was `GET /runs?state=due`, at 1.4 s, and writes took up to 20 ms.
- Up to 24 senders writing flat out beside edits of a full entry. With 24, 5 of about 6,700 writes got a 503 that can be retried. With 8, none did.

## 2027-01-07, a second review, at 5e4de60
The code is as it was in the review above, so that one's three bugs still stand.

### Bugs, worst first
Each begins as above, with an entry that has a weekly instruction and a collected pickup, and an edit of just its name.

**4. Money follows an edit to another surname, when an initial and a surname together spell that one.**
- Input: José / Mora N., with no second surname, is edited to José / Morán. The same happens with Nava S. to Navas, F. Arias to Farías, and A. Costa to Acosta. Morán to Mora N. is a spelling fix too, and so is José / López / Mora N. to José / López / Morán.
- Right answer: `in_review`. README.md says that an initial in a surname has to stay as it is. Mora N. stands for a name such as Mora Núñez, which is someone other than Morán, so following it breaks rule 3 of NOTES.md. Mora Núñez to Morán does get `in_review`, and so do José / Mora / N. to José / Morán, and Juan A. to Juana.
- The program: 201, `applied`, `spelling_fix`. Today's run was then released to José Morán, and a repeat of the old pickup was `active` in that name. No agent was asked.

**5. Fixing a single typo detaches everything, with no agent.**
- Input: Angle / López / Ruiz is edited to Ángel / López / Ruiz. The same happens with Jogre to Jorge, Digeo to Diego, and Csar to César. For someone with one surname, it happens with José / Vgea to José / Vega, and Geurra to Guerra.
- Right answer: `in_review`. README.md calls a typo in a surname doubtful, and says that it's a different person only if no given name or no surname resembles an old one. These differ by one dropped letter, or two that have changed places. Pdero to Pedro does get `in_review`.
- The program: 201, `applied`, `different_person`. The weekly instruction was `detached`, and the repeat got 409 `different_person`. No money goes astray, but the payments stop until the sender adds them again.
- How often: I tried every dropped letter, doubled letter and swap of neighbors in some common names. 34 of 726 typos in a given name detached, and 18 of 386 in an only surname.

### For the owner to decide
I saw each of these. None breaks a rule in SPEC.md or NOTES.md, but they could hurt a user.
- **A large upgrade fails while the older build is serving.** README.md says to stop a build without calendars "promptly". With 300,000 standing instructions and 1.5 million pickups it has to be stopped first. Otherwise the new build exited after 60 s, and the old one's requests waited up to 5 s meanwhile. Alone, the upgrade took 13 s. With 20,000 and a million pickups it took under 3 s beside the old build.
- **Older pickups' repeats are often stricter than needed.** The review above has one case. On entries that went back and forth among a few names and places, about a fifth of the repeats that should have been added, active or paused, were paused needlessly or refused. Each of those was of an older pickup that no edit had touched, as NOTES.md says, and none was too lenient.
- **`/healthz` says `ok` while the database can't be reached,** though other requests get 503. So a load balancer would keep a copy that has lost its database.
- **A cancellation, a release or a collection ignores its body.** A `due_on` sent to `cancel` instead of `skip` canceled the whole standing instruction for good. A collection that named an old `version` was recorded for the person to whom the pickup had since been amended.
- **`differs_from_entry=false` filters nothing.** It lists the pickups that do differ too.

### What else I tried
I looked mostly where the first review didn't: real older builds, several copies, and a failing database. I found no other bug, and no panic.
- Upgrading through 4760f01, 2e9e422, bc6675a and 5eec93e to this build, each serving beside the last, three times over with 6,000 random steps. Every old edit and instruction could be read. Calendars, the queue and releases agreed, and I checked about 1,900 repeats against my own record of the edits.
- Four copies starting at once, on an empty and on an older database, and seven kills during the migrations.
- Two copies whose connections to the database were cut at random, with 300 repeats each sent twice under one key. Each was added once, though some tries got a 503 or a 500. Of 40 racing repeats, just the 10 that fitted the quota were added.
- Stalling a run, a release, a new pickup or a repeat before each of its messages to the database, while another copy saved an edit or, for a run, a skip or a cancellation. Nothing got past a change that had been answered.
- A database with another time zone, date style, interval style or default isolation.
- The queue straight after an upgrade, with 20,000 standing instructions and a million uncollected runs. A page took up to 0.8 s.
- The hourly limit with a skip, a cancellation and a retry, paging through 230 amendments, and the example in README.md.
