# Reviews

## 2027-01-07, at b8b2306

### Bugs, worst first
Each begins with a new entry at "Elektra León" that has a weekly instruction and a collected pickup. Its sender then edits just the name, by `POST /recipients/:id/edits`. Names are given names / first surname / second surname.

**1. Money follows an edit to another surname, when that's the second word of a surname's field.**
- Input: José / López Saldaña, with no second surname, is edited to José / López Aldana. The same happens with López-Saldaña to López-Aldana, Aguilar Rangel to Aguilar Ángel, and Cruz Salas to Cruz Alas.
- Right answer: `in_review`, with nothing released. Saldaña and Aldana are two surnames, as two cousins might have. README.md calls a replaced or mistyped surname doubtful, and rule 3 of NOTES.md says that money never follows an edit to someone else. José / López / Saldaña to José / López / Aldana does get `in_review`.
- The program: 201, `applied`, `spelling_fix`. Today's run was then released to José López Aldana, and a repeat of the old pickup was `active` in that name. No agent was asked.

**2. Money follows an edit between "s" and "sh".**
- Input: Elisa / López / Ruiz is edited to Elisha / López / Ruiz. The same happens with Saira to Shaira, Sara to Shara, and Alisa to Alisha.
- Right answer: `in_review`. These are different names that are said differently, and by rule 3 no edit that changes the sound of a given name is followed until an agent has decided it.
- The program: 201, `applied`, `spelling_fix`. Today's run was then released to Elisha, and a repeat of Elisa's pickup was `active` for Elisha.

**3. Another way of writing the same given name detaches everything, with no agent.**
- Input: Estefani / López / Ruiz is edited to Stephanie / López / Ruiz. The same happens with Paco to Pancho, Fco. to Paco, Chuy to Chucho, and Ma. Gpe. to Lupita.
- Right answer: `in_review`. README.md says that it's a different person only if no given name resembles an old one, and Estefani is Stephanie as it's said. NOTES.md excuses nicknames that aren't listed, but in the other pairs both are listed for one name: Paco to Francisco and Pancho to Francisco each get `in_review`.
- The program: 201, `applied`, `different_person`. The weekly instruction was `detached`, and the repeat got 409 `different_person`. Editing the name back undid neither. No money goes astray, but the payments stop until the sender adds them again.

### For the owner to decide
README.md or NOTES.md names each of these gaps. I tried them, and they could hurt a user.
- **Surnames that count as one.** Peña to Pena, Montaño to Montano, Caro to Carro and Cortés to Cortez are spelling fixes, and the next run went to the new name with no agent. The first three are said differently.
- **Short forms that aren't listed.** Toña to Antonia, Anita to Ana, Hdz to Hernández and Gtz to Gutiérrez (as the only surname) detach for good.
- **One agent can take a pickup.** I amended a released pickup to another name and place, and recorded its collection, with one agent's token. It's recorded, but the sender isn't told.
- **An admin can act as any sender.** I replaced a sender's token, and confirmed their new destination with it.
- **A canceled run can go out again.** A sender can't skip a run that's released. Once an agent cancels its pickup the run is `due` again, and it was released a second time. A sender who wanted it stopped has to skip it in between.
- **An older pickup's repeat can be refused wrongly.** The entry went from Mario to Eva and back before the pickup was added, and the pickup had no saved version. Its repeat got "the entry now names someone else", though the entry named Mario.
- **An older build's uncollected runs.** With 26,000 on one entry, an edit to a different person took 21 s of the 30 s that a request is allowed.

### What else I tried
All of it was against `stet run`, and I found no other bug, no 500 and no panic.
- About 90 edits of a name. A few go to an agent needlessly, such as D'Angelo to Dangelo, which is the safe side.
- Odd amounts, dates, fields, filters, page marks and Unicode, and a stranger's reads and writes of another sender's entry and instructions.
- Retries under one `idempotency-key`: four at once, with another body, path or sender, and after a refusal or a removal.
- Nine races, 40 times each, among releases, skips, cancellations, repeats, edits, removals, verdicts and amendments. Each ended as if the requests had come one at a time.
- Killing the server during an edit of an entry with 500 instructions. After a restart none of the edit was saved, and two retries applied it once.
- 15 standing instructions over 16 months of a moved database clock, with starts on the 29th to 31st and a leap day, at the first and last second of a day. Calendars, the queue, releases and skips agreed with a model of my own.
- 100,000 standing instructions with 1.1 million pickups. The slowest read was `GET /runs?state=due`, at 1.4 s, and writes took up to 20 ms.
- Up to 24 senders writing flat out beside edits of a full entry. With 24, 5 of about 6,700 writes got a 503 that can be retried. With 8, none did.
