// Edits just the name of an entry on the real server, and follows the money.
import keys
import server/scenarios { TestClient }
import ./details { Details }
import ./scenes {
  add_agent, add_collected, add_instruction, add_recipient, add_sender, calendar_of, details_in,
  edit_to, give_verdict, named, refusal, release_run, repeat_pickup, status_and_details, with_entry,
  with_server,
}

with scenarios, Keys, keys.KeyChecks = scenes.test_keys()

// A name as it's saved and as it's edited, each written "given names/first surname/second surname".
type Pair = (Text, Text)

fn given_names(pairs: [Pair]) -> List<Pair> {
  pairs.map(((a, b)) => ("{a}/López/Ruiz", "{b}/López/Ruiz"))
}

fn only_surnames(pairs: [Pair]) -> List<Pair> { pairs.map(((a, b)) => ("José/{a}", "José/{b}")) }

fn second_surnames(pairs: [Pair]) -> List<Pair> {
  pairs.map(((a, b)) => ("José/Ruiz/{a}", "José/Ruiz/{b}"))
}

// An entry with a weekly instruction and a collected pickup, whose name Ann has just edited.
data Renamed {
  ann: TestClient,
  gus: TestClient,
  before: Details,
  after: Details,
  standing: Int,
  collected: Int,
  edit_id: Int,
}

// Makes each edit in both directions, on a new entry. `outcome` is its class, or else its status.
fn rename(pairs: [Pair], outcome: Str, then: fn(Renamed)) {
  with_server(() => {
    (ann, gus) = (add_sender("ann"), add_agent("gus"))
    for (saved, edited) in pairs.flat_map(((a, b)) => [(a, b), (b, a)]) {
      (before, after) = (named(saved), named(edited))
      entry = add_recipient(ann, before)
      standing = add_instruction(ann, entry, "weekly")
      collected = add_collected(ann, gus, entry)

      reply = edit_to(ann, entry, after)
      found = reply.text_at(if reply.json_at("class") == "null" { "status" } else { "class" })
      expect "{saved} to {edited}: {found}" == "{saved} to {edited}: {outcome}"
      then(Renamed { ann, gus, before, after, standing, collected, edit_id: reply.int_at("id") })
    }
  })
}

// The edit waits for an agent, and the money follows it once they say that it's the same person.
fn expect_reviewed(pairs: [Pair]) {
  rename(pairs, "in_review", renamed => {
    Renamed { ann, gus, before, after, standing, collected, edit_id } = renamed
    expect status_and_details(ann, standing) == ("active", before)
    expect calendar_of(ann, standing)[1] == "03-01 held by edit_in_review"
    expect refusal(release_run(gus, standing)) == "edit_in_review"
    expect refusal(repeat_pickup(ann, collected)) == "edit_in_review"

    expect give_verdict(gus, edit_id, "same_person").status() == 200
    expect status_and_details(ann, standing) == ("active", after)
    expect calendar_of(ann, standing)[1] == "03-01 due"
    expect details_in(release_run(gus, standing)) == after
  })
}

fn expect_followed(pairs: [Pair]) {
  rename(pairs, "spelling_fix", renamed => {
    expect details_in(release_run(renamed.gus, renamed.standing)) == renamed.after
  })
}

fn expect_detached(pairs: [Pair]) {
  rename(pairs, "different_person", renamed => {
    expect status_and_details(renamed.ann, renamed.standing) == ("detached", renamed.before)
  })
}

// ## Names that go to an agent

test "money waits when a word of a surname gains or loses a sound" {
  pairs: List<Pair> = [
    ("López Saldaña", "López Aldana"),
    ("López-Saldaña", "López-Aldana"),
    ("Aguilar Rangel", "Aguilar Ángel"),
    ("Cruz Salas", "Cruz Alas"),
    ("Nava Saldaña", "Navas Aldana"),
  ]
  expect_reviewed(only_surnames(pairs) + second_surnames(pairs))
}

test "money waits when an initial becomes part of a word" {
  pairs: List<Pair> = [
    ("Mora N.", "Morán"),
    ("Nava S.", "Navas"),
    ("F. Arias", "Farías"),
    ("A. Costa", "Acosta"),
  ]
  expect_reviewed(only_surnames(pairs) + second_surnames(pairs))
}

test "money waits when an s becomes sh, or a p becomes ph" {
  expect_reviewed(given_names([("Elisa", "Elisha"), ("Saira", "Shaira"), ("Sara", "Shara")]))
  expect_reviewed(only_surnames([("Hosino", "Hoshino")]))
  expect_reviewed(given_names([("Joshua", "Josué"), ("Josep", "Joseph")]))
}

test "fixing a typo asks an agent, and detaches nothing" {
  expect_reviewed(given_names([
    ("Jogre", "Jorge"),
    ("Angle", "Ángel"),
    ("Digeo", "Diego"),
    ("Csar", "César"),
    ("Cwsar", "César"),
  ]))
  expect_reviewed(only_surnames([("Vgea", "Vega"), ("Geurra", "Guerra")]))
  expect_reviewed([("Jogre/Vgea", "Jorge/Vega")])
}

test "another form of the same name asks an agent, and detaches nothing" {
  expect_reviewed(given_names([
    ("Paco", "Pancho"),
    ("Fco.", "Paco"),
    ("Chuy", "Chucho"),
    ("Ma. Gpe.", "Lupita"),
    ("Estefani", "Stephanie"),
    ("Sophia", "Sofía"),
  ]))
}

test "money doesn't follow an edit to a cousin whose surname is a typo away" {
  (saved, cousin) =
    each(("José/López/Arriaga", "José/López/Arriaza"), ("Ana/Serna/Ruiz", "Ana/Cerda/Ruiz"))
  with_entry(saved, (ann, gus, entry) => {
    standing = add_instruction(ann, entry, "monthly")
    edited = edit_to(ann, entry, named(cousin))
    expect edited.status() == 201
    expect edited.text_at("status") == "in_review" and edited.json_at("class") == "null"

    expect refusal(release_run(gus, standing)) == "edit_in_review"
    _ = give_verdict(gus, edited.int_at("id"), "different_person")
    expect status_and_details(ann, standing) == ("detached", named(saved))
  })
}

test "a typo's fix reaches an instruction once an agent has said that it's the same person" {
  with_entry("Ana/Martnez", (ann, gus, entry) => {
    standing = add_instruction(ann, entry, "weekly")
    edited = edit_to(ann, entry, named("Ana/Martínez"))
    expect edited.text_at("status") == "in_review"
    expect give_verdict(gus, edited.int_at("id"), "same_person").text_at("class") == "spelling_fix"
    expect status_and_details(ann, standing) == ("active", named("Ana/Martínez"))
  })
}

test "a second small fix is compared with the name as it was first saved" {
  with_server(() => {
    ann = add_sender("ann")
    versions = ["Ana/Nava Saldaña", "Ana/Navasaldaña", "Ana/Navas Aldana"].map(name => named(name))
    id = add_recipient(ann, versions[0])
    expect edit_to(ann, id, versions[1]).text_at("status") == "applied"
    expect edit_to(ann, id, versions[2]).text_at("status") == "in_review"
  })
}

// ## Names that need no agent

test "surnames that sound as they did are a spelling fix at once" {
  (saved, fixed) = each(
    ("Rosio/Gonsales/Pena", "Rocío/González/Peña"),
    ("Ana/Delacruz", "Ana/de la Cruz"),
    ("Ana/Cortés", "Ana/Cortez"),
  )
  with_entry(saved, (ann, _, entry) => {
    edited = edit_to(ann, entry, named(fixed))
    expect edited.text_at("status") == "applied" and edited.text_at("class") == "spelling_fix"
  })
}

test "money follows a name that's only spelled or spaced another way" {
  expect_followed([("Rosio/Gonsales/Peña", "Rocío/González/Peña")])
  expect_followed(given_names([("Martha", "Marta")]))
  expect_followed(only_surnames([
    ("De la Cruz", "Delacruz"),
    ("De la Cruz", "Dela Cruz"),
    ("López Saldaña", "Lopes Saldaña"),
    ("López Saldaña", "López-Saldaña"),
    ("Mora N.", "MORA N"),
    ("Munoz", "Muñoz"),
    ("Gutierez", "Gutiérrez"),
  ]))
}

test "a name that's clearly someone else's detaches the instruction" {
  expect_detached(given_names([("Ana", "Eva"), ("Paco", "Chuy"), ("Juan A.", "Pedro B.")]))
  expect_detached(only_surnames([("Vega", "Soto")]))
  expect_detached([("Jogre/Vega", "Jorge/Soto")])
}

// README.md gives these as limits of the rules.
test "a doubled consonant counts as one, and a short form that isn't listed detaches" {
  expect_followed(only_surnames([("Caro", "Carro"), ("Cruzsalas", "Cruz Alas")]))
  expect_detached([("Toña/López", "Antonia/López"), ("José/Hdz", "José/Hernández")])
}
