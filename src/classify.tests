import ./details { Destination, NamePart }

const leon: Destination = :pickup_location("León")

fn person(given_names: Str, surname: Str = "Martínez", destination: Destination = leon) -> Details {
  Details {
    name: Name { given_names: NamePart(given_names), first_surname: NamePart(surname) },
    destination,
  }
}

fn class_from_rosa(proposed: Details) -> EditClass? {
  classify(person("Rosa"), person("Rosa").name, proposed)
}

test class_from_rosa {
  person("ROSA", "Martines")                             => :spelling_fix
  person("Rosa", destination: :pickup_location("Leon"))  => :new_destination
  person("Rosa", destination: :deposit_reference("León")) => :new_destination
  person("Rossa", destination: :pickup_location("Silao")) => :new_destination
  person("Inés")                                         => :different_person
  person("Inés", destination: :pickup_location("Silao")) => :different_person
  person("Rosalía")                                      => none
  person("Rosalía", destination: :pickup_location("Silao")) => none
}

test "two small fixes don't add up to another surname" {
  (first, second, third) =
    (person("Ana", "Nava Saldaña"), person("Ana", "Navasaldaña"), person("Ana", "Navas Aldana"))
  expect classify(first, first.name, second) == :spelling_fix
  expect classify(second, second.name, third) == :spelling_fix
  expect classify(second, first.name, third) is none
  expect classify(second, first.name, first) == :spelling_fix
}

// An older build applied a typo without an agent, and left the baseline as it was.
test "an entry that's a typo from its baseline can move, but a new name needs an agent" {
  (baseline, current) = (person("José", "Arriaga"), person("José", "Arriaza"))
  moved = person("José", "Arriaza", :pickup_location("Silao"))
  expect classify(current, baseline.name, moved) == :new_destination
  expect classify(current, baseline.name, person("Jose", "Arriaza")) is none
  expect classify(current, baseline.name, baseline) is none
}

// Rosalía may be Rosa, and may be Lía, but Lía is clearly not Rosa.
test "an agent is asked unless the current name and the baseline give the same clear answer" {
  (rosa, rosalia, lia, ines) = (person("Rosa"), person("Rosalía"), person("Lía"), person("Inés"))
  expect classify(rosa, rosa.name, lia) == :different_person
  expect classify(rosa, rosalia.name, lia) is none
  expect classify(rosalia, rosa.name, lia) is none
  expect classify(rosa, lia.name, lia) is none
  expect classify(rosa, rosalia.name, ines) == :different_person
}
