import ./scenes { named }

fn class_from_rosa(proposed: Details) -> EditClass? {
  classify(named("Rosa"), named("Rosa").name, proposed)
}

test class_from_rosa {
  named("ROSA/Lopes/Ruiz")          => :spelling_fix
  named("Rosa", at: "Elektra Leon") => :new_destination
  Details { ..named("Rosa"), destination: :deposit_reference("Elektra León") } => :new_destination
  named("Rossa", at: "Silao")       => :new_destination
  named("Inés")                     => :different_person
  named("Inés", at: "Silao")        => :different_person
  named("Rosalía")                  => none
  named("Rosalía", at: "Silao")     => none
}

test "two small fixes don't add up to another surname" {
  (first, second, third) =
    (named("Ana/Nava Saldaña"), named("Ana/Navasaldaña"), named("Ana/Navas Aldana"))
  expect classify(first, first.name, second) == :spelling_fix
  expect classify(second, second.name, third) == :spelling_fix
  expect classify(second, first.name, third) is none
  expect classify(second, first.name, first) == :spelling_fix
}

// An older build applied a typo without an agent, and left the baseline as it was.
test "an entry that's a typo from its baseline can move, but a new name needs an agent" {
  (baseline, current) = (named("José/Arriaga"), named("José/Arriaza"))
  moved = named("José/Arriaza", at: "Silao")
  expect classify(current, baseline.name, moved) == :new_destination
  expect classify(current, baseline.name, named("Jose/Arriaza")) is none
  expect classify(current, baseline.name, baseline) is none
}

// Rosalía may be Rosa, and may be Lía, but Lía is clearly not Rosa.
test "an agent is asked unless the current name and the baseline give the same clear answer" {
  (rosa, rosalia, lia, ines) = (named("Rosa"), named("Rosalía"), named("Lía"), named("Inés"))
  expect classify(rosa, rosa.name, lia) == :different_person
  expect classify(rosa, rosalia.name, lia) is none
  expect classify(rosalia, rosa.name, lia) is none
  expect classify(rosa, lia.name, lia) is none
  expect classify(rosa, rosalia.name, ines) == :different_person
}
