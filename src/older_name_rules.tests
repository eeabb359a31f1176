// A change to how names are compared may only send more of them to an agent. This is a plain copy
// of the rules from before 2027-01-07, to hold today's against, so it isn't kept up to date.
import random
import ./details { Name }
import ./names { Likeness }
import ./scenes { named }
import ./spelling { slips, words }

fn sound(word: Str) -> List<Char> {
  var said = copy word
  for rule in "ch=C h= ll=i y=i ce=se ci=si z=s c=k qu=k ge=je gi=ji gue=ge gui=gi v=b".words() {
    (from, to) = rule.cut('=')
    said = said.replace(from, to else panic("a rule has two sides"))
  }

  var key = List<Char>()
  for c in said.chars {
    if "aeiou".contains("{c}") or key.last() != c { key.push(c) }
  }

  key
}

fn are_alike(a: [Text], b: [Text]) -> Bool {
  have_same_initials =
    a.filter(word => word.char_count() == 1) == b.filter(word => word.char_count() == 1)
  sound(a.join("")) == sound(b.join("")) and (have_same_initials or a.join("") == b.join(""))
}

// This leaves out the listed short forms, since names.tests tries each of those.
fn is_near(a: Str, b: Str) -> Bool {
  (part, whole) = (sound(a), sound(b))
  b.starts_with(a)
    or (not part.is_empty() and whole.first_items(part.size) == part)
    or (not part.is_empty() and whole.last_items(part.size) == part)
    or slips(part, whole) * 3 <= max(part.size, whole.size)
}

fn main_words(all: [Text]) -> List<Text> {
  kept = all.filter(word => not "de del la las los y".words().has(word))
  if kept.is_empty() { copy all } else { kept }
}

fn are_related(a: [Text], b: [Text]) -> Bool {
  main_words(a).any(x => main_words(b).any(y => is_near(x, y) or is_near(y, x)))
}

fn earlier_likeness(a: Name, b: Name) -> Likeness {
  (given_a, given_b) = (words(a.given_names), words(b.given_names))
  (first_a, first_b) = (words(a.first_surname), words(b.first_surname))
  (second_a, second_b) = (words(a.second_surname else ""), words(b.second_surname else ""))
  is_given_alike = given_a.map(word => (word.chars.first(), sound(word)))
    == given_b.map(word => (word.chars.first(), sound(word)))
  is_second_alike = second_a.is_empty() == second_b.is_empty() and are_alike(second_a, second_b)
  if is_given_alike and are_alike(first_a, first_b) and is_second_alike { return :same_person }

  is_related = (is_given_alike or are_related(given_a, given_b))
    and are_related(first_a + second_a, first_b + second_b)
  is_rearranged = (given_a + first_a + second_a).map(word => sound(word)).sorted()
    == (given_b + first_b + second_b).map(word => sound(word)).sorted()
  if is_related or is_rearranged { :doubtful } else { :different_person }
}

// These change how their neighbors are said, or where a word ends.
const pieces: List<Text> = [
  "", " ", " ", "a", "e", "i", "y", "u", "h", "h", "c", "k", "s", "z", "l", "g", "p", "f", "sh",
  "ph", " de ", " la ",
]

// Returns one part of a name, before and after about one piece in four has changed.
fn drawn_part(edit rng: random.Rng) -> (Text, Text) {
  loop {
    var a = "", b = ""
    for _ in 0..=rng.below(5) {
      piece = pieces[rng.below(pieces.size)]
      a.add(piece)
      b.add(if rng.below(4) == 0 { pieces[rng.below(pieces.size)] } else { piece })
    }

    if not a.is_blank() and not b.is_blank() { return (a, b) }
  }
}

// An edit is doubtful if a comparison is, or if its two disagree. So it stays doubtful as long as
// no comparison has changed to a clear answer.
test "two names get the answer that they used to, or go to an agent" {
  var rng = random.new(1)
  for _ in 0..20_000 {
    (x, y) = drawn_part(edit rng)
    (v, w) = drawn_part(edit rng)
    for (a, b) in [
      ("{x}/Paz", "{y}/Paz"),
      ("Ana/{x}", "Ana/{y}"),
      ("Ana/Paz/{x}{v}", "Ana/Paz/{y}{w}"),
      ("{x}/{v}", "{y}/{w}"),
      ("{x}/{v}/Paz", "{w}/Paz/{y}"),
    ] {
      found = names.compare(named(a).name, named(b).name)
      if found is not :doubtful {
        expect (a, b, found) == (a, b, earlier_likeness(named(a).name, named(b).name))
      }
    }
  }
}
