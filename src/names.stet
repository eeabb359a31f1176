// Decides whether two names are one person's. Relatives share surnames and often have given names
// that are a letter apart, so only the clear cases are decided here, and an agent gets the rest.
import ./details { Name }
import ./spelling

pub type Likeness = same_person | doubtful | different_person

pub fn compare(a: Name, b: Name) -> Likeness {
  // Brothers and sisters differ only in their given names, so no slip in those goes unreviewed.
  claim if result is :same_person { given_sounds(a) == given_sounds(b) }

  // Cousins may differ only in one surname, so neither is added, dropped or changed in its sound.
  claim if result is :same_person {
    surname_sound(a.first_surname) == surname_sound(b.first_surname)
  }

  claim if result is :same_person { (a.second_surname is none) == (b.second_surname is none) }

  claim if result is :same_person and a.second_surname is some(x) and b.second_surname is some(y) {
    surname_sound(x) == surname_sound(y)
  }

  // An initial never becomes part of a word, and none is added, dropped or changed.
  claim if result is :same_person { initials(a.first_surname) == initials(b.first_surname) }
  claim if result is :same_person and a.second_surname is some(x) and b.second_surname is some(y) {
    initials(x) == initials(y)
  }

  if is_respelling(a, b) { return :same_person }

  (given_a, given_b) = (spelling.words(a.given_names), spelling.words(b.given_names))
  (family_a, family_b) = (surname_words(a), surname_words(b))
  is_given_related = given_sounds(a) == given_sounds(b) or have_related_word(given_a, given_b)
  is_related = is_given_related and have_related_word(family_a, family_b)
  is_rearranged = sorted_sounds(given_a + family_a) == sorted_sounds(given_b + family_b)
  if is_related or is_rearranged { :doubtful } else { :different_person }
}

// ## Clearly the same person

// No typo is allowed, since one letter is all there is between Mario and María, or between Arriaga
// and Arriaza.
fn is_respelling(a: Name, b: Name) -> Bool {
  if given_sounds(a) != given_sounds(b) { return false }
  if not are_alike(a.first_surname, b.first_surname) { return false }

  match (a.second_surname, b.second_surname) {
    (none, none) => true
    (some(x), some(y)) => are_alike(x, y)
    else => false
  }
}

// The initials have to match too, which tells Ana from Hanna. The words aren't joined, which tells
// Juan A. from Juana.
fn given_sounds(name: Name) -> List<(Char?, List<Char>)> {
  spelling.words(name.given_names).map(word => (word.chars.first(), spelling.sound(word)))
}

// The words are joined, so De la Cruz is Delacruz.
fn letters(surname: Str) -> Text { spelling.words(surname).join("") }

fn surname_sound(surname: Str) -> List<Char> { spelling.sound(letters(surname)) }

// An initial stands for a word that we can't see, so S. isn't Z., and López S. isn't López.
fn are_alike(a: Str, b: Str) -> Bool {
  surname_sound(a) == surname_sound(b) and (initials(a) == initials(b) or letters(a) == letters(b))
}

fn initials(surname: Str) -> List<Text> {
  spelling.words(surname).filter(word => word.char_count() == 1)
}

// ## Possibly the same person

fn surname_words(name: Name) -> List<Text> {
  spelling.words("{name.first_surname} {name.second_surname else ""}")
}

fn sorted_sounds(words: [Text]) -> List<List<Char>> {
  words.map(word => spelling.sound(word)).sorted()
}

fn have_related_word(a: [Text], b: [Text]) -> Bool {
  others = without_particles(b)
  without_particles(a).any(word => others.any(other => are_related(word, other)))
}

const particles: List<Text> = ["de", "del", "la", "las", "los", "y"]

fn without_particles(words: [Text]) -> List<Text> {
  kept = words.filter(word => not particles.has(word))
  if kept.is_empty() { copy words } else { kept }
}

// Words are related if one is short for the other, or if at most a third of their sounds differ.
fn are_related(a: Str, b: Str) -> Bool {
  (sound_a, sound_b) = (spelling.sound(a), spelling.sound(b))
  is_short_for(a, b)
    or is_short_for(b, a)
    or spelling.slips(sound_a, sound_b) * 3 <= max(sound_a.size, sound_b.size)
}

fn is_short_for(short: Str, full: Str) -> Bool {
  (part, whole) = (spelling.sound(short), spelling.sound(full))
  sounds_like_an_end = not part.is_empty()
    and (whole.first_items(part.size) == part or whole.last_items(part.size) == part)
  full.starts_with(short)
    or sounds_like_an_end
    or short_form_sounds.any(((form, name)) => form == part and name == whole)
}

// These are worked out once, since they're compared with every pair of words.
const short_form_sounds: List<(List<Char>, List<Char>)> =
  short_forms.map(((form, name)) => (spelling.sound(form), spelling.sound(name)))

// Common nicknames and abbreviations that don't look like the name that they stand for.
const short_forms: List<(Text, Text)> = [
  ("beto", "alberto"),
  ("beto", "roberto"),
  ("chava", "salvador"),
  ("chayo", "rosario"),
  ("chelo", "consuelo"),
  ("chucho", "jesus"),
  ("chuy", "jesus"),
  ("concha", "concepcion"),
  ("fco", "francisco"),
  ("gpe", "guadalupe"),
  ("lalo", "eduardo"),
  ("lola", "dolores"),
  ("lupita", "guadalupe"),
  ("memo", "guillermo"),
  ("nacho", "ignacio"),
  ("paco", "francisco"),
  ("pancho", "francisco"),
  ("pepe", "jose"),
  ("quique", "enrique"),
  ("tono", "antonio"),
  ("glez", "gonzalez"),
  ("hdez", "hernandez"),
  ("mtz", "martinez"),
  ("rdz", "rodriguez"),
]
