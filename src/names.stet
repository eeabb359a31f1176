// Decides whether two names are one person's. Relatives share surnames and often have given names
// that are a letter apart, so only the clear cases are decided here, and an agent gets the rest.
import ./details { Name }
import ./spelling { Precision, Reading }

pub type Likeness = same_person | doubtful | different_person

pub fn compare(a: Name, b: Name) -> Likeness {
  // Brothers and sisters differ only in their given names, so no slip in those goes unreviewed.
  claim if result is :same_person { given_sounds(a, :exact) == given_sounds(b, :exact) }

  // Cousins may differ only in one surname, so neither is added or dropped, and each keeps its
  // rough sound as a whole. That each of its words keeps its exact sound is only tested.
  claim if result is :same_person {
    rough_surname_sound(a.first_surname) == rough_surname_sound(b.first_surname)
  }

  claim if result is :same_person { (a.second_surname is none) == (b.second_surname is none) }

  claim if result is :same_person and a.second_surname is some(x) and b.second_surname is some(y) {
    rough_surname_sound(x) == rough_surname_sound(y)
  }

  // An initial never becomes part of a word, and none is added, dropped or changed.
  claim if result is :same_person { initials(a.first_surname) == initials(b.first_surname) }
  claim if result is :same_person and a.second_surname is some(x) and b.second_surname is some(y) {
    initials(x) == initials(y)
  }

  if is_respelling(a, b) { return :same_person }
  if may_be_one_person(a, b) { :doubtful } else { :different_person }
}

// ## The parts of a name

// Each word's first letter goes with its sound, which tells Ana from Hanna. The words aren't
// joined, which tells Juan A. from Juana.
fn given_sounds(name: Name, precision: Precision) -> List<(Char?, List<Char>)> {
  spelling.words(name.given_names)
    .map(word => (word.chars.first(), spelling.sound(word, precision)))
}

// The words are joined, so De la Cruz is Delacruz. It can't tell Cruz Salas from Cruz Alas, and it
// has to be rough, or it would hear an "sh" in Flores Hernández.
fn rough_surname_sound(surname: Str) -> List<Char> {
  spelling.sound(spelling.words(surname).join(""), :rough)
}

fn every_surname(a: Name, b: Name, matches: fn(Str, Str) -> Bool) -> Bool {
  matches(a.first_surname, b.first_surname) and match (a.second_surname, b.second_surname) {
    (none, none) => true
    (some(x), some(y)) => matches(x, y)
    else => false
  }
}

fn are_surnames_roughly_alike(a: Name, b: Name) -> Bool {
  every_surname(a, b, (x, y) => rough_surname_sound(x) == rough_surname_sound(y))
}

// An initial is any word of one letter.
fn is_initial(word: Str) -> Bool { word.char_count() == 1 }

// ## Clearly the same person

// No typo is allowed, since one letter is all there is between Mario and María, or between Arriaga
// and Arriaza.
fn is_respelling(a: Name, b: Name) -> Bool {
  given_sounds(a, :exact) == given_sounds(b, :exact)
    and are_surnames_roughly_alike(a, b)
    and every_surname(a, b, (x, y) => are_same_words(spelling.words(x), spelling.words(y)))
}

// Each word has to be one or more whole words of the other side, or be joined into one of them. So
// no sound moves between two words, as it does from Nava Saldaña to Navas Aldana.
// allow(deep-input): each call takes a word, and a surname has 50 at most.
fn are_same_words(a: [Text], b: [Text]) -> Bool {
  claim terminates
  claim if result { initials_among(a) == initials_among(b) }

  if a.is_empty() or b.is_empty() { return a.is_empty() and b.is_empty() }
  if count_joined(a[0], b) is some(count) { return are_same_words(a[1..], b[count..]) }
  if count_joined(b[0], a) is some(count) { return are_same_words(a[count..], b[1..]) }
  false
}

// Returns how many of the first words make up `whole`, if any do.
fn count_joined(whole: Text, words: [Text]) -> Int? {
  claim if result is some(count) {
    1 <= count <= words.size and initials_among(words[..count]) == initials_among([whole])
  }

  for at, word in words {
    invariant initials_among(words[..at]) == []

    // An initial stands for a word that we can't see, so S. isn't Z., and Mora N. isn't Morán.
    if is_initial(whole) or is_initial(word) {
      return if at == 0 and word == whole { 1 } else { none }
    }

    if spelling.is_said_as(whole, words[..=at]) { return at + 1 }
  }

  none
}

spec fn initials_among(words: [Text]) -> List<Text> { words.filter(word => word.char_count() == 1) }
spec fn initials(surname: Str) -> List<Text> { initials_among(spelling.words(surname)) }

// ## Possibly the same person

fn may_be_one_person(a: Name, b: Name) -> Bool {
  is_given_alike = given_sounds(a, :rough) == given_sounds(b, :rough)

  // Names like these are never clearly two people's, however their surnames are spaced.
  if is_given_alike and are_surnames_roughly_alike(a, b) { return true }

  is_given_related = is_given_alike or have_related_word(a.given_names, b.given_names)
  (is_given_related and have_related_word(surnames(a), surnames(b))) or are_rearranged(a, b)
}

fn surnames(name: Name) -> Text { "{name.first_surname} {name.second_surname else ""}" }

fn are_rearranged(a: Name, b: Name) -> Bool {
  (x, y) = (all_words(a), all_words(b))
  Reading.all.any(reading => sorted_rough_sounds(x, reading) == sorted_rough_sounds(y, reading))
}

fn all_words(name: Name) -> List<Text> { spelling.words("{name.given_names} {surnames(name)}") }

fn sorted_rough_sounds(words: [Text], reading: Reading) -> List<List<Char>> {
  words.map(word => spelling.sound(reading.apply(word), :rough)).sorted()
}

fn have_related_word(a: Str, b: Str) -> Bool {
  any_pair(spelling.words(a), spelling.words(b), are_related)
    or any_pair(spelling.written_words(a), spelling.written_words(b), are_a_typo_apart)
}

fn any_pair(a: [Text], b: [Text], matches: fn(Str, Str) -> Bool) -> Bool {
  words = without_particles(a).flat_map(word => spelling.readings(word))
  others = without_particles(b).flat_map(word => spelling.readings(word))
  words.any(word => others.any(other => matches(word, other)))
}

const particles: List<Text> = ["de", "del", "la", "las", "los", "y"]

fn without_particles(words: [Text]) -> List<Text> {
  kept = words.filter(word => not particles.has(word))
  if kept.is_empty() { copy words } else { kept }
}

// This goes by letters, since one typo can change several sounds, as in Jogre and Jorge. Any two
// initials are a letter apart, so that says nothing about them.
fn are_a_typo_apart(a: Str, b: Str) -> Bool {
  not (is_initial(a) and is_initial(b)) and spelling.slips(a.char_list(), b.char_list()) == 1
}

// Words are related if one is short for the other, if they're listed as forms of one name, or if at
// most a third of their sounds differ.
fn are_related(a: Str, b: Str) -> Bool {
  (sound_a, sound_b) = (spelling.sound(a, :rough), spelling.sound(b, :rough))
  a.starts_with(b)
    or b.starts_with(a)
    or is_an_end_of(sound_a, sound_b)
    or is_an_end_of(sound_b, sound_a)
    or forms_of_each_name.any(forms => forms.has(sound_a) and forms.has(sound_b))
    or spelling.slips(sound_a, sound_b) * 3 <= max(sound_a.size, sound_b.size)
}

fn is_an_end_of(part: [Char], whole: [Char]) -> Bool {
  not part.is_empty()
    and (whole.first_items(part.size) == part or whole.last_items(part.size) == part)
}

// The sounds of each listed name and all of its short forms. These are worked out once, since
// they're compared with every pair of words.
const forms_of_each_name: List<List<List<Char>>> = short_forms.map(((_, name)) => {
  forms = short_forms
    .filter(((_, other)) => other == name)
    .map(((form, _)) => spelling.sound(form, :rough))
  forms + [spelling.sound(name, :rough)]
})

// Common nicknames and abbreviations that don't look like the name that they stand for.
const short_forms: List<(Text, Text)> = [
  ("beto", "alberto"),
  ("beto", "roberto"),
  ("chava", "salvador"),
  ("chayo", "rosario"),
  ("chelo", "consuelo"),
  ("chucho", "jesus"),
  ("chuy", "jesus"),
  ("concha", "concepcion"),
  ("fco", "francisco"),
  ("gpe", "guadalupe"),
  ("lalo", "eduardo"),
  ("lola", "dolores"),
  ("lupita", "guadalupe"),
  ("memo", "guillermo"),
  ("nacho", "ignacio"),
  ("paco", "francisco"),
  ("pancho", "francisco"),
  ("pepe", "jose"),
  ("quique", "enrique"),
  ("tono", "antonio"),
  ("glez", "gonzalez"),
  ("hdez", "hernandez"),
  ("mtz", "martinez"),
  ("rdz", "rodriguez"),
]
